// Days and times as they are in Chennai.
import sql { Row }
import time { Date, TimeOfDay }

// India has one time zone, and doesn't change its clocks.
const utc_offset = 330m

pub fn today(now: Moment) -> Date { time.date(now + utc_offset) }

pub fn moment_of(day: Date, at: TimeOfDay) -> Moment {
  // Chennai is 19,800 seconds ahead of UTC.
  claim result.micros()
    == (day.day_number() * 86_400_000 + at.ms_since_midnight() - 19_800_000) * 1000

  day.at(at) - utc_offset
}

// Some days in a row, including both ends.
pub data Span is Row { first_day: Date, last_day: Date }

pub fn Span.covers(self, day: Date) -> Bool {
  @first_day.day_number() <= day.day_number() <= @last_day.day_number()
}
