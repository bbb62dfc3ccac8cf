// Values for the rules' tests.
import time { Date, TimeOfDay }
import ./calendar { Span }
import ./history { Absence, Booking, History, Terms }
import ./lessons { Block, BlockSize }
import ./placement { Placement }
import ./timetable { Class }

// Day 1 is Monday 2027-03-01, and the count goes on past the month's end.
pub fn march(day: Int) -> Date {
  Date.of(2027, 3, 1)?.plus_days(day - 1) else panic("tests stay near 2027")
}

pub fn span(first: Int, last: Int) -> Span {
  Span { first_day: march(first), last_day: march(last) }
}

fn o_clock(hour: Int) -> TimeOfDay { TimeOfDay.of(hour, 0, 0) else panic("that's an hour") }

pub fn at_hour(day: Int, hour: Int) -> Moment { calendar.moment_of(march(day), o_clock(hour)) }

// It lasts an hour.
pub fn class(day: Int, group: Int = 1, level: Int = 1, hour: Int = 17) -> Class {
  Class {
    id: group * 1000 + day,
    group_id: group,
    level_id: level,
    day: march(day),
    starts: o_clock(hour),
    ends: o_clock(hour + 1),
    seats: 10,
    is_canceled: false,
  }
}

pub fn placed(day: Int, group: Int?, level: Int? = 1) -> Placement {
  Placement { starts_on: march(day), group_id: group, level_id: level }
}

pub fn block(size: BlockSize) -> Block { Block { id: 1, lessons: size } }

// She has paid for her group's six classes, on the Tuesdays from day 2.
pub fn tuesday_student() -> History {
  classes = List.filled_by(6, week => class(2 + 7 * week))
  History { classes, placements: [placed(1, 1)], blocks: [block(6)] }
}

// It's reported in good time, and its id is its day.
pub fn absent(day: Int) -> Absence {
  Absence {
    id: day,
    class: class(day),
    reported_at: at_hour(-9, 0),
    reported_for: class(day).starts_at(),
    terms: Terms { notice_hours: 24, makeup_days: 10 },
    is_excused: false,
  }
}

pub fn booked(absence_id: Int, visited: Class) -> Booking {
  Booking { id: absence_id, absence_id, class: visited, status: :booked }
}
