// A group's classes, each on a date of its own, and whether they're held.
import json { Json }
import sql { Row }
import time { Date, TimeOfDay }
import ./calendar { Span }

pub data Class is Row {
  id: Int,
  group_id: Int,
  level_id: Int,
  day: Date,
  starts: TimeOfDay,
  ends: TimeOfDay,
  seats: Int,
  is_canceled: Bool,
}

pub type Status = held | canceled | closed
pub Status is Json

pub fn Class.status(self, closures: [Span]) -> Status {
  if @is_canceled { return :canceled }
  if closures.any(closure => closure.covers(@day)) { :closed } else { :held }
}

pub fn Class.starts_at(self) -> Moment { calendar.moment_of(@day, @starts) }

pub fn Class.has_started(self, now: Moment) -> Bool { now >= @starts_at() }

pub fn Class.overlaps(self, other: Class) -> Bool {
  @day == other.day and @starts < other.ends and other.starts < @ends
}
