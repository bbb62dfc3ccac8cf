// A group's classes, each on a date of its own.
import sql { Row }
import time { Date, TimeOfDay }

pub data Class is Row {
  id: Int,
  group_id: Int,
  level_id: Int,
  day: Date,
  starts: TimeOfDay,
  ends: TimeOfDay,
  seats: Int,
}
