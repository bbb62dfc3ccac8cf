// Which group and level a student has on each day.
import json { Json }
import sql { Row }
import time { Date }

// This lasts until the student's next placement starts. A student who's between groups has only a
// level, and one who has left has neither.
pub data Placement is Row { starts_on: Date, group_id: Int?, level_id: Int? }
pub Placement is Json { writes_null = true }

pub fn on(placements: [Placement], day: Date) -> Placement? {
  claim (result is none) == every each in placements { each.starts_on > day }
  claim if result is some(found) { placements.has(found) and found.starts_on <= day }
  claim if result is some(found) {
    every each in placements {
      if each.starts_on <= day { each.starts_on <= found.starts_on }
    }
  }

  var latest: Placement? = none
  for each in placements {
    if each.starts_on > day { continue }
    if latest is some(found) and found.starts_on >= each.starts_on { continue }
    latest = each
  }

  latest
}
