// All the recorded facts that bear on one student.
import sql { Row }
import ./calendar { Span }
import ./lessons { Block, Lesson }
import ./placement { Placement }
import ./timetable { Class }

pub data Absence { id: Int, class: Class, reported_at: Moment, is_excused: Bool }
pub Absence is Row { id as "absence_id" }

pub data History {
  // These may include classes that her groups had while she wasn't in them.
  classes: List<Class> = [],
  placements: List<Placement> = [],
  closures: List<Span> = [],
  agreed_breaks: List<Span> = [],
  // In the order that they were recorded.
  blocks: List<Block> = [],
  absences: List<Absence> = [],
}

pub fn History.lessons(self) -> List<Lesson> {
  lessons.charge(lessons.own_classes(@classes, @placements), @closures, @agreed_breaks, @blocks)
}
