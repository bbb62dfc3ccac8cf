// All the recorded facts that bear on one student.
import ./calendar { Span }
import ./lessons { Block, Lesson }
import ./placement { Placement }
import ./timetable { Class }

pub data History {
  // These may include classes that her groups had while she wasn't in them.
  classes: List<Class> = [],
  placements: List<Placement> = [],
  closures: List<Span> = [],
  agreed_breaks: List<Span> = [],
  // In the order that they were recorded.
  blocks: List<Block> = [],
}

pub fn History.lessons(self) -> List<Lesson> {
  lessons.charge(lessons.own_classes(@classes, @placements), @closures, @agreed_breaks, @blocks)
}
