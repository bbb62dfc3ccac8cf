// Which payment covers each of a student's classes. Nothing here is stored, so a late change to the
// timetable, a break or a payment is reflected in every answer.
import json { Json }
import sql { Row }
import time { Date }
import ./calendar { Span }
import ./expiry
import ./placement { Placement }
import ./timetable { Class }

pub type BlockSize = Int where 1 <= it <= 1000

pub data Block is Row { id: Int, lessons: BlockSize }

// `paid` holds a position in the student's list of blocks.
pub type Charge = canceled | closed | on_break | paid(Size) | unpaid

pub data Lesson { class: Class, charge: Charge }

// Whether the student is expected at this class, and so has to pay for it.
pub fn Lesson.is_due(self) -> Bool { @charge is :paid(_) | :unpaid }

pub fn Lesson.is_paid(self) -> Bool { @charge is :paid(_) }

pub fn Lesson.is_paid_by(self, block: Int) -> Bool { @charge is :paid(at) and at == block }

// Whether this is a class of the group that the student is in on its day.
pub spec fn is_own(class: Class, placements: [Placement]) -> Bool {
  placement.on(placements, class.day) is some(current) and current.group_id == class.group_id
}

// Returns the classes of whichever group the student is in on each day, earliest first.
pub fn own_classes(classes: [Class], placements: [Placement]) -> List<Class> {
  claim is_permutation(result, classes.filter(class => is_own(class, placements)))
  claim every at, class in result {
    every before in 0..at { result[before].starts_at() <= class.starts_at() }
  }

  classes
    .filter(class => placement.on(placements, class.day)?.group_id == class.group_id)
    .sorted_by(class => (class.day, class.starts, class.id))
}

pub spec fn is_interrupted(class: Class, closures: [Span], breaks: [Span]) -> Bool {
  class.is_canceled
    or expiry.is_paused(closures, class.day.day_number())
    or expiry.is_paused(breaks, class.day.day_number())
}

spec fn covered_by(lessons: [Lesson], block: Int) -> Int {
  lessons.count(lesson => lesson.is_paid_by(block))
}

spec fn is_past_block(lesson: Lesson, block: Int) -> Bool {
  lesson.charge is :unpaid or (lesson.charge is :paid(paying) and paying > block)
}

// Once a class has gone past a block, that block covers no later class.
spec fn is_spent_in_order(lessons: [Lesson]) -> Bool {
  every at, lesson in lessons {
    if lesson.charge is :paid(paying) {
      every before in 0..at { not is_past_block(lessons[before], paying) }
    }
  }
}

// No block covers more lessons than it bought. A family never owes for a class, or draws on a later
// block, while a block has lessons left.
pub spec fn spends_exactly(lessons: [Lesson], blocks: [Block]) -> Bool {
  is_spent_in_order(lessons)
    and every lesson in lessons {
      if lesson.charge is :paid(paying) { paying < blocks.size }
    }
    and every at, block in blocks { covered_by(lessons, at) <= block.lessons }
    and every lesson in lessons {
      every at, block in blocks {
        if is_past_block(lesson, at) { covered_by(lessons, at) == block.lessons }
      }
    }
}

pub spec fn bought(blocks: [Block]) -> Int { blocks.sum(block => block.lessons) }

// Taken together, the blocks cover what they bought, unless the classes run out first.
pub spec fn covers_all_it_can(lessons: [Lesson], blocks: [Block]) -> Bool {
  paid = lessons.count(lesson => lesson.is_paid())
  paid <= bought(blocks) and every lesson in lessons {
    if lesson.charge is :unpaid { paid == bought(blocks) }
  }
}

// Spends the blocks on the classes, taking both in the order given.
pub fn charge(classes: [Class], closures: [Span], breaks: [Span], blocks: [Block]) -> List<Lesson> {
  claim result.map(lesson => lesson.class) == classes

  // A class that's canceled, closed or in a break costs nothing, and every other costs one lesson.
  claim every lesson in result {
    lesson.is_due() != is_interrupted(lesson.class, closures, breaks)
  }

  claim every lesson in result { (lesson.charge is :canceled) == lesson.class.is_canceled }
  claim spends_exactly(result, blocks)
  claim covers_all_it_can(result, blocks)

  var lessons = List<Lesson>(), current: Size = 0, used = 0
  for class in classes {
    invariant current <= blocks.size and used >= 0
    invariant lessons.count(lesson => lesson.is_paid()) == bought(blocks[..current]) + used
    invariant if current < blocks.size { used < blocks[current].lessons }
    invariant every at, block in blocks {
      covered_by(lessons, at)
        == if at < current { block.lessons } else if at == current { used } else { 0 }
    }

    charge: Charge = match class.status(closures) {
      :canceled => :canceled
      :closed => :closed
      :held if breaks.any(span => span.covers(class.day)) => :on_break
      :held if current < blocks.size => :paid(current)
      :held => :unpaid
    }

    lessons.push(Lesson { class, charge })
    if charge is not :paid(_) { continue }
    used += 1
    if used == blocks[current].lessons {
      current += 1
      used = 0
    }
  }

  lessons
}

pub data Renewal {
  // The day of the first class that no payment covers. It's none if the timetable ends before that.
  renews_on: Date?,
  // The day of the last class in the timetable that a payment covers.
  paid_through: Date?,
  lessons_left: Int,
  lessons_owed: Int,
}

pub Renewal is Json { writes_null = true }

pub fn renewal(lessons: [Lesson], blocks: [Block], now: Moment) -> Renewal {
  claim (result.renews_on is none) == every lesson in lessons { lesson.charge is not :unpaid }
  claim every at, lesson in lessons {
    if lesson.charge is :unpaid
        and every earlier in lessons[..at] { earlier.charge is not :unpaid } {
      result.renews_on == lesson.class.day
    }
  }

  claim (result.paid_through is none) == every lesson in lessons { not lesson.is_paid() }
  claim every at, lesson in lessons {
    if lesson.is_paid() and every later in lessons[at + 1..] { not later.is_paid() } {
      result.paid_through == lesson.class.day
    }
  }

  used = lessons.count(lesson => lesson.is_paid() and lesson.class.has_started(now))
  Renewal {
    renews_on: lessons.first_where(lesson => lesson.charge is :unpaid)?.class.day,
    paid_through: lessons.last_where(lesson => lesson.is_paid())?.class.day,
    lessons_left: blocks.sum(block => block.lessons) - used,
    lessons_owed: lessons.count(
      lesson => lesson.charge is :unpaid and lesson.class.has_started(now)
    ),
  }
}
