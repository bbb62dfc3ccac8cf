// Lemmas for the claims of `History.renewal`.
part of history

// What `History.lessons` claims of its result.
spec fn is_listed(history: History, own: [Lesson]) -> Bool {
  is_permutation(
    own.map(lesson => lesson.class),
    history.classes.filter(class => lessons.is_own(class, history.placements)),
  )
    and every at, lesson in own {
      every before in 0..at { own[before].class.starts_at() <= lesson.class.starts_at() }
    }
    and every lesson in own { lesson.is_due() == history.owes_for(lesson.class) }
    and lessons.spends_exactly(own, history.blocks)
    and lessons.covers_all_it_can(own, history.blocks)
}

// Among her earliest classes, wherever those end, the first that she has to pay for are the paid
// ones. So counting her records says how many lessons are paid and unpaid.
proof fn count_earliest(history: History, own: [Lesson], is_early: fn(Class) -> Bool) {
  require is_listed(history, own)
  require every at, lesson in own {
    every before in 0..at { is_early(own[before].class) or not is_early(lesson.class) }
  }

  spec owed = history.classes.count(class => history.owes_for(class) and is_early(class))
  spec paid = own.count(lesson => lesson.is_paid() and is_early(lesson.class))
  spec unpaid = own.count(lesson => lesson.charge is :unpaid and is_early(lesson.class))
  claim paid == min(owed, bought(history.blocks))
  claim unpaid == max(owed - bought(history.blocks), 0)

  mine = history.classes.filter(class => lessons.is_own(class, history.placements))
  listed = own.map(lesson => lesson.class)
  prove owed == mine.count(class => history.owes_for(class) and is_early(class))
  prove owed == listed.count(class => history.owes_for(class) and is_early(class))
  prove owed == own.count(lesson => history.owes_for(lesson.class) and is_early(lesson.class))
  prove owed == own.count(lesson => lesson.is_due() and is_early(lesson.class))
  prove owed == paid + unpaid
  prove paid <= own.count(lesson => lesson.is_paid())
  if own.find_where(lesson => lesson.charge is :unpaid and is_early(lesson.class)) is some(first) {
    prove every at, lesson in own {
      if lesson.is_paid() { at < first and is_early(lesson.class) }
    }

    count_same(
      own,
      lesson => lesson.is_paid() and is_early(lesson.class),
      lesson => lesson.is_paid(),
    )
  }
}

proof fn first_unpaid_comes_next(history: History, own: [Lesson]) {
  require is_listed(history, own)
  claim match own.first_where(lesson => lesson.charge is :unpaid) {
    some(first) => history.has_nth_lesson_on(bought(history.blocks) + 1, first.class.day)
    none => history.owed_in_all() <= bought(history.blocks)
  }

  count_earliest(history, own, _ => true)
  if own.first_where(lesson => lesson.charge is :unpaid) is some(first) {
    day = first.class.day.day_number()
    count_earliest(history, own, class => class.day.day_number() <= day)
    count_earliest(history, own, class => class.day.day_number() <= day - 1)

    prove own.count(lesson => lesson.charge is :unpaid and lesson.class.day.day_number() <= day - 1)
      == 0
    prove own.count(lesson => lesson.charge is :unpaid and lesson.class.day.day_number() <= day) > 0
  }
}

proof fn last_paid_comes_last(history: History, own: [Lesson]) {
  require is_listed(history, own)

  spec covered = min(bought(history.blocks), history.owed_in_all())
  claim match own.last_where(lesson => lesson.is_paid()) {
    some(last) => history.has_nth_lesson_on(covered, last.class.day)
    none => covered == 0
  }

  count_earliest(history, own, _ => true)
  if own.last_where(lesson => lesson.is_paid()) is some(last) {
    day = last.class.day.day_number()
    count_earliest(history, own, class => class.day.day_number() <= day)
    count_earliest(history, own, class => class.day.day_number() <= day - 1)

    prove own.count(lesson => lesson.is_paid() and lesson.class.day.day_number() <= day)
      == own.count(lesson => lesson.is_paid())
    prove own.count(lesson => lesson.is_paid() and lesson.class.day.day_number() <= day - 1)
      < own.count(lesson => lesson.is_paid())
  }
}
