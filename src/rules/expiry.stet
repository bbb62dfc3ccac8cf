// When a makeup expires. Its time only runs on the days that no pause covers.
import time { Date }
import ./calendar { Span }

pub type MakeupDays = Int where 1 <= it <= 366

pub spec fn is_paused(pauses: [Span], day: Int) -> Bool {
  any pause in pauses {
    pause.first_day.day_number() <= day <= pause.last_day.day_number()
  }
}

// How many of the days after `missed`, up to and including `through`, aren't paused.
pub spec fn running_days(pauses: [Span], missed: Int, through: Int) -> Int {
  decreases through - missed

  if through <= missed { return 0 }
  running_days(pauses, missed, through - 1) + if is_paused(pauses, through) { 0 } else { 1 }
}

spec fn is_in_order(pauses: [Span]) -> Bool {
  every at, pause in pauses {
    every before in 0..at {
      pauses[before].first_day.day_number() <= pause.first_day.day_number()
    }
  }
}

// Returns the last day on which the makeup for a class on `missed` can be used. This runs for
// each of a student's makeups, so it only looks at each pause once.
pub fn last_day(missed: Date, days: MakeupDays, pauses: [Span]) -> Date {
  proved require is_in_order(pauses)
  claim running_days(pauses, missed.day_number(), result.day_number()) == days
  claim not is_paused(pauses, result.day_number())

  // A makeup that's handed back with no days left is given one, counted from the hand-back.
  // `makeups.makeup_for` needs to know that it's the very first that isn't paused, which the prover
  // can't tell from the count above.
  claim if days == 1 {
    every day in missed.day_number() + 1..result.day_number() { is_paused(pauses, day) }
  }

  start = missed.day_number()
  var day: Int = start, left: Int = days
  for at, pause in pauses {
    invariant day >= start and 1 <= left <= days
    invariant running_days(pauses, start, day) == days - left
    invariant every earlier in pauses[..at] { earlier.last_day.day_number() <= day }

    // These days run before the pause begins.
    gap = max(pause.first_day.day_number() - 1 - day, 0)
    if gap >= left { break }
    next = max(day + gap, pause.last_day.day_number())
    proof unpaused_days_all_run(pauses, start, day, day + gap)
    proof paused_days_are_free(pauses, start, day + gap, next)
    left -= gap
    day = next
  }

  proof unpaused_days_all_run(pauses, start, day, day + left)
  Date.from_day_number(day + left)
}

proof fn unpaused_days_all_run(pauses: [Span], missed: Int, before: Int, through: Int) {
  require missed <= before <= through
  require every day in before + 1..through + 1 { not is_paused(pauses, day) }
  claim running_days(pauses, missed, through)
    == running_days(pauses, missed, before) + through - before
  decreases through - before

  if through > before { unpaused_days_all_run(pauses, missed, before, through - 1) }
}

proof fn paused_days_are_free(pauses: [Span], missed: Int, before: Int, through: Int) {
  require missed <= before <= through
  require every day in before + 1..through + 1 { is_paused(pauses, day) }
  claim running_days(pauses, missed, through) == running_days(pauses, missed, before)
  decreases through - before

  if through > before { paused_days_are_free(pauses, missed, before, through - 1) }
}

// Pausing more days never brings an expiration date closer. So two lists that pause the same days
// give the same date, however their pauses overlap or repeat.
pub proof fn pauses_never_shorten(missed: Date, days: MakeupDays, fewer: [Span], more: [Span]) {
  require is_in_order(fewer) and is_in_order(more)
  require every day: Int {
    if is_paused(fewer, day) { is_paused(more, day) }
  }

  claim if last_day(missed, days, fewer) returns early {
    if last_day(missed, days, more) returns late { early.day_number() <= late.day_number() }
  }

  if last_day(missed, days, fewer) returns early and last_day(missed, days, more) returns late {
    reaches_count_first(fewer, more, missed.day_number(), early.day_number(), late.day_number())
  }
}

proof fn reaches_count_first(fewer: [Span], more: [Span], missed: Int, early: Int, late: Int) {
  require every day: Int {
    if is_paused(fewer, day) { is_paused(more, day) }
  }

  require running_days(fewer, missed, early) == running_days(more, missed, late) > 0
  require not is_paused(fewer, early)
  claim early <= late

  if late < early { runs_slower(fewer, more, missed, late, early - 1) }
}

proof fn runs_slower(fewer: [Span], more: [Span], missed: Int, a: Int, b: Int) {
  require every day: Int {
    if is_paused(fewer, day) { is_paused(more, day) }
  }

  require a <= b
  claim running_days(more, missed, a) <= running_days(fewer, missed, b)
  decreases b - missed

  if b > missed { runs_slower(fewer, more, missed, min(a, b - 1), b - 1) }
}
