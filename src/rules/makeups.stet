// Which absences earn a makeup, and when each expires.
import json { Json }
import time { Date }
import ./calendar { Span }
import ./expiry { is_paused }
import ./history { Absence, Booking, History }
import ./lessons { Lesson }
import ./timetable { Class }

// `not_charged` means that the class cost no lesson, so there's nothing to make up.
pub type Verdict = earned_makeup | not_charged | unpaid | reported_late
pub Verdict is Json

spec fn has_notice(absence: Absence) -> Bool {
  notice = absence.reported_for.micros() - absence.reported_at.micros()
  absence.is_excused or notice >= absence.terms.notice_hours * 3_600_000_000
}

pub fn verdict(absence: Absence, lessons: [Lesson]) -> Verdict {
  // Nobody gets both a lesson back and a makeup for it, or a makeup for a lesson that isn't paid.
  claim if result is :earned_makeup {
    any lesson in lessons { lesson.class.id == absence.class.id and lesson.is_paid() }
  }

  // A class is listed at most once, so this leaves one answer.
  spec missed = lessons.filter(lesson => lesson.class.id == absence.class.id)
  claim match result {
    :earned_makeup => has_notice(absence)
    :reported_late => not has_notice(absence) and any lesson in missed { lesson.is_paid() }
    :unpaid => any lesson in missed { lesson.charge is :unpaid }
    :not_charged => missed.is_empty() or any lesson in missed { not lesson.is_due() }
  }

  lesson = lessons.first_where(each => each.class.id == absence.class.id) else return :not_charged
  is_in_time = absence.reported_for - absence.reported_at >= 1h * absence.terms.notice_hours
  match lesson.charge {
    :canceled | :closed | :on_break => :not_charged
    :unpaid => :unpaid
    :paid(_) if absence.is_excused or is_in_time => :earned_makeup
    :paid(_) => :reported_late
  }
}

// Wherever its class is moved, and whatever that does to her lessons, an absence that earned a
// makeup doesn't become late, and a late one doesn't earn one.
pub proof fn move_keeps_notice(absence: Absence, moved: Class, before: [Lesson], after: [Lesson]) {
  spec was = verdict(absence, before)
  spec becomes = verdict(Absence { ..absence, class: moved }, after)
  claim if was is :earned_makeup { becomes is not :reported_late }
  claim if was is :reported_late { becomes is not :earned_makeup }
}

// Only `earned` can make one.
pub type Makeup { pub readonly absence: Absence, pub readonly expires_on: Date }

pub type MakeupStatus = available | booked | used | expired
pub MakeupStatus is Json

pub fn Makeup.status(self, history: History, now: Moment) -> MakeupStatus {
  match history.booking_for(@absence.id) {
    some(booking) => if history.progress_of(booking, now) is :used { :used } else { :booked }
    none => if calendar.today(now) > @expires_on { :expired } else { :available }
  }
}

// Whether the teacher canceled the class that this booking was in, or closed the school that day.
pub spec fn was_called_off(history: History, booking: Booking) -> Bool {
  match booking.status {
    :booked =>
      booking.class.is_canceled or is_paused(history.closures, booking.class.day.day_number())
    :class_canceled => true
    :unsuitable => false
  }
}

// Whether it was handed back because the teacher moved its class.
spec fn was_moved_off(booking: Booking) -> Bool {
  booking.status is :unsuitable and booking.lost_week_from is not none
}

// Whether a closure, a break or a canceled class of her own falls on this day.
spec fn is_day_off(history: History, day: Int) -> Bool {
  is_paused(history.closures, day)
    or is_paused(history.agreed_breaks, day)
    or any class in history.classes {
      class.day.day_number() == day
        and class.is_canceled
        and lessons.is_own(class, history.placements)
    }
}

spec fn is_in_lost_week(history: History, absence: Absence, day: Int) -> Bool {
  any booking in history.bookings {
    booking.absence_id == absence.id
      and (was_called_off(history, booking) or was_moved_off(booking))
      and 0 <= day - (booking.lost_week_from else booking.class.day).day_number() < 7
  }
}

// Whether this booking used the absence's makeup, and a later change has handed it back.
spec fn was_handed_back_late(history: History, absence: Absence, booking: Booking) -> Bool {
  booking.absence_id == absence.id
    and booking.status is :booked
    and (lessons.is_interrupted(booking.class, history.closures, history.agreed_breaks)
      or lessons.is_own(booking.class, history.placements))
}

// Whether the day is between such a booking's class and its hand-back, including both.
spec fn counted_as_used(history: History, absence: Absence, day: Int) -> Bool {
  any booking in history.bookings {
    was_handed_back_late(history, absence, booking)
      and booking.handed_back_on is some(back)
      and booking.class.day.day_number() <= day <= back.day_number()
  }
}

spec fn counts_against(history: History, absence: Absence, day: Int) -> Bool {
  not is_day_off(history, day)
    and not is_in_lost_week(history, absence, day)
    and not counted_as_used(history, absence, day)
}

// How many of its days the absence's makeup has used up, by the end of `through`.
spec fn days_used(history: History, absence: Absence, through: Int) -> Int {
  decreases through - absence.class.day.day_number()

  if through <= absence.class.day.day_number() { return 0 }
  days_used(history, absence, through - 1)
    + if counts_against(history, absence, through) { 1 } else { 0 }
}

// Whether the makeup was used and handed back, and no day since then has counted when `day` begins.
spec fn is_owed_a_day(history: History, absence: Absence, day: Int) -> Bool {
  any booking in history.bookings {
    was_handed_back_late(history, absence, booking)
      and booking.handed_back_on is some(back)
      and every since in back.day_number() + 1..day { not counts_against(history, absence, since) }
  }
}

// Whether the absence's makeup has any days left when `day` begins.
pub spec fn has_days_left(history: History, absence: Absence, day: Int) -> Bool {
  days_used(history, absence, day - 1) < absence.terms.makeup_days
    or is_owed_a_day(history, absence, day)
}

// Whether `expires_on` is the very day on which the makeup uses up the last of its days.
pub spec fn has_true_expiry(history: History, makeup: Makeup) -> Bool {
  last = makeup.expires_on.day_number()
  has_days_left(history, makeup.absence, last)
    and not has_days_left(history, makeup.absence, last + 1)
    and counts_against(history, makeup.absence, last)
}

// Returns a makeup for each absence that earned one, whether or not it can still be used.
pub fn earned(history: History) -> List<Makeup> {
  claim if history.lessons() returns own {
    result.map(makeup => makeup.absence)
      == history.absences.filter(absence => verdict(absence, own) is :earned_makeup)
  }

  claim every makeup in result { has_true_expiry(history, makeup) }

  // A used makeup never comes back expired. It lasts to a later day, and one that isn't paused.
  claim every makeup in result {
    every booking in history.bookings {
      if was_handed_back_late(history, makeup.absence, booking)
          and booking.handed_back_on is some(back) {
        back < makeup.expires_on
          and counts_against(history, makeup.absence, makeup.expires_on.day_number())
      }
    }
  }

  own = history.lessons()
  shared_pauses = student_pauses(history, own)
  history.absences
    .filter(absence => verdict(absence, own) is :earned_makeup)
    .map(absence => makeup_for(history, absence, shared_pauses))
}

// A makeup has the id of the absence that earned it.
pub fn find(history: History, id: Int) -> Makeup? {
  claim if result is some(makeup) { makeup.absence.id == id and has_true_expiry(history, makeup) }

  earned(history).first_where(makeup => makeup.absence.id == id)
}

fn makeup_for(history: History, absence: Absence, shared_pauses: [Span]) -> Makeup {
  proved require every day: Int { is_paused(shared_pauses, day) == is_day_off(history, day) }
  claim result.absence == absence and has_true_expiry(history, result)

  own_pauses = lost_weeks(history, absence) + spans_as_used(history, absence)
  pauses = (copy shared_pauses + own_pauses).sorted_by(pause => pause.first_day.day_number())
  runs_out_on = expiry.last_day(absence.class.day, absence.terms.makeup_days, pauses)
  proof counts_agree(history, absence, pauses, runs_out_on.day_number())

  // If a pause has been removed, its days can run out before it was handed back. It then gets one.
  if last_late_hand_back(history, absence) is some(back) and back >= runs_out_on {
    expires_on = expiry.last_day(back, 1, pauses)
    proof days_used_grows(history, absence, runs_out_on.day_number(), expires_on.day_number())
    return Makeup { absence, expires_on }
  }

  Makeup { absence, expires_on: runs_out_on }
}

// These extend all of her makeups.
fn student_pauses(history: History, own: [Lesson]) -> List<Span> {
  proved require is_permutation(
    own.map(lesson => lesson.class),
    history.classes.filter(class => lessons.is_own(class, history.placements)),
  )
  proved require every lesson in own { (lesson.charge is :canceled) == lesson.class.is_canceled }
  claim every day: Int { is_paused(result, day) == is_day_off(history, day) }

  canceled = own
    .filter(lesson => lesson.charge is :canceled)
    .map(lesson => Span { first_day: lesson.class.day, last_day: lesson.class.day })
  history.closures + history.agreed_breaks + canceled
}

// If the class that a makeup was booked in is called off, or moved to where she can't come, it's a
// week until that group meets again. Moving the class afterward doesn't change that week.
fn lost_weeks(history: History, absence: Absence) -> List<Span> {
  claim every day: Int {
    is_paused(result, day) == is_in_lost_week(history, absence, day)
  }

  history.bookings
    .filter(booking => {
      is_moved_off = booking.status is :unsuitable and booking.lost_week_from is not none
      booking.absence_id == absence.id
        and (is_moved_off or history.status_of(booking) is :class_canceled)
    })
    .map(booking => {
      first_day = booking.lost_week_from else booking.class.day
      last_day = first_day.plus_days(6) else panic("no class is after the year 2999")
      Span { first_day, last_day }
    })
}

// While a makeup counted as used, she couldn't book it.
fn spans_as_used(history: History, absence: Absence) -> List<Span> {
  claim every day: Int {
    is_paused(result, day) == counted_as_used(history, absence, day)
  }

  late_hand_backs(history, absence).filter_map(booking => Span {
    first_day: booking.class.day,
    last_day: try booking.handed_back_on,
  })
}

// Returns the latest day on which the makeup came back from a visit that's still handed back.
fn last_late_hand_back(history: History, absence: Absence) -> Date? {
  claim if result is some(latest) {
    any booking in history.bookings {
      was_handed_back_late(history, absence, booking) and booking.handed_back_on == latest
    }
  }

  claim every booking in history.bookings {
    if was_handed_back_late(history, absence, booking) and booking.handed_back_on is some(back) {
      result is some(latest) and back <= latest
    }
  }

  late_hand_backs(history, absence)
    .filter_map(booking => booking.handed_back_on)
    .max_by(day => day.day_number())
}

fn late_hand_backs(history: History, absence: Absence) -> List<Booking> {
  history.bookings.filter(booking => {
    booking.absence_id == absence.id
      and booking.status is :booked
      and history.status_of(booking) is not :booked
  })
}

// Up to its expiration date a makeup has a day left each morning, and after that it has none.
pub proof fn lasts_through_expiry(history: History, makeup: Makeup, day: Date) {
  require has_true_expiry(history, makeup)
  claim (day <= makeup.expires_on) == has_days_left(history, makeup.absence, day.day_number())

  last = makeup.expires_on.day_number()
  if day <= makeup.expires_on {
    days_used_grows(history, makeup.absence, day.day_number() - 1, last - 1)
  } else {
    // They were all used by the end of its last day, and the count never falls.
    days_used_grows(history, makeup.absence, last, day.day_number() - 1)
  }
}

proof fn days_used_grows(history: History, absence: Absence, early: Int, late: Int) {
  require early <= late
  claim days_used(history, absence, early) <= days_used(history, absence, late)
  decreases late - early

  if early < late { days_used_grows(history, absence, early, late - 1) }
}

// `expiry` counts a makeup's days from a list of pauses, and `days_used` from her records.
proof fn counts_agree(history: History, absence: Absence, pauses: [Span], through: Int) {
  require every day: Int {
    is_paused(pauses, day) != counts_against(history, absence, day)
  }

  claim expiry.running_days(pauses, absence.class.day.day_number(), through)
    == days_used(history, absence, through)
  decreases through - absence.class.day.day_number()

  if through > absence.class.day.day_number() {
    counts_agree(history, absence, pauses, through - 1)
  }
}
