// Which absences earn a makeup, and when each expires.
import json { Json }
import time { Date }
import ./calendar { Span }
import ./expiry
import ./history { Absence, History }
import ./lessons { Lesson }

// `not_charged` means that the class cost no lesson, so there's nothing to make up.
pub type Verdict = earned_makeup | not_charged | unpaid | reported_late
pub Verdict is Json

pub fn verdict(absence: Absence, lessons: [Lesson]) -> Verdict {
  // Nobody gets both a lesson back and a makeup for it, or a makeup for a lesson that isn't paid.
  claim if result is :earned_makeup {
    any lesson in lessons { lesson.class.id == absence.class.id and lesson.is_paid() }
  }

  lesson = lessons.first_where(each => each.class.id == absence.class.id) else return :not_charged
  deadline = absence.class.starts_at() - 1h * absence.terms.notice_hours
  match lesson.charge {
    :canceled | :closed | :on_break => :not_charged
    :unpaid => :unpaid
    :paid(_) if absence.is_excused or absence.reported_at <= deadline => :earned_makeup
    :paid(_) => :reported_late
  }
}

pub data Makeup { absence: Absence, expires_on: Date }

// Returns a makeup for each absence that earned one, whether or not it can still be used.
pub fn earned(history: History) -> List<Makeup> {
  own = history.lessons()
  shared_pauses = student_pauses(history, own)
  history.absences.filter_map(absence => {
    if verdict(absence, own) is not :earned_makeup { return none }
    pauses = copy shared_pauses + lost_weeks(history, absence)
    Makeup {
      absence,
      expires_on: expiry.last_day(absence.class.day, absence.terms.makeup_days, pauses),
    }
  })
}

// These extend all of her makeups.
fn student_pauses(history: History, own: [Lesson]) -> List<Span> {
  canceled = own
    .filter(lesson => lesson.charge is :canceled)
    .map(lesson => Span { first_day: lesson.class.day, last_day: lesson.class.day })
  history.closures + history.agreed_breaks + canceled
}

// If the class that a makeup was booked in is called off, it's a week until that group meets again.
fn lost_weeks(history: History, absence: Absence) -> List<Span> {
  history.bookings
    .filter(
      booking => booking.absence_id == absence.id and history.status_of(booking) is :class_canceled
    )
    .map(booking => Span {
      first_day: booking.class.day,
      last_day: booking.class.day.plus_days(6) else panic("no class is after the year 2999"),
    })
}
