// Which classes a makeup can be used in. Offering a class and booking it ask the same function.
import sql { Row }
import ./expiry { is_paused }
import ./history { Booking, BookingStatus, History }
import ./lessons
import ./makeups { Makeup, has_days_left, has_true_expiry }
import ./placement
import ./timetable { Class }

pub data Opening is Row { class: Class, free_seats: Int }

pub type Refusal =
  | already_booked
  | started
  | class_off
  | before_absence
  | expired
  | on_break
  | wrong_level
  | clash
  | full

// Whether the student's latest placement on the class's day is at its level.
spec fn is_at_level(history: History, class: Class) -> Bool {
  any current in history.placements {
    current.level_id == class.level_id
      and current.starts_on <= class.day
      and every other in history.placements {
        other.starts_on <= current.starts_on or other.starts_on > class.day
      }
  }
}

spec fn takes_place(history: History, class: Class) -> Bool {
  not class.is_canceled
    and not is_paused(history.closures, class.day.day_number())
    and not is_paused(history.agreed_breaks, class.day.day_number())
}

spec fn stands(history: History, booking: Booking) -> Bool {
  booking.status is :booked
    and takes_place(history, booking.class)
    and not lessons.is_own(booking.class, history.placements)
}

// Whether the makeup has been used, or is booked in a class that's still to come.
pub spec fn is_spent(history: History, makeup: Makeup) -> Bool {
  any booking in history.bookings {
    booking.absence_id == makeup.absence.id and stands(history, booking)
  }
}

pub spec fn are_apart(a: Class, b: Class) -> Bool {
  a.day != b.day or a.ends <= b.starts or b.ends <= a.starts
}

// Whether she has no class of her own at that time, and no other makeup.
spec fn is_free_for(history: History, makeup: Makeup, class: Class) -> Bool {
  every own in history.classes { are_apart(own, class) or not history.owes_for(own) }
    and every other in history.bookings {
      are_apart(other.class, class)
        or other.absence_id == makeup.absence.id
        or not stands(history, other)
    }
}

// This counts the makeup's days in the records, and doesn't read its `expires_on`.
spec fn suits(history: History, makeup: Makeup, class: Class) -> Bool {
  placement.on(history.placements, class.day) is some(current)
    and current.level_id == class.level_id
    and takes_place(history, class)
    and class.starts_at() > makeup.absence.class.starts_at()
    and has_days_left(history, makeup.absence, class.day.day_number())
    and is_free_for(history, makeup, class)
}

pub spec fn may_offer(history: History, makeup: Makeup, opening: Opening, now: Moment) -> Bool {
  suits(history, makeup, opening.class)
    and not is_spent(history, makeup)
    and opening.class.starts_at() > now
    and opening.free_seats > 0
}

pub fn suitable(
  history: History,
  makeup: Makeup,
  openings: [Opening],
  now: Moment,
) -> List<Opening> {
  proved require has_true_expiry(history, makeup)
  claim result == openings.filter(opening => may_offer(history, makeup, opening, now))
  claim every offer in result {
    is_at_level(history, offer.class) and offer.class.day <= makeup.expires_on
  }

  openings.filter(opening => refusal(history, makeup, opening, now) is none)
}

pub fn refusal(history: History, makeup: Makeup, opening: Opening, now: Moment) -> Refusal? {
  proved require has_true_expiry(history, makeup)
  claim (result is none) == may_offer(history, makeup, opening, now)
  claim if result is none {
    is_at_level(history, opening.class) and opening.class.day <= makeup.expires_on
  }

  if history.booking_for(makeup.absence.id) is not none { return :already_booked }
  if opening.class.has_started(now) { return :started }
  if misfit(history, makeup, opening.class) is some(reason) { return reason }
  if opening.free_seats <= 0 { :full } else { none }
}

// Returns the status that a booking should have now, if its class is still to come.
pub fn reviewed(history: History, earned: [Makeup], booking: Booking) -> BookingStatus {
  proved require every makeup in earned { has_true_expiry(history, makeup) }

  // A booking is kept exactly as long as it suits, and is its makeup's only one.
  spec spending = earned.first_where(makeup => makeup.absence.id == booking.absence_id)
  spec is_only_one = every other in history.bookings {
    other.id == booking.id or other.absence_id != booking.absence_id or not stands(history, other)
  }

  claim (result is :booked)
    == (stands(history, booking)
      and is_only_one
      and spending is some(makeup)
      and suits(history, makeup, booking.class))
  claim (result is :class_canceled) == makeups.was_called_off(history, booking)
  claim if result is :booked {
    is_at_level(history, booking.class)
      and takes_place(history, booking.class)
      and any makeup in earned {
        makeup.absence.id == booking.absence_id and booking.class.day <= makeup.expires_on
      }
  }

  status = history.status_of(booking)
  if status is not :booked { return status }
  if is_spent_elsewhere(history, booking) { return :unsuitable }
  makeup = earned.first_where(each => each.absence.id == booking.absence_id) else return :unsuitable
  if misfit(history, makeup, booking.class) is none { :booked } else { :unsuitable }
}

// This happens when the teacher undoes whatever had handed back an earlier visit.
fn is_spent_elsewhere(history: History, booking: Booking) -> Bool {
  history.bookings.any(other => {
    other.absence_id == booking.absence_id
      and other.id != booking.id
      and history.status_of(other) is :booked
  })
}

// Returns the bookings that have to go, now that the class of `visit` has been moved. That's the
// visit if it's spoiled anyway, and otherwise any of her other makeups that it's now on top of.
pub fn displaced(history: History, visit: Booking, now: Moment) -> List<Booking> {
  // She doesn't lose the visit as well as another, or any that has started or is at another time.
  claim result == [visit] or every other in result {
    other.id != visit.id
      and not are_apart(other.class, visit.class)
      and other.class.starts_at() > now
  }

  // Nor is she left with two at once that are still to come.
  claim result == [visit] or every other in history.bookings {
    if other.id != visit.id and stands(history, other) and other.class.starts_at() > now {
      are_apart(other.class, visit.class) or result.has(other)
    }
  }

  rivals = history.bookings.filter(other => {
    other.id != visit.id
      and other.class.overlaps(visit.class)
      and other.status is :booked
      and not other.class.has_started(now)
  })

  alone = History { ..history, bookings: history.bookings.filter(each => not rivals.has(each)) }
  if reviewed(alone, makeups.earned(alone), visit) is :booked { rivals } else { [visit] }
}

// The refusals that would also end a booking that's already been made.
fn misfit(history: History, makeup: Makeup, class: Class) -> Refusal? {
  proved require has_true_expiry(history, makeup)
  claim (result is none) == suits(history, makeup, class)
  claim if result is none {
    is_at_level(history, class) and class.day <= makeup.expires_on
  }

  proof makeups.lasts_through_expiry(history, makeup, class.day)
  if class.status(history.closures) is not :held { return :class_off }
  if class.starts_at() <= makeup.absence.class.starts_at() { return :before_absence }
  if class.day > makeup.expires_on { return :expired }
  if history.is_on_break(class.day) { return :on_break }
  if placement.on(history.placements, class.day)?.level_id != class.level_id { return :wrong_level }
  if is_busy(history, makeup, class) { :clash } else { none }
}

// Her own class counts even if she's absent from it, since she can withdraw the absence.
fn is_busy(history: History, makeup: Makeup, class: Class) -> Bool {
  has_own_class = history.classes.any(other => {
    other.overlaps(class)
      and other.status(history.closures) is :held
      and history.is_member_for(other)
  })

  has_own_class or history.bookings.any(other => {
    other.absence_id != makeup.absence.id
      and other.class.overlaps(class)
      and history.status_of(other) is :booked
  })
}
