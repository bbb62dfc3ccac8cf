// All the recorded facts that bear on one student.
part proofs/history

import json { Json }
import sql { Row }
import time { Date }
import ./calendar { Span }
import ./expiry { MakeupDays }
import ./lessons { Block, Lesson, Renewal, bought }
import ./placement { Placement }
import ./timetable { Class }

pub type NoticeHours = Int where 0 <= it <= 30 * 24
pub data Terms is Json, Row { notice_hours: NoticeHours, makeup_days: MakeupDays }

pub data Absence {
  id: Int,
  class: Class,
  reported_at: Moment,
  // The start that the class had then. It may have been moved since.
  reported_for: Moment,
  terms: Terms,
  is_excused: Bool,
}

pub Absence is Row { id as "absence_id" }

// Only `booked` holds a seat and spends the makeup. The others say why it was handed back. A
// hand-back is late if the class has started. That leaves the stored status as `booked`, so ask
// `History.status_of`.
pub type BookingStatus = booked | class_canceled | unsuitable
pub BookingStatus is Row

// What has become of a booking by some time. It's never stored, since nothing is written when a
// class starts.
pub type Progress = booked | used | class_canceled | unsuitable
pub Progress is Json

// The use of an absence's makeup in another class.
pub data Booking {
  id: Int,
  absence_id: Int,
  class: Class,
  status: BookingStatus,
  // If a hand-back before its class gave the makeup a week, this is that week's first day. It's the
  // day that the class was on when it was called off, or the day that it was moved from.
  lost_week_from: Date? = none,
  // Whether the waiting list made it.
  from_wait: Bool = false,
  // Whether the last review found it handed back after its class had started.
  has_late_hand_back: Bool = false,
  // The day on which that happened, unless it was before such days were recorded.
  handed_back_on: Date? = none,
}

pub Booking is Row {
  id as "booking_id"
  lost_week_from as "called_off_day"
}

pub data History {
  // These may include classes that her groups had while she wasn't in them.
  classes: List<Class> = [],
  placements: List<Placement> = [],
  closures: List<Span> = [],
  agreed_breaks: List<Span> = [],
  // In the order that they were recorded.
  blocks: List<Block> = [],
  absences: List<Absence> = [],
  bookings: List<Booking> = [],
}

// Whether the class is one of her own that's held outside her breaks.
pub spec fn History.owes_for(self, class: Class) -> Bool {
  lessons.is_own(class, @placements)
    and not lessons.is_interrupted(class, @closures, @agreed_breaks)
}

pub fn History.lessons(self) -> List<Lesson> {
  // Each of her own classes is listed once, earliest first, and no other is.
  claim is_permutation(
    result.map(lesson => lesson.class),
    @classes.filter(class => lessons.is_own(class, @placements)),
  )
  claim every at, lesson in result {
    every before in 0..at { result[before].class.starts_at() <= lesson.class.starts_at() }
  }

  claim every lesson in result { lesson.is_due() == @owes_for(lesson.class) }
  claim every lesson in result { (lesson.charge is :canceled) == lesson.class.is_canceled }
  claim lessons.spends_exactly(result, @blocks)
  claim lessons.covers_all_it_can(result, @blocks)

  lessons.charge(lessons.own_classes(@classes, @placements), @closures, @agreed_breaks, @blocks)
}

// How many classes she has to pay for, to the end of the timetable.
pub spec fn History.owed_in_all(self) -> Int { @classes.count(class => @owes_for(class)) }

// The same, among those that have started.
pub spec fn History.owed_by(self, now: Moment) -> Int {
  @classes.count(class => @owes_for(class) and class.starts_at() <= now)
}

// The same, among those on or before that day.
pub spec fn History.owed_through(self, day: Int) -> Int {
  @classes.count(class => @owes_for(class) and class.day.day_number() <= day)
}

// Whether the `nth` class that she has to pay for, counting from 1, is on that day.
pub spec fn History.has_nth_lesson_on(self, nth: Int, day: Date) -> Bool {
  @owed_through(day.day_number() - 1) < nth <= @owed_through(day.day_number())
}

// The claims count her classes in the records, and don't depend on how `lessons` charges them.
pub fn History.renewal(self, now: Moment) -> Renewal {
  spec paid_for = bought(@blocks)
  claim result.lessons_left == max(paid_for - @owed_by(now), 0)
  claim result.lessons_owed == max(@owed_by(now) - paid_for, 0)
  claim match result.renews_on {
    some(day) => @has_nth_lesson_on(paid_for + 1, day)
    none => @owed_in_all() <= paid_for
  }

  claim match result.paid_through {
    some(day) => @has_nth_lesson_on(min(paid_for, @owed_in_all()), day)
    none => min(paid_for, @owed_in_all()) == 0
  }

  own = @lessons()
  proof count_earliest(self, own, class => class.starts_at() <= now)
  proof first_unpaid_comes_next(self, own)
  proof last_paid_comes_last(self, own)
  lessons.renewal(own, @blocks, now)
}

pub fn History.is_on_break(self, day: Date) -> Bool { @agreed_breaks.any(span => span.covers(day)) }

// Whether the class is of the group that she's in on its day.
pub fn History.is_member_for(self, class: Class) -> Bool {
  placement.on(@placements, class.day)?.group_id == class.group_id
}

// A cancellation, a break or a placement in that class's group hands a makeup back, even if it's
// only recorded after the class.
pub fn History.status_of(self, booking: Booking) -> BookingStatus {
  if booking.status is not :booked { return booking.status }
  if booking.class.status(@closures) is not :held { return :class_canceled }
  if @is_on_break(booking.class.day) or @is_member_for(booking.class) {
    :unsuitable
  } else {
    :booked
  }
}

// A booking that stands is used once its class starts, whether or not she comes.
pub fn History.progress_of(self, booking: Booking, now: Moment) -> Progress {
  match @status_of(booking) {
    :booked => if booking.class.has_started(now) { :used } else { :booked }
    :class_canceled => :class_canceled
    :unsuitable => :unsuitable
  }
}

// Returns the booking that has spent this absence's makeup.
pub fn History.booking_for(self, absence_id: Int) -> Booking? {
  // No class costs her both a makeup and a lesson.
  claim if result is some(spent) { not @owes_for(spent.class) }

  @bookings.first_where(
    booking => booking.absence_id == absence_id and @status_of(booking) is :booked
  )
}

pub fn History.has_used(self, absence_id: Int, now: Moment) -> Bool {
  @booking_for(absence_id) is some(booking) and @progress_of(booking, now) is :used
}
