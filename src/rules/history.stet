// All the recorded facts that bear on one student.
import json { Json }
import sql { Row }
import time { Date }
import ./calendar { Span }
import ./expiry { MakeupDays }
import ./lessons { Block, Lesson }
import ./placement { Placement }
import ./timetable { Class }

pub type NoticeHours = Int where 0 <= it <= 30 * 24
pub data Terms is Json, Row { notice_hours: NoticeHours, makeup_days: MakeupDays }

pub data Absence { id: Int, class: Class, reported_at: Moment, terms: Terms, is_excused: Bool }
pub Absence is Row { id as "absence_id" }

// Only `booked` holds a seat and spends the makeup. The others say why it was handed back. What's
// stored never changes once the class has started, so ask `History.status_of`.
pub type BookingStatus = booked | class_canceled | unsuitable
pub BookingStatus is Row

// The use of an absence's makeup in another class.
pub data Booking { id: Int, absence_id: Int, class: Class, status: BookingStatus }
pub Booking is Row { id as "booking_id" }

pub data History {
  // These may include classes that her groups had while she wasn't in them.
  classes: List<Class> = [],
  placements: List<Placement> = [],
  closures: List<Span> = [],
  agreed_breaks: List<Span> = [],
  // In the order that they were recorded.
  blocks: List<Block> = [],
  absences: List<Absence> = [],
  bookings: List<Booking> = [],
}

// Whether the class is one of her own that's held outside her breaks.
pub spec fn History.owes_for(self, class: Class) -> Bool {
  lessons.is_own(class, @placements)
    and not lessons.is_interrupted(class, @closures, @agreed_breaks)
}

pub fn History.lessons(self) -> List<Lesson> {
  // Each of her own classes is listed once, earliest first, and no other is.
  claim is_permutation(
    result.map(lesson => lesson.class),
    @classes.filter(class => lessons.is_own(class, @placements)),
  )
  claim every at, lesson in result {
    every before in 0..at { result[before].class.starts_at() <= lesson.class.starts_at() }
  }

  claim every lesson in result { lesson.is_due() == @owes_for(lesson.class) }
  claim every lesson in result { (lesson.charge is :canceled) == lesson.class.is_canceled }
  claim lessons.spends_exactly(result, @blocks)

  lessons.charge(lessons.own_classes(@classes, @placements), @closures, @agreed_breaks, @blocks)
}

pub fn History.is_on_break(self, day: Date) -> Bool { @agreed_breaks.any(span => span.covers(day)) }

// A cancellation or a break hands a makeup back, even if it's only recorded after the class.
pub fn History.status_of(self, booking: Booking) -> BookingStatus {
  if booking.status is not :booked { return booking.status }
  if booking.class.status(@closures) is not :held { return :class_canceled }
  if @is_on_break(booking.class.day) { :unsuitable } else { :booked }
}

// Returns the booking that has spent this absence's makeup.
pub fn History.booking_for(self, absence_id: Int) -> Booking? {
  @bookings.first_where(
    booking => booking.absence_id == absence_id and @status_of(booking) is :booked
  )
}
