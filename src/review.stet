// A change to the timetable or to a student's records can spoil a makeup that's already booked.
// Each such change ends with a review, which frees the seat and hands the makeup back. If the
// class has started, the booking stays as it is, and the review only records the hand-back's day.
// The waiting list is served last, so that it sees those seats and makeups.
import sql { Row }
import time { Date }
import server/db { Tx }
import ./access { Student, Teacher }
import ./records
import ./rules/calendar { Span }
import ./rules/history { Booking, BookingStatus, History }
import ./rules/makeups
import ./rules/offers
import ./waiting_list
import ./waits

pub fn one_student(edit tx: Tx, student: Student) {
  claim before hand_back_spoiled { not waiting_list.serve called }

  hand_back_spoiled(edit tx, student)
  waiting_list.serve(edit tx)
}

// A group's own students come first, so a change by which the teacher seats her in a class can also
// take seats from the list.
pub fn seated_student(edit tx: Tx, teacher: Teacher, student: Student) {
  claim before hand_back_spoiled { not waiting_list.serve called }

  hand_back_spoiled(edit tx, student)
  overfull_classes(edit tx, teacher)
}

// A makeup that gives way is back in line before any seat is given out.
pub fn overfull_classes(edit tx: Tx, teacher: Teacher) {
  claim before waiting_list.give_way { not waiting_list.serve called }

  waiting_list.give_way(edit tx, teacher)
  waiting_list.serve(edit tx)
}

// The class's own visitors are settled first. One whose makeups now overlap each other can still
// keep one, and one who can't stay gets the week from `moved_from`.
pub fn moved_class(edit tx: Tx, teacher: Teacher, class_id: Int, moved_from: Date) {
  claim before offers.displaced { not waiting_list.serve called }

  visitors = tx.all<Int>("""
    select student_id from {access.all_bookings(teacher)}
    where class_id = {class_id} and status = 'booked' order by student_id
    """)
  for id in visitors {
    student = access.find_student(teacher, edit tx, id)
    history = records.load(edit tx, student)
    visit = history.bookings.first_where(
      each => each.class.id == class_id and each.status is :booked
    ) else panic("she was just found among its visitors")
    for booking in offers.displaced(history, visit, Clock.now()) {
      called_off_day = if booking.id == visit.id { moved_from } else { none }
      hand_back(edit tx, student, booking, :unsuitable, called_off_day)
    }
  }

  whole_school(edit tx, teacher, changed: none)
}

fn hand_back_spoiled(edit tx: Tx, student: Student) {
  (history, now) = (records.load(edit tx, student), Clock.now())
  earned = makeups.earned(history)
  for booking in history.bookings {
    if booking.status is not :booked or booking.class.has_started(now) { continue }
    status = offers.reviewed(history, earned, booking)
    if status is :booked { continue }
    called_off_day = if status is :class_canceled { booking.class.day } else { none }
    hand_back(edit tx, student, booking, status, called_off_day)
  }

  // This can come last, since no booking stands beside a visit that was used until now, or is
  // again.
  record_hand_backs(edit tx, student, history, now)
}

fn hand_back(
  edit tx: Tx,
  student: Student,
  booking: Booking,
  status: BookingStatus,
  called_off_day: Date?,
) {
  tx.must_change("""
    update {access.bookings(student)} set status = {status}, called_off_day = {called_off_day}
    where id = {booking.id}
    """)
}

data HandBack is Row { student_id: Int, booking_id: Int, handed_back_on: Date }

// A hand-back keeps its first day, whatever its reasons become, until the visit counts again.
fn record_hand_backs(edit tx: Tx, student: Student, history: History, now: Moment) {
  var new = List<HandBack>(), undone = List<Int>(), were_used = List<Int>()
  for booking in history.bookings {
    if booking.status is not :booked { continue }
    if history.status_of(booking) is :booked {
      if booking.has_hand_back { undone.push(booking.id) }
    } else if booking.class.has_started(now) and not booking.has_hand_back {
      were_used.push(booking.absence_id)
      new.push(HandBack {
        student_id: student.id,
        booking_id: booking.id,
        handed_back_on: calendar.today(now),
      })
    }
  }

  rows = access.hand_backs(student)
  if not new.is_empty() {
    _ = tx.insert_all(rows, new)
    waits.end(edit tx, student, were_used)
  }

  if not undone.is_empty() {
    tx.execute("delete from {rows} where booking_id = any({undone})")
  }
}

// `changed` has the days of any classes that the change called off or put back on. Past visits on
// other days aren't affected, so their students don't have to be loaded.
pub fn whole_school(edit tx: Tx, teacher: Teacher, changed: Span?) {
  claim before hand_back_spoiled { not waiting_list.serve called }

  ids = tx.all<Int>("""
    select distinct student_id
    from {access.all_bookings(teacher)} join {access.classes()} on class.id = booking.class_id
    where status = 'booked' and (day >= {calendar.today(Clock.now())}
      or day between {changed?.first_day} and {changed?.last_day})
    order by student_id
    """)
  for id in ids {
    student = access.find_student(teacher, edit tx, id)
    hand_back_spoiled(edit tx, student)
  }

  waiting_list.serve(edit tx)
}
