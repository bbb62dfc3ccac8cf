// A change to the timetable or to a student's records can spoil a makeup that's already booked, or
// need a seat that the waiting list gave out. So its route ends by telling `after` what it changed,
// and this module decides what follows from that.
import sql { Row }
import time { Date }
import server/db { Tx }
import ./access { Student, Teacher }
import ./records
import ./rules/calendar { Span }
import ./rules/history { BookingStatus, History }
import ./rules/makeups
import ./rules/offers { Opening }
import ./waiting_list
import ./waits

pub type Change =
  | payment_deleted(Student)
  | excuse_set(Student)
  | absence_withdrawn(Student)
  | break_added(Student)
  | break_decided(student: Student, is_agreed: Bool)
  | break_withdrawn(Student)
  | placements_changed(Student)
  | seats_set(Teacher)
  | classes_added_or_deleted(Teacher)
  // Classes on those days were called off, or put back on.
  | classes_off_or_on(teacher: Teacher, days: Span)
  | class_moved(teacher: Teacher, class_id: Int, from: Date)

pub fn after(edit tx: Tx, change: Change) {
  // Every makeup is back in line, and every seat is free, before the list gives any out.
  claim before offers.displaced { not waiting_list.serve called }
  claim before hand_back_spoiled { not waiting_list.serve called }
  claim before give_way { not waiting_list.serve called }

  // main.stet needs this, to prove which routes can take a seat from the list.
  claim if change.takes_seats_back() is none { give_way never called }

  match change {
    :payment_deleted(student)
      | :excuse_set(student)
      | :break_added(student)
      | :break_decided(student, _)
      | :break_withdrawn(student)
      | :placements_changed(student) => hand_back_spoiled(edit tx, student)
    :classes_added_or_deleted(teacher) => review_school(edit tx, teacher, changed: none)
    :classes_off_or_on(teacher, days) => review_school(edit tx, teacher, days)
    :class_moved(teacher, class_id, from) => {
      settle_visitors(edit tx, teacher, class_id, from)
      review_school(edit tx, teacher, changed: none)
    }
    // These two spoil no booking, and a family's own withdrawal can't free a seat either.
    :seats_set(_) => {}
    :absence_withdrawn(student) => if student.teacher is none { return }
  }

  if change.takes_seats_back() is some(teacher) { give_way(edit tx, teacher) }
  waiting_list.serve(edit tx)
}

// Returns the teacher, if she made the change and it's one that the list's bookings give way to.
fn Change.takes_seats_back(self) -> Teacher? {
  match self {
    :seats_set(teacher) => teacher
    :placements_changed(student) | :absence_withdrawn(student) | :break_withdrawn(student) =>
      student.teacher
    :break_decided(student, is_agreed) => if is_agreed { none } else { student.teacher }
    :payment_deleted(_) | :excuse_set(_) | :break_added(_) => none
    :classes_added_or_deleted(_) | :classes_off_or_on(_, _) | :class_moved(_, _, _) => none
  }
}

// ## Spoiled bookings

// `changed` has the days of any classes that the change called off or put back on. Past visits on
// other days aren't affected, so their students don't have to be loaded.
fn review_school(edit tx: Tx, teacher: Teacher, changed: Span?) {
  ids = tx.all<Int>("""
    select distinct student_id
    from {access.all_bookings(teacher)} join {access.classes()} on class.id = booking.class_id
    where status = 'booked' and (day >= {calendar.today(Clock.now())}
      or day between {changed?.first_day} and {changed?.last_day})
    order by student_id
    """)
  for id in ids {
    student = access.find_student(teacher, edit tx, id)
    hand_back_spoiled(edit tx, student)
  }
}

// A moved class's own visitors are settled first. One whose makeups now overlap each other can
// still keep one, and one who can't stay gets the week from `moved_from`.
fn settle_visitors(edit tx: Tx, teacher: Teacher, class_id: Int, moved_from: Date) {
  visitors = tx.all<Int>("""
    select student_id from {access.all_bookings(teacher)}
    where class_id = {class_id} and status = 'booked' order by student_id
    """)
  for id in visitors {
    student = access.find_student(teacher, edit tx, id)
    history = records.load(edit tx, student)
    visit = history.bookings.first_where(
      each => each.class.id == class_id and each.status is :booked
    ) else panic("she was just found among its visitors")
    for booking in offers.displaced(history, visit, Clock.now()) {
      lost_week_from = if booking.id == visit.id { moved_from } else { none }
      hand_back_before_class(edit tx, student, booking.id, :unsuitable, lost_week_from)
    }
  }
}

fn hand_back_spoiled(edit tx: Tx, student: Student) {
  (history, now) = (records.load(edit tx, student), Clock.now())
  earned = makeups.earned(history)
  for booking in history.bookings {
    if booking.status is not :booked or booking.class.has_started(now) { continue }
    status = offers.reviewed(history, earned, booking)
    if status is :booked { continue }
    lost_week_from = if status is :class_canceled { booking.class.day } else { none }
    hand_back_before_class(edit tx, student, booking.id, status, lost_week_from)
  }

  // This can come last, since no booking stands beside a visit that was used until now, or is
  // again.
  record_late_hand_backs(edit tx, student, history, now)
}

fn hand_back_before_class(
  edit tx: Tx,
  student: Student,
  booking_id: Int,
  status: BookingStatus,
  lost_week_from: Date?,
) {
  tx.must_change("""
    update {access.bookings(student)} set status = {status}, called_off_day = {lost_week_from}
    where id = {booking_id}
    """)
}

// ## Late hand-backs
// Once its class has started, a booking stays as it is, and only the hand-back's day is recorded.

data LateHandBack is Row { student_id: Int, booking_id: Int, handed_back_on: Date }

// A hand-back keeps its first day, whatever its reasons become, until the visit counts again.
fn record_late_hand_backs(edit tx: Tx, student: Student, history: History, now: Moment) {
  var new = List<LateHandBack>(), undone = List<Int>(), were_used = List<Int>()
  for booking in history.bookings {
    if booking.status is not :booked { continue }
    if history.status_of(booking) is :booked {
      if booking.has_late_hand_back { undone.push(booking.id) }
    } else if booking.class.has_started(now) and not booking.has_late_hand_back {
      were_used.push(booking.absence_id)
      new.push(LateHandBack {
        student_id: student.id,
        booking_id: booking.id,
        handed_back_on: calendar.today(now),
      })
    }
  }

  rows = access.late_hand_backs(student)
  if not new.is_empty() {
    _ = tx.insert_all(rows, new)
    waits.end(edit tx, student, were_used)
  }

  if not undone.is_empty() {
    tx.execute("delete from {rows} where booking_id = any({undone})")
  }
}

// ## Overfull classes

data ListBooking is Row { booking_id: Int, student_id: Int, opening: Opening }

// Hands back the list's bookings in classes that are overfull and still to come, the last made
// first. If that's not enough, the database's rule refuses the whole change.
fn give_way(edit tx: Tx, teacher: Teacher) {
  now = Clock.now()
  upcoming = tx.all<ListBooking>("""
    select booking.id as booking_id, student_id, opening.*
    from {access.all_bookings(teacher)} join {access.openings()} opening on opening.id = class_id
    where from_wait and status = 'booked' and day >= {calendar.today(now)}
    order by booking.id desc
    """)
  var freed = Map<Int, Int>()
  for row in upcoming {
    Opening { class, free_seats } = row.opening
    if class.has_started(now) or free_seats + (freed.get(class.id) else 0) >= 0 { continue }
    student = access.find_student(teacher, edit tx, row.student_id)
    hand_back_before_class(edit tx, student, row.booking_id, :unsuitable, lost_week_from: none)
    freed.increment(class.id)
  }
}
