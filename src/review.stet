// A change to the timetable or to a student's records can spoil a makeup that's already booked.
// Each such change ends with a review, which frees the seat and hands the makeup back.
import server/db { Tx }
import ./access { Student, Teacher }
import ./records
import ./rules/calendar
import ./rules/makeups
import ./rules/offers

pub fn one_student(edit tx: Tx, student: Student) {
  (history, now) = (records.load(edit tx, student), Clock.now())
  earned = makeups.earned(history)
  for booking in history.bookings {
    if booking.status is not :booked or booking.class.has_started(now) { continue }
    status = offers.reviewed(history, earned, booking)
    if status is :booked { continue }
    tx.must_change(
      "update {access.bookings(student)} set status = {status} where id = {booking.id}"
    )
  }
}

pub fn whole_school(edit tx: Tx, teacher: Teacher) {
  ids = tx.all<Int>("""
    select distinct student_id
    from {access.all_bookings(teacher)} join {access.classes()} on class.id = booking.class_id
    where status = 'booked' and day >= {calendar.today(Clock.now())} order by student_id
    """)
  for id in ids {
    student = access.find_student(teacher, edit tx, id)
    one_student(edit tx, student)
  }
}
