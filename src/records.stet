// Reads students' histories from the database, for the rules to work on, and saves the bookings
// that they accept.
import sql { Row }
import server/db { Tx }
import server/row
import ./access { Student }
import ./rules/calendar { Span }
import ./rules/history { Absence, Booking, History }
import ./rules/lessons { Block }
import ./rules/makeups { Makeup }
import ./rules/placement { Placement }
import ./rules/timetable { Class }

pub fn load(edit tx: Tx, student: Student) -> History {
  load_all(edit tx, [student]).pop() else panic("each student has a history")
}

data Hers<T> { student_id: Int, record: T }
Hers<T: Row> is Row

// Returns their histories in the same order. It sends as many statements for a school as for one.
pub fn load_all(edit tx: Tx, students: [Student]) -> List<History> {
  of = access.records_of(students)
  classes = tx.all<Class>("""
    select * from {access.classes()} where exists (
      select 1 from {of.placements}
      where placement.group_id = class.group_id and placement.starts_on <= class.day)
    """)
  closures = load_closures(edit tx)
  var found = Map.of(students, student => (student.id, History { closures }))

  for row in tx.all<Hers<Placement>>("select * from {of.placements}") {
    found[row.student_id].placements.push(row.record)
  }

  for row in tx.all<Hers<Span>>("select * from {of.breaks} where status = 'agreed'") {
    found[row.student_id].agreed_breaks.push(row.record)
  }

  for row in tx.all<Hers<Block>>("select * from {of.payments} order by id") {
    found[row.student_id].blocks.push(row.record)
  }

  absences = tx.all<Hers<Absence>>("""
    select student_id, absence.id as absence_id, reported_at, reported_for, notice_hours,
      makeup_days, is_excused, class.*
    from {of.absences} join {access.classes()} on class.id = absence.class_id
    order by day, starts, absence.id
    """)
  for row in absences { found[row.student_id].absences.push(row.record) }

  bookings = tx.all<Hers<Booking>>("""
    select booking.student_id, booking.id as booking_id, absence_id, status, called_off_day,
      from_wait, class.*, hand_back.booking_id is not null as has_late_hand_back, handed_back_on
    from {of.bookings} join {access.classes()} on class.id = booking.class_id
      left join {of.late_hand_backs} on hand_back.booking_id = booking.id
    order by booking.id
    """)
  for row in bookings { found[row.student_id].bookings.push(row.record) }

  students.map(student => {
    history = found[student.id]
    groups = history.placements.filter_map(each => each.group_id)
    History { ..history, classes: classes.filter(class => groups.has(class.group_id)) }
  })
}

pub fn load_closures(edit tx: Tx) -> List<Span> {
  tx.all<Span>("select first_day, last_day from {access.closures()}")
}

// Returns its id. main.stet claims that the rules have accepted each booking that's saved.
pub fn save_booking(
  edit tx: Tx,
  student: Student,
  makeup: Makeup,
  class: Class,
  from_wait: Bool,
) -> Int {
  row.required(tx.execute_one<Int>("""
    insert into {access.bookings(student)} (student_id, absence_id, class_id, status, from_wait)
    values ({student.id}, {makeup.absence.id}, {class.id}, 'booked', {from_wait}) returning id
    """))
}
