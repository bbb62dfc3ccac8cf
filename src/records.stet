// Reads a student's history from the database, for the rules to work on.
import server/db { Tx }
import ./access { Student }
import ./rules/calendar { Span }
import ./rules/history { Absence, Booking, History }
import ./rules/lessons { Block }
import ./rules/placement { Placement }
import ./rules/timetable { Class }

pub fn load(edit tx: Tx, student: Student) -> History {
  placements = access.placements(student)
  History {
    classes: tx.all<Class>("""
      select * from {access.classes()} where exists (
        select 1 from {placements}
        where placement.group_id = class.group_id and placement.starts_on <= class.day)
      """),
    placements: tx.all<Placement>("select * from {placements}"),
    closures: load_closures(edit tx),
    agreed_breaks: tx.all<Span>("select * from {access.breaks(student)} where status = 'agreed'"),
    blocks: tx.all<Block>("select * from {access.payments(student)} order by id"),
    absences: tx.all<Absence>("""
      select absence.id as absence_id, reported_at, notice_hours, makeup_days, is_excused, class.*
      from {access.absences(student)} join {access.classes()} on class.id = absence.class_id
      order by day, starts, absence.id
      """),
    bookings: tx.all<Booking>("""
      select booking.id as booking_id, absence_id, status, class.*,
        hand_back.booking_id is not null as has_hand_back, handed_back_on
      from {access.bookings(student)} join {access.classes()} on class.id = booking.class_id
        left join {access.hand_backs(student)} on hand_back.booking_id = booking.id
      order by booking.id
      """),
  }
}

pub fn load_closures(edit tx: Tx) -> List<Span> {
  tx.all<Span>("select first_day, last_day from {access.closures()}")
}
