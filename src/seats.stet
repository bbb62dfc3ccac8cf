// How many seats classes have, and who has them. A rule in the database refuses any change that
// would overfill a class, once the waiting list's bookings have given way.
import error
import json { Json }
import sql { Row }
import time { Date }
import server/db { Tx }
import server/http
import server/verbs { Verbs }
import ./access { Teacher }
import ./api { Day, Items, Seats }
import ./review
import ./rules/calendar

pub fn add_routes(edit router: http.Router<Text>) {
  router.change("PUT /groups/:id/seats", set_group_seats)
  router.change("PUT /classes/:id/seats", set_class_seats)
  router.query("GET /classes/:id/roster", show_roster)
}

data GroupSeats is Json { seats: Seats, from: Day? = none }

// This also applies to the classes that the group gets later.
fn set_group_seats(teacher: Teacher, edit tx: Tx, id: Int, new: GroupSeats) {
  from: Date = new.from else calendar.today(Clock.now())
  tx.must_change("update {access.groups_to_edit(teacher)} set seats = {new.seats} where id = {id}")
  tx.execute("""
    update {access.classes_to_edit(teacher)} set seats = {new.seats}
    where group_id = {id} and day >= {from}
    """)
  review.after(edit tx, :seats_set(teacher))
}

data ClassSeats is Json { seats: Seats }

fn set_class_seats(teacher: Teacher, edit tx: Tx, id: Int, new: ClassSeats) {
  tx.must_change("update {access.classes_to_edit(teacher)} set seats = {new.seats} where id = {id}")
  review.after(edit tx, :seats_set(teacher))
}

data Seated is Json, Row { student_id: Int, name: Text, is_makeup: Bool }

fn show_roster(teacher: Teacher, edit tx: Tx, id: Int) -> Items<Seated> {
  _ = error.found(tx.one<Int>("select id from {access.classes()} where id = {id}"))
  items = tx.all<Seated>("""
    select student_id, name, is_makeup
    from {access.all_attendees(teacher)} seated
      join {access.students_to_edit(teacher)} on student.id = seated.student_id
    where class_id = {id} order by is_makeup, student_id
    """)
  Items { items }
}
