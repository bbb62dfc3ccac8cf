// Families see their makeups and the classes that suit them, and book a seat.
import error
import format { Flat }
import json { Json }
import time { Date }
import server/db { Tx }
import server/http { Created }
import server/verbs { Verbs }
import ./access { Student }
import ./api { Added, Items }
import ./classes { ClassView }
import ./records
import ./refusals
import ./rules/calendar
import ./rules/history { Progress }
import ./rules/makeups { MakeupStatus }
import ./rules/offers { Opening }
import ./rules/waiting { Choices }
import ./waiting_list
import ./waits

pub fn add_routes(edit router: http.Router<Text>) {
  router.query("GET /students/:student_id/makeups", list_makeups)
  router.query("GET /students/:student_id/makeups/:id/offers", list_offers)
  router.query("GET /students/:student_id/bookings", list_bookings)
  router.change("POST /students/:student_id/bookings", create_booking)
  router.change("DELETE /students/:student_id/bookings/:id", delete_booking)
}

data MakeupView {
  id: Int,
  missed: ClassView,
  expires_on: Date,
  status: MakeupStatus,
  wait: Choices?,
}

MakeupView is Json { writes_null = true }

fn list_makeups(student: Student, edit tx: Tx) -> Items<MakeupView> {
  (history, now) = (records.load(edit tx, student), Clock.now())
  choices = waits.current(edit tx, student, history, now)
  items = makeups.earned(history).map(makeup => MakeupView {
    id: makeup.absence.id,
    missed: classes.view(makeup.absence.class),
    expires_on: makeup.expires_on,
    status: makeup.status(history, now),
    wait: choices.get(makeup.absence.id),
  })

  Items { items }
}

data Offer is Json { class: Flat<ClassView>, free_seats: Int }

fn list_offers(student: Student, edit tx: Tx, id: Int) -> Items<Offer> {
  (history, now) = (records.load(edit tx, student), Clock.now())
  makeup = makeups.find(history, id) else fail refusals.no_such_makeup()
  openings = tx.all<Opening>("""
    select * from {access.openings()} opening
    where day between {calendar.today(now)} and {makeup.expires_on}
      and level_id in (select level_id from {access.placements(student)})
    order by day, starts, id
    """)
  items = offers.suitable(history, makeup, openings, now).map(opening => Offer {
    class: Flat(classes.view(opening.class)),
    free_seats: opening.free_seats,
  })

  Items { items }
}

data BookingView is Json {
  id: Int,
  makeup_id: Int,
  class: ClassView,
  status: Progress,
  from_wait: Bool,
}

fn list_bookings(student: Student, edit tx: Tx) -> Items<BookingView> {
  (history, now) = (records.load(edit tx, student), Clock.now())
  items = history.bookings.map(booking => BookingView {
    id: booking.id,
    makeup_id: booking.absence_id,
    class: classes.view(booking.class),
    status: history.progress_of(booking, now),
    from_wait: booking.from_wait,
  })

  Items { items }
}

data NewBooking is Json { makeup_id: Int, class_id: Int }

fn create_booking(student: Student, edit tx: Tx, new: NewBooking) -> Created<Added> {
  history = records.load(edit tx, student)
  makeup = makeups.find(history, new.makeup_id) else fail refusals.no_such_makeup()
  opening = tx.find<Opening>(access.openings(), new.class_id)
    else fail error.not_found("There's no such class.")
  if offers.refusal(history, makeup, opening, Clock.now()) is some(reason) {
    fail refusals.conflict(reason)
  }

  id = records.save_booking(edit tx, student, makeup, opening.class, from_wait: false)
  Created(Added { id })
}

fn delete_booking(student: Student, edit tx: Tx, id: Int) {
  history = records.load(edit tx, student)
  booking = history.bookings.first_where(each => each.id == id) else fail error.not_found()
  match history.progress_of(booking, Clock.now()) {
    :booked => {}
    :used => fail refusals.conflict(:started)
    :class_canceled | :unsuitable =>
      fail error.conflict("That makeup has already been handed back.", code: "handed_back")
  }

  tx.must_change("delete from {access.bookings(student)} where id = {id}")
  waits.end(edit tx, student, [booking.absence_id])
  waiting_list.serve(edit tx)
}
