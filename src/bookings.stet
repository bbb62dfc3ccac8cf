// Families see their makeups and the classes that suit them, and book a seat.
import error
import format { Flat }
import json { Json }
import time { Date }
import server/db { Tx }
import server/http { Created }
import server/row
import server/verbs { Verbs }
import ./access { Student }
import ./api { Added, Items }
import ./classes { ClassView }
import ./records
import ./rules/calendar
import ./rules/history { History }
import ./rules/makeups { Makeup, MakeupStatus }
import ./rules/offers { Opening, Refusal }
import ./rules/timetable { Class }
import ./rules/waiting { Choices }
import ./waiting_list
import ./waits

pub fn add_routes(edit router: http.Router<Text>) {
  router.query("GET /students/:student_id/makeups", list_makeups)
  router.query("GET /students/:student_id/makeups/:id/offers", list_offers)
  router.query("GET /students/:student_id/bookings", list_bookings)
  router.change("POST /students/:student_id/bookings", create_booking)
  router.change("DELETE /students/:student_id/bookings/:id", delete_booking)
}

// A makeup has the id of the absence that earned it.
data MakeupView {
  id: Int,
  missed: ClassView,
  expires_on: Date,
  status: MakeupStatus,
  wait: Choices?,
}

MakeupView is Json { writes_null = true }

fn list_makeups(student: Student, edit tx: Tx) -> Items<MakeupView> {
  (history, now) = (records.load(edit tx, student), Clock.now())
  choices = waits.current(edit tx, student, history, now)
  items = makeups.earned(history).map(makeup => MakeupView {
    id: makeup.absence.id,
    missed: classes.view(makeup.absence.class),
    expires_on: makeup.expires_on,
    status: makeup.status(history, now),
    wait: choices.get(makeup.absence.id),
  })

  Items { items }
}

pub fn find_makeup(history: History, id: Int) -> Makeup {
  claim if succeeds {
    result.absence.id == id and makeups.has_true_expiry(history, result)
  }

  makeups.earned(history).first_where(makeup => makeup.absence.id == id)
    else fail error.not_found("There's no such makeup.")
}

data Offer is Json { class: Flat<ClassView>, free_seats: Int }

fn list_offers(student: Student, edit tx: Tx, id: Int) -> Items<Offer> {
  (history, now) = (records.load(edit tx, student), Clock.now())
  makeup = find_makeup(history, id)
  openings = tx.all<Opening>("""
    select * from {access.openings()} opening
    where day between {calendar.today(now)} and {makeup.expires_on}
      and level_id in (select level_id from {access.placements(student)})
    order by day, starts, id
    """)
  items = offers.suitable(history, makeup, openings, now).map(opening => Offer {
    class: Flat(classes.view(opening.class)),
    free_seats: opening.free_seats,
  })

  Items { items }
}

type BookingStatus = booked | used | class_canceled | unsuitable

data BookingView is Json {
  id: Int,
  makeup_id: Int,
  class: ClassView,
  status: BookingStatus,
  from_wait: Bool,
}

fn list_bookings(student: Student, edit tx: Tx) -> Items<BookingView> {
  (history, now) = (records.load(edit tx, student), Clock.now())
  items = history.bookings.map(booking => BookingView {
    id: booking.id,
    makeup_id: booking.absence_id,
    class: classes.view(booking.class),
    status: match history.status_of(booking) {
      :booked => if booking.class.has_started(now) { :used } else { :booked }
      :class_canceled => :class_canceled
      :unsuitable => :unsuitable
    },
    from_wait: booking.from_wait,
  })

  Items { items }
}

data NewBooking is Json { makeup_id: Int, class_id: Int }

fn create_booking(student: Student, edit tx: Tx, new: NewBooking) -> Created<Added> {
  history = records.load(edit tx, student)
  makeup = find_makeup(history, new.makeup_id)
  opening = tx.find<Opening>(access.openings(), new.class_id)
    else fail error.not_found("There's no such class.")
  if offers.refusal(history, makeup, opening, Clock.now()) is some(reason) { fail refused(reason) }

  Created(save_booking(edit tx, student, makeup, opening.class, from_wait: false))
}

pub fn save_booking(
  edit tx: Tx,
  student: Student,
  makeup: Makeup,
  class: Class,
  from_wait: Bool,
) -> Added {
  row.required(tx.execute_one<Added>("""
    insert into {access.bookings(student)} (student_id, absence_id, class_id, status, from_wait)
    values ({student.id}, {makeup.absence.id}, {class.id}, 'booked', {from_wait}) returning id
    """))
}

pub fn refused(reason: Refusal) -> error.Error {
  match reason {
    :already_booked => error.conflict("That makeup is booked or used.", code: "already_booked")
    :started => error.conflict("That class has started.", code: "started")
    :class_off => error.conflict("That class isn't being held.", code: "class_off")
    :before_absence =>
      error.conflict("That class isn't after the missed one.", code: "before_absence")
    :expired => error.conflict("The makeup expires before that class.", code: "expired")
    :on_break => error.conflict("The student is on a break that day.", code: "on_break")
    :wrong_level =>
      error.conflict("That isn't the student's level on that day.", code: "wrong_level")
    :clash => error.conflict("The student has a class at that time.", code: "clash")
    :full => error.conflict("That class is full.", code: "full")
  }
}

fn delete_booking(student: Student, edit tx: Tx, id: Int) {
  history = records.load(edit tx, student)
  booking = history.bookings.first_where(each => each.id == id) else fail error.not_found()
  if history.status_of(booking) is not :booked {
    fail error.conflict("That makeup has already been handed back.", code: "handed_back")
  }

  if booking.class.has_started(Clock.now()) { fail refused(:started) }
  tx.must_change("delete from {access.bookings(student)} where id = {id}")
  waits.end(edit tx, student, [booking.absence_id])
  waiting_list.serve(edit tx)
}
