// A dance school's lessons, payments and makeups, on Postgres. NOTES.md lists the rules that must
// always hold, and README.md says what keeps each of them.

import cores
import keys
import settings
import system
import server/config
import server/db { Db }
import server/http
import server/verbs
import ./absences
import ./access { Role, Student }
import ./bookings
import ./breaks
import ./classes
import ./closures
import ./database
import ./families
import ./groups
import ./payments
import ./records
import ./review
import ./rules/history { History }
import ./rules/makeups { Makeup }
import ./rules/offers
import ./rules/timetable
import ./rules/waiting
import ./seats
import ./students
import ./terms
import ./waiting_list
import ./waits

// A booking is only saved for a makeup and a class that the rules have accepted, on that student's
// records as they were loaded in the same transaction.
claim before records.save_booking(_, student, makeup, class, from_wait) inside db.change {
  if from_wait {
    was_allotted(student, makeup, class)
  } else {
    was_accepted(student, makeup, class)
  }
}

spec fn was_accepted(student: Student, makeup: Makeup, class: timetable.Class) -> Bool {
  any records.load(_, loaded_for) returned loaded {
    loaded_for.id == student.id and any offers.refusal(history, asked, opening, _) returned reason {
      reason is none and history == loaded and asked == makeup and opening.class == class
    }
  }
}

// `waiting.allot` claims that each of its seats is one that `offers.refusal` would accept.
spec fn was_allotted(student: Student, makeup: Makeup, class: timetable.Class) -> Bool {
  any records.load_all(_, loaded_for) returned loaded {
    any waiting.allot(histories, line, _, _) returned given {
      histories == loaded and was_lined_up(histories, line) and any seat in given {
        loaded_for.get(seat.who)?.id == student.id
          and line.get(seat.place)?.makeup == makeup
          and seat.opening.class == class
      }
    }
  }
}

spec fn was_lined_up(histories: [History], line: [waiting.Waiting]) -> Bool {
  any waiting.line_up(shown, _, _) returned in_order { shown == histories and in_order == line }
}

// Each change looks for bookings that it has spoiled. The library calls `Tx.record` after a handler
// and before its commit, so this covers any `router.change` that's added later.
claim before db.Tx.record inside db.change {
  review.review_school returned _ or review.hand_back_spoiled returned _ or cannot_spoil_a_booking()
}

// A change to the timetable can spoil anyone's booking.
claim before db.Tx.record inside db.change {
  review.review_school returned _
    or (not access.classes_to_edit called and not access.closures_to_edit called)
    or cannot_spoil_a_booking()
}

// These routes leave every booking suiting its makeup. An absence keeps its own terms, a payment
// only pays for more, and the waiting list only makes bookings that suit. Setting seats or
// withdrawing an absence can only overfill a class, so those three routes call `review.after` just
// for the list to give way and be served. The database refuses a class that's still overfull.
spec fn cannot_spoil_a_booking() -> Bool {
  families.create_family called
    or families.replace_token called
    or groups.create_level called
    or groups.create_group called
    or students.create_student called
    or terms.set_terms called
    or seats.set_group_seats called
    or seats.set_class_seats called
    or payments.create_payment called
    or absences.report_absence called
    or absences.withdraw_absence called
    or bookings.create_booking called
    or bookings.delete_booking called
    or waits.set_wait called
    or waits.delete_wait called
}

// Only these routes take a seat from the list, and only if they have a `Teacher` to pass. The first
// claim rules out doing so outside a change, where the second wouldn't see it.
claim before review.give_way inside db.change { true }

claim before db.Tx.record inside db.change {
  not review.give_way called
    or students.set_placement called
    or students.delete_placement called
    or absences.withdraw_absence called
    or breaks.decide called
    or breaks.withdraw_break called
    or seats.set_group_seats called
    or seats.set_class_seats called
}

// Each change serves the waiting list.
claim before db.Tx.record inside db.change { waiting_list.serve returned _ or cannot_open_a_seat() }

// These routes can't make a class fit a waiting makeup. A new group has no classes, and the last
// three only take a seat or end a wait.
spec fn cannot_open_a_seat() -> Bool {
  families.create_family called
    or families.replace_token called
    or groups.create_level called
    or groups.create_group called
    or students.create_student called
    or terms.set_terms called
    or any absences.withdraw_absence(student, _, _) returned _ { student.teacher is none }
    or bookings.create_booking called
    or waits.delete_wait called
}

// Only these are given the bookings in a form that they could write to.
claim never uses access.bookings except [
  records.save_booking,
  bookings.delete_booking,
  review.hand_back_spoiled,
  review.settle_visitors,
  review.give_way,
]

// Only these reach other families' children. One returns nothing, and the other is the teacher's.
claim never uses access.students_with_waits except [waiting_list.serve, waiting_list.show_list]

fn add_routes(edit router: http.Router<Text>) {
  // Every change goes by its idempotency key, so that a retry isn't made twice.
  claim before verbs.Verbs.change(_, _, _, key) { key is not :ignored }
  claim http.Router.ignore_idempotency_keys never called

  families.add_routes(edit router)
  groups.add_routes(edit router)
  classes.add_routes(edit router)
  closures.add_routes(edit router)
  students.add_routes(edit router)
  breaks.add_routes(edit router)
  payments.add_routes(edit router)
  absences.add_routes(edit router)
  bookings.add_routes(edit router)
  waits.add_routes(edit router)
  waiting_list.add_routes(edit router)
  seats.add_routes(edit router)
  terms.add_routes(edit router)
  router.health("/healthz", () => true)
}

// HOSTS lists the names that the server answers to, and DATABASE_URL names the database.
pub fn main() {
  system.private_file_modes()  // so that this machine's other users can't read what it saves
  host = settings.host("HOST") else "127.0.0.1"
  port = settings.port("PORT") else 8080
  teacher_token =
    Keys.get("TEACHER_TOKEN") else fail config.invalid("TEACHER_TOKEN", "it isn't set")
  if not keys.has_min_size(teacher_token, 16) {
    fail config.invalid("TEACHER_TOKEN", "it's under 16 bytes, so it could be guessed")
  }

  // Most changes serve the waiting list, which can't pause in their transaction. With hundreds of
  // makeups to book at once, it needs more than the usual 250 ms.
  http_config = http.Config { max_body: 65_536, staff_role: Int(Role.teacher), cpu: 3s }

  // Check the settings first, since a migration can't be undone.
  http_config.validate(host)

  // Transactions behave as if they ran one at a time, across all copies of the server. So what a
  // handler has checked is still true when it commits.
  var opened = db.open_from_settings(db.all_serializable())
  opened.migrate<database.Migrations>()

  // Up to four cores serve requests. They share what's created above, and the database's
  // connections.
  cores.each(config.core_count(port), _ => {
    with Db = opened {
      http.serve(
        host,
        port,
        http_config,
        request => access.sign_in(request, teacher_token),
        http.json_errors,
        add_routes,
      )
    }
  })
}
