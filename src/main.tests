// Runs generated steps on both the server and a plain model, and compares what families then see.
// A step picks an `Action` from the model as it stands, and that's tried on both.
import json
import server/scenarios { Reply, TestClient, move_clock }
import ./actions { Action, Sender, Who }
import ./model { Class, Dancer, Group, Level, Missed, Model, Slot, Wait, day_minutes, unknown_ids }
import ./rules/samples { march }
import ./scenes {
  Child, School, add_school, add_term, column, days_off, go_to, id_of, listed_on, roster,
  set_class_seats, set_group_seats, teacher, with_server,
}

with scenarios

// These ranges are small, so that steps often meet on the same days. A Few also picks from a list.
type Day = Int where 1 <= it <= 28
type ClassNumber = Int where 0 <= it < 16
type Few = Int where 0 <= it <= 7
type FewSeats = Int where 1 <= it <= 3

// At `class_time`, a class in the usual slot has just started, and one in the late slot hasn't.
table Hour   | o_clock: Int {
  evening    | 20
  morning    | 9
  class_time | 17
}

type Step =
  | place(Who, Day, Group?, Level?)
  | remove_placement(Who, Few)
  | pay(Who, Few)
  | remove_payment(Who, Few)
  | add_class(Group, ClassNumber, Slot)
  | add_class_again(ClassNumber)
  | remove_class(ClassNumber)
  | move_class(ClassNumber, Day, Slot)
  | move_missed_class(Who, Few, Day, Slot)
  | move_visited_class(Who, Few, ClassNumber, Slot)
  | set_canceled(ClassNumber, Bool)
  | close(Day, Few)
  | reopen
  | ask_for_break(Who, Day, Few)
  | take_break(Who, Day, Few)
  | decide(Who, Few, Bool)
  | withdraw_break(Who, Few, Sender)
  | miss(Who, ClassNumber)
  | miss_own(Who, Few)
  | excuse(Who, Few, Bool)
  | withdraw_absence(Who, Few, Sender)
  | book(Who, Few, ClassNumber)
  | book_offer(Who, Few, Few)
  | withdraw_booking(Who, Few, Sender)
  | ask_to_wait(Who, Few, Group, Group?, Few)
  | stop_waiting(Who, Few)
  | set_terms(Few, Day)
  | set_class_seats(ClassNumber, FewSeats)
  | set_group_seats(Group, Day?, FewSeats)
  | pass_time(Few, Hour)

type Steps = List<Step> where it.size <= 14

data Stage { school: School, workshop: Int, children: List<Child> }

// Both begin with makeups, and Meera has booked the one seat on day 12. Days 16 and 19 have two
// classes each.
const opening_steps: List<Step> = [
  :pass_time(0, :evening),
  :add_class(:workshop, 7, :late),
  :add_class(:tuesday, 6, :early),
  :place(0, 1, :tuesday, none),
  :place(1, 1, :tuesday, none),
  :pay(0, 3),
  :pay(1, 1),
  :pay(1, 0),
  :miss_own(0, 1),
  :miss_own(0, 2),
  :miss_own(1, 1),
  :book_offer(0, 0, 0),
]

// These go on to the morning of day 19, and leave three bookings that little would spoil.
const precarious_steps: List<Step> = [
  :pass_time(7, :evening),
  :pass_time(7, :evening),
  // A break hands back the makeup that Meera used on day 12, and she books it for day 19.
  :take_break(0, 12, 0),
  :book(0, 0, 8),
  // Kavya's first makeup only lasts to day 26 because of a break and a canceled class.
  :take_break(1, 10, 5),
  :set_canceled(7, true),
  :book(1, 0, 12),
  // Her second is for a late report that's excused.
  :miss(1, 6),
  :excuse(1, 1, true),
  :book(1, 1, 9),
  :pass_time(4, :morning),
]

// These go on to day 29. Meera's visits on days 12 and 19 still count, and a break has handed back
// Kavya's on day 19.
const long_past_steps: List<Step> = [
  :book(0, 1, 9),
  :book(1, 0, 8),
  :pass_time(7, :evening),
  :pass_time(7, :evening),
  :pass_time(7, :evening),
  :take_break(1, 19, 0),
  :pass_time(7, :morning),
]

// The list books Meera on day 19 and Kavya on day 26. Each has another makeup that's still waiting
// for a Friday.
const waiting_steps: List<Step> = [
  :miss_own(0, 3),
  :miss_own(1, 2),
  :ask_to_wait(0, 1, :friday, none, 1),
  :ask_to_wait(1, 1, :friday, :tuesday, 0),
  :ask_to_wait(1, 0, :friday, none, 2),
  :ask_to_wait(0, 2, :friday, :workshop, 1),
]

// Meera's class on day 12 is closed and moved out of the closure, and she books it again. Moving
// the workshop on top of it hands that back too, and Kavya takes the seat.
const moving_steps: List<Step> = [
  :book(0, 1, 9),
  :close(12, 0),
  :move_class(4, 20, :usual),
  :book(0, 0, 9),
  :move_visited_class(0, 1, 9, :late),
  :book(1, 0, 8),
]

// Kavya joins the Friday group from day 13. The list gives Meera the seats that her absence frees
// on day 19 and her break on day 26.
const displacing_steps: List<Step> = [
  :pay(1, 7),
  :place(1, 13, :friday, none),
  :miss_own(0, 3),
  :ask_to_wait(0, 1, :friday, none, 1),
  :ask_to_wait(0, 2, :friday, none, 1),
  :miss_own(1, 2),
  :take_break(1, 26, 0),
]

// These follow `precarious_steps`. Kavya uses her first makeup on day 26, and a closure hands it
// back on day 28. Declining her break then takes away the days that let it last until that class.
const overdue_steps: List<Step> = [
  :pass_time(7, :evening),
  :pass_time(2, :morning),
  :close(26, 0),
  :decide(1, 0, false),
]

test "the server agrees with a plain model" (steps: Steps) {
  set_time_limit(10m)
  play(opening_steps, bookings: 1, steps)
}

test "it agrees with the plain model when bookings are easily spoiled" (steps: Steps) {
  set_time_limit(10m)
  play(opening_steps + precarious_steps, bookings: 3, steps)
}

test "it agrees with the plain model when visits are long past" (steps: Steps) {
  set_time_limit(10m)
  play(opening_steps + long_past_steps, bookings: 0, steps)
}

test "it agrees with the plain model when makeups are waiting" (steps: Steps) {
  set_time_limit(10m)
  play(opening_steps + waiting_steps, bookings: 3, steps)
}

test "it agrees with the plain model when classes have been moved" (steps: Steps) {
  set_time_limit(10m)
  play(opening_steps + moving_steps, bookings: 2, steps)
}

test "it agrees with the plain model when the list has a student's own seats" (steps: Steps) {
  set_time_limit(10m)
  play(opening_steps + displacing_steps, bookings: 3, steps)
}

test "it agrees with the plain model when a makeup comes back with no days left" (steps: Steps) {
  set_time_limit(10m)
  play(opening_steps + precarious_steps + overdue_steps, bookings: 0, steps)
}

// `bookings` is how many the opening should leave to come.
fn play(opening: [Step], bookings: Int, steps: [Step]) {
  with_server(() => {
    school = add_school(friday_seats: 1)
    stage = Stage {
      school,
      workshop: scenes.add_group(school.junior, seats: 1),
      children: [scenes.add_student("Meera"), scenes.add_student("Kavya")],
    }

    var model = stage.first_model()
    for step in opening { stage.take_step(edit model, step) }
    expect stage.children.sum(child => child.booking_statuses().count(status => status == "booked"))
      == bookings

    for step in steps {
      stage.take_step(edit model, step)
      for who, child in stage.children { compare_summary(child, model, model.dancers[who]) }
      stage.compare_waits(model)
    }

    for who, child in stage.children { compare_records(child, model, model.dancers[who]) }
    for class in model.classes.first_items(16) { stage.compare_roster(model, class) }
  })
}

fn Stage.first_model(self) -> Model {
  var model = Model { now: day_minutes, dancers: [Dancer {}, Dancer {}] }
  for group in Group.all {
    first_day = group.first_day else continue
    listed = teacher().get("/classes?group_id={@group_id(group)}")
    for week in 0..10 {
      (id, day) = (listed.int_at("items.{week}.id"), first_day + 7 * week)
      model.add_class(Class { id, group, day, slot: :usual })
    }
  }

  model
}

fn Stage.group_id(self, group: Group) -> Int {
  match group {
    :tuesday => @school.tuesday
    :friday => @school.friday
    :senior_saturday => @school.senior_saturday
    :workshop => @workshop
  }
}

fn Stage.level_id(self, level: Level) -> Int {
  match level {
    :junior => @school.junior
    :senior => @school.senior
  }
}

// ## Steps

fn Stage.take_step(self, edit model: Model, step: Step) {
  if step is :pass_time(days, hour) { pass_time(edit model, days, hour) }
  if step.action(model) is some(action) { @try_on_both(edit model, action) }
  @serve(edit model)
}

fn pass_time(edit model: Model, days: Few, hour: Hour) {
  // It's a minute past the hour, so that the time which requests take never matters.
  later = (model.today() + days) * day_minutes + hour.o_clock * 60 + 1
  if later <= model.now { return }
  model.now = later
  go_to(model.today(), hour.o_clock)
  move_clock(1m)
}

// The server has to refuse the action exactly when the model does, and then neither changes.
fn Stage.try_on_both(self, edit model: Model, action: Action) {
  reply = @send(action)
  if action.refusal(model) is some(status) {
    expect reply.status() == status
    return
  }

  if action is :add_class(group, day, slot) and model.skips(group, day, slot) {
    expect reply.int_at("added") == 0
  }

  var next = copy model
  action.apply(edit next, @new_id(action, reply))
  if next.day_of_overlap() is some(day) { return scenes.expect_overlap(reply, "{march(day)}") }

  next.date_late_hand_backs(model)
  next.hand_back_spoiled_visits()
  next.give_weeks_for_move(model)
  if action.takes_seats_back() { next.give_way() }
  if next.breaks_a_rule() {
    expect reply.status() == 409
    return
  }

  expect reply.status() is 201 | 204
  model = next
}

// The model does this after every step, even one for which the server has no need to.
fn Stage.serve(self, edit model: Model) {
  model.end_used_waits()
  model.serve()
  for who, child in @children {
    visits = model.dancers[who].visits()
    if visits.all(visit => visit.id < unknown_ids) { continue }
    listed = child.get("bookings")
    expect column(listed, "class.id") == visits.map(visit => "{visit.class.id}")
    for edit missed in model.dancers[who].absences {
      for edit visit in missed.visits {
        at = visits.find_where(each => each.id == visit.id) else panic("it's one of hers")
        visit.id = listed.int_at("items.{at}.id")
      }
    }
  }
}

// ## Picking what a step acts on

// Returns none if the list is empty.
fn pick<T: Copy>(choice: Few, items: [T]) -> T? {
  if items.is_empty() { none } else { items[choice % items.size] }
}

// Returns none if the step sends no request, since it has nothing to pick or only passes time.
fn Step.action(self, model: Model) -> Action? {
  Model { dancers, classes, .. } = model
  match self {
    :place(who, day, group, level) => :place(who, day, group, level)
    :remove_placement(who, which) =>
      :remove_placement(who, try pick(which, dancers[who].placements.keys()))
    :pay(who, more) => :pay(who, more + 1)
    :remove_payment(who, which) => :remove_payment(who, try pick(which, dancers[who].payments))
    :add_class(group, beside, slot) => :add_class(group, classes[beside].day, slot)
    :add_class_again(number) => {
      Class { group, day, slot, .. } = model.originals[classes[number].id]
      :add_class(group, day, slot)
    }
    :remove_class(number) => :remove_class(classes[number])
    :move_class(number, day, slot) => move_to(classes[number], day, slot)
    :move_missed_class(who, which, day, slot) =>
      move_to(try pick(which, dancers[who].absences)?.class, day, slot)
    :move_visited_class(who, which, beside, slot) =>
      move_to(try pick(which, dancers[who].visits())?.class, classes[beside].day, slot)
    :set_canceled(number, is_canceled) => :set_canceled(classes[number], is_canceled)
    :close(first, more) => :close(first, first + more)
    :reopen => :reopen(try model.closures.last())
    :ask_for_break(who, first, more) => :add_break(who, first, first + more, :family)
    :take_break(who, first, more) => :add_break(who, first, first + more, :teacher)
    :decide(who, which, is_agreed) => :decide(who, try pick(which, dancers[who].breaks), is_agreed)
    :withdraw_break(who, which, sender) =>
      :withdraw_break(who, try pick(which, dancers[who].breaks), sender)
    :miss(who, number) => :miss(who, classes[number])
    :miss_own(who, which) => :miss(who, try pick(which, model.own_classes(dancers[who])))
    :excuse(who, which, is_excused) =>
      :excuse(who, try pick(which, dancers[who].absences), is_excused)
    :withdraw_absence(who, which, sender) =>
      :withdraw_absence(who, try pick(which, dancers[who].absences), sender)
    :book(who, which, number) => :book(who, try pick(which, dancers[who].absences), classes[number])
    :book_offer(who, which, offer) => {
      missed = try pick(which, dancers[who].absences)
      :book(who, missed, pick(offer, model.offers(dancers[who], missed)) else classes[offer])
    }
    :withdraw_booking(who, which, sender) =>
      :withdraw_booking(who, try pick(which, dancers[who].visits()), sender)
    :ask_to_wait(who, which, group, other, notice_days) => {
      missed = try pick(which, dancers[who].absences)
      :ask_to_wait(who, missed, [group, other else group], 24 * notice_days)
    }
    :stop_waiting(who, which) => :stop_waiting(who, try pick(which, dancers[who].absences))
    :set_terms(notice_days, makeup_days) => :set_terms(24 * notice_days, makeup_days)
    :set_class_seats(number, seats) => :set_class_seats(classes[number], seats)
    :set_group_seats(group, from, seats) => :set_group_seats(group, from, seats)
    :pass_time(_, _) => none
  }
}

fn move_to(class: Class, day: Int, slot: Slot) -> Action {
  :move_class(class, Class { ..class, day, slot })
}

// ## Requests

fn Stage.send(self, action: Action) -> Reply {
  match action {
    :place(who, day, group, level) => {
      (group_id, level_id) =
        (group.map(each => @group_id(each)), level.map(each => @level_id(each)))
      @children[who].place(day, group_id, level_id)
    }
    :remove_placement(who, day) => @delete(:teacher, who, "placements/{march(day)}")
    :pay(who, lessons) => @children[who].send_payment(lessons)
    :remove_payment(who, payment) => @delete(:teacher, who, "payments/{payment.id}")
    :add_class(group, day, slot) =>
      add_term(@group_id(group), scenes.every_day, day, day, slot.starts, slot.ends)
    :remove_class(class) => teacher().delete("/classes/{class.id}")
    :move_class(_, to) => scenes.move_class(to.id, to.day, to.slot.starts, to.slot.ends)
    :set_canceled(class, true) => teacher().put("/classes/{class.id}/cancellation", "")
    :set_canceled(class, false) => scenes.reinstate(class.id)
    :close(first, last) => teacher().post("/closures", days_off(first, last))
    :reopen(closure) => teacher().delete("/closures/{closure.id}")
    :add_break(who, first, last, sender) =>
      @client(sender, who).post(@children[who].path("breaks"), days_off(first, last))
    :decide(who, days, is_agreed) => @children[who].decide(days.id, is_agreed)
    :withdraw_break(who, days, sender) => @delete(sender, who, "breaks/{days.id}")
    :miss(who, class) => @children[who].report_absence(class.id)
    :excuse(who, missed, is_excused) => @children[who].excuse(missed.id, is_excused)
    :withdraw_absence(who, missed, sender) => @delete(sender, who, "absences/{missed.id}")
    :book(who, missed, class) => @children[who].book(missed.id, class.id)
    :withdraw_booking(who, visit, sender) => @delete(sender, who, "bookings/{visit.id}")
    :ask_to_wait(who, missed, groups, notice_hours) =>
      @children[who].wait_for(missed.id, groups.map(group => @group_id(group)), notice_hours)
    :stop_waiting(who, missed) => @children[who].stop_waiting(missed.id)
    :set_terms(notice_hours, makeup_days) => {
      body = json.object().put("notice_hours", notice_hours).put("makeup_days", makeup_days)
      teacher().put("/terms", body.finish())
    }
    :set_class_seats(class, seats) => set_class_seats(class.id, seats)
    :set_group_seats(group, from, seats) => set_group_seats(@group_id(group), seats, from)
  }
}

fn Stage.client(self, sender: Sender, who: Who) -> TestClient {
  match sender {
    :family => @children[who].parent
    :teacher => teacher()
  }
}

fn Stage.delete(self, sender: Sender, who: Who, rest: Str) -> Reply {
  @client(sender, who).delete(@children[who].path(rest))
}

// Returns the id of the record that the request added, or 0 if it added none. By now, a class is
// the only one that may have been skipped or refused.
fn Stage.new_id(self, action: Action, reply: Reply) -> Int {
  match action {
    :pay(_, _) | :close(_, _) | :add_break(_, _, _, _) | :miss(_, _) | :book(_, _, _) =>
      id_of(reply)
    :add_class(group, day, slot) => {
      listed = listed_on(day, @group_id(group))
      at = column(listed, "starts").find("{slot.starts}:00") else return 0
      listed.int_at("items.{at}.id")
    }
    else => 0
  }
}

// ## Comparisons

fn day_of(class: Class?) -> Text { class.map(found => "{march(found.day)}") else "null" }

fn absences_in_order(dancer: Dancer) -> List<Missed> {
  dancer.absences.sorted_by(missed => (missed.class.start(), missed.id))
}

fn compare_summary(child: Child, model: Model, dancer: Dancer) {
  (lessons, paid) = (model.lessons(dancer), dancer.paid())
  had = lessons.count(class => model.has_started(class))
  renewal = child.get("renewal")
  expect renewal.text_at("renews_on") == day_of(lessons.get(paid))
  expect renewal.text_at("paid_through") == day_of(lessons.first_items(paid).last())
  expect renewal.int_at("lessons_left") == max(paid - had, 0)
  expect renewal.int_at("lessons_owed") == max(had - paid, 0)

  earned = absences_in_order(dancer).filter(missed => model.has_earned(dancer, missed))
  shown = child.get("makeups")
  expect column(shown, "id") == earned.map(missed => "{missed.id}")
  for at, missed in earned {
    expect shown.text_at("items.{at}.expires_on") == "{march(model.expires_on(dancer, missed))}"
    expect shown.text_at("items.{at}.status") == model.makeup_status(dancer, missed)

    (offered, offers) = (child.get("makeups/{missed.id}/offers"), model.offers(dancer, missed))
    expect column(offered, "id") == offers.map(class => "{class.id}")
    expect column(offered, "free_seats") == offers.map(class => "{model.free_seats(class)}")
  }
}

fn Stage.as_json(self, wait: Wait) -> Text {
  ids = Set.of(wait.groups.map(group => @group_id(group))).keys().sorted()
  json.object().put("group_ids", ids).put("notice_hours", wait.notice_hours).finish()
}

fn Stage.compare_waits(self, model: Model) {
  for who, dancer in model.dancers {
    earned = absences_in_order(dancer).filter(missed => model.has_earned(dancer, missed))
    expect column(@children[who].get("makeups"), "wait")
      == earned.map(missed => missed.wait.map(wait => @as_json(wait)) else "null")
  }

  expect column(teacher().get("/waiting-list"), "makeup_id")
    == model.waiting().map(each => "{model.dancers[each.who].absences[each.absence].id}")
}

fn compare_records(child: Child, model: Model, dancer: Dancer) {
  (lessons, own) = (child.get("lessons"), model.own_classes(dancer))
  expect column(lessons, "class.id") == own.map(class => "{class.id}")
  expect column(lessons, "status") == own.map(class => model.lesson_status(dancer, class))
  expect column(lessons, "payment_id")
    == own.map(class => model.payment_for(dancer, class).map(id => "{id}") else "null")

  payments = child.get("payments")
  expect column(payments, "id") == dancer.payments.map(payment => "{payment.id}")
  for at, payment in dancer.payments {
    covered = own.filter(class => model.payment_for(dancer, class) == payment.id)
    expect payments.json_at("items.{at}.covers")
      == json.encode(covered.map(class => march(class.day)))
  }

  expect child.outcomes() == absences_in_order(dancer).map(missed => model.outcome(dancer, missed))
  (bookings, visits) = (child.get("bookings"), dancer.visits())
  expect column(bookings, "status") == visits.map(visit => model.visit_status(dancer, visit))
  expect column(bookings, "from_wait") == visits.map(visit => "{visit.listed_as is not none}")
}

fn Stage.compare_roster(self, model: Model, class: Class) {
  var regulars = List<Text>(), visitors = List<Text>()
  for who, dancer in model.dancers {
    if dancer.has_own_seat(class) {
      regulars.push("{@children[who].id}")
    } else if dancer.has_seat(class) {
      visitors.push("{@children[who].id}")
    }
  }

  expect roster(class.id, "student_id") == regulars + visitors
}
