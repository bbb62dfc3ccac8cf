// Runs generated steps on both the server and a plain model, and compares what families then see.
import server/scenarios { Reply }
import ./model { Dancer, DaysOff, Group, Missed, Model, class_days, group_on }
import ./rules/samples { march }
import ./scenes {
  Child, School, add_school, class_on, close, column, days_off, go_to, teacher, with_server,
}

with scenarios

// These ranges are small, so that steps often meet on the same days.
type Who = Int where 0 <= it < 2
type Day = Int where 1 <= it <= 28
type ClassNumber = Int where 0 <= it < 12
type Few = Int where 0 <= it <= 7

type Step =
  | move(Who, Day, Group?)
  | pay(Who, Few)
  | set_canceled(ClassNumber, Bool)
  | close(Day, Few)
  | reopen
  | take_break(Who, Day, Few)
  | end_break(Who)
  | miss(Who, ClassNumber)
  | book(Who, Few, Few)
  | wait(Few)

type Steps = List<Step> where it.size <= 14

data Stage { school: School, children: List<Child> }

// Both begin with makeups, and Meera has booked the one seat on day 12.
const opening_steps: List<Step> = [
  :move(0, 1, :tuesday),
  :move(1, 1, :tuesday),
  :pay(0, 3),
  :pay(1, 2),
  :miss(0, 3),
  :miss(0, 6),
  :miss(1, 3),
  :book(0, 0, 0),
]

test "the server agrees with a plain model" (steps: Steps) {
  set_time_limit(10m)
  with_server(() => {
    stage = Stage {
      school: add_school(friday_seats: 1),
      children: [scenes.add_student("Meera"), scenes.add_student("Kavya")],
    }

    var model = Model { today: 1, dancers: [Dancer {}, Dancer {}] }
    go_to(1, 20)
    for step in opening_steps { stage.take_step(edit model, step) }
    for step in steps {
      stage.take_step(edit model, step)
      for who, child in stage.children { compare(child, model, model.dancers[who]) }
    }
  })
}

fn Stage.group_id(self, group: Group) -> Int {
  match group {
    :tuesday => @school.tuesday
    :friday => @school.friday
    :senior_saturday => @school.senior_saturday
  }
}

fn Stage.class_id(self, day: Int) -> Int {
  class_on(@group_id(group_on(day) else panic("that day has a class")), day)
}

// A step that would overfill a class has to be refused, and change nothing.
fn Stage.take_step(self, edit model: Model, step: Step) {
  var next = copy model
  reply = @send(edit next, step) else {
    model = next
    return
  }

  next.hand_back_spoiled_visits()
  if next.is_overfull() {
    expect reply.status() == 409
    return
  }

  expect reply.status() is 201 | 204
  model = next
}

// Returns the reply to a change that only a lack of seats could stop.
fn Stage.send(self, edit model: Model, step: Step) -> Reply? {
  match step {
    :move(who, day, group) => {
      model.dancers[who].moves[day] = group
      @children[who].place(day, group.map(each => @group_id(each)))
    }
    :pay(who, more) => {
      _ = @children[who].pay(more + 1)
      model.dancers[who].paid += more + 1
      none
    }
    :set_canceled(number, is_canceled) => {
      day = class_days[number]
      if is_canceled { model.canceled.add(day) } else { model.canceled.swap_remove(day) }
      teacher().call(
        if is_canceled { "PUT" } else { "DELETE" },
        "/classes/{@class_id(day)}/cancellation",
        "",
      )
    }
    :close(first, more) => {
      reply = teacher().post("/closures", days_off(first, first + more))
      model.closures.push(DaysOff { id: reply.int_at("id"), first, last: first + more })
      reply
    }
    :reopen => teacher().delete("/closures/{(try model.closures.pop()).id}")
    :take_break(who, first, more) => {
      id = @children[who].ask_for_break(first, first + more)
      model.dancers[who].breaks.push(DaysOff { id, first, last: first + more })
      @children[who].decide(id, true)
    }
    :end_break(who) => @children[who].decide((try model.dancers[who].breaks.pop()).id, false)
    :miss(who, number) => @miss(edit model, who, class_days[number])
    :book(who, absence, offer) => @book(edit model, who, absence, offer)
    :wait(days) => {
      model.today += days
      go_to(model.today, 20)
      none
    }
  }
}

fn Stage.miss(self, edit model: Model, who: Who, day: Int) -> Reply? {
  reply = @children[who].report_absence(@class_id(day))
  dancer = model.dancers[who]
  if not model.lesson_days(dancer).has(day) or dancer.absences.any(missed => missed.day == day) {
    expect reply.status() == 409
    return none
  }

  // Tomorrow's class is only 21 hours away.
  missed = Missed { id: reply.int_at("id"), day, is_in_time: day > model.today + 1 }
  model.dancers[who].absences.push(missed)
  reply
}

// Books one of the offers. If there are none, it tries a Friday, which has to be refused.
fn Stage.book(self, edit model: Model, who: Who, which: Few, offer: Few) -> Reply? {
  dancer = copy model.dancers[who]
  absence = which % dancer.absences.size
  missed = dancer.absences[absence]
  days = model.offers(dancer, missed)
  if days.is_empty() {
    reply = @children[who].book(missed.id, @class_id(5 + 7 * offer))
    expect reply.status() == if model.has_earned(dancer, missed) { 409 } else { 404 }
    return none
  }

  day = days[offer % days.size]
  model.book(who, absence, day)
  @children[who].book(missed.id, @class_id(day))
}

fn compare(child: Child, model: Model, dancer: Dancer) {
  days = model.lesson_days(dancer)
  had = days.count(day => day <= model.today)
  renewal = child.get("renewal")
  expect renewal.text_at("renews_on")
    == (days.get(dancer.paid).map(day => "{march(day)}") else "null")
  expect renewal.int_at("lessons_left") == max(dancer.paid - had, 0)
  expect renewal.int_at("lessons_owed") == max(had - dancer.paid, 0)

  earned = dancer.absences
    .filter(missed => model.has_earned(dancer, missed))
    .sorted_by(missed => missed.day)
  shown = child.get("makeups")
  expect column(shown, "id") == earned.map(missed => "{missed.id}")
  for at, missed in earned {
    last = model.expires_on(dancer, missed)
    status = match model.spent_on(dancer, missed) {
      some(day) => if day <= model.today { "used" } else { "booked" }
      none => if last < model.today { "expired" } else { "available" }
    }

    expect shown.text_at("items.{at}.expires_on") == "{march(last)}"
    expect shown.text_at("items.{at}.status") == status
    expect child.offered_days(missed.id) == model.offers(dancer, missed).map(day => "{march(day)}")
  }
}
