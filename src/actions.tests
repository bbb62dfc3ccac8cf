// The requests that are tried on both the server and the plain model, and what the model makes of
// each. Like the rest of the model, this calls none of the server's code.
import ./model { Class, DaysOff, Group, Level, Missed, Model, Payment, Place, Slot, Visit, Wait }

pub type Who = Int where 0 <= it < 2
pub type Sender = family | teacher

pub type Action =
  | place(who: Who, day: Int, group: Group?, level: Level?)
  | remove_placement(who: Who, day: Int)
  | pay(who: Who, lessons: Int)
  | remove_payment(Who, Payment)
  | add_class(group: Group, day: Int, slot: Slot)
  | remove_class(Class)
  | move_class(from: Class, to: Class)
  | set_canceled(class: Class, is_canceled: Bool)
  | close(first: Int, last: Int)
  | reopen(DaysOff)
  | add_break(who: Who, first: Int, last: Int, sender: Sender)
  | decide(who: Who, days: DaysOff, is_agreed: Bool)
  | withdraw_break(Who, DaysOff, Sender)
  | miss(Who, Class)
  | excuse(who: Who, missed: Missed, is_excused: Bool)
  | withdraw_absence(Who, Missed, Sender)
  | book(Who, Missed, Class)
  | withdraw_booking(Who, Visit, Sender)
  | ask_to_wait(who: Who, missed: Missed, groups: List<Group>, notice_hours: Int)
  | stop_waiting(Who, Missed)
  | set_terms(notice_hours: Int, makeup_days: Int)
  | set_class_seats(class: Class, seats: Int)
  | set_group_seats(group: Group, from: Int?, seats: Int)

// Returns the status with which it has to be refused, if that's clear without applying it.
pub fn Action.refusal(self, model: Model) -> Int? {
  if @is_not_found(model) { 404 } else if @is_conflict(model) { 409 } else { none }
}

fn Action.is_not_found(self, model: Model) -> Bool {
  match self {
    :book(who, missed, _) | :ask_to_wait(who, missed, _, _) =>
      not model.has_earned(model.dancers[who], missed)
    :stop_waiting(_, missed) => missed.wait is none
    else => false
  }
}

fn Action.is_conflict(self, model: Model) -> Bool {
  dancers = model.dancers
  match self {
    :remove_class(class) => model.is_named(class.id)
    :move_class(from, to) => model.has_started(from) or model.has_started(to) or model.is_off(to)
    :withdraw_break(_, days, sender) =>
      sender is :family and days.is_agreed and days.first <= model.today()
    :miss(who, class) =>
      not model.lessons(dancers[who]).has(class) or not dancers[who].has_own_seat(class)
    :withdraw_absence(_, missed, sender) => not may_withdraw(model, missed, sender)
    :book(who, missed, class) => not model.offers(dancers[who], missed).has(class)
    :withdraw_booking(who, visit, _) => model.visit_status(dancers[who], visit) != "booked"
    :ask_to_wait(who, missed, _, _) => model.makeup_status(dancers[who], missed) != "available"
    else => false
  }
}

fn may_withdraw(model: Model, missed: Missed, sender: Sender) -> Bool {
  if sender is :family and model.has_started(missed.class) { return false }
  restores_seat = sender is :teacher and not model.has_started(missed.class)
  missed.visits.all(
    visit => visit.handed_back is not none or (restores_seat and visit.listed_as is not none)
  )
}

// Makes the change, but not what follows from it. If it adds a record, that gets `new_id`.
pub fn Action.apply(self, edit model: Model, new_id: Int) {
  match self {
    :place(who, day, group, level) => {
      place = Place { group, level: level else group?.level }
      model.dancers[who].placements[day] = place
    }
    :remove_placement(who, day) => _ = model.dancers[who].placements.swap_remove(day)
    :pay(who, lessons) => model.dancers[who].payments.push(Payment { id: new_id, lessons })
    :remove_payment(who, payment) => model.dancers[who].payments.retain(each => each != payment)
    :add_class(group, day, slot) => if not model.skips(group, day, slot) {
      model.add_class(Class { id: new_id, group, day, slot })
    }
    :remove_class(class) => model.classes.retain(each => each != class)
    :move_class(_, to) => model.move_class(to)
    :set_canceled(class, true) => _ = model.canceled.add(class.id)
    :set_canceled(class, false) => _ = model.canceled.swap_remove(class.id)
    :close(first, last) => model.closures.push(DaysOff { id: new_id, first, last })
    :reopen(closure) => model.closures.retain(each => each != closure)
    :add_break(who, first, last, sender) => {
      is_agreed = sender is :teacher
      model.dancers[who].breaks.push(DaysOff { id: new_id, first, last, is_agreed })
    }
    :decide(who, days, is_agreed) => model.dancers[who].break_by_id(days.id).is_agreed = is_agreed
    :withdraw_break(who, days, _) => model.dancers[who].breaks.retain(each => each != days)
    :miss(who, class) => {
      is_in_time = class.start() - model.now >= model.notice_hours * 60
      missed = Missed { id: new_id, class, is_in_time, makeup_days: model.makeup_days }
      model.dancers[who].absences.push(missed)
    }
    :excuse(who, missed, is_excused) =>
      model.dancers[who].absence_by_id(missed.id).is_excused = is_excused
    :withdraw_absence(who, missed, _) => model.dancers[who].absences.retain(each => each != missed)
    :book(who, missed, class) =>
      model.dancers[who].absence_by_id(missed.id).visits.push(Visit { id: new_id, class })
    :withdraw_booking(who, visit, _) => for edit missed in model.dancers[who].absences {
      if missed.visits.has(visit) { missed.wait = none }
      missed.visits.retain(each => each != visit)
    }
    :ask_to_wait(who, missed, groups, notice_hours) => {
      turn = missed.wait?.turn else model.take_turn()
      model.dancers[who].absence_by_id(missed.id).wait = Wait { groups, notice_hours, turn }
    }
    :stop_waiting(who, missed) => model.dancers[who].absence_by_id(missed.id).wait = none
    :set_terms(notice_hours, makeup_days) => {
      model.notice_hours = notice_hours
      model.makeup_days = makeup_days
    }
    :set_class_seats(class, seats) => model.class_seats[class.id] = seats
    :set_group_seats(group, from, seats) =>
      model.set_group_seats(group, from else model.today(), seats)
  }
}

pub fn Action.takes_seats_back(self) -> Bool {
  match self {
    :place(_, _, _, _) | :remove_placement(_, _) => true
    :withdraw_absence(_, _, sender) | :withdraw_break(_, _, sender) => sender is :teacher
    :decide(_, _, is_agreed) => not is_agreed
    :set_class_seats(_, _) | :set_group_seats(_, _, _) => true
    else => false
  }
}
