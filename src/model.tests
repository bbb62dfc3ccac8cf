// A slow, plain school for two students, written from SPEC.md and NOTES.md. It calls none of the
// server's code. A time is a number of minutes, and an id is the one that the server gave.

pub type Level = junior | senior

// The workshop has no weekly class.
pub table Group   | level: Level | first_day: Int? {
  tuesday         | :junior      | 2
  friday          | :junior      | 5
  senior_saturday | :senior      | 6
  workshop        | :junior      | none
}

// Each lasts an hour, so the usual one touches the early one and overlaps the late one.
pub table Slot | minute: Int | starts: Str | ends: Str {
  usual        | 1020        | "17:00"     | "18:00"
  early        | 960         | "16:00"     | "17:00"
  late         | 1050        | "17:30"     | "18:30"
}

pub const day_minutes = 24 * 60

pub data Class { id: Int, group: Group, day: Int, slot: Slot }

pub fn Class.start(self) -> Int { @day * day_minutes + @slot.minute }

pub data Place { group: Group?, level: Level? }
pub data Payment { id: Int, lessons: Int }
pub data DaysOff { id: Int, first: Int, last: Int, is_agreed: Bool = true }

// `handed_back` is the status that it was given, if a change spoiled it before its class.
// `lost_day` is the day that its class was on when that happened.
// `moved_from` is the day that its class left, if it was that move which handed it back.
// `came_back_on` is the day on which it last stopped being used, unless it's used again.
// `listed_as` is its turn, if the waiting list made it.
pub data Visit {
  id: Int,
  class: Class,
  handed_back: Text? = none,
  lost_day: Int? = none,
  moved_from: Int? = none,
  came_back_on: Int? = none,
  listed_as: Int? = none,
}

pub data Wait { groups: List<Group>, notice_hours: Int, turn: Int }

pub data Missed {
  id: Int,
  class: Class,
  is_in_time: Bool,
  makeup_days: Int,
  is_excused: Bool = false,
  visits: List<Visit> = [],
  wait: Wait? = none,
}

pub data Dancer {
  placements: Map<Int, Place> = Map(),
  payments: List<Payment> = [],
  breaks: List<DaysOff> = [],
  absences: List<Missed> = [],
}

pub fn Dancer.break_by_id(self, id: Int) -> edit DaysOff {
  @breaks.first_where(each => each.id == id) else panic("it's one of hers")
}

pub fn Dancer.absence_by_id(self, id: Int) -> edit Missed {
  @absences.first_where(each => each.id == id) else panic("it's one of hers")
}

pub data Model {
  now: Int,
  dancers: List<Dancer>,
  // Earliest first.
  classes: List<Class> = [],
  canceled: Set<Int> = Set(),
  closures: List<DaysOff> = [],
  notice_hours: Int = 24,
  makeup_days: Int = 10,
  group_seats: Map<Group, Int> =
    Map.of_pairs([(:tuesday, 10), (:friday, 1), (:senior_saturday, 10), (:workshop, 1)]),
  class_seats: Map<Int, Int> = Map(),
  // Each class as it was first added, by its id.
  originals: Map<Int, Class> = Map(),
  // Each new wait, and each booking by the list, takes a turn.
  turns: Int = 0,
}

pub fn Model.today(self) -> Int { @now / day_minutes }

pub fn Model.has_started(self, class: Class) -> Bool { class.start() <= @now }

pub fn Model.add_class(edit self, take class: Class) {
  @class_seats[class.id] = @group_seats[class.group]
  @originals[class.id] = class
  @classes.push(class)
  @classes.sort_by(each => (each.start(), each.id))
}

// Whether a term skips that time, since a class of the group is there or was first added there.
pub fn Model.skips(self, group: Group, day: Int, slot: Slot) -> Bool {
  @classes
    .flat_map(class => [class, @originals[class.id]])
    .any(class => (class.group, class.day, class.slot) == (group, day, slot))
}

// Returns a day on which a group has two classes at once, and neither is canceled.
pub fn Model.day_of_overlap(self) -> Int? {
  held = @classes.filter(class => not @canceled.has(class.id))
  held.first_where(class => held.any(other => {
    other.id != class.id
      and other.group == class.group
      and (other.start() - class.start()).abs() < 60
  }))?.day
}

// Whether an absence or a booking names the class.
pub fn Model.is_named(self, class_id: Int) -> Bool {
  @dancers.any(dancer => {
    dancer.absences.any(missed => missed.class.id == class_id)
      or dancer.visits().any(visit => visit.class.id == class_id)
  })
}

// ## Lessons

fn is_among(spans: [DaysOff], day: Int) -> Bool {
  spans.any(span => span.is_agreed and span.first <= day <= span.last)
}

fn Dancer.place(self, day: Int) -> Place {
  for earlier in reverse 1..=day {
    if @placements.get(earlier) is some(place) { return place }
  }

  Place { group: none, level: none }
}

fn Dancer.is_member(self, class: Class) -> Bool { @place(class.day).group == class.group }

fn Dancer.is_on_break(self, day: Int) -> Bool { is_among(@breaks, day) }

pub fn Dancer.paid(self) -> Int { @payments.sum(payment => payment.lessons) }

pub fn Model.is_off(self, class: Class) -> Bool {
  @canceled.has(class.id) or is_among(@closures, class.day)
}

fn Model.can_attend(self, dancer: Dancer, class: Class) -> Bool {
  not @is_off(class) and not dancer.is_on_break(class.day)
}

pub fn Model.own_classes(self, dancer: Dancer) -> List<Class> {
  @classes.filter(class => dancer.is_member(class))
}

pub fn Model.lessons(self, dancer: Dancer) -> List<Class> {
  @own_classes(dancer).filter(class => @can_attend(dancer, class))
}

// Returns the id of the payment that covers the class.
pub fn Model.payment_for(self, dancer: Dancer, class: Class) -> Int? {
  tickets = dancer.payments.flat_map(payment => List.filled(payment.lessons, payment.id))
  tickets.get(try @lessons(dancer).find_where(each => each.id == class.id))
}

pub fn Model.lesson_status(self, dancer: Dancer, class: Class) -> Text {
  if @canceled.has(class.id) { return "canceled" }
  if is_among(@closures, class.day) { return "closed" }
  if dancer.is_on_break(class.day) { return "on_break" }
  if @payment_for(dancer, class) is none { "unpaid" } else { "paid" }
}

// ## Makeups

pub fn Model.outcome(self, dancer: Dancer, missed: Missed) -> Text {
  if not dancer.is_member(missed.class) or not @can_attend(dancer, missed.class) {
    return "not_charged"
  }

  if @payment_for(dancer, missed.class) is none { return "unpaid" }
  if missed.is_in_time or missed.is_excused { "earned_makeup" } else { "reported_late" }
}

pub fn Model.has_earned(self, dancer: Dancer, missed: Missed) -> Bool {
  @outcome(dancer, missed) == "earned_makeup"
}

pub fn Model.expires_on(self, dancer: Dancer, missed: Missed) -> Int {
  canceled = @own_classes(dancer).filter(class => @canceled.has(class.id))
  lost = missed.visits
      .filter(visit => @visit_status(dancer, visit) == "class_canceled")
      .map(visit => visit.lost_day else visit.class.day)
    + missed.visits.filter_map(visit => visit.moved_from)
  var day = missed.class.day, left = missed.makeup_days

  // It goes on until a day has counted since each hand-back.
  var last_counted = day
  came_back = missed.visits.filter_map(visit => visit.came_back_on)
  while left > 0 or came_back.any(back => back >= last_counted) {
    day += 1
    is_paused = is_among(@closures, day)
      or dancer.is_on_break(day)
      or canceled.any(class => class.day == day)
      or lost.any(first => first <= day < first + 7)
      or missed.visits.any(
        visit => visit.came_back_on is some(back) and visit.class.day <= day <= back
      )
    if is_paused { continue }
    left -= 1
    last_counted = day
  }

  day
}

pub fn Model.visit_status(self, dancer: Dancer, visit: Visit) -> Text {
  if visit.handed_back is some(status) { return status }
  if @is_off(visit.class) { return "class_canceled" }
  if dancer.is_on_break(visit.class.day) or dancer.is_member(visit.class) { return "unsuitable" }
  if @has_started(visit.class) { "used" } else { "booked" }
}

// Returns the visits that have spent the makeup. There should never be two.
pub fn Model.spent_on(self, dancer: Dancer, missed: Missed) -> List<Visit> {
  missed.visits.filter(visit => @visit_status(dancer, visit) is "used" | "booked")
}

pub fn Model.makeup_status(self, dancer: Dancer, missed: Missed) -> Text {
  match @spent_on(dancer, missed).first() {
    some(visit) => @visit_status(dancer, visit)
    none => if @expires_on(dancer, missed) < @today() { "expired" } else { "available" }
  }
}

fn Model.suits(self, dancer: Dancer, missed: Missed, class: Class) -> Bool {
  other_visits = dancer.absences
    .filter(other => other.id != missed.id)
    .flat_map(other => @spent_on(dancer, other).map(visit => visit.class))
  dancer.place(class.day).level == class.group.level
    and class.start() > missed.class.start()
    and @can_attend(dancer, class)
    and (@lessons(dancer) + other_visits).all(busy => (busy.start() - class.start()).abs() >= 60)
    and @has_earned(dancer, missed)
    and class.day <= @expires_on(dancer, missed)
}

pub fn Model.offers(self, dancer: Dancer, missed: Missed) -> List<Class> {
  if not @spent_on(dancer, missed).is_empty() { return [] }
  @classes.filter(class => {
    not @has_started(class) and @suits(dancer, missed, class) and @free_seats(class) > 0
  })
}

// `earlier` is the school as it was before the latest change.
pub fn Model.date_late_hand_backs(edit self, earlier: Model) {
  were_used = earlier.used_visits()
  are_used = @used_visits()
  today = @today()
  for edit dancer in @dancers {
    for edit missed in dancer.absences {
      for edit visit in missed.visits {
        if are_used.has(visit.id) {
          visit.came_back_on = none
        } else if were_used.has(visit.id) {
          visit.came_back_on = today
        }
      }
    }
  }
}

fn Model.used_visits(self) -> List<Int> {
  @dancers.flat_map(dancer => {
    dancer.visits().filter(visit => @visit_status(dancer, visit) == "used").map(visit => visit.id)
  })
}

pub fn Model.hand_back_spoiled_visits(edit self) {
  before = copy self
  for who, dancer in before.dancers {
    for absence, missed in dancer.absences {
      is_used = missed.visits.any(visit => before.visit_status(dancer, visit) == "used")
      for edit visit in @dancers[who].absences[absence].visits {
        if visit.handed_back is not none or before.has_started(visit.class) { continue }
        if not is_used and before.suits(dancer, missed, visit.class) { continue }
        visit.handed_back = if before.is_off(visit.class) { "class_canceled" } else { "unsuitable" }
        visit.lost_day = visit.class.day
      }
    }
  }
}

// ## Moving a class

pub fn Model.move_class(edit self, moved: Class) {
  for edit class in @classes {
    if class.id == moved.id { class = moved }
  }

  @classes.sort_by(each => (each.start(), each.id))
  for edit dancer in @dancers {
    for edit missed in dancer.absences {
      if missed.class.id == moved.id { missed.class = moved }
      for edit visit in missed.visits {
        if visit.class.id == moved.id { visit.class = moved }
      }
    }
  }

  for who in 0..@dancers.size { @keep_visitor(who, moved) }
}

// She stays if the class would suit her without her other makeups at that time.
fn Model.keep_visitor(edit self, who: Int, moved: Class) {
  var dancer = copy @dancers[who]
  missed = dancer.absences.first_where(
    each => @spent_on(dancer, each).any(visit => visit.class == moved)
  ) else return
  dancer.give_up(
    class => class != moved
      and not @has_started(class)
      and (class.start() - moved.start()).abs() < 60
  )
  if @suits(dancer, missed, moved) {
    @dancers[who] = dancer
  } else {
    @dancers[who].give_up(class => class == moved)
  }
}

// `earlier` is the school as it was before the latest change.
pub fn Model.give_weeks_for_move(edit self, earlier: Model) {
  stood =
    earlier.dancers.flat_map(dancer => dancer.visits()).filter(each => each.handed_back is none)
  for edit dancer in @dancers {
    for edit missed in dancer.absences {
      for edit visit in missed.visits {
        was = stood.first_where(each => each.id == visit.id) else continue
        if visit.handed_back is not none and visit.class != was.class {
          visit.moved_from = was.class.day
        }
      }
    }
  }
}

fn Dancer.give_up(edit self, is_given_up: fn(Class) -> Bool) {
  for edit missed in @absences {
    for edit visit in missed.visits {
      if visit.handed_back is none and is_given_up(visit.class) { visit.handed_back = "unsuitable" }
    }
  }
}

// ## The waiting list

pub fn Model.take_turn(edit self) -> Int {
  @turns += 1
  @turns
}

pub fn Model.end_used_waits(edit self) {
  used = @used_visits()
  for edit dancer in @dancers {
    for edit missed in dancer.absences {
      if missed.visits.any(visit => used.has(visit.id)) { missed.wait = none }
    }
  }
}

pub data Waiting { who: Int, absence: Int, expires_on: Int, wait: Wait }

pub fn Model.waiting(self) -> List<Waiting> {
  var found = List<Waiting>()
  for who, dancer in @dancers {
    for absence, missed in dancer.absences {
      wait = missed.wait else continue
      if @has_earned(dancer, missed) and @makeup_status(dancer, missed) == "available" {
        found.push(Waiting { who, absence, expires_on: @expires_on(dancer, missed), wait })
      }
    }
  }

  found.sorted_by(each => (each.expires_on, each.wait.turn))
}

fn Model.first_fit(self, waiting: Waiting) -> Class? {
  dancer = @dancers[waiting.who]
  @offers(dancer, dancer.absences[waiting.absence]).first_where(class => {
    waiting.wait.groups.has(class.group) and class.start() - @now >= waiting.wait.notice_hours * 60
  })
}

// Until the server has said what a booking's id is, it's more than this.
pub const unknown_ids = 1_000_000

// Starts again from the top after each booking, until nothing fits anyone.
pub fn Model.serve(edit self) {
  loop {
    next = @waiting().first_where(each => @first_fit(each) is not none) else return
    class = @first_fit(next) else panic("it was just found")
    turn = @take_turn()
    visit = Visit { id: unknown_ids + turn, class, listed_as: turn }
    @dancers[next.who].absences[next.absence].visits.push(visit)
  }
}

pub fn Model.give_way(edit self) {
  loop {
    last = @dancers
        .flat_map(dancer => dancer.visits())
        .filter(visit => {
          visit.handed_back is none
            and not @has_started(visit.class)
            and @free_seats(visit.class) < 0
        })
        .filter_map(visit => visit.listed_as)
        .max()
      else return
    for edit dancer in @dancers {
      for edit missed in dancer.absences {
        for edit visit in missed.visits {
          if visit.listed_as == last { visit.handed_back = "unsuitable" }
        }
      }
    }
  }
}

// ## Seats

pub fn Model.set_group_seats(edit self, group: Group, from: Int, seats: Int) {
  @group_seats[group] = seats
  for class in @classes {
    if class.group == group and class.day >= from { @class_seats[class.id] = seats }
  }
}

pub fn Dancer.has_own_seat(self, class: Class) -> Bool {
  @is_member(class)
    and not @is_on_break(class.day)
    and not @absences.any(missed => missed.class.id == class.id)
}

pub fn Dancer.visits(self) -> List<Visit> {
  @absences.flat_map(missed => copy missed.visits).sorted_by(visit => visit.id)
}

pub fn Dancer.has_seat(self, class: Class) -> Bool {
  @has_own_seat(class)
    or @visits().any(visit => visit.class.id == class.id and visit.handed_back is none)
}

pub fn Model.free_seats(self, class: Class) -> Int {
  @class_seats[class.id] - @dancers.count(dancer => dancer.has_seat(class))
}

// Whether a class is overfull, or a makeup has given two classes.
pub fn Model.breaks_a_rule(self) -> Bool {
  @classes.any(class => @free_seats(class) < 0)
    or @dancers.any(dancer => dancer.absences.any(missed => @spent_on(dancer, missed).size > 1))
}
