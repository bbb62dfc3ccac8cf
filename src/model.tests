// A slow, plain school for two students, written from SPEC.md and NOTES.md. It calls none of the
// server's code. A class is known by its day, since each group meets on a weekday of its own.

pub type Group = tuesday | friday | senior_saturday

pub fn group_on(day: Int) -> Group? {
  match day % 7 {
    2 => :tuesday
    5 => :friday
    6 => :senior_saturday
    else => none
  }
}

pub const class_days: List<Int> =
  List.filled_by(70, at => at + 1).filter(day => group_on(day) is not none)

pub data DaysOff { id: Int, first: Int, last: Int }
pub data Visit { day: Int, is_handed_back: Bool = false, was_canceled: Bool = false }
pub data Missed { id: Int, day: Int, is_in_time: Bool, visits: List<Visit> = [] }

pub data Dancer {
  moves: Map<Int, Group?> = Map(),
  paid: Int = 0,
  breaks: List<DaysOff> = [],
  absences: List<Missed> = [],
}

// It's always 20:00, which is after that day's class.
pub data Model {
  today: Int,
  dancers: List<Dancer>,
  canceled: Set<Int> = Set(),
  closures: List<DaysOff> = [],
}

fn is_among(spans: [DaysOff], day: Int) -> Bool {
  spans.any(span => span.first <= day <= span.last)
}

fn Dancer.group(self, day: Int) -> Group? {
  for earlier in reverse 1..=day {
    if @moves.get(earlier) is some(group) { return group }
  }

  none
}

fn Dancer.is_member(self, day: Int) -> Bool {
  group_on(day) is not none and @group(day) == group_on(day)
}

fn Model.is_off(self, day: Int) -> Bool { @canceled.has(day) or is_among(@closures, day) }

fn Model.can_attend(self, dancer: Dancer, day: Int) -> Bool {
  not @is_off(day) and not is_among(dancer.breaks, day)
}

pub fn Model.lesson_days(self, dancer: Dancer) -> List<Int> {
  class_days.filter(day => dancer.is_member(day) and @can_attend(dancer, day))
}

pub fn Model.has_earned(self, dancer: Dancer, missed: Missed) -> Bool {
  missed.is_in_time and @lesson_days(dancer).first_items(dancer.paid).has(missed.day)
}

pub fn Model.expires_on(self, dancer: Dancer, missed: Missed) -> Int {
  var day = missed.day, left = 10
  while left > 0 {
    day += 1
    is_paused = is_among(@closures, day)
      or is_among(dancer.breaks, day)
      or (@canceled.has(day) and dancer.is_member(day))
      or missed.visits.any(visit => @lost_to_teacher(visit) and visit.day <= day < visit.day + 7)
    if not is_paused { left -= 1 }
  }

  day
}

fn Model.lost_to_teacher(self, visit: Visit) -> Bool {
  if visit.is_handed_back { visit.was_canceled } else { @is_off(visit.day) }
}

pub fn Model.spent_on(self, dancer: Dancer, missed: Missed) -> Int? {
  missed.visits.first_where(
    visit => not visit.is_handed_back and @can_attend(dancer, visit.day)
  )?.day
}

fn Model.suits(self, dancer: Dancer, missed: Missed, day: Int) -> Bool {
  group = dancer.group(day) else return false
  @has_earned(dancer, missed)
    and missed.day < day <= @expires_on(dancer, missed)
    and @can_attend(dancer, day)
    and (group == :senior_saturday) == (group_on(day) == :senior_saturday)
    and not dancer.is_member(day)
    and not dancer.absences.any(other => other.id != missed.id and @spent_on(dancer, other) == day)
}

// The Friday group has one seat, and the others have plenty.
fn Model.free_seats(self, day: Int) -> Int {
  taken = @dancers.sum(dancer => {
    is_regular = dancer.is_member(day)
      and not is_among(dancer.breaks, day)
      and not dancer.absences.any(missed => missed.day == day)
    visits = dancer.absences.sum(
      missed => missed.visits.count(visit => visit.day == day and not visit.is_handed_back)
    )
    visits + if is_regular { 1 } else { 0 }
  })

  (if group_on(day) == :friday { 1 } else { 10 }) - taken
}

pub fn Model.is_overfull(self) -> Bool { class_days.any(day => @free_seats(day) < 0) }

pub fn Model.offers(self, dancer: Dancer, missed: Missed) -> List<Int> {
  if @spent_on(dancer, missed) is not none { return [] }
  class_days.filter(day => day > @today and @suits(dancer, missed, day) and @free_seats(day) > 0)
}

pub fn Model.book(edit self, who: Int, absence: Int, day: Int) {
  before = copy self
  edit visits = @dancers[who].absences[absence].visits
  for edit visit in visits { visit = before.handed_back(visit) }
  visits.push(Visit { day })
}

pub fn Model.hand_back_spoiled_visits(edit self) {
  before = copy self
  for who, dancer in before.dancers {
    for absence, missed in dancer.absences {
      for edit visit in @dancers[who].absences[absence].visits {
        if visit.day <= before.today or before.suits(dancer, missed, visit.day) { continue }
        visit = before.handed_back(visit)
      }
    }
  }
}

fn Model.handed_back(self, visit: Visit) -> Visit {
  Visit { day: visit.day, is_handed_back: true, was_canceled: @lost_to_teacher(visit) }
}
