// Which makeups are waiting for a seat, in what order, and which class each is given.
import json { Json }
import sql { Row }
import ./calendar
import ./history { History, NoticeHours }
import ./makeups { Makeup, has_true_expiry }
import ./offers { Opening }
import ./timetable { Class }

// The groups that a student could come to, in ascending order, and the warning that she needs.
pub data Choices is Json, Row { group_ids: List<Int>, notice_hours: NoticeHours }

// A wait that began earlier has a lower id.
pub data Wait is Row { id: Int, absence_id: Int, choices: Choices }

// `who` is a position in the list of histories.
pub data Waiting { who: Size, makeup: Makeup, wait: Wait }

pub spec fn has_true_expiries(histories: [History], line: [Waiting]) -> Bool {
  every entry in line {
    entry.who < histories.size and has_true_expiry(histories[entry.who], entry.makeup)
  }
}

// ## The line

spec fn is_available(history: History, makeup: Makeup, now: Moment) -> Bool {
  not offers.is_spent(history, makeup) and calendar.today(now) <= makeup.expires_on
}

// Whether the entry's makeup is available, and the wait is its own.
spec fn is_waiting(history: History, entry: Waiting, waits: [Wait], now: Moment) -> Bool {
  is_available(history, entry.makeup, now)
    and waits.has(entry.wait)
    and entry.wait.absence_id == entry.makeup.absence.id
}

// Whether the line has each of those makeups of hers that's available and has a wait.
spec fn lists_all(
  line: [Waiting],
  who: Int,
  history: History,
  earned: [Makeup],
  waits: [Wait],
  now: Moment,
) -> Bool {
  every makeup in earned {
    if is_available(history, makeup, now)
        and any wait in waits { wait.absence_id == makeup.absence.id } {
      any entry in line { entry.who == who and entry.makeup == makeup }
    }
  }
}

spec fn may_precede(a: Waiting, b: Waiting) -> Bool {
  a.makeup.expires_on < b.makeup.expires_on
    or (a.makeup.expires_on == b.makeup.expires_on and a.wait.id <= b.wait.id)
}

// Returns the waiting makeups, in the order that they're served.
pub fn line_up(histories: [History], waits: [Wait], now: Moment) -> List<Waiting> {
  claim has_true_expiries(histories, result)
  claim every entry in result { is_waiting(histories[entry.who], entry, waits, now) }
  claim every entry in result { makeups.earned(histories[entry.who]).has(entry.makeup) }

  // Nobody who's waiting is left out.
  claim every who, history in histories {
    lists_all(result, who, history, makeups.earned(history), waits, now)
  }

  claim every at, entry in result {
    every before in 0..at { may_precede(result[before], entry) }
  }

  var line = List<Waiting>()
  for who, history in histories {
    invariant has_true_expiries(histories, line)

    line.append(entries_of(who, history, waits, now))
  }

  line.sorted_by(entry => (entry.makeup.expires_on.day_number(), entry.wait.id))
}

fn entries_of(who: Size, history: History, waits: [Wait], now: Moment) -> List<Waiting> {
  claim every entry in result {
    entry.who == who
      and has_true_expiry(history, entry.makeup)
      and is_waiting(history, entry, waits, now)
  }

  claim every entry in result { makeups.earned(history).has(entry.makeup) }
  claim lists_all(result, who, history, makeups.earned(history), waits, now)

  makeups.earned(history).filter_map(makeup => {
    wait = try waits.first_where(each => each.absence_id == makeup.absence.id)
    if can_wait(history, makeup, now) { Waiting { who, makeup, wait } } else { none }
  })
}

fn can_wait(history: History, makeup: Makeup, now: Moment) -> Bool {
  claim result == is_available(history, makeup, now)

  makeup.status(history, now) is :available
}

// ## Giving out seats

// A seat for the makeup at that place in the line.
pub data Seat { place: Size, who: Size, opening: Opening }

// Whether she could book the class herself, and it's in a group that she chose, with her notice.
spec fn fits(history: History, entry: Waiting, opening: Opening, now: Moment) -> Bool {
  warning = opening.class.starts_at().micros() - now.micros()
  offers.may_offer(history, entry.makeup, opening, now)
    and entry.wait.choices.group_ids.has(opening.class.group_id)
    and warning >= entry.wait.choices.notice_hours * 3_600_000_000
}

// Whether the makeups ahead of that place took the class's last seat, or gave that student another
// class at its time.
spec fn is_gone_by(place: Int, who: Int, opening: Opening, given: [Seat]) -> Bool {
  given.count(seat => seat.place < place and seat.opening.class.id == opening.class.id)
      >= opening.free_seats
    or any seat in given {
      seat.place < place
        and seat.who == who
        and not offers.are_apart(seat.opening.class, opening.class)
    }
}

spec fn is_no_later(a: Class, b: Class) -> Bool {
  a.starts_at() < b.starts_at() or (a.starts_at() == b.starts_at() and a.id <= b.id)
}

// Whether the seat is in one of the openings, and that fits its makeup.
spec fn Seat.is_fitting(
  self,
  histories: [History],
  line: [Waiting],
  openings: [Opening],
  now: Moment,
) -> Bool {
  @place < line.size
    and @who == line[@place].who
    and @who < histories.size
    and openings.has(@opening)
    and fits(histories[@who], line[@place], @opening, now)
}

// Whether, for each class that fits the makeup at that place, it was given that class or an earlier
// one, unless the class had gone to those ahead of it.
spec fn had_turn(
  history: History,
  entry: Waiting,
  place: Int,
  openings: [Opening],
  given: [Seat],
  now: Moment,
) -> Bool {
  every opening in openings {
    if fits(history, entry, opening, now) and not is_gone_by(place, entry.who, opening, given) {
      any seat in given {
        seat.place == place and is_no_later(seat.opening.class, opening.class)
      }
    }
  }
}

// Goes down the line, and gives each makeup the earliest class that still fits it. A booking frees
// no seat and changes no expiration date, so once is enough.
pub fn allot(
  histories: [History],
  line: [Waiting],
  openings: [Opening],
  now: Moment,
) -> List<Seat> {
  proved require has_true_expiries(histories, line)

  // A makeup is only given a class that fits it and still has room, and never two.
  claim every seat in result { seat.is_fitting(histories, line, openings, now) }
  claim every seat in result { not is_gone_by(seat.place, seat.who, seat.opening, result) }
  claim every at, seat in result {
    every before in 0..at { result[before].place < seat.place }
  }

  // No seat that my makeup needs stays free, or goes to one that's behind it.
  claim every place, entry in line {
    had_turn(histories[entry.who], entry, place, openings, result, now)
  }

  // My child is never sent to two classes at once.
  claim every at, seat in result {
    every before in 0..at {
      result[before].who != seat.who
        or offers.are_apart(result[before].opening.class, seat.opening.class)
    }
  }

  in_order = openings.sorted_by(opening => (opening.class.starts_at(), opening.class.id))
  var given = List<Seat>()
  for place, entry in line {
    invariant every seat in given { seat.place < place }

    // The seats that have been given so far meet the claims above.
    invariant every seat in given { seat.is_fitting(histories, line, openings, now) }
    invariant every seat in given { not is_gone_by(seat.place, seat.who, seat.opening, given) }
    invariant every done in 0..place {
      had_turn(histories[line[done].who], line[done], done, openings, given, now)
    }

    opening = first_fit(histories[entry.who], entry, in_order, given, now) else continue
    given.push(Seat { place, who: entry.who, opening })
  }

  given
}

fn first_fit(
  history: History,
  entry: Waiting,
  in_order: [Opening],
  given: [Seat],
  now: Moment,
) -> Opening? {
  proved require has_true_expiry(history, entry.makeup)
  claim result == in_order.first_where(
    each => fits(history, entry, each, now) and is_left_for(entry.who, each, given)
  )

  in_order.first_where(each => {
    entry.wait.choices.allow(each.class, now)
      and is_left_for(entry.who, each, given)
      and offers.refusal(history, entry.makeup, each, now) is none
  })
}

fn Choices.allow(self, class: Class, now: Moment) -> Bool {
  @group_ids.has(class.group_id) and class.starts_at() >= now + 1h * @notice_hours
}

// Neither the openings nor the histories show the seats that have just been given.
fn is_left_for(who: Size, opening: Opening, given: [Seat]) -> Bool {
  given.count(seat => seat.opening.class.id == opening.class.id) < opening.free_seats
    and not given.any(seat => seat.who == who and seat.opening.class.overlaps(opening.class))
}
