// Which makeups are waiting for a seat, in what order, and which class each is given.
import json { Json }
import sql { Row }
import ./history { History, NoticeHours }
import ./makeups { Makeup, has_true_expiry }
import ./offers { Opening }
import ./timetable { Class }

// The groups that a student could come to, in ascending order, and the warning that she needs.
pub data Choices is Json, Row { group_ids: List<Int>, notice_hours: NoticeHours }

// A wait that began earlier has a lower id.
pub data Wait is Row { id: Int, absence_id: Int, choices: Choices }

// `who` is a position in the list of histories.
pub data Waiting { who: Size, makeup: Makeup, wait: Wait }

spec fn has_true_expiries(histories: [History], line: [Waiting]) -> Bool {
  every entry in line {
    entry.who < histories.size and has_true_expiry(histories[entry.who], entry.makeup)
  }
}

// Returns the waiting makeups, in the order that they're served.
pub fn line_up(histories: [History], waits: [Wait], now: Moment) -> List<Waiting> {
  claim has_true_expiries(histories, result)

  var line = List<Waiting>()
  for who, history in histories {
    for makeup in makeups.earned(history) {
      wait = waits.first_where(each => each.absence_id == makeup.absence.id) else continue
      if makeup.status(history, now) is :available { line.push(Waiting { who, makeup, wait }) }
    }
  }

  line.sorted_by(entry => (entry.makeup.expires_on.day_number(), entry.wait.id))
}

// A seat for the makeup at that place in the line.
pub data Seat { place: Size, who: Size, opening: Opening }

// Goes down the line, and gives each makeup the earliest class that still fits it. A booking frees
// no seat and changes no expiration date, so once is enough.
pub fn allot(
  histories: [History],
  line: [Waiting],
  openings: [Opening],
  now: Moment,
) -> List<Seat> {
  proved require has_true_expiries(histories, line)

  in_order = openings.sorted_by(opening => (opening.class.starts_at(), opening.class.id))
  var given = List<Seat>()
  for place, entry in line {
    opening = in_order.first_where(each => {
      entry.wait.choices.allow(each.class, now)
        and is_left_for(entry.who, each, given)
        and offers.refusal(histories[entry.who], entry.makeup, each, now) is none
    }) else continue

    given.push(Seat { place, who: entry.who, opening })
  }

  given
}

fn Choices.allow(self, class: Class, now: Moment) -> Bool {
  @group_ids.has(class.group_id) and class.starts_at() >= now + 1h * @notice_hours
}

// Neither the openings nor the histories show the seats that have just been given.
fn is_left_for(who: Size, opening: Opening, given: [Seat]) -> Bool {
  given.count(seat => seat.opening.class.id == opening.class.id) < opening.free_seats
    and not given.any(seat => seat.who == who and seat.opening.class.overlaps(opening.class))
}
