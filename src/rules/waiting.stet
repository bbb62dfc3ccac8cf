// Which makeups are waiting for a seat, and in what order.
import json { Json }
import sql { Row }
import ./history { History, NoticeHours }
import ./makeups { Makeup }

// The groups that a student could come to, in ascending order, and the warning that she needs.
pub data Choices is Json, Row { group_ids: List<Int>, notice_hours: NoticeHours }

// A wait that began earlier has a lower id.
pub data Wait is Row { id: Int, absence_id: Int, choices: Choices }

// `who` is a position in the list of histories.
pub data Waiting { who: Size, makeup: Makeup, wait: Wait }

// Returns the waiting makeups, in the order that they're served.
pub fn line_up(histories: [History], waits: [Wait], now: Moment) -> List<Waiting> {
  var line = List<Waiting>()
  for who, history in histories {
    for makeup in makeups.earned(history) {
      wait = waits.first_where(each => each.absence_id == makeup.absence.id) else continue
      if makeup.status(history, now) is :available { line.push(Waiting { who, makeup, wait }) }
    }
  }

  line.sorted_by(entry => (entry.makeup.expires_on.day_number(), entry.wait.id))
}
