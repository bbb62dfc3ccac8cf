// The makeups that are waiting for a seat, across all families. Each change that could leave one
// with a class that fits ends by serving them.
import format { Flat }
import json { Json }
import sql { Row }
import time { Date }
import server/db { Tx }
import server/http
import server/verbs { Verbs }
import ./access { Student, Teacher }
import ./api { Items }
import ./records
import ./rules/calendar
import ./rules/history { History }
import ./rules/offers { Opening }
import ./rules/waiting { Choices, Wait, Waiting }

pub fn add_routes(edit router: http.Router<Text>) { router.query("GET /waiting-list", show_list) }

fn line_up(edit tx: Tx, students: [Student], histories: [History], now: Moment) -> List<Waiting> {
  claim if succeeds { waiting.has_true_expiries(histories, result) }

  waits = tx.all<Wait>("select * from {access.records_of(students).waits}")
  waiting.line_up(histories, waits, now)
}

// Books each waiting makeup that a class fits. The caller may be any family, so it's told nothing.
pub fn serve(edit tx: Tx) {
  students = access.students_with_waits(edit tx)
  if students.is_empty() { return }
  (histories, now) = (records.load_all(edit tx, students), Clock.now())
  line = line_up(edit tx, students, histories, now)
  last_to_expire = line.last() else return

  group_ids = Set.of(line.flat_map(entry => copy entry.wait.choices.group_ids)).keys()
  openings = tx.all<Opening>("""
    select * from {access.openings()} opening
    where group_id = any({group_ids})
      and day between {calendar.today(now)} and {last_to_expire.makeup.expires_on}
    """)
  for seat in waiting.allot(histories, line, openings, now) {
    (student, makeup) = (students[seat.who], line[seat.place].makeup)
    _ = records.save_booking(edit tx, student, makeup, seat.opening.class, from_wait: true)
  }
}

data StudentName is Row { id: Int, name: Text }

data Listed is Json {
  student_id: Int,
  name: Text,
  makeup_id: Int,
  expires_on: Date,
  choices: Flat<Choices>,
}

fn show_list(teacher: Teacher, edit tx: Tx) -> Items<Listed> {
  students = access.students_with_waits(edit tx)
  histories = records.load_all(edit tx, students)
  named = tx.all<StudentName>("select id, name from {access.students_to_edit(teacher)}")
  names = Map.of(named, student => (student.id, copy student.name))
  items = line_up(edit tx, students, histories, Clock.now()).map(entry => Listed {
    student_id: students[entry.who].id,
    name: names[students[entry.who].id],
    makeup_id: entry.makeup.absence.id,
    expires_on: entry.makeup.expires_on,
    choices: Flat(entry.wait.choices),
  })

  Items { items }
}
