// The makeups that are waiting for a seat, across all families.
import format { Flat }
import json { Json }
import sql { Row }
import time { Date }
import server/db { Tx }
import server/http
import server/verbs { Verbs }
import ./access { Student, Teacher }
import ./api { Items }
import ./records
import ./rules/history { History }
import ./rules/waiting { Choices, Wait, Waiting }

pub fn add_routes(edit router: http.Router<Text>) { router.query("GET /waiting-list", show_list) }

fn line_up(edit tx: Tx, students: [Student], histories: [History], now: Moment) -> List<Waiting> {
  waits = tx.all<Wait>("select * from {access.records_of(students).waits}")
  waiting.line_up(histories, waits, now)
}

data StudentName is Row { id: Int, name: Text }

data Listed is Json {
  student_id: Int,
  name: Text,
  makeup_id: Int,
  expires_on: Date,
  choices: Flat<Choices>,
}

fn show_list(teacher: Teacher, edit tx: Tx) -> Items<Listed> {
  students = access.students_with_waits(edit tx)
  histories = records.load_all(edit tx, students)
  named = tx.all<StudentName>("select id, name from {access.students_to_edit(teacher)}")
  names = Map.of(named, student => (student.id, copy student.name))
  items = line_up(edit tx, students, histories, Clock.now()).map(entry => Listed {
    student_id: students[entry.who].id,
    name: names[students[entry.who].id],
    makeup_id: entry.makeup.absence.id,
    expires_on: entry.makeup.expires_on,
    choices: Flat(entry.wait.choices),
  })

  Items { items }
}
