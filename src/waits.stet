// A family asks once for a seat, by giving a makeup a wait.
import error
import json { Json }
import server/db { Tx }
import server/http
import server/verbs { Verbs }
import ./access { Student }
import ./records
import ./refusals
import ./rules/history { History, NoticeHours }
import ./rules/makeups
import ./rules/waiting { Choices, Wait }
import ./waiting_list

pub fn add_routes(edit router: http.Router<Text>) {
  router.change("PUT /students/:student_id/makeups/:id/wait", set_wait)
  router.change("DELETE /students/:student_id/makeups/:id/wait", delete_wait)
}

type GroupIds = List<Int> where 1 <= Set.of(it).size <= 50, "must name 1 to 50 groups"

data NewWait is Json { group_ids: GroupIds, notice_hours: NoticeHours? = none }

const usual_notice_hours = 24

fn set_wait(student: Student, edit tx: Tx, id: Int, new: NewWait) {
  history = records.load(edit tx, student)
  makeup = makeups.find(history, id) else fail refusals.no_such_makeup()
  group_ids =
    tx.all<Int>("select id from {access.groups()} where id = any({new.group_ids}) order by id")
  if group_ids.size < Set.of(new.group_ids).size { fail error.not_found("There's no such group.") }
  match makeup.status(history, Clock.now()) {
    :available => {}
    :booked | :used => fail refusals.conflict(:already_booked)
    :expired => fail error.conflict("That makeup has expired.", code: "expired")
  }

  // A wait that's sent again keeps its id, and so its place.
  notice_hours = new.notice_hours else usual_notice_hours
  tx.execute("""
    insert into {access.waits(student)} (student_id, absence_id, group_ids, notice_hours)
    values ({student.id}, {id}, {group_ids}::bigint[], {notice_hours})
    on conflict (student_id, absence_id)
    do update set group_ids = excluded.group_ids, notice_hours = excluded.notice_hours
    """)
  waiting_list.serve(edit tx)
}

fn delete_wait(student: Student, edit tx: Tx, id: Int) {
  history = records.load(edit tx, student)
  if not current(edit tx, student, history, Clock.now()).has(id) { fail error.not_found() }
  end(edit tx, student, [id])
}

// Returns her waits, by their makeups' ids. A wait ends when its makeup is used, but nothing is
// written when a class starts. So its row stays, unless a review finds that visit handed back.
pub fn current(edit tx: Tx, student: Student, history: History, now: Moment) -> Map<Int, Choices> {
  saved = tx.all<Wait>("select * from {access.waits(student)}")
  Map.of(
    saved.filter(wait => not history.has_used(wait.absence_id, now)),
    wait => (wait.absence_id, copy wait.choices),
  )
}

pub fn end(edit tx: Tx, student: Student, makeup_ids: [Int]) {
  tx.execute("delete from {access.waits(student)} where absence_id = any({makeup_ids})")
}
