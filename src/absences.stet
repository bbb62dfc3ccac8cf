// Families report absences, and see which of them earned a makeup.
import error
import json { Json }
import server/db { Tx }
import server/http { Created }
import server/verbs { Verbs }
import ./access { Student, Teacher }
import ./api { Added, Items }
import ./classes { ClassView }
import ./records
import ./review
import ./rules/makeups { Verdict }
import ./terms
import ./waiting_list

pub fn add_routes(edit router: http.Router<Text>) {
  router.query("GET /students/:student_id/absences", list_absences)
  router.change("POST /students/:student_id/absences", report_absence)
  router.change("PUT /students/:student_id/absences/:id/excuse", excuse)
  router.change("DELETE /students/:student_id/absences/:id", withdraw_absence)
}

data AbsenceView is Json {
  id: Int,
  class: ClassView,
  reported_at: Moment,
  is_excused: Bool,
  outcome: Verdict,
}

fn list_absences(student: Student, edit tx: Tx) -> Items<AbsenceView> {
  history = records.load(edit tx, student)
  own = history.lessons()
  items = history.absences.map(absence => AbsenceView {
    id: absence.id,
    class: classes.view(absence.class),
    reported_at: absence.reported_at,
    is_excused: absence.is_excused,
    outcome: makeups.verdict(absence, own),
  })

  Items { items }
}

data NewAbsence is Json { class_id: Int }

fn report_absence(student: Student, edit tx: Tx, new: NewAbsence) -> Created<Added> {
  own = records.load(edit tx, student).lessons()
  missed = own.first_where(lesson => lesson.class.id == new.class_id and lesson.is_due())
    else fail error.conflict("The student isn't expected at that class.", code: "not_expected")

  given = terms.current(edit tx)
  added = tx.execute_one<Added>("""
    insert into {access.absences(student)}
      (student_id, class_id, reported_at, reported_for, notice_hours, makeup_days)
    values ({student.id}, {new.class_id}, {Clock.now()}, {missed.class.starts_at()},
      {given.notice_hours}, {given.makeup_days})
    on conflict (student_id, class_id) do nothing returning id
    """)
    else fail error.conflict("That absence is already reported.", code: "already_reported")
  waiting_list.serve(edit tx)
  Created(added)
}

data Excuse is Json { is_excused: Bool }

// An excused absence needs no notice.
fn excuse(teacher: Teacher, edit tx: Tx, student_id: Int, id: Int, given: Excuse) {
  student = access.find_student(teacher, edit tx, student_id)
  tx.must_change(
    "update {access.absences(student)} set is_excused = {given.is_excused} where id = {id}"
  )
  review.after(edit tx, :excuse_set(student))
}

fn withdraw_absence(student: Student, edit tx: Tx, id: Int) {
  history = records.load(edit tx, student)
  absence = history.absences.first_where(each => each.id == id) else fail error.not_found()
  has_started = absence.class.has_started(Clock.now())
  if has_started and student.teacher is none {
    fail error.conflict(
      "Only the teacher can withdraw an absence once its class has started.",
      code: "started",
    )
  }

  // This includes a visit that a late change has handed back, since that change can be undone.
  spent = history.bookings.filter(booking => booking.absence_id == id and booking.status is :booked)

  // The list's booking can't keep her out of a class to come, so it's deleted with the absence.
  restores_seat = student.teacher is not none and not has_started
  if not spent.all(booking => restores_seat and booking.from_wait) {
    fail error.conflict(
      "Its makeup is booked, or was booked in a class that has started.",
      code: "already_booked",
    )
  }

  tx.must_change("delete from {access.absences(student)} where id = {id}")
  review.after(edit tx, :absence_withdrawn(student))
}
