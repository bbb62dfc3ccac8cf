// Families ask for breaks, and the teacher answers. A break only counts while it's agreed.
import error
import json { Json }
import sql { Row }
import time { Date }
import server/db { Page, Tx }
import server/http { Created }
import server/row
import server/verbs { Verbs }
import ./access { Student, Teacher }
import ./api { DaysOff, Paging }
import ./review
import ./rules/calendar

pub fn add_routes(edit router: http.Router<Text>) {
  router.read("GET /break-requests", list_requests)
  router.query("GET /students/:student_id/breaks", list_breaks)
  router.change("POST /students/:student_id/breaks", request_break)
  router.change("PUT /students/:student_id/breaks/:id/decision", decide)
  router.change("DELETE /students/:student_id/breaks/:id", withdraw_break)
}

type Status = requested | agreed | declined
Status is Json
Status is Row

data Break is Json, Row {
  id: Int,
  student_id: Int,
  first_day: Date,
  last_day: Date,
  reason: Text,
  status: Status,
}

fn list_requests(teacher: Teacher, paging: Paging) -> Page<Break> {
  db.page<Break>(access.all_breaks(teacher).where("status = 'requested'"), "id", paging.page())
}

fn list_breaks(student: Student, edit tx: Tx, paging: Paging) -> Page<Break> {
  tx.page<Break>(access.breaks(student), "first_day, id", paging.page())
}

const max_unanswered_requests = 50

data Requested is Json, Row { id: Int, status: Status }

// A break that the teacher enters is agreed at once.
fn request_break(student: Student, edit tx: Tx, new: DaysOff) -> Created<Requested> {
  breaks = access.breaks(student)
  status: Status = if student.teacher is none { :requested } else { :agreed }
  unanswered = row.required(tx.one<Int>("select count(*) from {breaks} where status = 'requested'"))
  if status is :requested and unanswered >= max_unanswered_requests {
    fail error.conflict("Too many requests are waiting for an answer.", code: "too_many_requests")
  }

  added = row.required(tx.execute_one<Requested>("""
    insert into {breaks} (student_id, first_day, last_day, reason, status)
    values ({student.id}, {new.first_day}, {new.last_day}, {new.reason}, {status})
    returning id, status
    """))
  review.after(edit tx, :break_added(student))
  Created(added)
}

data Decision is Json { is_agreed: Bool }

// The teacher may change her mind.
fn decide(teacher: Teacher, edit tx: Tx, student_id: Int, id: Int, decision: Decision) {
  student = access.find_student(teacher, edit tx, student_id)
  status: Status = if decision.is_agreed { :agreed } else { :declined }
  tx.must_change("update {access.breaks(student)} set status = {status} where id = {id}")
  review.after(edit tx, :break_decided(student, decision.is_agreed))
}

fn withdraw_break(student: Student, edit tx: Tx, id: Int) {
  found = error.found(tx.find<Break>(access.breaks(student), id))
  has_begun = found.status is :agreed and found.first_day <= calendar.today(Clock.now())
  if has_begun and student.teacher is none {
    fail error.conflict("Only the teacher can withdraw a break that has begun.", code: "started")
  }

  tx.delete(access.breaks(student), found)
  review.after(edit tx, :break_withdrawn(student))
}
