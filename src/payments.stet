// The teacher records payments. Families see what each one covered, and when to renew.
import format { Flat }
import json { Json }
import sql { Row }
import time { Date }
import server/db { Tx }
import server/http { Created }
import server/row
import server/verbs { Verbs }
import ./access { Student, Teacher }
import ./api { Added, Day, Items }
import ./classes { ClassView }
import ./records
import ./review
import ./rules/calendar
import ./rules/lessons { BlockSize, Renewal }
import ./waiting_list

pub fn add_routes(edit router: http.Router<Text>) {
  router.change("POST /students/:student_id/payments", create_payment)
  router.change("DELETE /students/:student_id/payments/:id", delete_payment)
  router.query("GET /students/:student_id/payments", list_payments)
  router.query("GET /students/:student_id/lessons", list_lessons)
  router.query("GET /students/:student_id/renewal", show_renewal)
}

type Money = Decimal(2)
type Rupees = Money where 0 <= it <= 100_000_000

data NewPayment is Json { lessons: BlockSize, rupees: Rupees, paid_on: Day? = none }

fn create_payment(
  teacher: Teacher,
  edit tx: Tx,
  student_id: Int,
  new: NewPayment,
) -> Created<Added> {
  student = access.find_student(teacher, edit tx, student_id)
  paid_on: Date = new.paid_on else calendar.today(Clock.now())
  added = row.required(tx.execute_one<Added>("""
    insert into {access.payments_to_edit(teacher, student)} (student_id, lessons, rupees, paid_on)
    values ({student.id}, {new.lessons}, {new.rupees}, {paid_on}) returning id
    """))
  waiting_list.serve(edit tx)
  Created(added)
}

// This is for a payment that was recorded by mistake.
fn delete_payment(teacher: Teacher, edit tx: Tx, student_id: Int, id: Int) {
  student = access.find_student(teacher, edit tx, student_id)
  tx.must_change("delete from {access.payments_to_edit(teacher, student)} where id = {id}")
  review.after(edit tx, :payment_deleted(student))
}

data Payment is Json, Row { id: Int, lessons: Int, rupees: Money, paid_on: Date }
data PaymentView is Json { payment: Flat<Payment>, covers: List<Date> }

fn list_payments(student: Student, edit tx: Tx) -> Items<PaymentView> {
  history = records.load(edit tx, student)
  var covers = Map<Int, List<Date>>()
  for lesson in history.lessons() {
    if lesson.charge is :paid(at) {
      covers.get_or_insert(history.blocks[at].id, []).push(lesson.class.day)
    }
  }

  payments = tx.all<Payment>("select * from {access.payments(student)} order by id")
  Items {
    items: payments.map(payment => PaymentView {
      payment: Flat(payment),
      covers: covers.get(payment.id) else [],
    }),
  }
}

type Status = canceled | closed | on_break | paid | unpaid
data LessonView { class: ClassView, status: Status, payment_id: Int? }
LessonView is Json { writes_null = true }

fn list_lessons(student: Student, edit tx: Tx) -> Items<LessonView> {
  history = records.load(edit tx, student)
  items = history.lessons().map(lesson => {
    status: Status = match lesson.charge {
      :canceled => :canceled
      :closed => :closed
      :on_break => :on_break
      :paid(_) => :paid
      :unpaid => :unpaid
    }

    payment_id: Int? = if lesson.charge is :paid(at) { history.blocks[at].id } else { none }
    LessonView { class: classes.view(lesson.class), status, payment_id }
  })

  Items { items }
}

fn show_renewal(student: Student, edit tx: Tx) -> Renewal {
  records.load(edit tx, student).renewal(Clock.now())
}
