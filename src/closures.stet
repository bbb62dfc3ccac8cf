// Days on which the whole school is closed, for a holiday or a tour.
import error
import json { Json }
import sql { Row }
import time { Date }
import server/db { Page, Tx }
import server/http { Created }
import server/row
import server/verbs { Verbs }
import ./access { AnyUser, Teacher }
import ./api { Added, DaysOff, Paging }
import ./review
import ./rules/calendar { Span }

pub fn add_routes(edit router: http.Router<Text>) {
  router.read("GET /closures", list_closures)
  router.change("POST /closures", create_closure)
  router.change("DELETE /closures/:id", delete_closure)
}

data Closure is Json, Row { id: Int, first_day: Date, last_day: Date, reason: Text }

fn list_closures(_: AnyUser, paging: Paging) -> Page<Closure> {
  db.page<Closure>(access.closures(), "first_day, id", paging.page())
}

fn create_closure(teacher: Teacher, edit tx: Tx, new: DaysOff) -> Created<Added> {
  added = row.required(tx.execute_one<Added>("""
    insert into {access.closures_to_edit(teacher)} (first_day, last_day, reason)
    values ({new.first_day}, {new.last_day}, {new.reason}) returning id
    """))
  closed = Span { first_day: new.first_day, last_day: new.last_day }
  review.after(edit tx, :classes_off_or_on(teacher, closed))
  Created(added)
}

fn delete_closure(teacher: Teacher, edit tx: Tx, id: Int) {
  closures = access.closures_to_edit(teacher)
  reopened = error.found(tx.execute_one<Span>("delete from {closures} where id = {id} returning *"))
  review.after(edit tx, :classes_off_or_on(teacher, reopened))
}
