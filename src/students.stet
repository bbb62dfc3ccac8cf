// Students, and their placements in groups and levels.
import error
import json { Json }
import sql { Row }
import server/db { Page, Tx }
import server/http { Created, MaybeStaff }
import server/row
import server/verbs { Verbs }
import ./access { Student, Teacher }
import ./api { Added, Day, Items, Name, Paging }
import ./groups
import ./review
import ./rules/placement { Placement }

pub fn add_routes(edit router: http.Router<Text>) {
  router.read("GET /students", list_students)
  router.change("POST /students", create_student)
  router.query("GET /students/:student_id/placements", list_placements)
  router.change("PUT /students/:student_id/placements/:starts_on", set_placement)
  router.change("DELETE /students/:student_id/placements/:starts_on", delete_placement)
}

data Listed is Json, Row { id: Int, family_id: Int, name: Text }

fn list_students(user: MaybeStaff<Text>, paging: Paging) -> Page<Listed> {
  db.page<Listed>(access.students(user), "id", paging.page())
}

data NewStudent is Json { family_id: Int, name: Name }

fn create_student(teacher: Teacher, edit tx: Tx, new: NewStudent) -> Created<Added> {
  family_id = tx.one<Int>("select id from {access.families(teacher)} where id = {new.family_id}")
    else fail error.not_found("There's no such family.")
  Created(row.required(tx.execute_one<Added>("""
    insert into {access.students_to_edit(teacher)} (family_id, name)
    values ({family_id}, {new.name}) returning id
    """)))
}

fn list_placements(student: Student, edit tx: Tx) -> Items<Placement> {
  Items {
    items: tx.all<Placement>("select * from {access.placements(student)} order by starts_on"),
  }
}

// A level that's left out is the group's.
data NewPlacement is Json { group_id: Int? = none, level_id: Int? = none }

fn set_placement(
  teacher: Teacher,
  edit tx: Tx,
  student_id: Int,
  starts_on: Day,
  new: NewPlacement,
) {
  student = access.find_student(teacher, edit tx, student_id)
  var level_id: Int? = none
  if new.group_id is some(id) { level_id = groups.find_group(edit tx, id).level_id }
  if new.level_id is some(id) { level_id = groups.find_level(edit tx, id).id }

  tx.execute("""
    insert into {access.placements_to_edit(teacher, student)} (student_id, starts_on, group_id, level_id)
    values ({student.id}, {starts_on}, {new.group_id}, {level_id})
    on conflict (student_id, starts_on)
    do update set group_id = excluded.group_id, level_id = excluded.level_id
    """)
  review.after(edit tx, :placements_changed(student))
}

fn delete_placement(teacher: Teacher, edit tx: Tx, student_id: Int, starts_on: Day) {
  student = access.find_student(teacher, edit tx, student_id)
  placements = access.placements_to_edit(teacher, student)
  tx.must_change("delete from {placements} where starts_on = {starts_on}")
  review.after(edit tx, :placements_changed(student))
}
