// The school's levels, and the groups that learn at each.
import error
import json { Json }
import sql { Row }
import server/db { Page, Tx }
import server/http { Created }
import server/row
import server/verbs { Verbs }
import ./access { AnyUser, Teacher }
import ./api { Added, Name, Named, Paging, Seats }

pub fn add_routes(edit router: http.Router<Text>) {
  router.read("GET /levels", list_levels)
  router.change("POST /levels", create_level)
  router.read("GET /groups", list_groups)
  router.change("POST /groups", create_group)
}

pub data Level is Json, Row { id: Int, name: Text }

pub fn find_level(edit tx: Tx, id: Int) -> Level {
  tx.find<Level>(access.levels(), id) else fail error.not_found("There's no such level.")
}

fn list_levels(_: AnyUser, paging: Paging) -> Page<Level> {
  db.page<Level>(access.levels(), "id", paging.page())
}

fn create_level(teacher: Teacher, edit tx: Tx, new: Named) -> Created<Added> {
  added = tx.execute_one<Added>("""
    insert into {access.levels_to_edit(teacher)} (name) values ({new.name})
    on conflict (name) do nothing returning id
    """)
  Created(added else fail error.conflict("A level already has that name.", code: "name_taken"))
}

pub data Group is Json, Row { id: Int, name: Text, level_id: Int, seats: Int }

pub fn find_group(edit tx: Tx, id: Int) -> Group {
  tx.find<Group>(access.groups(), id) else fail error.not_found("There's no such group.")
}

fn list_groups(_: AnyUser, paging: Paging) -> Page<Group> {
  db.page<Group>(access.groups(), "id", paging.page())
}

data NewGroup is Json { name: Name, level_id: Int, seats: Seats }

fn create_group(teacher: Teacher, edit tx: Tx, new: NewGroup) -> Created<Added> {
  level = find_level(edit tx, new.level_id)
  Created(row.required(tx.execute_one<Added>("""
    insert into {access.groups_to_edit(teacher)} (name, level_id, seats)
    values ({new.name}, {level.id}, {new.seats}) returning id
    """)))
}
