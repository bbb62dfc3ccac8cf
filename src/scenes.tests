// Helpers for the tests that run the real server beside an empty database, on a simulated network
// and clock. Each begins on Monday 2027-03-01, at 14:30 in Chennai.
import json
import server/db { Schema }
import server/scenarios { Reply, TestClient, as_user }
import server/test_db
import ./database
import ./main

const teacher_token: Str = "the teacher's token for tests"

pub fn with_server(scene: fn()) {
  test_db.run(
    main.main,
    database.Migrations.steps,
    settings: ["TEACHER_TOKEN={teacher_token}"],
    scene,
  )
}

fn with_token(name: Str, token: Str) -> TestClient {
  as_user(name).with_header("authorization", "Bearer {token}")
}

pub fn teacher() -> TestClient { with_token("teacher", teacher_token) }

pub fn id_of(reply: Reply) -> Int {
  expect reply.status() == 201
  reply.int_at("id")
}

pub data Family { id: Int, client: TestClient }

pub fn add_family(name: Str) -> Family {
  id = id_of(teacher().post("/families", json.object().put("name", name).finish()))
  token = teacher().post("/families/{id}/token", "").text_at("token")
  Family { id, client: with_token(name, token) }
}

pub fn add_level(name: Str) -> Int {
  id_of(teacher().post("/levels", json.object().put("name", name).finish()))
}

pub fn add_group(level: Int, seats: Int = 10) -> Int {
  body = json.object().put("name", "A group").put("level_id", level).put("seats", seats)
  id_of(teacher().post("/groups", body.finish()))
}
