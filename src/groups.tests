import server/scenarios
import ./scenes { add_family, add_group, add_level, teacher, with_server }

with scenarios

test "families see the levels and groups that the teacher adds" {
  with_server(() => {
    parent = add_family("Iyer").client
    level = add_level("Adavus")
    _ = add_group(level, seats: 8)
    expect parent.get("/levels").text_at("items.0.name") == "Adavus"
    expect parent.get("/groups").int_at("items.0.level_id") == level
    expect parent.get("/groups").int_at("items.0.seats") == 8
    expect parent.post("/levels", `{"name":"Varnam"}`).status() == 403
  })
}

test "a level's name is its own, and a group needs a level and a seat" {
  with_server(() => {
    _ = add_level("Adavus")
    expect teacher().post("/levels", `{"name":"Adavus"}`).text_at("code") == "name_taken"
    expect teacher().post("/groups", `{"name":"A","level_id":9,"seats":1}`).status() == 404
    expect teacher().post("/groups", `{"name":"A","level_id":1,"seats":0}`).status() == 400
  })
}
