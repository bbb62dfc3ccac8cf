import server/scenarios
import ./scenes { add_group, add_level, add_student, column, teacher, with_server }

with scenarios

test "a family sees only its own students" {
  with_server(() => {
    (meera, kavya) = (add_student("Meera"), add_student("Kavya"))
    expect column(teacher().get("/students"), "name") == ["Meera", "Kavya"]
    expect column(meera.parent.get("/students"), "name") == ["Meera"]
    expect meera.get("placements").status() == 200
    expect kavya.parent.get(meera.path("placements")).status() == 404
    expect kavya.parent.get(meera.path("renewal")).status() == 404
    expect meera.parent.put(meera.path("placements/2027-03-01"), "\{}").status() == 403
  })
}

test "a student takes her group's level, unless the teacher gives another" {
  with_server(() => {
    (adavus, varnam) = (add_level("Adavus"), add_level("Varnam"))
    (group, meera) = (add_group(adavus), add_student("Meera"))
    expect meera.place(20, none).status() == 204
    expect meera.place(1, group).status() == 204
    expect meera.place(10, group).status() == 204
    expect meera.place(10, group, level: varnam).status() == 204
    expect meera.place(15, group + 1).status() == 404
    expect meera.place(15, group, level: varnam + 1).status() == 404
    expect column(meera.get("placements"), "level_id") == ["{adavus}", "{varnam}", "null"]

    expect teacher().delete(meera.path("placements/2027-03-10")).status() == 204
    expect column(meera.get("placements"), "starts_on") == ["2027-03-01", "2027-03-20"]
  })
}

test "a family that makes too many changes has to wait, but can still read" {
  with_server(() => {
    (meera, kavya) = (add_student("Meera"), add_student("Kavya"))
    for _ in 0..200 {
      expect meera.parent.delete(meera.path("breaks/1")).status() == 404
    }

    expect meera.parent.delete(meera.path("breaks/1")).status() == 429
    expect meera.get("renewal").status() == 200
    expect kavya.parent.delete(kavya.path("breaks/1")).status() == 404
  })
}
