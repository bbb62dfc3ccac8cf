import server/scenarios
import ./rules/samples { march }
import ./scenes { add_group, add_level, add_term, class_on, column, teacher, with_server }

with scenarios

test "a term has a class on each of its weekdays, and terms may overlap" {
  with_server(() => {
    group = add_group(add_level("Adavus"))
    expect add_term(group, ["tue", "sun"], 2, 9).int_at("added") == 3
    expect add_term(group, ["tue"], 1, 16).int_at("added") == 1

    listed = teacher().get("/classes?group_id={group}&from={march(7)}")
    expect column(listed, "day") == ["2027-03-07", "2027-03-09", "2027-03-16"]
    expect listed.text_at("items.0.starts") == "17:00:00"

    expect teacher().delete("/classes/{class_on(group, 9)}").status() == 204
    expect column(teacher().get("/classes?to={march(9)}"), "day") == ["2027-03-02", "2027-03-07"]
  })
}

test "a term that makes no sense is refused" {
  with_server(() => {
    group = add_group(add_level("Adavus"))
    expect add_term(group, [], 1, 9).status() == 400
    expect add_term(group, ["tue"], 9, 8).status() == 400
    expect add_term(group, ["tue"], 1, 1099).status() == 400
    expect add_term(group, ["tue"], 1, 9, starts: "18:00").status() == 400
    expect add_term(group + 1, ["tue"], 1, 9).status() == 404
  })
}
