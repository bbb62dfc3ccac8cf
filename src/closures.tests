import server/scenarios
import ./scenes {
  add_group, add_level, add_term, cancel, class_on, close, column, reinstate, teacher, with_server,
}

with scenarios

fn statuses() -> List<Text> { column(teacher().get("/classes"), "status") }

test "a class is off while it's canceled, or any closure covers its day" {
  with_server(() => {
    group = add_group(add_level("Adavus"))
    _ = add_term(group, ["tue"], 1, 28)
    (holiday, tour) = (close(9, 9), close(3, 16))
    cancel(class_on(group, 23))
    expect statuses() == ["held", "closed", "closed", "canceled"]

    expect teacher().delete("/closures/{tour}").status() == 204
    expect reinstate(class_on(group, 23)).status() == 204
    expect statuses() == ["held", "closed", "held", "held"]
    expect column(teacher().get("/closures"), "id") == ["{holiday}"]
  })
}

test "a closure can't end before it begins, or in a far-off year" {
  with_server(() => {
    backward = `{"first_day":"2027-03-02","last_day":"2027-03-01","reason":"Tour"}`
    endless = `{"first_day":"2027-03-02","last_day":"9999-12-31","reason":"Tour"}`
    for body in [backward, endless] { expect teacher().post("/closures", body).status() == 400 }
  })
}
