import error
import tasks
import server/db
import server/scenarios
import server/test_db
import ./rules/samples { march }
import ./scenes {
  add_group, add_level, add_school_of_2030, add_term, cancel, class_on, close, column,
  expect_overlap, in_2030, listed_on, reinstate, teacher, with_server,
}

with scenarios

test "a term has a class on each of its weekdays, and terms may overlap" {
  with_server(() => {
    group = add_group(add_level("Adavus"))
    expect add_term(group, ["tue", "sun"], 2, 9).int_at("added") == 3
    expect add_term(group, ["tue"], 1, 16).int_at("added") == 1

    listed = teacher().get("/classes?group_id={group}&from={march(7)}")
    expect column(listed, "day") == ["2027-03-07", "2027-03-09", "2027-03-16"]
    expect listed.text_at("items.0.starts") == "17:00:00"

    expect teacher().delete("/classes/{class_on(group, 9)}").status() == 204
    expect column(teacher().get("/classes?to={march(9)}"), "day") == ["2027-03-02", "2027-03-07"]
  })
}

test "a term that makes no sense is refused" {
  with_server(() => {
    group = add_group(add_level("Adavus"))
    expect add_term(group, [], 1, 9).status() == 400
    expect add_term(group, ["tue"], 9, 8).status() == 400
    expect add_term(group, ["tue"], 1, 1099).status() == 400
    expect add_term(group, ["tue"], 1, 9, starts: "18:00").status() == 400
    expect add_term(group + 1, ["tue"], 1, 9).status() == 404
  })
}

// ## Overlapping classes

test "a term that's sent again at an overlapping time adds nothing" {
  with_server(() => {
    school = add_school_of_2030()
    (first, last) = (in_2030(3, 1), in_2030(5, 31))
    meera = school.enroll("Meera", from: first)
    expect_overlap(
      add_term(school.tuesday, ["tue", "thu"], first, last, "17:30", "18:30"),
      "2030-03-05",
    )
    expect listed_on(in_2030(3, 7), school.tuesday).int_at("items.size") == 0
    expect meera.renews_on() == "2030-04-30"
    expect add_term(school.tuesday, ["tue", "thu"], first, last).int_at("added") == 13
  })
}

test "a class in a closure blocks, but one that only touches or is another group's doesn't" {
  with_server(() => {
    school = add_school_of_2030()
    day = in_2030(3, 12)
    _ = close(day, day)
    expect_overlap(add_term(school.tuesday, ["tue"], day, day, "16:30", "17:01"), "2030-03-12")
    expect add_term(school.tuesday, ["tue"], day, day, "18:00", "19:00").int_at("added") == 1
    expect add_term(school.tuesday, ["tue"], day, day, "16:00", "17:00").int_at("added") == 1
    expect add_term(school.friday, ["tue"], day, day, "17:30", "18:30").int_at("added") == 1
  })
}

test "a canceled class blocks nothing, and can't be reinstated over another" {
  with_server(() => {
    school = add_school_of_2030()
    (meera, day) = (school.enroll("Meera", from: in_2030(3, 1)), in_2030(3, 12))
    first = class_on(school.tuesday, day)
    cancel(first)
    expect add_term(school.tuesday, ["tue"], day, day, "17:30", "18:30").int_at("added") == 1
    expect meera.renews_on() == "2030-04-30"

    expect_overlap(reinstate(first), "2030-03-12")
    listed = listed_on(day, school.tuesday)
    expect column(listed, "status") == ["canceled", "held"]
    expect teacher().delete("/classes/{listed.int_at("items.1.id")}").status() == 204
    expect reinstate(first).status() == 204
    expect reinstate(9999).status() == 404
  })
}

test "a class that's skipped isn't an overlap, and the earliest of the others is named" {
  with_server(() => {
    group = add_group(add_level("Adavus"))
    _ = (add_term(group, ["tue"], 2, 9), add_term(group, ["wed"], 3, 3, "17:10", "17:20"))
    cancel(class_on(group, 9))
    for day in [23, 16, 2] { _ = add_term(group, ["tue"], day, day, "18:00", "19:00") }
    _ = add_term(group, ["tue"], 9, 9, "17:30", "18:30")

    expect_overlap(add_term(group, ["tue"], 1, 28, "17:00", "20:00"), "2027-03-16")
    expect_overlap(add_term(group, ["tue", "wed"], 1, 28, "17:00", "20:00"), "2027-03-03")
    expect add_term(group, ["tue"], 1, 15, "17:00", "20:00").int_at("added") == 0
  })
}

test "of two changes at once that would overlap, one is made" {
  is_reinstated = each(false, true)
  with_server(() => {
    group = add_group(add_level("Adavus"))
    if is_reinstated {
      _ = add_term(group, ["tue"], 2, 2)
      cancel(1)
    }

    replies = simulate(
      only: [],
      () => tasks.all(
        () => if is_reinstated { reinstate(1) } else { add_term(group, ["tue"], 2, 2) },
        () => add_term(group, ["tue"], 2, 2, "17:30", "18:30"),
      ),
    )
    expect_overlap(if replies.1.status() == 201 { replies.0 } else { replies.1 }, "2027-03-02")
    expect column(listed_on(2, group), "status").count(status => status == "held") == 1
  })
}

test "a term that's sent twice at once is added once" {
  with_server(() => {
    group = add_group(add_level("Adavus"))
    replies = simulate(
      only: [],
      () => tasks.all(() => add_term(group, ["tue"], 2, 9), () => add_term(group, ["tue"], 2, 9)),
    )
    expect replies.0.int_at("added") + replies.1.int_at("added") == 2
    expect column(teacher().get("/classes"), "day") == ["2027-03-02", "2027-03-09"]
  })
}

type Overlap = added | reinstated | lengthened

test "the database refuses an overlap, even if a handler doesn't" {
  overlap = each(Overlap.all)
  with_server(() => {
    group = add_group(add_level("Adavus"))
    _ = add_term(group, ["tue"], 2, 2)
    cancel(1)
    _ = (
      add_term(group, ["tue"], 2, 2, "17:30", "18:30"),
      add_term(group, ["tue"], 2, 2, "18:30", "19:00"),
    )
    with db.Pool = db.new_pool(), db.Db = test_db.of_scene() {
      expect write_overlap(overlap) fails error.Error { status: 500, .. }
    }
  })
}

fn write_overlap(overlap: Overlap) {
  _ = match overlap {
    :added => db.execute("""
      insert into class (group_id, level_id, day, starts, ends, seats, original_day, original_starts)
      values (1, 1, '2027-03-02', '18:59', '20:00', 10, '2027-03-02', '18:59')
      """)
    :reinstated => db.execute("update class set is_canceled = false where id = 1")
    :lengthened => db.execute("update class set ends = '18:31' where id = 2")
  }
}
