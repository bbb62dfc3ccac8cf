import server/access_test { Customer }
import server/request_search
import server/scenarios
import server/test_db
import ./scenes { add_group, add_student, add_term, class_on, id_of, teacher, with_server }

with scenarios

// Each family's student has a level and groups of her own, and a record of every kind.
fn set_up_family(name: Str) -> Customer {
  level = scenes.add_level("Level {teacher().get("/levels").int_at("items.size")}")
  (own, other) = (add_group(level, seats: 2), add_group(level, seats: 1))
  _ = (add_term(own, ["tue"], 1, 28), add_term(other, ["fri"], 1, 28), scenes.close(20, 21))

  child = add_student(name)
  _ = (child.place(1, own), child.pay(4), child.ask_for_break(27, 28))
  makeups = [9, 16, 23].map(day => id_of(child.report_absence(class_on(own, day))))
  _ = id_of(child.book(makeups[0], class_on(other, 12)))
  _ = child.offered_days(makeups[1])
  _ = teacher().put(child.path("absences/{makeups[2]}/excuse"), `{"is_excused":true}`)
  _ = teacher().put("/classes/{class_on(other, 26)}/seats", `{"seats":2}`)
  _ = teacher().delete("/classes/{class_on(other, 5)}")
  Customer {
    people: [child.parent],
    staff: [teacher()],
    staff_only: [
      "/families/*",
      "/break-requests",
      "/classes/:id/*",
      "/groups/:id/*",
      "POST /levels",
      "POST /groups",
      "POST DELETE /closures/*",
      "PUT /terms",
      "POST /students",
      "PUT DELETE /students/:student_id/placements/*",
      "POST DELETE /students/:student_id/payments/*",
      "/students/:student_id/breaks/:id/decision",
      "/students/:student_id/absences/:id/excuse",
    ],
    never_changes: [
      ([child.parent], "select * from class"),
      ([child.parent], "select * from class_group"),
      ([child.parent], "select * from level"),
      ([child.parent], "select * from closure"),
      ([child.parent], "select * from terms"),
      ([child.parent], "select * from student"),
      ([child.parent], "select * from placement"),
      ([child.parent], "select * from payment"),
      ([child.parent], "select * from student_break where status = 'agreed'"),
      ([child.parent], "select * from absence where is_excused"),
    ],
  }
}

// This finds each route by itself, including any that's added later.
test "each route keeps families apart, and the teacher's records out of their hands" {
  set_time_limit(10m)
  access_test.run(
    with_server,
    set_up_family,
    [
      // Every family sees the same timetable.
      :shared("/levels"),
      :shared("/groups"),
      :shared("/classes"),
      :shared("/closures"),
      :shared("/terms"),
    ],
    read_rows: test_db.rows,
  )
}

// A search takes half a minute on Postgres, so there's only time for a few.
type FewSeeds = u8 where it < 4

test "no run of requests gets a 500" (seed: FewSeeds) {
  set_time_limit(10m)

  // The search can't find a class that suits a makeup. The test in main.tests books those.
  request_search.run(
    with_server,
    seed,
    set_up_family,
    except: ["POST /students/:student_id/bookings"],
    requests: 100,
  )
}
