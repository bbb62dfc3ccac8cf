import json
import server/access_test { Customer }
import server/request_search
import server/scenarios { Reply }
import server/test_db
import server/two_worlds
import ./scenes {
  Child, add_group, add_student, add_term, class_on, id_of, set_class_seats, teacher, with_server,
}

with scenarios

// Each family's student has a level and groups of her own, and a record of every kind.
fn set_up_family(name: Str) -> Customer {
  level = scenes.add_level("Level {teacher().get("/levels").int_at("items.size")}")
  (own, other) = (add_group(level, seats: 2), add_group(level, seats: 1))
  _ = (add_term(own, ["tue"], 1, 28), add_term(other, ["fri"], 1, 28), scenes.close(20, 21))

  child = add_student(name)
  _ = (child.place(1, own), child.pay(4), child.ask_for_break(27, 28))
  expect child.parent.delete(child.path("breaks/{child.ask_for_break(3, 4)}")).status() == 204
  mistake = id_of(child.report_absence(class_on(own, 2)))
  expect child.parent.delete(child.path("absences/{mistake}")).status() == 204
  makeups = [9, 16, 23].map(day => id_of(child.report_absence(class_on(own, day))))
  _ = id_of(child.book(makeups[0], class_on(other, 12)))

  // This leaves a makeup and a seat that suit each other, so that the request can work again.
  makeup = child.get("makeups").int_at("items.2.id")
  withdrawn = id_of(child.book(makeup, child.get("makeups/{makeup}/offers").int_at("items.0.id")))
  expect child.parent.delete(child.path("bookings/{withdrawn}")).status() == 204
  _ = child.offered_days(makeups[1])

  // No class of her own group can fit, so this books nothing.
  first = child.get("makeups").int_at("items.1.id")
  expect child.wait_for(first, [own], 48).status() == 204
  _ = child.excuse(makeups[2], true)
  _ = set_class_seats(class_on(other, 26), 2)
  expect scenes.move_class(class_on(other, 26), 26, "18:00", "19:00").status() == 204
  _ = teacher().delete("/classes/{class_on(other, 5)}")
  Customer {
    people: [child.parent],
    staff: [teacher()],
    staff_only: [
      "/families/*",
      "/break-requests",
      "/waiting-list",
      "/classes/:id/*",
      "/groups/:id/*",
      "POST /levels",
      "POST /groups",
      "POST DELETE /closures/*",
      "PUT /terms",
      "POST /students",
      "PUT DELETE /students/:student_id/placements/*",
      "POST DELETE /students/:student_id/payments/*",
      "/students/:student_id/breaks/:id/decision",
      "/students/:student_id/absences/:id/excuse",
    ],
    never_changes: [
      ([child.parent], "select * from class"),
      ([child.parent], "select * from class_group"),
      ([child.parent], "select * from level"),
      ([child.parent], "select * from closure"),
      ([child.parent], "select * from terms"),
      ([child.parent], "select * from student"),
      ([child.parent], "select * from placement"),
      ([child.parent], "select * from payment"),
      ([child.parent], "select * from student_break where status = 'agreed'"),
      ([child.parent], "select * from absence where is_excused"),
    ],
  }
}

// This finds each route by itself, including any that's added later.
test "each route keeps families apart, and the teacher's records out of their hands" {
  set_time_limit(10m)
  access_test.run(
    with_server,
    set_up_family,
    [
      // Every family sees the same timetable.
      :shared("/levels"),
      :shared("/groups"),
      :shared("/classes"),
      :shared("/closures"),
      :shared("/terms"),
      // Anyone may wait for any group. To this test, an item of `group_ids` is an input with no
      // name.
      :shared_input("PUT /students/:student_id/makeups/:id/wait", ""),
    ],
    read_rows: test_db.rows,
  )
}

// These refuse a family by its role alone. Each would take two more worlds to try.
const teacher_writes: [Str] = [
  "POST /families",
  "POST /families/:id/token",
  "POST /levels",
  "POST /groups",
  "POST /groups/:id/classes",
  "PUT /groups/:id/seats",
  "PUT /classes/:id/seats",
  "PUT /classes/:id/time",
  "DELETE /classes/:id",
  "PUT /classes/:id/cancellation",
  "DELETE /classes/:id/cancellation",
  "POST /closures",
  "DELETE /closures/:id",
  "PUT /terms",
  "POST /students",
  "PUT /students/:student_id/placements/:starts_on",
  "DELETE /students/:student_id/placements/:starts_on",
  "POST /students/:student_id/payments",
  "DELETE /students/:student_id/payments/:id",
  "PUT /students/:student_id/breaks/:id/decision",
  "PUT /students/:student_id/absences/:id/excuse",
]

// The test above looks for one family's text and ids in another's replies. This one would also
// notice a number, a date or a refusal that gave something away. Ids are given out in order, so
// both worlds add the same number of rows.
test "nothing that a family is sent depends on another child's payments, requests or waits" {
  set_time_limit(10m)
  two_worlds.run(with_server, except: teacher_writes, worlds => {
    // The school is tiny, since each id in it is tried in each input of each route.
    level = scenes.add_level("Adavus")
    (own, other) = (add_group(level), add_group(level))
    _ = (add_term(own, ["tue"], 8, 16), add_term(other, ["fri"], 12, 12))
    (meera, kavya) = (add_student("Meera"), add_student("Kavya"))
    _ = (meera.place(1, own), kavya.place(1, own), kavya.pay(1))
    makeups = [meera, kavya].map(child => id_of(child.report_absence(class_on(own, 16))))
    _ = worlds.secretly_either(
      owner: meera.parent,
      outsiders: [kavya.parent],
      () => pay_and_ask_for_break(meera, lessons: 1, day: 12),
      () => pay_and_ask_for_break(meera, lessons: 20, day: 30),
    )

    // Meera has only earned her makeup in the second world, and so is only waiting there.
    _ = meera.wait_for(makeups[0], [other])
    for child in [meera, kavya] {
      body = json.object().put("makeup_id", makeups[0]).put("class_id", class_on(other, 12))
      _ = kavya.parent.post(child.path("bookings"), body.finish())
    }
  })
}

fn pay_and_ask_for_break(child: Child, lessons: Int, day: Int) -> Reply {
  _ = child.pay(lessons)
  child.parent.post(child.path("breaks"), scenes.days_off(day, day))
}

// The search follows an id from a reply to a request by its value, so no two tables may share one.
fn with_distinct_ids(scene: fn()) {
  scenes.with_database(
    [
      """
        select setval(oid::regclass, 1000 * row_number() over (order by relname))
        from pg_class where relkind = 'S'
        """,
    ],
    scene,
  )
}

// A search takes half a minute on Postgres, so there's only time for a few.
type FewSeeds = u8 where it < 4

test "no run of requests gets a 500" (seed: FewSeeds) {
  set_time_limit(10m)
  request_search.run(with_distinct_ids, seed, set_up_family, requests: 400)
}
