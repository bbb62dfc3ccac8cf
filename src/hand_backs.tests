// Tests of a makeup that's handed back days or weeks after it was used.
import tasks
import server/scenarios
import ./scenes {
  Child, School, add_school_of_2030, cancel, close, days_off, go_to, id_of, in_2030, reinstate,
  set_group_seats, teacher, with_server,
}

with scenarios

data Visit { school: School, meera: Child, makeup: Int, class: Int }

// Meera misses March 5, so her makeup expires on April 4. She uses it on Friday, March 29.
fn with_visit(scene: fn(Visit)) {
  with_server(() => {
    school = add_school_of_2030()
    meera = school.enroll("Meera", from: in_2030(3, 1))
    (makeup, class) = (school.miss(meera, in_2030(3, 5)), school.friday_on(3, 29))
    _ = id_of(meera.book(makeup, class))
    scene(Visit { school, meera, makeup, class })
  })
}

// Returns the makeup's status and its expiration date.
fn Visit.shown(self) -> Text {
  listed = @meera.get("makeups")
  expect listed.int_at("items.0.id") == @makeup
  "{listed.text_at("items.0.status")} {listed.text_at("items.0.expires_on")}"
}

test "a late placement gives the makeup its days back, and deleting it takes them away" {
  with_visit(visit => {
    Visit { school, meera, makeup, .. } = visit
    expect meera.renews_on() == "2030-04-30"
    go_to(in_2030(4, 5), 9)
    expect meera.place(in_2030(3, 29), school.friday).status() == 204
    expect meera.renews_on() == "2030-04-26"
    expect visit.shown() == "available 2030-04-12"
    expect meera.offered_days(makeup) == ["2030-04-09"]

    _ = id_of(meera.book(makeup, school.tuesday_on(4, 9)))
    go_to(in_2030(4, 6), 9)
    expect teacher().delete(meera.path("placements/2030-03-29")).status() == 204
    expect meera.booking_statuses() == ["used", "unsuitable"]
    expect visit.shown() == "used 2030-04-04"
  })
}

test "a late cancellation gives days through the day that it's recorded, in Chennai" {
  hour = each(0, 23)
  with_visit(visit => {
    go_to(in_2030(4, 16), hour)
    cancel(visit.class)
    expect visit.shown() == "available 2030-04-23"
    expect visit.meera.offered_days(visit.makeup) == ["2030-04-19"]
  })
}

test "a closure hands back a visit on any of its days, until it's removed" {
  (first, last) = each((29, 29), (27, 29), (28, 30), (29, 31))
  with_visit(visit => {
    go_to(in_2030(4, 16), 9)
    closure = close(in_2030(3, first), in_2030(3, last))
    go_to(in_2030(4, 17), 9)
    expect visit.shown() == "available 2030-04-{23 + 29 - first}"

    // Removing it has to clear the day, or the second hand-back would keep the first one's.
    expect teacher().delete("/closures/{closure}").status() == 204
    cancel(visit.class)
    expect visit.shown() == "available 2030-04-24"
    go_to(in_2030(4, 18), 9)
    expect reinstate(visit.class).status() == 204
    cancel(visit.class)
    expect visit.shown() == "available 2030-04-25"
  })
}

test "days that are in the week from a canceled class aren't given twice" {
  with_visit(visit => {
    go_to(in_2030(3, 30), 9)
    cancel(visit.class)
    expect visit.shown() == "available 2030-04-11"
  })
}

test "the day of a hand-back only changes if the visit has counted again in between" {
  with_visit(visit => {
    go_to(in_2030(4, 16), 9)
    cancel(visit.class)
    go_to(in_2030(4, 18), 9)
    closure = close(in_2030(3, 29), in_2030(3, 31))
    expect visit.shown() == "available 2030-04-23"
    expect reinstate(visit.class).status() == 204
    expect visit.shown() == "available 2030-04-23"

    expect teacher().delete("/closures/{closure}").status() == 204
    expect visit.shown() == "used 2030-04-04"
    go_to(in_2030(4, 20), 9)
    cancel(visit.class)
    expect visit.shown() == "available 2030-04-27"
  })
}

test "a late break only gives the extra days to the makeup that it hands back" {
  with_visit(visit => {
    _ = visit.school.miss(visit.meera, in_2030(3, 12))
    go_to(in_2030(4, 10), 9)
    _ = id_of(teacher().post(visit.meera.path("breaks"), days_off(in_2030(3, 25), in_2030(3, 31))))
    expect visit.meera.expiries() == ["2030-04-21", "2030-04-18"]
  })
}

test "a makeup that's handed back late twice gets the days from both visits" {
  with_visit(visit => {
    Visit { school, meera, makeup, class } = visit
    go_to(in_2030(4, 16), 9)
    cancel(class)
    _ = id_of(meera.book(makeup, school.friday_on(4, 19)))

    // It had five days left on the morning of April 19.
    go_to(in_2030(5, 1), 9)
    _ = close(in_2030(4, 19), in_2030(4, 19))
    expect visit.shown() == "available 2030-05-06"
  })
}

test "a booking that's handed back before its class gets no days from a later review" {
  with_visit(visit => {
    go_to(in_2030(3, 29), 16)
    _ = visit.meera.take_break(in_2030(3, 29), in_2030(3, 29))
    go_to(in_2030(4, 16), 9)
    _ = visit.meera.take_break(in_2030(5, 20), in_2030(5, 21))
    cancel(visit.class)
    expect visit.shown() == "expired 2030-04-05"
  })
}

test "a change that hands a visit back and removes a pause still leaves it a day" {
  scenes.with_pupils(pupils => {
    (school, meera) = (pupils.school, pupils.meera)
    expect set_group_seats(school.friday, 3).status() == 204
    (makeup, class) = (school.miss(meera, in_2030(3, 5)), school.friday_on(4, 5))
    cancel(school.tuesday_on(3, 19))
    _ = id_of(meera.book(makeup, class))

    visit = Visit { school, meera, makeup, class }
    go_to(in_2030(4, 8), 12)
    expect meera.place(in_2030(3, 15), school.friday).status() == 204
    expect visit.shown() == "available 2030-04-09"
    expect meera.offered_days(makeup) == ["2030-04-09"]
    _ = close(in_2030(4, 9), in_2030(4, 10))
    expect visit.shown() == "available 2030-04-11"

    expect teacher().delete(meera.path("placements/2030-03-15")).status() == 204
    expect visit.shown() == "used 2030-04-05"
  })
}

test "removing a pause later leaves that day too, and a booking on it stands" {
  with_server(() => {
    school = add_school_of_2030()
    meera = school.enroll("Meera", from: in_2030(3, 1))
    (makeup, class) = (school.miss(meera, in_2030(3, 5)), school.friday_on(4, 5))
    tour = close(in_2030(3, 20), in_2030(3, 23))
    _ = id_of(meera.book(makeup, class))

    visit = Visit { school, meera, makeup, class }
    go_to(in_2030(4, 18), 12)
    cancel(class)
    expect visit.shown() == "available 2030-04-22"
    _ = id_of(meera.book(makeup, school.friday_on(4, 19)))
    expect teacher().delete("/closures/{tour}").status() == 204
    expect visit.shown() == "booked 2030-04-19"

    // Like any other last day, it's put off by a week if that class is canceled.
    cancel(school.friday_on(4, 19))
    expect visit.shown() == "available 2030-04-26"
  })
}

test "two changes that hand a visit back at once are both made, and give its days once" {
  with_visit(visit => {
    go_to(in_2030(4, 16), 9)
    away = days_off(in_2030(3, 29), in_2030(3, 29))
    paths = ["/closures", visit.meera.path("breaks")]
    statuses =
      simulate(only: [], () => tasks.map_index(2, i => teacher().post(paths[i], away).status()))
    expect statuses == [201, 201]
    expect visit.shown() == "available 2030-04-23"
  })
}
