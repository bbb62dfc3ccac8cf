import server/scenarios
import ./scenes {
  Child, add_group, add_school, cancel, class_on, column, expect_conflict, go_to, id_of, reinstate,
  teacher, waiting_names, with_server,
}

with scenarios

// These wait for groups that have nothing to offer, so nobody is booked.

fn Child.shown_wait(self) -> Text { @get("makeups").json_at("items.0.wait") }

test "a wait is shown, replaced and deleted, by her family or the teacher" {
  with_server(() => {
    school = add_school()
    meera = school.enroll("Meera")
    makeup = school.miss(meera, 9)
    (own, senior) = (school.tuesday, school.senior_saturday)
    expect meera.shown_wait() == "null"

    expect meera.wait_for(makeup, [senior, own, senior], 720).status() == 204
    expect meera.shown_wait() == `{"group_ids":[1,3],"notice_hours":720}`
    path = meera.path("makeups/{makeup}/wait")
    expect teacher().put(path, `{"group_ids":[3]}`).status() == 204
    expect meera.shown_wait() == `{"group_ids":[3],"notice_hours":24}`

    expect teacher().delete(path).status() == 204
    expect meera.shown_wait() == "null"
    expect meera.stop_waiting(makeup).status() == 404
  })
}

test "a wait names 1 to 50 groups that exist, and 0 to 720 hours" {
  with_server(() => {
    school = add_school()
    meera = school.enroll("Meera")
    makeup = school.miss(meera, 9)
    var groups = List<Int>()
    for _ in 0..50 { groups.push(add_group(school.junior)) }

    expect meera.wait_for(makeup, []).status() == 400
    expect meera.wait_for(makeup, groups + [school.tuesday]).status() == 400
    expect meera.wait_for(makeup, groups, -1).status() == 400
    expect meera.wait_for(makeup, groups, 721).status() == 400
    expect meera.wait_for(makeup, [school.tuesday, 999]).status() == 404
    expect meera.shown_wait() == "null"

    expect meera.wait_for(makeup, groups + groups, 0).status() == 204
    expect meera.get("makeups").int_at("items.0.wait.group_ids.size") == 50
  })
}

test "only a makeup of her own that's available can be given a wait" {
  with_server(() => {
    school = add_school()
    (meera, anu) = (school.enroll("Meera", lessons: 3), school.enroll("Anu"))
    (lapsing, spent, unpaid) =
      (school.miss(meera, 2), school.miss(meera, 9), school.miss(meera, 23))
    groups: List<Int> = [school.tuesday]
    for unknown in [unpaid, school.miss(anu, 9), 999] {
      expect meera.wait_for(unknown, groups).status() == 404
    }

    _ = id_of(meera.book(spent, class_on(school.friday, 12)))
    expect meera.wait_for(spent, groups).text_at("code") == "already_booked"
    go_to(12, 23)
    expect meera.wait_for(spent, groups).text_at("code") == "already_booked"
    expect meera.wait_for(lapsing, groups).status() == 204

    // A wait outlasts its makeup, which a later change could extend.
    go_to(13, 0)
    expect_conflict(meera.wait_for(lapsing, groups), "expired")
    expect meera.shown_wait() != "null"
    expect meera.stop_waiting(lapsing).status() == 204
  })
}

test "a wait outlasts a booking that's handed back, but not one that's withdrawn" {
  with_server(() => {
    school = add_school()
    meera = school.enroll("Meera")
    makeup = school.miss(meera, 9)
    _ = meera.wait_for(makeup, [school.tuesday])
    _ = id_of(meera.book(makeup, class_on(school.friday, 12)))
    cancel(class_on(school.friday, 12))
    second = id_of(meera.book(makeup, class_on(school.friday, 19)))
    expect meera.shown_wait() != "null"
    expect meera.parent.delete(meera.path("bookings/{second}")).status() == 204
    expect meera.shown_wait() == "null"
  })
}

test "deleting a wait leaves its booking, and withdrawing its absence ends it" {
  with_server(() => {
    school = add_school()
    meera = school.enroll("Meera")
    (booked, mistaken) = (school.miss(meera, 9), school.miss(meera, 16))
    for makeup in [booked, mistaken] { _ = meera.wait_for(makeup, [school.tuesday]) }
    _ = id_of(meera.book(booked, class_on(school.friday, 12)))
    expect meera.stop_waiting(booked).status() == 204
    expect meera.booking_statuses() == ["booked"]

    expect meera.parent.delete(meera.path("absences/{mistaken}")).status() == 204
    _ = school.miss(meera, 16)
    expect column(meera.get("makeups"), "wait") == ["null", "null"]
  })
}

test "a wait ends each time that its makeup becomes used, and no hand-back restores it" {
  with_server(() => {
    school = add_school()
    meera = school.enroll("Meera")
    (makeup, class) = (school.miss(meera, 9), class_on(school.friday, 12))
    _ = meera.wait_for(makeup, [school.tuesday])
    _ = id_of(meera.book(makeup, class))
    go_to(12, 17)
    expect meera.shown_wait() == "null"
    expect meera.stop_waiting(makeup).status() == 404
    cancel(class)
    expect meera.shown_wait() == "null"

    // A new wait isn't ended by that visit, until it counts again.
    expect meera.wait_for(makeup, [school.tuesday]).status() == 204
    _ = meera.take_break(12, 12)
    expect waiting_names() == ["Meera"]
    expect reinstate(class).status() == 204
    expect teacher().delete(meera.path("breaks/1")).status() == 204
    expect meera.shown_wait() == "null"
    cancel(class)
    expect meera.shown_wait() == "null"
    expect waiting_names().is_empty()
  })
}
