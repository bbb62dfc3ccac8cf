import tasks
import server/scenarios
import ./scenes {
  Child, School, add_school, add_term, cancel, class_on, close, column, go_to, id_of, teacher,
  with_server,
}

with scenarios

type Change =
  | class_canceled
  | tour
  | missed_class_canceled
  | exams
  | promotion
  | joins_group
  | clashing_class
  | refund

test "a booking that no longer suits is handed back, and frees its seat" {
  change = each(Change.all)
  with_server(() => {
    school = add_school()
    meera = school.enroll("Meera")
    class = class_on(school.friday, 12)
    _ = id_of(meera.book(school.miss(meera, 9), class))
    match change {
      :class_canceled => cancel(class)
      :tour => _ = close(12, 14)
      :missed_class_canceled => cancel(class_on(school.tuesday, 9))
      :exams => _ = meera.take_break(12, 14)
      :promotion => _ = meera.place(12, school.senior_saturday)
      :joins_group => _ = meera.place(12, school.friday)
      :clashing_class => _ = add_term(school.tuesday, ["fri"], 12, 12)
      :refund => _ = teacher().delete(meera.path("payments/1"))
    }

    status = if change is :class_canceled | :tour { "class_canceled" } else { "unsuitable" }
    expect column(meera.get("bookings"), "status") == [status]
    expect not column(teacher().get("/classes/{class}/roster"), "is_makeup").has("true")
  })
}

test "withdrawing a break or a tour takes back its extension" {
  is_tour = each(false, true)
  with_server(() => {
    school = add_school()
    meera = school.enroll("Meera")
    path = if is_tour {
      "/closures/{close(10, 16)}"
    } else {
      meera.path("breaks/{meera.take_break(10, 16)}")
    }

    _ = id_of(meera.book(school.miss(meera, 9), class_on(school.friday, 26)))
    expect teacher().delete(path).status() == 204
    expect column(meera.get("bookings"), "status") == ["unsuitable"]
    expect meera.get("makeups").text_at("items.0.expires_on") == "2027-03-19"
  })
}

test "a backdated promotion doesn't hand back a makeup that was used" {
  with_server(() => {
    school = add_school()
    meera = school.enroll("Meera")
    _ = id_of(meera.book(school.miss(meera, 9), class_on(school.friday, 12)))
    go_to(13, 9)
    _ = meera.place(10, school.senior_saturday)
    expect column(meera.get("makeups"), "status") == ["used"]
  })
}

type Interruption = cancellation | tour | exams

// Meera uses her makeup on day 12. That class is then interrupted after the fact, and she books the
// makeup again for day 19. Returns the path whose deletion undoes the interruption.
fn book_again_after(interruption: Interruption, school: School, meera: Child) -> Text {
  (makeup, visited) = (school.miss(meera, 9), class_on(school.friday, 12))
  _ = id_of(meera.book(makeup, visited))
  go_to(13, 9)
  path = match interruption {
    :cancellation => {
      cancel(visited)
      "/classes/{visited}/cancellation"
    }
    :tour => "/closures/{close(12, 12)}"
    :exams => meera.path("breaks/{meera.take_break(12, 12)}")
  }

  _ = id_of(meera.book(makeup, class_on(school.friday, 19)))
  path
}

test "a makeup that counts as used again loses its second booking" {
  interruption = each(Interruption.all)
  with_server(() => {
    school = add_school()
    meera = school.enroll("Meera")
    expect teacher().delete(book_again_after(interruption, school, meera)).status() == 204
    expect column(meera.get("bookings"), "status") == ["used", "unsuitable"]
    expect column(meera.get("makeups"), "status") == ["used"]
    expect column(teacher().get("/classes/{class_on(school.friday, 19)}/roster"), "name").is_empty()
  })
}

test "no change can leave a makeup with two classes that were taken" {
  interruption = each(Interruption.all)
  with_server(() => {
    school = add_school()
    meera = school.enroll("Meera")
    path = book_again_after(interruption, school, meera)
    go_to(19, 17)
    expect teacher().delete(path).status() == 409
    handed_back = if interruption is :exams { "unsuitable" } else { "class_canceled" }
    expect column(meera.get("bookings"), "status") == [handed_back, "used"]

    // She can still correct the record, by saying which class Meera wasn't at.
    _ = meera.take_break(19, 19)
    expect teacher().delete(path).status() == 204
    expect column(meera.get("bookings"), "status") == ["used", "unsuitable"]
  })
}

test "a makeup that's booked again while its class is reinstated gives one class" {
  with_server(() => {
    school = add_school()
    meera = school.enroll("Meera")
    (makeup, visited) = (school.miss(meera, 9), class_on(school.friday, 12))
    wanted = class_on(school.friday, 19)
    _ = id_of(meera.book(makeup, visited))
    go_to(13, 9)
    cancel(visited)
    statuses = simulate(
      only: [],
      () => tasks.all(
        () => meera.book(makeup, wanted).status(),
        () => teacher().delete("/classes/{visited}/cancellation").status(),
      ),
    )
    expect statuses is (201 | 409, 204)
    expect column(meera.get("bookings"), "status")
      == if statuses.0 == 201 { ["used", "unsuitable"] } else { ["used"] }
  })
}
