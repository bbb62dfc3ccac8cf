import tasks
import server/scenarios
import ./scenes {
  Child, School, add_school, add_term, cancel, class_on, close, go_to, id_of, reinstate, roster,
  teacher, with_server,
}

with scenarios

type Spoiler =
  | class_canceled
  | tour
  | missed_class_canceled
  | exams
  | promotion
  | joins_group
  | clashing_class
  | refund

test "a booking that no longer suits is handed back, and frees its seat" {
  spoiler = each(Spoiler.all)
  with_server(() => {
    school = add_school()
    meera = school.enroll("Meera")
    class = class_on(school.friday, 12)
    _ = id_of(meera.book(school.miss(meera, 9), class))
    match spoiler {
      :class_canceled => cancel(class)
      :tour => _ = close(12, 14)
      :missed_class_canceled => cancel(class_on(school.tuesday, 9))
      :exams => _ = meera.take_break(12, 14)
      :promotion => _ = meera.place(12, school.senior_saturday)
      :joins_group => _ = meera.place(12, school.friday)
      :clashing_class => _ = add_term(school.tuesday, ["fri"], 12, 12)
      :refund => _ = teacher().delete(meera.path("payments/1"))
    }

    status = if spoiler is :class_canceled | :tour { "class_canceled" } else { "unsuitable" }
    expect meera.booking_statuses() == [status]
    expect not roster(class, "is_makeup").has("true")
  })
}

type Undoing = tour_removed | break_withdrawn | break_declined | class_reinstated | class_removed

test "undoing a pause takes back its extension" {
  undoing = each(Undoing.all)
  with_server(() => {
    school = add_school()
    meera = school.enroll("Meera")

    // Her makeup needs six days of exams, a day's tour and a canceled class to last until day 26.
    expect teacher().put("/terms", `{"notice_hours":24,"makeup_days":9}`).status() == 204
    (exams, tour, class) = (meera.take_break(10, 15), close(17, 17), class_on(school.tuesday, 16))
    cancel(class)
    _ = id_of(meera.book(school.miss(meera, 9), class_on(school.friday, 26)))
    (reply, expires_on) = match undoing {
      :tour_removed => (teacher().delete("/closures/{tour}"), "2027-03-25")
      :break_withdrawn => (teacher().delete(meera.path("breaks/{exams}")), "2027-03-20")
      :break_declined => (meera.decide(exams, false), "2027-03-20")
      :class_reinstated => (reinstate(class), "2027-03-25")
      :class_removed => (teacher().delete("/classes/{class}"), "2027-03-25")
    }

    expect reply.status() == 204
    expect meera.booking_statuses() == ["unsuitable"]
    expect meera.get("makeups").text_at("items.0.expires_on") == expires_on
  })
}

test "taking back an excuse hands back its booking" {
  with_server(() => {
    school = add_school()
    meera = school.enroll("Meera")
    go_to(9, 9)
    makeup = school.miss(meera, 9)
    expect meera.excuse(makeup, true).status() == 204
    _ = id_of(meera.book(makeup, class_on(school.friday, 12)))
    expect meera.excuse(makeup, false).status() == 204
    expect meera.booking_statuses() == ["unsuitable"]
  })
}

test "a class later today is offered, and reinstating it doesn't book it again" {
  with_server(() => {
    school = add_school()
    meera = school.enroll("Meera")
    (makeup, class) = (school.miss(meera, 9), class_on(school.friday, 12))
    go_to(12, 16)
    expect meera.offered_days(makeup) == ["2027-03-12", "2027-03-19"]
    _ = id_of(meera.book(makeup, class))
    cancel(class)
    expect reinstate(class).status() == 204
    expect meera.booking_statuses() == ["class_canceled"]
  })
}

test "a backdated promotion doesn't hand back a makeup that was used" {
  with_server(() => {
    school = add_school()
    meera = school.enroll("Meera")
    _ = id_of(meera.book(school.miss(meera, 9), class_on(school.friday, 12)))
    go_to(13, 9)
    _ = meera.place(10, school.senior_saturday)
    expect meera.makeup_statuses() == ["used"]
  })
}

test "a visit that becomes a class of her own costs a lesson, and hands the makeup back" {
  with_server(() => {
    school = add_school()
    meera = school.enroll("Meera", lessons: 3)
    makeup = school.miss(meera, 9)
    _ = id_of(meera.book(makeup, class_on(school.friday, 12)))
    go_to(12, 20)
    expect meera.place(12, school.friday).status() == 204
    expect meera.get("payments").json_at("items.0.covers")
      == `["2027-03-02","2027-03-09","2027-03-12"]`
    expect meera.makeup_statuses() == ["available"]

    _ = id_of(meera.book(makeup, class_on(school.tuesday, 16)))
    expect meera.booking_statuses() == ["unsuitable", "booked"]
  })
}

type Interruption = cancellation | tour | exams | placement

// Meera uses her makeup on day 12. That class is then interrupted after the fact, and she books the
// makeup again for day 19. Returns the path whose deletion undoes the interruption.
fn book_again_after(interruption: Interruption, school: School, meera: Child) -> Text {
  (makeup, visited) = (school.miss(meera, 9), class_on(school.friday, 12))
  _ = id_of(meera.book(makeup, visited))
  go_to(13, 9)
  path = match interruption {
    :cancellation => {
      cancel(visited)
      "/classes/{visited}/cancellation"
    }
    :tour => "/closures/{close(12, 12)}"
    :exams => meera.path("breaks/{meera.take_break(12, 12)}")
    :placement => {
      _ = (meera.place(12, school.friday), meera.place(13, school.tuesday))
      meera.path("placements/2027-03-12")
    }
  }

  _ = id_of(meera.book(makeup, class_on(school.friday, 19)))
  path
}

test "a makeup that counts as used again loses its second booking" {
  interruption = each(Interruption.all)
  with_server(() => {
    school = add_school()
    meera = school.enroll("Meera")
    expect teacher().delete(book_again_after(interruption, school, meera)).status() == 204
    expect meera.booking_statuses() == ["used", "unsuitable"]
    expect meera.makeup_statuses() == ["used"]
    expect roster(class_on(school.friday, 19)).is_empty()
  })
}

test "no change can leave a makeup with two classes that were taken" {
  interruption = each(Interruption.all)
  with_server(() => {
    school = add_school()
    meera = school.enroll("Meera")
    path = book_again_after(interruption, school, meera)
    go_to(19, 17)
    expect teacher().delete(path).status() == 409
    handed_back = if interruption is :exams | :placement { "unsuitable" } else { "class_canceled" }
    expect meera.booking_statuses() == [handed_back, "used"]

    // She can still correct the record, by saying which class Meera wasn't at.
    _ = meera.take_break(19, 19)
    expect teacher().delete(path).status() == 204
    expect meera.booking_statuses() == ["used", "unsuitable"]
  })
}

test "a visit that may count again can't be erased by withdrawing its absence" {
  interruption = each(Interruption.all)
  with_server(() => {
    school = add_school()
    meera = school.enroll("Meera")
    path = book_again_after(interruption, school, meera)
    (makeup, second) =
      (meera.get("makeups").int_at("items.0.id"), meera.get("bookings").int_at("items.1.id"))
    expect meera.parent.delete(meera.path("bookings/{second}")).status() == 204
    reply = teacher().delete(meera.path("absences/{makeup}"))
    expect reply.status() == 409
    expect reply.text_at("code") == "already_booked"

    expect teacher().delete(path).status() == 204
    expect meera.report_absence(class_on(school.tuesday, 9)).text_at("code") == "already_reported"
    expect meera.makeup_statuses() == ["used"]
  })
}

test "a visit counts again if a later placement takes her out of that group before it" {
  with_server(() => {
    school = add_school()
    meera = school.enroll("Meera")
    _ = book_again_after(:placement, school, meera)
    expect meera.place(10, school.friday).status() == 204
    expect teacher().delete(meera.path("placements/2027-03-12")).status() == 204
    go_to(19, 17)
    expect meera.place(11, school.tuesday).status() == 409
  })
}

test "a makeup that's booked again while its class is reinstated gives one class" {
  with_server(() => {
    school = add_school()
    meera = school.enroll("Meera")
    (makeup, visited) = (school.miss(meera, 9), class_on(school.friday, 12))
    wanted = class_on(school.friday, 19)
    _ = id_of(meera.book(makeup, visited))
    go_to(13, 9)
    cancel(visited)
    statuses = simulate(
      only: [],
      () => tasks.all(() => meera.book(makeup, wanted).status(), () => reinstate(visited).status()),
    )
    expect statuses is (201 | 409, 204)
    expect meera.booking_statuses()
      == if statuses.0 == 201 { ["used", "unsuitable"] } else { ["used"] }
  })
}
