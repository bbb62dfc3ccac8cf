import server/scenarios
import ./scenes {
  Pupils, add_school, add_student, cancel, class_on, close, column, go_to, id_of, in_2030, teacher,
  with_pupils, with_server,
}

with scenarios

test "a cancellation, a tour and an agreed break each put off the renewal date" {
  with_server(() => {
    school = add_school()
    meera = school.enroll("Meera", lessons: 4)
    expect meera.renews_on() == "2027-03-30"

    cancel(class_on(school.tuesday, 9))
    expect meera.renews_on() == "2027-04-06"
    _ = close(8, 17)
    expect meera.renews_on() == "2027-04-13"
    exams = meera.ask_for_break(15, 24)
    expect meera.renews_on() == "2027-04-13"
    _ = meera.decide(exams, true)
    expect meera.renews_on() == "2027-04-20"

    expect column(meera.get("lessons"), "status")[..8]
      == ["paid", "canceled", "closed", "on_break", "paid", "paid", "paid", "unpaid"]
  })
}

test "a payment follows a student into another group" {
  with_server(() => {
    school = add_school()
    meera = school.enroll("Meera", lessons: 3)
    _ = meera.place(10, school.friday)
    expect meera.get("payments").json_at("items.0.covers")
      == `["2027-03-02","2027-03-09","2027-03-12"]`
    expect meera.renews_on() == "2027-03-19"
  })
}

test "a late payment covers the lessons that are owed first" {
  with_server(() => {
    meera = add_school().enroll("Meera", lessons: 1)
    go_to(17, 9)
    expect meera.get("renewal").body
      == `{"renews_on":"2027-03-09","paid_through":"2027-03-02","lessons_left":0,"lessons_owed":2}`

    second = meera.pay(4)
    expect meera.get("renewal").body
      == `{"renews_on":"2027-04-06","paid_through":"2027-03-30","lessons_left":2,"lessons_owed":0}`
    expect meera.get("lessons").int_at("items.1.payment_id") == second
    expect meera.get("payments").text_at("items.1.paid_on") == "2027-03-17"

    expect meera.parent.delete(meera.path("payments/{second}")).status() == 403
    expect teacher().delete(meera.path("payments/{second}")).status() == 204
    expect meera.renews_on() == "2027-03-09"
  })
}

test "a payment that's recorded late can earn a makeup that has expired, whatever its date" {
  with_pupils(lessons: 4, pupils => {
    Pupils { school, meera, .. } = pupils
    _ = school.miss(meera, in_2030(4, 2))
    go_to(in_2030(5, 10), 12)
    expect meera.outcomes() == ["unpaid"]

    body = `{"lessons":8,"rupees":2400,"paid_on":"2030-04-01"}`
    _ = id_of(teacher().post(meera.path("payments"), body))
    expect meera.outcomes() == ["earned_makeup"]
    expect meera.makeup_statuses() == ["expired"]
    expect meera.expiries() == ["2030-05-02"]
    expect meera.renews_on() == "2030-05-28"
  })
}

test "a payment buys 1 to 1,000 lessons, for 0 to 100,000,000 rupees" {
  with_pupils(pupils => {
    meera = pupils.meera
    out_of_range = [
      `{"lessons":0,"rupees":300}`,
      `{"lessons":1001,"rupees":300}`,
      `{"lessons":1,"rupees":-1}`,
      `{"lessons":1,"rupees":100000000.01}`,
    ]
    for body in out_of_range {
      expect teacher().post(meera.path("payments"), body).status() == 400
    }

    _ = id_of(teacher().post(meera.path("payments"), `{"lessons":1000,"rupees":100000000}`))
    expect meera.get("renewal").body
      == `{"renews_on":null,"paid_through":"2030-05-28","lessons_left":1012,"lessons_owed":0}`
  })
}

test "a retry doesn't record a payment twice, even if a reply is lost" {
  with_server(() => {
    meera = add_student("Meera")
    client = teacher().with_header("idempotency-key", "k")
    body = `{"lessons":8,"rupees":2400.50}`
    _ = simulate(only: [:lost_reply], () => client.post(meera.path("payments"), body))
    expect client.post(meera.path("payments"), body).status() == 201
    expect column(meera.get("payments"), "rupees") == ["2400.50"]
  })
}
