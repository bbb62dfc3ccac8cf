import server/scenarios
import ./scenes { add_student, column, days_off, go_to, teacher, with_server }

with scenarios

test "a request waits for the teacher's answer" {
  with_server(() => {
    meera = add_student("Meera")
    (exams, trip) = (meera.ask_for_break(5, 9), meera.ask_for_break(12, 14))
    expect column(teacher().get("/break-requests"), "id") == ["{exams}", "{trip}"]
    decision = meera.path("breaks/{exams}/decision")
    expect meera.parent.put(decision, `{"is_agreed":true}`).status() == 403

    expect meera.decide(exams, true).status() == 204 and meera.decide(trip, false).status() == 204
    expect teacher().post(meera.path("breaks"), days_off(20, 20)).text_at("status") == "agreed"
    expect column(meera.get("breaks"), "status") == ["agreed", "declined", "agreed"]
    expect teacher().get("/break-requests").int_at("items.size") == 0
  })
}

test "a family can withdraw an agreed break until its first day in Chennai" {
  with_server(() => {
    meera = add_student("Meera")
    (first, second) = (meera.take_break(5, 9), meera.take_break(5, 9))
    go_to(4, 23)
    expect meera.parent.delete(meera.path("breaks/{first}")).status() == 204
    go_to(5, 0)
    expect meera.parent.delete(meera.path("breaks/{second}")).text_at("code") == "started"
    expect teacher().delete(meera.path("breaks/{second}")).status() == 204
  })
}

test "a family can't pile up requests" {
  with_server(() => {
    meera = add_student("Meera")
    for _ in 0..50 { _ = meera.ask_for_break(5, 9) }
    expect meera.parent.post(meera.path("breaks"), days_off(5, 9)).text_at("code")
      == "too_many_requests"
  })
}

test "a family's hourly limit counts its changes, and not its reads" {
  with_server(() => {
    meera = add_student("Meera")
    for method in ["GET", "HEAD"] {
      for _ in 0..201 {
        expect meera.parent.call(method, meera.path("breaks"), "").status() == 200
      }
    }

    for _ in 0..100 {
      expect meera.parent.delete(meera.path("breaks/{meera.ask_for_break(5, 9)}")).status() == 204
    }

    expect meera.parent.post(meera.path("breaks"), days_off(5, 9)).status() == 429
    expect teacher().post(meera.path("breaks"), days_off(5, 9)).status() == 201
  })
}
