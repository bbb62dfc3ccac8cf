import error
import tasks
import server/db
import server/scenarios
import server/test_db
import ./scenes { add_school, cancel, class_on, go_to, id_of, teacher, with_server }

with scenarios

test "a makeup is offered, booked and used once" {
  with_server(() => {
    school = add_school()
    meera = school.enroll("Meera")
    makeup = school.miss(meera, 9)
    expect meera.get("makeups").text_at("items.0.expires_on") == "2027-03-19"
    expect meera.offered_days(makeup) == ["2027-03-12", "2027-03-19"]
    expect meera.book(makeup, class_on(school.senior_saturday, 13)).text_at("code") == "wrong_level"
    expect meera.book(makeup, class_on(school.friday, 26)).text_at("code") == "expired"

    first = id_of(meera.book(makeup, class_on(school.friday, 19)))
    expect meera.offered_days(makeup).is_empty()
    expect meera.parent.delete(meera.path("absences/{makeup}")).text_at("code") == "already_booked"
    expect meera.parent.delete(meera.path("bookings/{first}")).status() == 204

    second = id_of(meera.book(makeup, class_on(school.friday, 12)))
    expect meera.makeup_statuses() == ["booked"]
    go_to(12, 17)
    expect meera.makeup_statuses() == ["used"]
    expect meera.parent.delete(meera.path("bookings/{second}")).text_at("code") == "started"
    expect teacher().delete(meera.path("absences/{makeup}")).text_at("code") == "already_booked"
    expect meera.book(makeup, class_on(school.friday, 19)).text_at("code") == "already_booked"
  })
}

test "a makeup expires at the end of its last day in Chennai" {
  with_server(() => {
    school = add_school()
    meera = school.enroll("Meera")
    _ = school.miss(meera, 9)
    go_to(19, 23)
    expect meera.makeup_statuses() == ["available"]
    go_to(20, 0)
    expect meera.makeup_statuses() == ["expired"]
  })
}

test "a cancellation that's recorded afterward hands the makeup back, with a week more" {
  with_server(() => {
    school = add_school()
    meera = school.enroll("Meera")
    makeup = school.miss(meera, 9)
    _ = id_of(meera.book(makeup, class_on(school.friday, 19)))
    go_to(20, 9)
    cancel(class_on(school.friday, 19))
    expect meera.offered_days(makeup) == ["2027-03-26"]
    _ = id_of(meera.book(makeup, class_on(school.friday, 26)))
    expect meera.booking_statuses() == ["class_canceled", "booked"]
  })
}

test "one makeup that's booked twice at once is used once" {
  with_server(() => {
    school = add_school()
    meera = school.enroll("Meera")
    makeup = school.miss(meera, 9)
    wanted = [class_on(school.friday, 12), class_on(school.friday, 19)]
    statuses =
      simulate(only: [], () => tasks.map_index(2, i => meera.book(makeup, wanted[i]).status()))
    expect statuses.sorted() == [201, 409]
  })
}

test "when two families want the last seat at once, one gets it" {
  with_server(() => {
    school = add_school(friday_seats: 1)
    children = [school.enroll("Meera"), school.enroll("Kavya")]
    ids = children.map(child => school.miss(child, 9))
    class = class_on(school.friday, 12)
    statuses =
      simulate(only: [], () => tasks.map_index(2, i => children[i].book(ids[i], class).status()))
    expect statuses.sorted() == [201, 409]
  })
}

test "the database refuses a second booking, even if a handler doesn't" {
  with_server(() => {
    school = add_school()
    meera = school.enroll("Meera")
    makeup = school.miss(meera, 9)
    _ = id_of(meera.book(makeup, class_on(school.friday, 12)))
    second = class_on(school.friday, 19)
    with db.Pool = db.new_pool(), db.Db = test_db.of_scene() {
      expect db.execute("""
        insert into booking (student_id, absence_id, class_id, status)
        values ({meera.id}, {makeup}, {second}, 'booked')
        """) fails error.Error { status: 409, .. }
    }
  })
}

type Erasure = booking_deleted | absence_deleted | status_changed

test "the database keeps a visit once its class has started, even if a handler doesn't" {
  (erasure, has_started) = (each(Erasure.all), each(false, true))
  with_server(() => {
    school = add_school()
    meera = school.enroll("Meera")
    _ = id_of(meera.book(school.miss(meera, 9), class_on(school.friday, 12)))
    go_to(12, if has_started { 18 } else { 16 })
    with db.Pool = db.new_pool(), db.Db = test_db.of_scene() {
      if has_started {
        expect erase(erasure) fails error.Error { status: 500, .. }
      } else {
        erase(erasure)
      }
    }

    expect meera.booking_statuses().has("used") == has_started
  })
}

fn erase(erasure: Erasure) {
  match erasure {
    :booking_deleted => _ = db.execute("delete from booking")
    :absence_deleted => _ = db.execute("delete from absence")
    :status_changed => _ = db.execute("update booking set status = 'unsuitable'")
  }
}
