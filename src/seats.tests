import tasks
import server/scenarios
import ./scenes { add_school, add_student, class_on, column, id_of, teacher, with_server }

with scenarios

test "an absence or a break frees a seat, and can't be withdrawn once a makeup has it" {
  with_server(() => {
    school = add_school(friday_seats: 1)
    (meera, kavya) = (school.enroll("Meera"), add_student("Kavya"))
    _ = kavya.place(1, school.friday)
    makeups = [school.miss(meera, 2), school.miss(meera, 9)]
    expect meera.offered_days(makeups[0]).is_empty()

    (early, late) = (class_on(school.friday, 5), class_on(school.friday, 12))
    expect meera.book(makeups[0], early).text_at("code") == "full"
    (absence, exams) = (id_of(kavya.report_absence(early)), kavya.take_break(12, 12))
    expect meera.offered_days(makeups[0]) == ["2027-03-05", "2027-03-12"]
    _ = (id_of(meera.book(makeups[0], early)), id_of(meera.book(makeups[1], late)))

    expect kavya.parent.delete(kavya.path("absences/{absence}")).status() == 409
    expect kavya.parent.delete(kavya.path("breaks/{exams}")).status() == 409
    expect kavya.decide(exams, false).status() == 409

    expect teacher().put("/classes/{early}/seats", `{"seats":2}`).status() == 204
    expect kavya.parent.delete(kavya.path("absences/{absence}")).status() == 204
    roster = teacher().get("/classes/{early}/roster")
    expect column(roster, "name") == ["Kavya", "Meera"]
    expect column(roster, "is_makeup") == ["false", "true"]
  })
}

test "a student can only join a group from a day when it has room" {
  with_server(() => {
    school = add_school(friday_seats: 1)
    (meera, kavya) = (add_student("Meera"), add_student("Kavya"))
    _ = (meera.place(1, school.friday), meera.place(19, school.tuesday))
    expect kavya.place(12, school.friday).status() == 409
    expect kavya.place(13, school.friday).status() == 204
    expect teacher().delete(meera.path("placements/2027-03-19")).status() == 409
    expect meera.place(19, school.friday).status() == 409

    path = "/groups/{school.friday}/seats"
    expect teacher().put(path, `{"seats":2,"from":"2027-03-19"}`).status() == 204
    expect meera.place(19, school.friday).status() == 204
    expect teacher().put(path, `{"seats":1}`).status() == 409
  })
}

test "a seat that's withdrawn and booked at once goes to one of them" {
  with_server(() => {
    school = add_school(friday_seats: 1)
    (meera, kavya) = (school.enroll("Meera"), add_student("Kavya"))
    _ = kavya.place(1, school.friday)
    (makeup, class) = (school.miss(meera, 2), class_on(school.friday, 5))
    absence = id_of(kavya.report_absence(class))
    statuses = simulate(
      only: [],
      () => tasks.all(
        () => meera.book(makeup, class).status(),
        () => kavya.parent.delete(kavya.path("absences/{absence}")).status(),
      ),
    )
    expect statuses == (201, 409) or statuses == (409, 204)
    expect teacher().get("/classes/{class}/roster").int_at("items.size") == 1
  })
}
