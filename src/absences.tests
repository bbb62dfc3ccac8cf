import server/scenarios
import ./scenes { add_school, cancel, class_on, go_to, id_of, teacher, with_server }

with scenarios

test "a late report earns no makeup until the teacher excuses it" {
  with_server(() => {
    school = add_school()
    meera = school.enroll("Meera", lessons: 2)
    go_to(1, 18)
    ids = [2, 9, 16].map(day => id_of(meera.report_absence(class_on(school.tuesday, day))))
    expect meera.outcomes() == ["reported_late", "earned_makeup", "unpaid"]

    path = meera.path("absences/{ids[0]}/excuse")
    expect meera.parent.put(path, `{"is_excused":true}`).status() == 403
    expect meera.excuse(ids[0], true).status() == 204
    cancel(class_on(school.tuesday, 9))
    expect meera.outcomes() == ["earned_makeup", "not_charged", "earned_makeup"]
  })
}

test "an absence is reported once, for a class that the student is expected at" {
  with_server(() => {
    school = add_school()
    meera = school.enroll("Meera")
    cancel(class_on(school.tuesday, 9))
    for class in [class_on(school.tuesday, 9), class_on(school.friday, 5), 999] {
      expect meera.report_absence(class).text_at("code") == "not_expected"
    }

    class = class_on(school.tuesday, 2)
    expect meera.report_absence(class).status() == 201
    expect meera.report_absence(class).text_at("code") == "already_reported"
    expect teacher().delete("/classes/{class}").status() == 409
  })
}

test "a family can withdraw an absence until its class starts" {
  with_server(() => {
    school = add_school()
    meera = school.enroll("Meera")
    ids = [2, 9].map(day => id_of(meera.report_absence(class_on(school.tuesday, day))))
    go_to(2, 17)
    expect meera.parent.delete(meera.path("absences/{ids[0]}")).text_at("code") == "started"
    expect meera.parent.delete(meera.path("absences/{ids[1]}")).status() == 204
    expect teacher().delete(meera.path("absences/{ids[0]}")).status() == 204
    expect meera.get("absences").int_at("items.size") == 0
  })
}
