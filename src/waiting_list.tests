import server/scenarios
import ./scenes {
  Child, School, add_school_of_2030, add_student, class_on, column, go_to, id_of, in_2030, teacher,
  with_server,
}

with scenarios

data Waiter { child: Child, makeup: Int }

data Term { school: School, meera: Waiter, anu: Waiter, kavya: Child, divya: Child, priya: Child }

// It's noon on March 4, 2030, and Kavya and Divya fill the Friday group. Meera, and then Anu, have
// asked to wait for it. Meera's makeup expires on April 11, and Anu's on April 4.
fn with_waits(scene: fn(Term)) {
  with_server(() => {
    school = add_school_of_2030(friday_seats: 2)
    go_to(in_2030(3, 4), 12)
    [meera, anu, kavya, divya] = ["Meera", "Anu", "Kavya", "Divya"].map(
      name => school.enroll(name, 12, in_2030(3, 1))
    ) else panic("there are four")
    for child in [kavya, divya] {
      expect child.place(in_2030(3, 1), school.friday).status() == 204
    }

    term = Term {
      school,
      meera: Waiter { child: meera, makeup: school.miss(meera, in_2030(3, 12)) },
      anu: Waiter { child: anu, makeup: school.miss(anu, in_2030(3, 5)) },
      kavya,
      divya,
      priya: add_student("Priya"),
    }

    for waiter in [term.meera, term.anu] { expect term.ask(waiter).status() == 204 }
    scene(term)
  })
}

fn Term.ask(self, waiter: Waiter, notice_hours: Int? = none) -> scenarios.Reply {
  waiter.child.wait_for(waiter.makeup, [@school.friday], notice_hours)
}

fn Term.friday(self, month: Int, day: Int) -> Int { class_on(@school.friday, in_2030(month, day)) }

fn waiting_names() -> List<Text> { column(teacher().get("/waiting-list"), "name") }

test "the teacher alone sees the list, with the makeup that expires soonest first" {
  with_waits(term => {
    listed = teacher().get("/waiting-list")
    expect column(listed, "name") == ["Anu", "Meera"]
    expect listed.json_at("items.0")
      == `{"student_id":2,"name":"Anu","makeup_id":2,"expires_on":"2030-04-04",`
        + `"group_ids":[2],"notice_hours":24}`
    expect term.anu.child.parent.get("/waiting-list").status() == 403
  })
}

test "on a tie the older wait is first, and only deleting it loses its place" {
  with_waits(term => {
    _ = term.anu.child.take_break(in_2030(3, 20), in_2030(3, 26))
    expect waiting_names() == ["Meera", "Anu"]
    expect term.ask(term.meera, 48).status() == 204
    expect waiting_names() == ["Meera", "Anu"]

    expect term.meera.child.stop_waiting(term.meera.makeup).status() == 204
    expect waiting_names() == ["Anu"]
    expect term.ask(term.meera).status() == 204
    expect waiting_names() == ["Anu", "Meera"]
  })
}

test "a makeup that expires or is no longer earned is off the list, until that's undone" {
  with_waits(term => {
    _ = term.anu.child.take_break(in_2030(3, 20), in_2030(3, 26))
    meera = term.meera.child
    expect teacher().delete(meera.path("payments/1")).status() == 204
    expect waiting_names() == ["Anu"]
    _ = meera.pay(12)
    expect waiting_names() == ["Meera", "Anu"]

    go_to(in_2030(4, 12), 0)
    expect waiting_names().is_empty()
    _ = scenes.close(in_2030(3, 30), in_2030(3, 30))
    expect waiting_names() == ["Meera", "Anu"]
  })
}
