// Starts the server on what an earlier build saved, so that it has to upgrade that first.
import sql
import server/scenarios
import ./scenes {
  add_term, cancel, close, column, days_off, expect_overlap, go_to, id_of, listed_on, move_class,
  reinstate, set_class_seats, set_group_seats, teacher,
}

with scenarios

// Earlier builds, and how many migrations each had. Neither refused overlapping classes.
table Build              | migrations: Size {
  before_late_hand_backs | 21
  with_late_hand_backs   | 22
}

// Meera is student 1, and has paid for eight lessons in the Tuesday group. Kavya is in no group.
const saved_school: Sql = """
  insert into family (name) values ('Iyer');
  insert into level (name) values ('Adavus');
  insert into class_group (name, level_id, seats) values ('Tuesday', 1, 10), ('Friday', 1, 10);
  insert into student (family_id, name) values (1, 'Meera'), (1, 'Kavya');
  insert into placement values (1, '2027-02-01', 1, 1);
  insert into payment (student_id, lessons, rupees, paid_on) values (1, 8, 2400, '2027-02-01')
  """

// `saved` is what the build saved in that school.
fn with_upgrade(saved: [Sql], build: Build = :before_late_hand_backs, scene: fn()) {
  var inserts: List<Sql> = [saved_school]
  inserts.extend(saved)
  scenes.with_migrations(build.migrations, inserts, scene)
}

// ## Classes and absences

const saved_overlap: Sql = """
  insert into class (group_id, level_id, day, starts, ends, seats)
  values (1, 1, '2027-03-02', '17:00', '18:00', 10), (1, 1, '2027-03-02', '17:30', '18:30', 10)
  """

test "overlapping classes that are already saved stay, and block no other change" {
  with_upgrade([saved_overlap], () => {
    expect add_term(1, ["tue"], 1, 9).int_at("added") == 1
    expect add_term(1, ["tue"], 2, 2, "18:30", "19:30").int_at("added") == 1
    expect set_group_seats(1, 5).status() == 204
    expect set_class_seats(2, 6).status() == 204
    expect teacher().delete("/closures/{close(2, 2)}").status() == 204
    expect reinstate(2).status() == 204
    expect move_class(1, 2).status() == 204
    expect_overlap(move_class(1, 2, "16:45", "17:45"), "2027-03-02")
    expect column(listed_on(2, group: 1), "status") == ["held", "held", "held"]

    cancel(2)
    expect_overlap(reinstate(2), "2027-03-02")
  })
}

// The first was reported with exactly its notice, and the second a second too late.
const saved_absences: Sql = """
  insert into class (group_id, level_id, day, starts, ends, seats)
  values (1, 1, '2027-03-02', '17:00', '18:00', 10), (1, 1, '2027-03-09', '17:00', '18:00', 10);
  insert into absence (student_id, class_id, reported_at, notice_hours, makeup_days)
  values (1, 1, '2027-02-20 17:00:00+05:30', 240, 30), (1, 2, '2027-02-27 17:00:01+05:30', 240, 30)
  """

test "an absence from before the upgrade stays in time, or late" {
  with_upgrade([saved_absences], () => {
    expect column(teacher().get("/students/1/absences"), "outcome")
      == ["earned_makeup", "reported_late"]
  })
}

// A closure has handed back Meera's booking on March 5.
const saved_closure: Sql = """
  insert into class (group_id, level_id, day, starts, ends, seats)
  values (1, 1, '2027-03-02', '17:00', '18:00', 10), (2, 1, '2027-03-05', '17:00', '18:00', 10);
  insert into closure values (1, '2027-03-05', '2027-03-05', 'Tour');
  insert into absence (student_id, class_id, reported_at, notice_hours, makeup_days)
  values (1, 1, '2027-02-01', 24, 10);
  insert into booking (student_id, absence_id, class_id, status) values (1, 1, 2, 'class_canceled')
  """

test "moving a class doesn't change a week that was given before the upgrade" {
  with_upgrade([saved_closure], () => {
    expect move_class(2, 6).status() == 204
    expect column(teacher().get("/students/1/makeups"), "expires_on") == ["2027-03-19"]
  })
}

test "a saved class's day and start at the upgrade count as its first" {
  with_upgrade([saved_closure], () => {
    expect move_class(1, 3, "10:00", "11:00").status() == 204
    expect add_term(1, ["tue"], 1, 9).int_at("added") == 1
    expect listed_on(2).int_at("items.size") == 0
  })
}

// ## Visits

// Meera's makeup for February 9 lasts until March 11, and she used it on February 26 with 14 days
// left.
const saved_visit: Sql = """
  insert into class (group_id, level_id, day, starts, ends, seats)
  values (1, 1, '2027-02-09', '17:00', '18:00', 10), (2, 1, '2027-02-26', '17:00', '18:00', 10);
  insert into absence (student_id, class_id, reported_at, notice_hours, makeup_days)
  values (1, 1, '2027-02-01', 24, 30);
  insert into booking (student_id, absence_id, class_id, status) values (1, 1, 2, 'booked')
  """

// Each way that the visit was handed back, the path whose deletion undoes it, and the makeup's
// date.
table Earlier | saved: Sql                                         | undo: Str                               | expires_on: Str {
  canceled    | "update class set is_canceled = true where id = 2" | "/classes/2/cancellation"               | "2027-03-18"
  closed      | "insert into closure values (1, '2027-02-26', '2027-02-26', 'Tour')" | "/closures/1"         | "2027-03-18"
  on_break    | "insert into student_break values (9, 1, '2027-02-26', '2027-02-26', 'Exams', 'agreed')" | "/students/1/breaks/9" | "2027-03-12"
  placed      | "insert into placement values (1, '2027-02-26', 2, 1)" | "/students/1/placements/2027-02-26" | "2027-03-11"
}

fn saved_expiry() -> Text {
  teacher().get("/students/1/makeups").text_at("items.0.expires_on")
}

test "a visit that's already handed back at the upgrade only gets days for its next hand-back" {
  earlier = each(Earlier.all)
  with_upgrade([saved_visit, earlier.saved], () => {
    go_to(20, 9)
    _ = id_of(teacher().post("/students/1/breaks", days_off(90, 91)))
    expect saved_expiry() == earlier.expires_on

    expect teacher().delete(earlier.undo).status() == 204
    cancel(2)
    expect saved_expiry() == "2027-04-03"
  })
}

test "a saved hand-back leaves a day if its own day was recorded" {
  is_recorded = each(true, false)
  no_days_left: Sql = """
    update absence set makeup_days = 10;
    insert into placement values (1, '2027-02-26', 2, 1);
    insert into hand_back values (1, 1, null)
    """
  recorded: Sql = "update hand_back set handed_back_on = '2027-03-01'"
  saved: List<Sql> = [saved_visit, no_days_left, recorded]
  with_upgrade(saved.first_items(if is_recorded { 3 } else { 2 }), :with_late_hand_backs, () => {
    expect saved_expiry() == if is_recorded { "2027-03-02" } else { "2027-02-19" }
  })
}

test "a booking that's already saved wasn't made by the waiting list" {
  with_upgrade([saved_visit], () => {
    expect column(teacher().get("/students/1/bookings"), "from_wait") == ["false"]
    expect column(teacher().get("/students/1/makeups"), "wait") == ["null"]
  })
}

test "a visit that counts at the upgrade gets days when it's handed back" {
  near_misses: Sql = """
    insert into closure values (1, '2027-02-01', '2027-02-08', 'Tour');
    insert into student_break values
      (8, 1, '2027-02-26', '2027-02-26', 'Exams', 'requested'),
      (9, 2, '2027-02-26', '2027-02-26', 'Exams', 'agreed');
    insert into placement values
      (1, '2027-02-10', 2, 1), (1, '2027-02-20', null, 1), (1, '2027-02-27', 2, 1),
      (2, '2027-02-26', 2, 1)
    """
  with_upgrade([saved_visit, near_misses], () => {
    go_to(20, 9)
    cancel(2)
    expect saved_expiry() == "2027-04-03"
  })
}
