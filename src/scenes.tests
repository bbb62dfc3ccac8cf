// Helpers for the tests that run the real server beside an empty database, on a simulated network
// and clock. Each begins on Monday 2027-03-01, at 14:30 in Chennai. A day is given by its
// number, counting that one as 1.
import json
import sql
import time { Date }
import server/db { Schema }
import server/scenarios { Reply, TestClient, as_user, checkpoint, move_clock }
import server/test_db
import ./database
import ./main
import ./rules/samples { at_hour, march }

// ## The server

const teacher_token: Str = "the teacher's token for tests"

pub fn with_server(scene: fn()) { with_database([], scene) }

// `inserts` are run before the server starts.
pub fn with_database(inserts: [Sql], scene: fn()) {
  with_migrations(database.Migrations.steps.size, inserts, scene)
}

// The database has had that many of its migrations, and the server runs the rest.
pub fn with_migrations(count: Size, inserts: [Sql], scene: fn()) {
  test_db.run(
    main.main,
    database.Migrations.steps[..count],
    settings: ["TEACHER_TOKEN={teacher_token}"],
    inserts: inserts,
    scene,
  )
}

pub fn with_token(name: Str, token: Str) -> TestClient {
  as_user(name).with_header("authorization", "Bearer {token}")
}

pub fn teacher() -> TestClient { with_token("teacher", teacher_token) }

// Sets the clock to that hour in Chennai.
pub fn go_to(day: Int, hour: Int) {
  move_clock(at_hour(day, hour) - Moment.from_ms(checkpoint().at))
}

// ## Replies

pub fn id_of(reply: Reply) -> Int {
  expect reply.status() == 201
  reply.int_at("id")
}

// Returns one field of each item in a list.
pub fn column(reply: Reply, field: Str) -> List<Text> {
  List.filled_by(reply.int_at("items.size"), at => reply.text_at("items.{at}.{field}"))
}

pub fn expect_conflict(reply: Reply, code: Str) {
  expect reply.status() == 409
  expect reply.text_at("code") == code
}

pub fn expect_overlap(reply: Reply, day: Str) {
  expect_conflict(reply, "overlap")
  expect reply.text_at("error").contains(day)
}

// ## The timetable

pub fn add_level(name: Str) -> Int {
  id_of(teacher().post("/levels", json.object().put("name", name).finish()))
}

pub fn add_group(level: Int, seats: Int = 10) -> Int {
  body = json.object().put("name", "A group").put("level_id", level).put("seats", seats)
  id_of(teacher().post("/groups", body.finish()))
}

fn days(first: Int, last: Int) -> json.Writer {
  json.object().put("first_day", march(first)).put("last_day", march(last))
}

pub const every_day: List<Text> = ["mon", "tue", "wed", "thu", "fri", "sat", "sun"]

pub fn add_term(
  group: Int,
  weekdays: List<Text>,
  first: Int,
  last: Int,
  starts: Str = "17:00",
  ends: Str = "18:00",
) -> Reply {
  body = days(first, last).put("weekdays", weekdays).put("starts", starts).put("ends", ends)
  teacher().post("/groups/{group}/classes", body.finish())
}

// Lists that day's classes, of one group or of all.
pub fn listed_on(day: Int, group: Int? = none) -> Reply {
  of_group = group.map(id => "group_id={id}&") else ""
  teacher().get("/classes?{of_group}from={march(day)}&to={march(day)}")
}

pub fn class_on(group: Int, day: Int) -> Int { listed_on(day, group).int_at("items.0.id") }

pub fn cancel(class: Int) {
  expect teacher().put("/classes/{class}/cancellation", "").status() == 204
}

pub fn reinstate(class: Int) -> Reply { teacher().delete("/classes/{class}/cancellation") }

pub fn new_time(day: Int, starts: Str = "17:00", ends: Str = "18:00") -> Text {
  json.object().put("day", march(day)).put("starts", starts).put("ends", ends).finish()
}

pub fn move_class(class: Int, day: Int, starts: Str = "17:00", ends: Str = "18:00") -> Reply {
  teacher().put("/classes/{class}/time", new_time(day, starts, ends))
}

pub fn days_off(first: Int, last: Int) -> Text { days(first, last).put("reason", "Away").finish() }

pub fn close(first: Int, last: Int) -> Int {
  id_of(teacher().post("/closures", days_off(first, last)))
}

// ## Seats

pub fn set_class_seats(class: Int, seats: Int) -> Reply {
  teacher().put("/classes/{class}/seats", json.object().put("seats", seats).finish())
}

pub fn set_group_seats(group: Int, seats: Int, from: Int? = none) -> Reply {
  body = json.object().put("seats", seats).put("from", from.map(day => march(day)))
  teacher().put("/groups/{group}/seats", body.finish())
}

// Returns one field of each student who has a seat.
pub fn roster(class: Int, field: Str = "name") -> List<Text> {
  column(teacher().get("/classes/{class}/roster"), field)
}

pub fn waiting_names() -> List<Text> { column(teacher().get("/waiting-list"), "name") }

// ## Families and their children

pub data Family { id: Int, client: TestClient }

pub fn add_family(name: Str) -> Family {
  id = id_of(teacher().post("/families", json.object().put("name", name).finish()))
  token = teacher().post("/families/{id}/token", "").text_at("token")
  Family { id, client: with_token(name, token) }
}

pub data Child { id: Int, parent: TestClient }

// Each has a family of her own.
pub fn add_student(name: Str) -> Child {
  family = add_family(name)
  body = json.object().put("family_id", family.id).put("name", name).finish()
  Child { id: id_of(teacher().post("/students", body)), parent: family.client }
}

pub fn Child.path(self, rest: Str) -> Text { "/students/{@id}/{rest}" }

pub fn Child.get(self, rest: Str) -> Reply { @parent.get(@path(rest)) }

pub fn Child.place(self, day: Int, group: Int?, level: Int? = none) -> Reply {
  body = json.object().put("group_id", group).put("level_id", level).finish()
  teacher().put(@path("placements/{march(day)}"), body)
}

pub fn Child.ask_for_break(self, first: Int, last: Int) -> Int {
  id_of(@parent.post(@path("breaks"), days_off(first, last)))
}

pub fn Child.decide(self, request: Int, is_agreed: Bool) -> Reply {
  body = json.object().put("is_agreed", is_agreed).finish()
  teacher().put(@path("breaks/{request}/decision"), body)
}

pub fn Child.take_break(self, first: Int, last: Int) -> Int {
  request = @ask_for_break(first, last)
  expect @decide(request, true).status() == 204
  request
}

pub fn Child.send_payment(self, lessons: Int) -> Reply {
  body = json.object().put("lessons", lessons).put("rupees", 300 * lessons)
  teacher().post(@path("payments"), body.finish())
}

pub fn Child.pay(self, lessons: Int) -> Int { id_of(@send_payment(lessons)) }

pub fn Child.report_absence(self, class: Int) -> Reply {
  @parent.post(@path("absences"), json.object().put("class_id", class).finish())
}

pub fn Child.excuse(self, absence: Int, is_excused: Bool) -> Reply {
  body = json.object().put("is_excused", is_excused).finish()
  teacher().put(@path("absences/{absence}/excuse"), body)
}

pub fn Child.offered_days(self, makeup: Int) -> List<Text> {
  column(@get("makeups/{makeup}/offers"), "day")
}

pub fn Child.book(self, makeup: Int, class: Int) -> Reply {
  body = json.object().put("makeup_id", makeup).put("class_id", class).finish()
  @parent.post(@path("bookings"), body)
}

pub fn Child.wait_for(self, makeup: Int, groups: List<Int>, notice_hours: Int? = none) -> Reply {
  body = json.object().put("group_ids", groups).put("notice_hours", notice_hours).finish()
  @parent.put(@path("makeups/{makeup}/wait"), body)
}

pub fn Child.stop_waiting(self, makeup: Int) -> Reply {
  @parent.delete(@path("makeups/{makeup}/wait"))
}

pub fn Child.outcomes(self) -> List<Text> { column(@get("absences"), "outcome") }

pub fn Child.expiries(self) -> List<Text> { column(@get("makeups"), "expires_on") }

pub fn Child.makeup_statuses(self) -> List<Text> { column(@get("makeups"), "status") }

pub fn Child.booking_statuses(self) -> List<Text> { column(@get("bookings"), "status") }

pub fn Child.renews_on(self) -> Text { @get("renewal").text_at("renews_on") }

// ## Schools to start from

// Three groups that meet each week for ten weeks, on days 2, 5 and 6 at first. A makeup lasts ten
// days.
pub data School { junior: Int, senior: Int, tuesday: Int, friday: Int, senior_saturday: Int }

pub fn add_school(friday_seats: Int = 10) -> School {
  expect teacher().put("/terms", `{"notice_hours":24,"makeup_days":10}`).status() == 204
  (junior, senior) = (add_level("Adavus"), add_level("Varnam"))
  School {
    junior,
    senior,
    tuesday: add_weekly_group(junior, "tue", 10),
    friday: add_weekly_group(junior, "fri", friday_seats),
    senior_saturday: add_weekly_group(senior, "sat", 10),
  }
}

fn add_weekly_group(level: Int, weekday: Text, seats: Int) -> Int {
  group = add_group(level, seats)
  expect add_term(group, [weekday], 1, 70).status() == 201
  group
}

// Returns the number of that day.
pub fn in_2030(month: Int, day: Int) -> Int {
  1 + time.days_between(march(1), Date.of(2030, month, day) else panic("that's a date"))
}

// The junior groups also meet from March to May 2030, and a makeup lasts 30 days.
pub fn add_school_of_2030(friday_seats: Int = 10) -> School {
  school = add_school(friday_seats)
  expect teacher().put("/terms", `{"notice_hours":24,"makeup_days":30}`).status() == 204
  expect add_term(school.tuesday, ["tue"], in_2030(3, 1), in_2030(5, 31)).int_at("added") == 13
  expect add_term(school.friday, ["fri"], in_2030(3, 1), in_2030(5, 31)).int_at("added") == 14
  school
}

// These return a junior group's class on a date in 2030.
pub fn School.tuesday_on(self, month: Int, day: Int) -> Int {
  class_on(@tuesday, in_2030(month, day))
}

pub fn School.friday_on(self, month: Int, day: Int) -> Int {
  class_on(@friday, in_2030(month, day))
}

// Adds a student to the Tuesday group.
pub fn School.enroll(self, name: Str, lessons: Int = 8, from: Int = 1) -> Child {
  child = add_student(name)
  expect child.place(from, @tuesday).status() == 204
  _ = child.pay(lessons)
  child
}

// Reports an absence from that day's Tuesday class, and returns its id.
pub fn School.miss(self, child: Child, day: Int) -> Int {
  id_of(child.report_absence(class_on(@tuesday, day)))
}

pub data Pupils { school: School, meera: Child, anu: Child, kavya: Child, divya: Child }

// It's noon on March 4, 2030. Meera and Anu are in the Tuesday group, and Kavya and Divya fill the
// Friday group. Each has paid for that many lessons.
pub fn with_pupils(lessons: Int = 12, scene: fn(Pupils)) {
  with_server(() => {
    school = add_school_of_2030(friday_seats: 2)
    go_to(in_2030(3, 4), 12)
    [meera, anu, kavya, divya] = ["Meera", "Anu", "Kavya", "Divya"].map(
      name => school.enroll(name, lessons, in_2030(3, 1))
    ) else panic("there are four")
    for child in [kavya, divya] {
      expect child.place(in_2030(3, 1), school.friday).status() == 204
    }

    scene(Pupils { school, meera, anu, kavya, divya })
  })
}
