// The timetable's routes. The teacher adds a group's classes a term at a time.
import error
import format
import json { Json }
import sql { Row }
import time { Date, TimeOfDay }
import server/db { Page, Tx }
import server/http { Created }
import server/verbs { Verbs }
import ./access { AnyUser, Teacher }
import ./api { Day, Paging }
import ./groups
import ./records
import ./review
import ./rules/calendar { Span }
import ./rules/timetable { Class, Status }

pub fn add_routes(edit router: http.Router<Text>) {
  router.query("GET /classes", list_classes)
  router.change("POST /groups/:id/classes", create_classes)
  router.change("DELETE /classes/:id", delete_class)
  router.change("PUT /classes/:id/time", move_class)
  router.change("PUT /classes/:id/cancellation", cancel_class)
  router.change("DELETE /classes/:id/cancellation", reinstate_class)
}

pub data ClassView is Json {
  id: Int,
  group_id: Int,
  level_id: Int,
  day: Date,
  starts: TimeOfDay,
  ends: TimeOfDay,
}

pub fn view(class: Class) -> ClassView {
  Class { id, group_id, level_id, day, starts, ends, .. } = class
  ClassView { id, group_id, level_id, day, starts, ends }
}

data Filter is http.Query { group_id: Int? = none, from: Day? = none, to: Day? = none }
data Listed is Json { class: format.Flat<ClassView>, seats: Int, status: Status }

fn list_classes(_: AnyUser, edit tx: Tx, filter: Filter, paging: Paging) -> Page<Listed> {
  var rows = access.classes()
  if filter.group_id is some(id) { rows = rows.where("group_id = {id}") }
  if filter.from is some(day) { rows = rows.where("day >= {day}") }
  if filter.to is some(day) { rows = rows.where("day <= {day}") }

  page = tx.page<Class>(rows, "day, starts, id", paging.page())
  closed = records.load_closures(edit tx)
  items = page.items.map(class => {
    Listed { class: format.Flat(view(class)), seats: class.seats, status: class.status(closed) }
  })

  Page { items, next: page.next }
}

type Weekday = mon | tue | wed | thu | fri | sat | sun
type Weekdays = List<Weekday> where not it.is_empty(), "can't be empty"

data Term is Json {
  first_day: Day,
  last_day: Day,
  weekdays: Weekdays,
  starts: TimeOfDay,
  ends: TimeOfDay,
}

const longest_term_days = 3 * 366

data NewClass is Row {
  group_id: Int,
  level_id: Int,
  day: Date,
  starts: TimeOfDay,
  ends: TimeOfDay,
  seats: Int,
  original_day: Date,
  original_starts: TimeOfDay,
}

data AddedClasses is Json { added: Int }

// A day is skipped if one of the group's classes has that day and start, or was first added with
// them. So terms may share days, and a class that's been moved isn't added again.
fn create_classes(teacher: Teacher, edit tx: Tx, id: Int, term: Term) -> Created<AddedClasses> {
  Term { first_day, last_day, weekdays, starts, ends } = term
  check_times(starts, ends)
  error.check(
    0 <= time.days_between(first_day, last_day) < longest_term_days,
    "last_day has to be within the three years from first_day.",
  )

  group = groups.find_group(edit tx, id)
  skipped = Set.of(tx.all<Date>("""
    select day from {access.classes()}
    where group_id = {id} and day between {first_day} and {last_day} and starts = {starts}
    union
    select original_day from {access.classes()}
    where group_id = {id} and original_day between {first_day} and {last_day}
      and original_starts = {starts}
    """))
  days = first_day.through(last_day)
    .filter(day => weekdays.any(weekday => Int(weekday) + 1 == day.weekday()))
    .filter(day => not skipped.has(day))
  refuse_overlap(edit tx, id, days, starts, ends)

  new = days.map(day => NewClass {
    group_id: id,
    level_id: group.level_id,
    day,
    starts,
    ends,
    seats: group.seats,
    original_day: day,
    original_starts: starts,
  })

  added = tx.insert_all(access.classes_to_edit(teacher), new)
  review.after(edit tx, :classes_added_or_deleted(teacher))
  Created(AddedClasses { added })
}

fn check_times(starts: TimeOfDay, ends: TimeOfDay) {
  error.check(starts < ends, "A class has to end after it starts.")
}

// Fails if the group has a class that isn't canceled between those times, on any of the days.
fn refuse_overlap(
  edit tx: Tx,
  group_id: Int,
  days: [Date],
  starts: TimeOfDay,
  ends: TimeOfDay,
  except_id: Int? = none,
) {
  earliest = tx.one<Date>("""
    select day from {access.classes()}
    where group_id = {group_id} and day = any({days}::date[]) and not is_canceled
      and starts < {ends} and {starts} < ends and id is distinct from {except_id}
    order by day limit 1
    """)
    else return
  fail error.conflict(
    "That would overlap the group's class on {as_sentence(earliest)}.",
    code: "overlap",
  )
}

// An error's sentence can hold numbers, but not a Date or padded text.
fn as_sentence(date: Date) -> error.Sentence {
  "{date.year}-{date.month / 10}{date.month % 10}-{date.day / 10}{date.day % 10}"
}

// This is for a class that was added by mistake.
fn delete_class(teacher: Teacher, edit tx: Tx, id: Int) {
  tx.must_change("delete from {access.classes_to_edit(teacher)} where id = {id}")
  review.after(edit tx, :classes_added_or_deleted(teacher))
}

data NewTime is Json { day: Day, starts: TimeOfDay, ends: TimeOfDay }

// It's the same row, so its absences and bookings go with it.
fn move_class(teacher: Teacher, edit tx: Tx, id: Int, new: NewTime) {
  NewTime { day, starts, ends } = new
  check_times(starts, ends)

  classes = access.classes_to_edit(teacher)
  class = error.found(tx.find<Class>(classes, id))
  (moved, now) = (Class { ..class, day, starts, ends }, Clock.now())
  if class.has_started(now) or moved.has_started(now) {
    fail error.conflict("That class has started, or its new start has passed.", code: "started")
  }

  if moved.status(records.load_closures(edit tx)) is not :held {
    fail error.conflict("That class is canceled, or its new day is closed.", code: "class_off")
  }

  // An overlap that's already saved can stay.
  if moved != class {
    refuse_overlap(edit tx, class.group_id, [moved.day], starts, ends, except_id: id)
    tx.must_change(
      "update {classes} set day = {day}, starts = {starts}, ends = {ends} where id = {id}"
    )
  }

  review.after(edit tx, :class_moved(teacher, id, from: class.day))
}

fn cancel_class(teacher: Teacher, edit tx: Tx, id: Int) { set_canceled(teacher, edit tx, id, true) }

fn reinstate_class(teacher: Teacher, edit tx: Tx, id: Int) {
  set_canceled(teacher, edit tx, id, false)
}

fn set_canceled(teacher: Teacher, edit tx: Tx, id: Int, is_canceled: Bool) {
  classes = access.classes_to_edit(teacher)
  class = error.found(tx.find<Class>(classes, id))
  if class.is_canceled and not is_canceled {
    refuse_overlap(edit tx, class.group_id, [class.day], class.starts, class.ends)
  }

  tx.must_change("update {classes} set is_canceled = {is_canceled} where id = {id}")
  its_day = Span { first_day: class.day, last_day: class.day }
  review.after(edit tx, :classes_off_or_on(teacher, its_day))
}
