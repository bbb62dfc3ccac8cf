// Who is calling, and which rows they may reach. A statement takes each table from one of these
// functions, so a handler can't forget the rule.

import error
import keys
import sql
import server/auth
import server/db { Tx }
import server/http { MaybeStaff, SignedIn, Staff }
import server/rate
import server/tables
import server/verbs
import ./rules/offers { Opening }

// ## Callers

// In order of rank, since the library knows a role by its number.
pub type Role = family | teacher

pub type Teacher = Staff<Text>
pub type AnyUser = SignedIn<Text>

const teacher_id: Str = "teacher"

data TokenOwner is sql.Row { id: Int }

// The teacher's token is a setting. A family's is stored, as its hash.
pub fn sign_in(request: http.SignInRequest, teacher_token: keys.Key) -> auth.SignIn<Text> {
  proof = auth.verify_key("TEACHER_TOKEN", request.bearer(), teacher_token) catch e {
    return auth.key_unavailable(e)
  }

  if proof is not none {
    return auth.by_proof_lookup(proof, _ => :found(copy teacher_id, Int(Role.teacher)))
  }

  auth.by_hash(request.bearer(), hash => {
    owner = Families.whole().find_by_token<TokenOwner>("token_hash", hash) else return :unknown
    :found("{owner.id}", Int(Role.family))
  })
}

// ## Families

pub type Families {}
Families is tables.Shared { name = "family" }

pub fn families(_: Teacher) -> sql.Writable<Families, sql.Everyone> { Families.rows() }

// ## The timetable
// Everyone may read it, and only the teacher may change it.

pub type Levels {}
Levels is tables.Shared { name = "level" }

pub fn levels() -> sql.Rows<Levels> { Levels.rows().read_only() }
pub fn levels_to_edit(_: Teacher) -> sql.Writable<Levels, sql.Everyone> { Levels.rows() }

pub type Groups {}

Groups is tables.Shared {
  name = "class_group"
  fixed = ["level_id"]
}

pub fn groups() -> sql.Rows<Groups> { Groups.rows().read_only() }
pub fn groups_to_edit(_: Teacher) -> sql.Writable<Groups, sql.Everyone> { Groups.rows() }

pub type Classes {}

Classes is tables.Shared {
  name = "class"
  fixed = ["group_id", "level_id", "original_day", "original_starts"]
}

pub fn classes() -> sql.Rows<Classes> { Classes.rows().read_only() }
pub fn classes_to_edit(_: Teacher) -> sql.Writable<Classes, sql.Everyone> { Classes.rows() }

pub type Closures {}
Closures is tables.Shared { name = "closure" }

pub fn closures() -> sql.Rows<Closures> { Closures.rows().read_only() }
pub fn closures_to_edit(_: Teacher) -> sql.Writable<Closures, sql.Everyone> { Closures.rows() }

pub type SchoolTerms {}
SchoolTerms is tables.Shared { name = "terms" }

pub fn terms() -> sql.Rows<SchoolTerms> { SchoolTerms.rows().read_only() }
pub fn terms_to_edit(_: Teacher) -> sql.Writable<SchoolTerms, sql.Everyone> { SchoolTerms.rows() }

// ## Students

pub type Students {}

Students is tables.Shared {
  name = "student"
  fixed = ["family_id"]
}

// The teacher sees every student, and a family only its own.
pub fn students(user: MaybeStaff<Text>) -> sql.Rows<Students> {
  if user.staff is not none { return Students.rows().read_only() }
  family_id = user.caller.id.to_int() else panic("only the teacher's id isn't a number")
  Students.rows().where("family_id = {family_id}").read_only()
}

pub fn students_to_edit(_: Teacher) -> sql.Writable<Students, sql.Everyone> { Students.rows() }

// A student whose records the caller may reach. As a handler's first parameter, it's the student in
// the path, and another family gets 404. `teacher` is the caller, if it's the teacher.
pub check Student { pub id: Int, pub teacher: Teacher? }

// Each change may store a reply for its idempotency key, so a family can't make them without end.
const family_changes = rate.Rate { name: "family changes", n: 200, per: 1h }

data InPath { student_id: Int }

pub Student is verbs.Caller<Text> {
  checks = ["teacher or own family"]

  fn enter(by: MaybeStaff<Text>, request: http.Request) {
    if by.staff is none and request.may_write() { rate.enforce(family_changes, by.caller.id) }
  }

  fn admit(take by: MaybeStaff<Text>, given: InPath, edit tx: Tx) -> Student {
    id = student_among(students(by), edit tx, given.student_id)
    Student { id, teacher: by.staff }
  }
}

pub fn find_student(teacher: Teacher, edit tx: Tx, id: Int) -> Student {
  Student { id: student_among(Students.rows().read_only(), edit tx, id), teacher }
}

fn student_among(rows: sql.Rows<Students>, edit tx: Tx, id: Int) -> Int {
  tx.one<Int>("select id from {rows} where id = {id}")
    else fail error.not_found("There's no such student.")
}

// ## One student's records

pub type Placements {}
Placements is tables.Shared { name = "placement" }

pub fn placements(student: Student) -> sql.Rows<Placements> {
  Placements.rows().where("student_id = {student.id}").read_only()
}

pub fn placements_to_edit(_: Teacher, student: Student) -> sql.Writable<Placements, sql.Everyone> {
  Placements.rows().restrict_to("student_id = {student.id}")
}

pub type Breaks {}

Breaks is tables.Shared {
  name = "student_break"
  fixed = ["student_id", "first_day", "last_day"]
}

pub fn breaks(student: Student) -> sql.Writable<Breaks, sql.Everyone> {
  Breaks.rows().restrict_to("student_id = {student.id}")
}

pub fn all_breaks(_: Teacher) -> sql.Rows<Breaks> { Breaks.rows().read_only() }

pub type Payments {}
Payments is tables.Shared { name = "payment" }

pub fn payments(student: Student) -> sql.Rows<Payments> {
  Payments.rows().where("student_id = {student.id}").read_only()
}

pub fn payments_to_edit(_: Teacher, student: Student) -> sql.Writable<Payments, sql.Everyone> {
  Payments.rows().restrict_to("student_id = {student.id}")
}

pub type Absences {}

Absences is tables.Shared {
  name = "absence"
  fixed = ["student_id", "class_id", "reported_at", "reported_for", "notice_hours", "makeup_days"]
}

pub fn absences(student: Student) -> sql.Writable<Absences, sql.Everyone> {
  Absences.rows().restrict_to("student_id = {student.id}")
}

pub type Bookings {}

Bookings is tables.Shared {
  name = "booking"
  fixed = ["student_id", "absence_id", "class_id", "from_wait"]
}

pub fn bookings(student: Student) -> sql.Writable<Bookings, sql.Everyone> {
  Bookings.rows().restrict_to("student_id = {student.id}")
}

pub fn all_bookings(_: Teacher) -> sql.Rows<Bookings> { Bookings.rows().read_only() }

pub type LateHandBacks {}

LateHandBacks is tables.Shared {
  name = "hand_back"
  fixed = ["student_id", "booking_id", "handed_back_on"]
}

pub fn late_hand_backs(student: Student) -> sql.Writable<LateHandBacks, sql.Everyone> {
  LateHandBacks.rows().restrict_to("student_id = {student.id}")
}

pub type Waits {}

Waits is tables.Shared {
  name = "wait"
  fixed = ["student_id", "absence_id"]
}

pub fn waits(student: Student) -> sql.Writable<Waits, sql.Everyone> {
  Waits.rows().restrict_to("student_id = {student.id}")
}

// ## Several students' records

pub data Records {
  placements: sql.Rows<Placements>,
  breaks: sql.Rows<Breaks>,
  payments: sql.Rows<Payments>,
  absences: sql.Rows<Absences>,
  bookings: sql.Rows<Bookings>,
  late_hand_backs: sql.Rows<LateHandBacks>,
  waits: sql.Rows<Waits>,
}

pub fn records_of(students: [Student]) -> Records {
  ids = students.map(student => student.id)
  Records {
    placements: Placements.rows().where("student_id = any({ids})").read_only(),
    breaks: Breaks.rows().where("student_id = any({ids})").read_only(),
    payments: Payments.rows().where("student_id = any({ids})").read_only(),
    absences: Absences.rows().where("student_id = any({ids})").read_only(),
    bookings: Bookings.rows().where("student_id = any({ids})").read_only(),
    late_hand_backs: LateHandBacks.rows().where("student_id = any({ids})").read_only(),
    waits: Waits.rows().where("student_id = any({ids})").read_only(),
  }
}

// These are of any family, so main.stet says who may ask for them. A wait whose makeup is booked or
// used can't be served, and is no reason to load her records.
pub fn students_with_waits(edit tx: Tx) -> List<Student> {
  ids = tx.all<Int>("""
    select distinct student_id from {Waits.rows()} where not exists (
      select 1 from {Bookings.rows()}
      where booking.student_id = wait.student_id and booking.absence_id = wait.absence_id
        and booking.status = 'booked' and not exists (
          select 1 from {LateHandBacks.rows()}
          where hand_back.student_id = booking.student_id and hand_back.booking_id = booking.id))
    order by student_id
    """)
  ids.map(id => Student { id, teacher: none })
}

// ## Seats

pub data Attendee is sql.Row { class_id: Int, student_id: Int, is_makeup: Bool }

// Those who have a seat in each class, each once. A test in seats.tests checks that the database's
// rule `class_has_seats` counts the same people.
fn attendees() -> sql.Rows<Attendee> {
  """
    select class_id, student_id, bool_and(is_makeup) as is_makeup
    from {expected()} expected group by class_id, student_id
    """
}

// The group's students who aren't absent or on a break, and those who have booked a makeup. A
// student is both if she was placed in the group after her visit.
fn expected() -> sql.Rows<Attendee> {
  """
    select class.id as class_id, placement.student_id, false as is_makeup
    from {Classes.rows()} join {Placements.rows()} on placement.group_id = class.group_id
    where placement.starts_on = (
        select max(earlier.starts_on) from {Placements.rows()} earlier
        where earlier.student_id = placement.student_id and earlier.starts_on <= class.day)
      and not exists (
        select 1 from {Absences.rows()}
        where absence.student_id = placement.student_id and absence.class_id = class.id)
      and not exists (
        select 1 from {Breaks.rows()}
        where student_break.student_id = placement.student_id and student_break.status = 'agreed'
          and class.day between student_break.first_day and student_break.last_day)
    union all
    select class_id, student_id, true from {Bookings.rows()} where status = 'booked'
    """
}

pub fn all_attendees(_: Teacher) -> sql.Rows<Attendee> { attendees() }

// Any family may know how many seats are free, but not who has the others.
pub fn openings() -> sql.Rows<Opening> {
  """
    select listed.*,
      seats - (select count(*) from {attendees()} seated where class_id = listed.id) as free_seats
    from {Classes.rows()} listed
    """
}
