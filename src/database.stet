// The tables. The tests check every statement in the program against them.
//
// A step that has run can't change, so the list below still has rules that later steps dropped.
// These are the rules in force, with their numbers in NOTES.md. Keep this up to date.
// - `makeup_gives_one_visit` (5): A makeup has at most one booking that stands, past or future, in
//   a class that's held outside the student's breaks and isn't her own.
// - `visit_is_kept` and `visit_is_final` (5): A booking that stood when its class started is never
//   deleted or changed, from a minute after that.
// - `started_class_stays` (5, 11): A class is never moved, from a minute after it has started.
// - `class_has_seats` (6): No class has more students than seats.
// - `new_class_has_no_overlap` and `class_gains_no_overlap` (8): A class that's added, moved or
//   reinstated overlaps no other of its group, unless one is canceled.
//
// `class_has_room`, `makeup_gives_one_class` and the index `makeup_used_once` have been dropped.
// The tables' keys and checks stand as they were first written, except that a class's group, day
// and start need no longer be unique, and that `allow_moved_off_day` has the current check on
// `called_off_day`.
import server/db
import server/db_rules
import server/idempotency_sql

pub type Migrations {}

// At startup the server runs any of these that it hasn't run before. To change a table, add a step
// at the end, and never edit one that has run.
pub Migrations is db.Schema {
  steps = [
    db.app_id("662368382af94ad0"),
    idempotency_sql.create_table,
    db.step(
      "create_family",
      "create table family (id bigserial primary key, name text not null, token_hash bytea unique)",
    ),
    db.step(
      "create_groups",
      """
        create table level (id bigserial primary key, name text not null unique);
        create table class_group (
          id bigserial primary key,
          name text not null,
          level_id bigint not null references level,
          seats bigint not null check (seats > 0),
          unique (id, level_id))
        """,
    ),
    db.step(
      "create_class",
      """
        create table class (
          id bigserial primary key,
          group_id bigint not null,
          level_id bigint not null,
          day date not null,
          starts time not null,
          ends time not null check (ends > starts),
          seats bigint not null check (seats > 0),
          foreign key (group_id, level_id) references class_group (id, level_id),
          unique (group_id, day, starts));
        create index class_by_day on class (day, starts, id)
        """,
    ),
    db.step(
      "create_closure",
      """
        alter table class add is_canceled boolean not null default false;
        create table closure (
          id bigserial primary key,
          first_day date not null,
          last_day date not null check (last_day >= first_day),
          reason text not null)
        """,
    ),
    db.step(
      "create_student",
      """
        create table student (
          id bigserial primary key,
          family_id bigint not null references family,
          name text not null);
        create index student_by_family on student (family_id, id);
        create table placement (
          student_id bigint not null references student,
          starts_on date not null,
          group_id bigint references class_group,
          level_id bigint references level,
          primary key (student_id, starts_on),
          check (group_id is null or level_id is not null));
        create index placement_by_group on placement (group_id)
        """,
    ),
    db.step(
      "create_break",
      """
        create table student_break (
          id bigserial primary key,
          student_id bigint not null references student,
          first_day date not null,
          last_day date not null check (last_day >= first_day),
          reason text not null,
          status text not null check (status in ('requested', 'agreed', 'declined')));
        create index break_by_student on student_break (student_id, first_day, id)
        """,
    ),
    db.step(
      "create_payment",
      """
        create table payment (
          id bigserial primary key,
          student_id bigint not null references student,
          lessons bigint not null check (lessons between 1 and 1000),
          rupees numeric(12, 2) not null check (rupees >= 0),
          paid_on date not null);
        create index payment_by_student on payment (student_id, id)
        """,
    ),
    db.step(
      "create_absence",
      """
        create table absence (
          id bigserial primary key,
          student_id bigint not null references student,
          class_id bigint not null references class,
          reported_at timestamptz not null,
          notice_hours bigint not null check (notice_hours between 0 and 720),
          makeup_days bigint not null check (makeup_days between 1 and 366),
          is_excused boolean not null default false,
          unique (student_id, class_id));
        create index absence_by_class on absence (class_id)
        """,
    ),
    db.step(
      "create_booking",
      """
        alter table absence add unique (student_id, id);
        create table booking (
          id bigserial primary key,
          student_id bigint not null,
          absence_id bigint not null,
          class_id bigint not null references class,
          status text not null check (status in ('booked', 'class_canceled', 'unsuitable')),
          foreign key (student_id, absence_id) references absence (student_id, id) on delete cascade);
        create unique index makeup_used_once on booking (absence_id) where status = 'booked';
        create index booking_by_student on booking (student_id, absence_id);
        create index booking_by_class on booking (class_id)
        """,
    ),
    db_rules.always(
      "class_has_room",
      "class",
      """
        seats >= (select count(*) from booking
            where booking.class_id = class.id and booking.status = 'booked')
          + (select count(*) from placement
            where placement.group_id = class.group_id and placement.starts_on <= class.day
              and not exists (
                select 1 from placement later
                where later.student_id = placement.student_id
                  and later.starts_on > placement.starts_on and later.starts_on <= class.day)
              and not exists (
                select 1 from absence
                where absence.class_id = class.id and absence.student_id = placement.student_id)
              and not exists (
                select 1 from student_break
                where student_break.student_id = placement.student_id
                  and student_break.status = 'agreed'
                  and class.day between student_break.first_day and student_break.last_day))
        """,
      message: "That would leave a class with more students than seats.",
    ),
    db.step(
      "create_terms",
      """
        create table terms (
          is_only_row boolean primary key default true check (is_only_row),
          notice_hours bigint not null check (notice_hours between 0 and 720),
          makeup_days bigint not null check (makeup_days between 1 and 366));
        insert into terms (notice_hours, makeup_days) values (24, 30)
        """,
    ),
    // A booking that stood when its class started stays `booked`, so that it counts again if a late
    // cancellation, closure or break is undone.
    db_rules.always(
      "makeup_gives_one_class",
      "absence",
      """
        1 >= (select count(*) from booking join class on class.id = booking.class_id
          where booking.student_id = absence.student_id and booking.absence_id = absence.id
            and booking.status = 'booked' and not class.is_canceled
            and not exists (
              select 1 from closure where class.day between closure.first_day and closure.last_day)
            and not exists (
              select 1 from student_break
              where student_break.student_id = absence.student_id
                and student_break.status = 'agreed'
                and class.day between student_break.first_day and student_break.last_day))
        """,
      message: "That would give a student two classes for one makeup.",
    ),
    db.step("allow_rebooking_a_visit", "drop index makeup_used_once"),
    // This counts the same bookings as `History.status_of`, so it also leaves out one in a class
    // that has become her own.
    db_rules.always(
      "makeup_gives_one_visit",
      "absence",
      """
        1 >= (select count(*) from booking join class on class.id = booking.class_id
          where booking.student_id = absence.student_id and booking.absence_id = absence.id
            and booking.status = 'booked' and not class.is_canceled
            and not exists (
              select 1 from closure where class.day between closure.first_day and closure.last_day)
            and not exists (
              select 1 from student_break
              where student_break.student_id = absence.student_id
                and student_break.status = 'agreed'
                and class.day between student_break.first_day and student_break.last_day)
            and not exists (
              select 1 from placement
              where placement.student_id = absence.student_id
                and placement.group_id = class.group_id and placement.starts_on <= class.day
                and not exists (
                  select 1 from placement later
                  where later.student_id = absence.student_id
                    and later.starts_on > placement.starts_on and later.starts_on <= class.day)))
        """,
      message: "That would give a student two classes for one makeup.",
    ),
    db_rules.drop("makeup_gives_one_class"),
    // This counts the same people as `attendees` in access.stet.
    db_rules.always(
      "class_has_seats",
      "class",
      """
        seats >= (select count(*) from booking
            where booking.class_id = class.id and booking.status = 'booked')
          + (select count(*) from placement
            where placement.group_id = class.group_id and placement.starts_on <= class.day
              and not exists (
                select 1 from placement later
                where later.student_id = placement.student_id
                  and later.starts_on > placement.starts_on and later.starts_on <= class.day)
              and not exists (
                select 1 from absence
                where absence.class_id = class.id and absence.student_id = placement.student_id)
              and not exists (
                select 1 from student_break
                where student_break.student_id = placement.student_id
                  and student_break.status = 'agreed'
                  and class.day between student_break.first_day and student_break.last_day)
              and not exists (
                select 1 from booking visit
                where visit.class_id = class.id and visit.student_id = placement.student_id
                  and visit.status = 'booked'))
        """,
      message: "That would leave a class with more students than seats.",
    ),
    db_rules.drop("class_has_room"),
    // Once its class has started, a booking is the only record that the makeup was used. Handlers
    // go by the server's clock, so these allow a minute for the database's to be ahead.
    db_rules.on_delete(
      "visit_is_kept",
      "booking",
      """
        old.status <> 'booked' or exists (select 1 from class where class.id = old.class_id
          and (day + starts) at time zone 'Asia/Kolkata' > now() - interval '1 minute')
        """,
    ),
    db_rules.on_update(
      "visit_is_final",
      "booking",
      """
        old.status <> 'booked' or exists (select 1 from class where class.id = old.class_id
          and (day + starts) at time zone 'Asia/Kolkata' > now() - interval '1 minute')
        """,
    ),
    // A visit has a row here for as long as it's handed back. Those that already are get no day.
    db.step(
      "create_hand_back",
      """
        alter table booking add unique (student_id, id);
        create table hand_back (
          student_id bigint not null,
          booking_id bigint not null,
          handed_back_on date,
          primary key (student_id, booking_id),
          foreign key (student_id, booking_id) references booking (student_id, id) on delete cascade);
        insert into hand_back (student_id, booking_id)
        select booking.student_id, booking.id from booking join class on class.id = booking.class_id
        where booking.status = 'booked' and (
          class.is_canceled
          or exists (
            select 1 from closure where class.day between closure.first_day and closure.last_day)
          or exists (
            select 1 from student_break
            where student_break.student_id = booking.student_id and student_break.status = 'agreed'
              and class.day between student_break.first_day and student_break.last_day)
          or class.group_id = (
            select placement.group_id from placement
            where placement.student_id = booking.student_id and placement.starts_on <= class.day
            order by placement.starts_on desc limit 1))
        """,
    ),
    // These only look at the class that's written, so overlaps that are already saved can stay.
    db_rules.on_insert(
      "new_class_has_no_overlap",
      "class",
      """
        new.is_canceled or not exists (select 1 from class other
          where other.group_id = new.group_id and other.day = new.day and other.id <> new.id
            and not other.is_canceled and (other.starts, other.ends) overlaps (new.starts, new.ends))
        """,
    ),
    db_rules.on_update(
      "class_gains_no_overlap",
      "class",
      """
        (old.group_id, old.day, old.starts, old.ends, old.is_canceled)
          = (new.group_id, new.day, new.starts, new.ends, new.is_canceled)
        or new.is_canceled or not exists (select 1 from class other
          where other.group_id = new.group_id and other.day = new.day and other.id <> new.id
            and not other.is_canceled and (other.starts, other.ends) overlaps (new.starts, new.ends))
        """,
    ),
    db.step(
      "create_wait",
      """
        create table wait (
          id bigserial primary key,
          student_id bigint not null,
          absence_id bigint not null,
          group_ids bigint[] not null check (cardinality(group_ids) between 1 and 50),
          notice_hours bigint not null check (notice_hours between 0 and 720),
          unique (student_id, absence_id),
          foreign key (student_id, absence_id) references absence (student_id, id) on delete cascade)
        """,
    ),
    db.step("add_from_wait", "alter table booking add from_wait boolean not null default false"),
    // No class has been moved yet, so each still has the start that its absences were reported for.
    db.step(
      "add_reported_for",
      """
        alter table absence add reported_for timestamptz;
        update absence set reported_for = (day + starts) at time zone 'Asia/Kolkata'
        from class where class.id = absence.class_id
        """,
    ).block_rollback(),
    db.step("require_reported_for", "alter table absence alter reported_for set not null"),
    // Moving it would undo a lesson or a visit that's been had. The minute is as in
    // `visit_is_kept`.
    db_rules.on_update(
      "started_class_stays",
      "class",
      """
        (old.day, old.starts, old.ends) = (new.day, new.starts, new.ends)
        or (old.day + old.starts) at time zone 'Asia/Kolkata' > now() - interval '1 minute'
        """,
    ),
    db.step(
      "add_called_off_day",
      """
        alter table booking add called_off_day date;
        update booking set called_off_day = day
        from class where class.id = booking.class_id and status = 'class_canceled'
        """,
    ),
    db.step(
      "require_called_off_day",
      "alter table booking add check ((status = 'class_canceled') = (called_off_day is not null))",
    ),
    // A class can be moved to the very time of a canceled one. The rules on overlaps cover the
    // rest.
    db.step(
      "allow_sharing_a_start",
      """
        alter table class drop constraint class_group_id_day_starts_key;
        create index class_by_group on class (group_id, day, starts)
        """,
    ),
    // The day and start with which a class was first added. For one that's already saved, only
    // those that it has now are known.
    db.step(
      "add_original_time",
      """
        alter table class add original_day date, add original_starts time;
        update class set original_day = day, original_starts = starts
        """,
    ).block_rollback(),
    db.step(
      "require_original_time",
      "alter table class alter original_day set not null, alter original_starts set not null",
    ),
    // A booking that's handed back by its own class's move is `unsuitable`, and has a day too.
    db.step(
      "allow_moved_off_day",
      """
        alter table booking drop constraint booking_check;
        alter table booking add constraint booking_check
          check (status = 'unsuitable' or (status = 'class_canceled') = (called_off_day is not null))
        """,
    ).block_rollback(),
  ]
}
