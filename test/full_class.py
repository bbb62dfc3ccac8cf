#!/usr/bin/env python3
"""Moves a class on the built server, and takes seats back in it, with as many visitors as it can seat."""
from datetime import date

from served import add_group, call, classes_from, day, run, run_sql

SEATS = 1000


def check_move():
    level = call("POST", "/levels", {"name": "Adavus"})["id"]
    own, other = (add_group(level, SEATS, ["tue"], hour) for hour in [17, 19])
    missed, visited = classes_from(own, 3)[0]["id"], classes_from(other, 10)[0]["id"]
    family = call("POST", "/families", {"name": "A family"})["id"]

    # The routes would take minutes to add these.
    run_sql(f"""
        insert into student (family_id, name) select {family}, 'A student' from generate_series(1, {SEATS});
        insert into placement select id, '{day(0)}', {own}, {level} from student;
        insert into payment (student_id, lessons, rupees, paid_on) select id, 100, 0, '{day(0)}' from student;
        insert into absence (student_id, class_id, reported_at, reported_for, notice_hours, makeup_days)
        select student.id, class.id, now(), (day + starts) at time zone 'Asia/Kolkata', 24, 30
        from student, class where class.id = {missed};
        insert into booking (student_id, absence_id, class_id, status)
        select student_id, id, {visited}, 'booked' from absence;
        analyze student, placement, payment, absence, booking""")

    def seated_after_move(offset):
        call("PUT", f"/classes/{visited}/time", {"day": day(offset), "starts": "10:00", "ends": "11:30"})
        return len(call("GET", f"/classes/{visited}/roster")["items"])

    assert seated_after_move(20) == SEATS

    # By this day, all of their makeups have expired.
    assert seated_after_move(60) == 0

    # Each has gained a week.
    for student in [1, SEATS]:
        makeup = call("GET", f"/students/{student}/makeups")["items"][0]
        assert (date.fromisoformat(makeup["expires_on"]) - date.fromisoformat(makeup["missed"]["day"])).days == 37

    # They all wait, and the list books them when the class is moved back. It's their group's only class with room.
    call("PUT", f"/groups/{other}/seats", {"seats": 1})
    regular = f"/students/{call('POST', '/students', {'family_id': family, 'name': 'A regular'})['id']}"
    call("PUT", f"{regular}/placements/{day(0)}", {"group_id": other})
    call("PUT", f"/classes/{visited}/seats", {"seats": SEATS})
    absence = call("POST", f"{regular}/absences", {"class_id": visited})["id"]
    run_sql(f"""
        insert into wait (student_id, absence_id, group_ids, notice_hours)
        select student_id, id, array[{other}], 24 from absence where class_id = {missed};
        analyze wait""")
    assert seated_after_move(20) == SEATS

    def visitors():
        return sum(seated["is_makeup"] for seated in call("GET", f"/classes/{visited}/roster")["items"])

    call("DELETE", f"{regular}/absences/{absence}")
    assert visitors() == SEATS - 1
    call("PUT", f"/classes/{visited}/seats", {"seats": SEATS // 2})
    assert visitors() == SEATS // 2 - 1
    call("PUT", f"/groups/{other}/seats", {"seats": 1})
    assert visitors() == 0


if __name__ == "__main__":
    run([check_move])
