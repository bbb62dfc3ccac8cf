#!/usr/bin/env python3
"""Runs two copies of the built server on one database, for a large school with years of history."""
from concurrent.futures import ThreadPoolExecutor

from served import GROUP_SIZE, PORTS, TODAY, WEEK, add_group, call, classes_from, day, enroll, run, run_sql, send

GROUPS = 14


def check_school():
    call("PUT", "/terms", {"notice_hours": 24, "makeup_days": 366})
    level = call("POST", "/levels", {"name": "Adavus"})["id"]
    for offset in range(-900, -70, 20):
        call("POST", "/closures", {"first_day": day(offset), "last_day": day(offset + 1), "reason": "Holiday"})
    groups = [add_group(level, GROUP_SIZE + 2, [WEEK[n % 7], WEEK[(n + 3) % 7]], 6 + n) for n in range(GROUPS)]
    students = [enroll(group) for group in groups for _ in range(GROUP_SIZE)]

    # Twenty students race for one seat, through both copies.
    seat = classes_from(add_group(level, 1, ["sun"], 21), 14)[0]["id"]

    def book(at):
        path, makeup = students[at]
        return send("POST", f"{path}/bookings", {"makeup_id": makeup, "class_id": seat}, PORTS[at % 2])

    with ThreadPoolExecutor(20) as pool:
        answers = sorted((status, reply.get("code")) for status, reply in pool.map(book, range(20)))
    assert answers == [(201, None)] + [(409, "full")] * 19, answers

    # The rest book too, and then a tour hands back every makeup.
    for path, makeup in students[20:]:
        offer = call("GET", f"{path}/makeups/{makeup}/offers")["items"][0]
        call("POST", f"{path}/bookings", {"makeup_id": makeup, "class_id": offer["id"]})
    tour = call("POST", "/closures", {"first_day": day(1), "last_day": "2999-12-31", "reason": "Tour"})["id"]
    call("DELETE", f"/closures/{tour}")
    for path, _ in students:
        assert [makeup["status"] for makeup in call("GET", f"{path}/makeups")["items"]] == ["available"]
    assert call("GET", f"/classes/{seat}/roster")["items"] == []
    call("PUT", f"/groups/{groups[0]}/seats", {"seats": 1000, "from": "2000-01-01"})

    # This student has a class every day, and has missed the next 190.
    daily = add_group(level, 1, WEEK, 22)
    path, makeup = enroll(daily)
    for missed in classes_from(daily, 4)[:189]:
        call("POST", f"{path}/absences", {"class_id": missed["id"]})
    lessons = call("GET", f"{path}/lessons")["items"]
    paid = [lesson["class"]["day"] for lesson in lessons if lesson["status"] == "paid"]
    assert len(lessons) == 1098 and len(paid) == 1098 - 42 * 2 - 21
    assert call("GET", f"{path}/payments")["items"][0]["covers"] == paid
    assert call("GET", f"{path}/renewal")["paid_through"] == day(197)
    assert len(call("GET", f"{path}/absences")["items"]) == 190
    assert len(call("GET", f"{path}/makeups")["items"]) == 190
    assert call("GET", f"{path}/makeups/{makeup}/offers")["items"]


def check_largest_student():
    """She has a class every day for three years, and misses each that isn't among the 366 canceled."""
    level = call("POST", "/levels", {"name": "Varnam"})["id"]
    own, other = (call("POST", "/groups", {"name": "A group", "level_id": level, "seats": 1})["id"] for _ in range(2))
    for group, hour in [(own, 17), (other, 19)]:
        term = {"first_day": day(3), "last_day": day(1100), "weekdays": WEEK}
        call("POST", f"/groups/{group}/classes", term | {"starts": f"{hour}:00", "ends": f"{hour}:45"})
    status, reply = send("POST", f"/groups/{own}/classes", term | {"starts": "17:30", "ends": "18:30"})
    assert (status, reply["code"]) == (409, "overlap") and day(3) in reply["error"], reply
    assert call("POST", f"/groups/{own}/classes", term | {"starts": "17:00", "ends": "18:30"}) == {"added": 0}
    path = f"/students/{call('POST', '/students', {'family_id': 1, 'name': 'A student'})['id']}"
    call("PUT", f"{path}/placements/{day(0)}", {"group_id": own})
    call("POST", f"{path}/payments", {"lessons": 1000, "rupees": 0})
    classes = [lesson["class"]["id"] for lesson in call("GET", f"{path}/lessons")["items"]]
    for at, each in enumerate(classes):
        if at % 3 == 2:
            call("PUT", f"/classes/{each}/cancellation")
        else:
            call("POST", f"{path}/absences", {"class_id": each})

    # Two days in three count toward the first makeup's 366.
    makeups = call("GET", f"{path}/makeups")["items"]
    assert len(makeups) == 732 and makeups[0]["expires_on"] == day(3 + 549)
    offers = call("GET", f"{path}/makeups/{makeups[0]['id']}/offers")["items"]
    assert len(offers) == 550
    call("POST", f"{path}/bookings", {"makeup_id": makeups[0]["id"], "class_id": offers[-1]["id"]})

    # Each change to the timetable now has to review her records.
    call("PUT", f"/classes/{offers[-1]['id']}/cancellation")
    assert call("GET", f"{path}/bookings")["items"][0]["status"] == "class_canceled"

    # All of her makeups wait for a new group, so its first term books them in one change.
    new = call("POST", "/groups", {"name": "A group", "level_id": level, "seats": 1})["id"]
    run_sql(f"""
        insert into wait (student_id, absence_id, group_ids, notice_hours)
        select student_id, id, array[{new}], 24 from absence where student_id = {path.split("/")[2]}""")
    call("POST", f"/groups/{new}/classes", term | {"starts": "19:00", "ends": "19:45"})
    assert {makeup["status"] for makeup in call("GET", f"{path}/makeups")["items"]} == {"booked"}

    # She takes one to a workshop, which is then moved onto another. The list books that one again.
    workshop = call("POST", "/groups", {"name": "A group", "level_id": level, "seats": 1})["id"]
    call("POST", f"/groups/{workshop}/classes", term | {"starts": "21:00", "ends": "21:45"})
    moved = classes_from(workshop, 30)[0]["id"]
    first, second = call("GET", f"{path}/bookings")["items"][1:3]
    call("DELETE", f"{path}/bookings/{first['id']}")
    call("POST", f"{path}/bookings", {"makeup_id": first["makeup_id"], "class_id": moved})
    call("PUT", f"/classes/{moved}/time", {"day": second["class"]["day"], "starts": "19:30", "ends": "20:15"})
    statuses = [booking["status"] for booking in call("GET", f"{path}/bookings")["items"]]
    assert statuses == ["class_canceled", "unsuitable"] + ["booked"] * 732


def check_late_hand_backs():
    """For 900 days, each of ten students missed her own class and made it up that evening."""
    level = call("POST", "/levels", {"name": "Thillana"})["id"]
    own, other = (add_group(level, GROUP_SIZE, WEEK, hour) for hour in [17, 19])
    paths = [enroll(own)[0] for _ in range(GROUP_SIZE)]

    # No route can book a class that has started.
    run_sql(f"""
        insert into absence (student_id, class_id, reported_at, reported_for, notice_hours, makeup_days)
        select student_id, class.id, '2000-01-01', (day + starts) at time zone 'Asia/Kolkata', 24, 30
        from placement join class using (group_id)
        where group_id = {own} and day < '{TODAY}';
        insert into booking (student_id, absence_id, class_id, status)
        select student_id, absence.id, visited.id, 'booked'
        from absence join class missed on missed.id = class_id join class visited using (day)
        where missed.group_id = {own} and visited.group_id = {other} and day < '{TODAY}';
        analyze absence, booking""")

    def statuses(path):
        return [makeup["status"] for makeup in call("GET", f"{path}/makeups")["items"]]

    # Those that a holiday or her exams handed back long ago have no makeup, since they cost no lesson.
    used = 900 - 42 * 2 - 21
    visited = classes_from(other, -900)[2]["id"]
    call("PUT", f"/classes/{visited}/cancellation")
    for path in paths:
        assert statuses(path) == ["available"] + ["used"] * (used - 1) + ["available"]
    tour = call("POST", "/closures", {"first_day": day(-897), "last_day": day(-1), "reason": "Tour"})["id"]
    assert {booking["status"] for booking in call("GET", f"{paths[0]}/bookings")["items"]} == {"class_canceled"}
    call("DELETE", f"/closures/{tour}")
    call("DELETE", f"/classes/{visited}/cancellation")
    for path in paths:
        assert statuses(path) == ["used"] * used + ["available"]


CHECKS = [check_school, check_largest_student, check_late_hand_backs]

if __name__ == "__main__":
    run(CHECKS)
