#!/usr/bin/env python3
"""Times an absence on the built server, with 100 makeups waiting."""
import time
from concurrent.futures import ThreadPoolExecutor

from served import GROUP_SIZE, PORTS, WEEK, add_group, call, classes_from, day, enroll, run, send


def check_waiting_list():
    """150 students fill 15 groups, and 100 of them wait for all 15, with makeups that last a year."""
    call("PUT", "/terms", {"notice_hours": 24, "makeup_days": 366})
    level = call("POST", "/levels", {"name": "Jatiswaram"})["id"]
    groups = [add_group(level, GROUP_SIZE, [WEEK[n % 7], WEEK[(n + 3) % 7]], 6 + n) for n in range(15)]
    paths = [enroll(group)[0] for _ in range(GROUP_SIZE) for group in groups]
    waiters, others = paths[:100], paths[100:]

    # The absence that `enroll` reports would free a seat, so each gets a past one in its place.
    makeups = {}
    for at, path in enumerate(paths):
        call("DELETE", f"{path}/absences/{call('GET', f'{path}/absences')['items'][0]['id']}")
        missed = classes_from(groups[at % 15], -30)[0]["id"]
        makeups[path] = call("POST", f"{path}/absences", {"class_id": missed})["id"]
        call("PUT", f"{path}/absences/{makeups[path]}/excuse", {"is_excused": True})
    for path in waiters:
        call("PUT", f"{path}/makeups/{makeups[path]}/wait", {"group_ids": groups})

    def waiting():
        return [f"/students/{item['student_id']}" for item in call("GET", "/waiting-list")["items"]]

    line = waiting()
    assert sorted(line) == sorted(waiters)

    def report(at):
        missed = classes_from(groups[(100 + at) % 15], 7 + 7 * (at // 15))[0]["id"]
        began = time.monotonic()
        status, reply = send("POST", f"{others[at]}/absences", {"class_id": missed}, PORTS[at % 2])
        assert status == 201, reply
        return time.monotonic() - began

    seconds = sorted(report(at) for at in range(5))[2]
    print(f"{seconds * 1000:6.0f} ms for an absence, with 100 makeups waiting")
    assert seconds < 1

    # Twenty more families report at once, through both copies, and each seat goes to someone.
    with ThreadPoolExecutor(20) as pool:
        list(pool.map(report, range(5, 25)))
    assert len(waiting()) == 75 and set(waiting()) >= set(line[40:])

    # A seat that's added for a new student goes to the list first, and then to her.
    call("PUT", f"/groups/{groups[0]}/seats", {"seats": GROUP_SIZE + 1})
    assert len(waiting()) < 30
    path = f"/students/{call('POST', '/students', {'family_id': 1, 'name': 'A student'})['id']}"
    call("PUT", f"{path}/placements/{day(1)}", {"group_id": groups[0]})
    assert len(waiting()) == 75

    # So do the seats that a mistaken break frees, once it's withdrawn.
    away = call("POST", f"{path}/breaks", {"first_day": day(1), "last_day": "2999-12-31", "reason": "Exams"})["id"]
    assert len(waiting()) < 30
    call("DELETE", f"{path}/breaks/{away}")
    assert len(waiting()) == 75


if __name__ == "__main__":
    run([check_waiting_list])
