"""What the scripts share: two copies of the built server on one database, and calls to them."""
import datetime
import json
import os
import subprocess
import time
import urllib.error
import urllib.request

TOKEN = "the teacher's token for scripts"
PORTS = [int(os.environ["PORT"]), int(os.environ["PORT"]) + 1]
WEEK = ["mon", "tue", "wed", "thu", "fri", "sat", "sun"]
GROUP_SIZE = 10
CHENNAI = datetime.timezone(datetime.timedelta(hours=5, minutes=30))
TODAY = datetime.datetime.now(CHENNAI).date()
slowest = {}


def day(offset):
    return str(TODAY + datetime.timedelta(days=offset))


def send(method, path, body=None, port=PORTS[0]):
    request = urllib.request.Request(
        f"http://127.0.0.1:{port}{path}",
        method=method,
        data=None if body is None else json.dumps(body).encode(),
        headers={"authorization": f"Bearer {TOKEN}", "content-type": "application/json"},
    )
    began = time.monotonic()
    try:
        reply = urllib.request.urlopen(request, timeout=60)
    except urllib.error.HTTPError as refusal:
        reply = refusal
    text = reply.read()
    parts = [part for part in path.split("?")[0].split("/") if not part[:1].isdigit()]
    route = f"{method} {'/'.join(parts)}"
    slowest[route] = max(slowest.get(route, 0), time.monotonic() - began)
    return reply.status, json.loads(text) if text.startswith(b"{") else text


def call(method, path, body=None):
    status, reply = send(method, path, body)
    assert status < 300, (method, path, status, reply)
    return reply


def run_sql(statements):
    subprocess.run(["psql", "-qX", os.environ["DATABASE_URL"], "-c", statements], check=True)


def wait_until_up(port):
    for _ in range(300):
        try:
            if send("GET", "/healthz", port=port)[0] == 200:
                return
        except OSError:
            pass
        time.sleep(0.1)
    raise SystemExit("the server didn't start")


def add_group(level, seats, weekdays, hour):
    """Its classes are the longest term that's allowed, and most of them are in the past."""
    group = call("POST", "/groups", {"name": "A group", "level_id": level, "seats": seats})["id"]
    term = {"first_day": day(-900), "last_day": day(197), "weekdays": weekdays}
    call("POST", f"/groups/{group}/classes", term | {"starts": f"{hour:02}:00", "ends": f"{hour:02}:45"})
    return group


def classes_from(group, offset):
    return call("GET", f"/classes?group_id={group}&from={day(offset)}")["items"]


def enroll(group):
    """Returns the path of a new student, and the makeup that she has for a class that's to come."""
    family = call("POST", "/families", {"name": "A family"})["id"]
    student = call("POST", "/students", {"family_id": family, "name": "A student"})["id"]
    path = f"/students/{student}"
    call("PUT", f"{path}/placements/{day(-900)}", {"group_id": group})
    call("POST", f"{path}/payments", {"lessons": 1000, "rupees": 100_000_000})
    call("POST", f"{path}/breaks", {"first_day": day(-60), "last_day": day(-40), "reason": "Exams"})
    missed = classes_from(group, 3)[0]["id"]
    return path, call("POST", f"{path}/absences", {"class_id": missed})["id"]


def run(checks):
    servers = []
    try:
        for port in PORTS:
            settings = os.environ | {"PORT": str(port), "TEACHER_TOKEN": TOKEN}
            servers.append(subprocess.Popen([os.environ["PROGRAM"]], env=settings, stderr=open(f"{port}.log", "w")))
            wait_until_up(port)
        for check in checks:
            check()
    finally:
        for server in servers:
            server.terminate()
            server.wait()
        for route, seconds in sorted(slowest.items(), key=lambda entry: -entry[1])[:8]:
            print(f"{seconds * 1000:6.0f} ms at most for {route}")
