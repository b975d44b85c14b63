#!/usr/bin/env python3
"""Runs the built server with 200 rooms and a crowded one, whose occupants each make a whole day's
allowance of reports. Its chart is compared with one that's worked out here, from the brief.
Those people then wait in one long chain, and in one long line, and last spread out for the
office's chart. A manager who has invited 500 more is then disabled."""
import http.client
import json
import os
import random
import re
import subprocess
import time
import uuid
from pathlib import Path

PASSWORD = "a-long-password"
DEGREES = range(15, 31)
LOG = Path("server.log")


def temperature(celsius):
    return 320 + 18 * celsius


class Client:
    cookie = ""

    def call(self, route, **arguments):
        connection = http.client.HTTPConnection("127.0.0.1", os.environ["PORT"], timeout=30)
        connection.request("POST", f"/_calls/{route}", json.dumps(arguments), {
            "content-type": "application/json",
            "cookie": self.cookie,
            "origin": f"http://127.0.0.1:{os.environ['PORT']}",
            "idempotency-key": str(uuid.uuid4()),
        })
        reply = connection.getresponse()
        body = reply.read()
        connection.close()
        assert reply.status == 200, (route, reply.status, body)
        if cookies := reply.headers.get_all("set-cookie"):
            self.cookie = "; ".join(cookie.split(";")[0] for cookie in cookies)
        return json.loads(body or "null")


def keep_trying(attempt, expected_error):
    for _ in range(600):
        try:
            return attempt()
        except expected_error:
            time.sleep(0.05)
    return attempt()


def invite(admin, name, role="worker"):
    worker, email = Client(), f"{name}@example.com"
    admin.call("people/invite", name=name, email=email, role=role)
    mailed_code = rf'to "{email}".*\n.*mail: +"\S+#(\w+)"\n'
    code = keep_trying(lambda: re.findall(mailed_code, LOG.read_text())[0], IndexError)
    worker.call("reset/set_password", code=code, password=PASSWORD)
    worker.call("account/sign_in", email=email, password=PASSWORD)
    return worker


def covered(feeling, reading):
    return {
        "cold": {degree for degree in DEGREES if degree <= reading},
        "fine": {reading},
        "hot": {degree for degree in DEGREES if degree >= reading},
    }[feeling]


def report_all_day(worker, room_id):
    """Returns the feeling and the degrees of each report that still counts."""
    standing, ideal = [], random.randint(19, 25)
    for _ in range(50):
        reading = random.choice(DEGREES)
        felt = reading - ideal + random.randint(-2, 2)
        feeling = "cold" if felt < -1 else "hot" if felt > 1 else "fine"
        observation = {"feeling": feeling, "reading": temperature(reading)}
        worker.call("reports/add", room_id=room_id, observation=observation)
        degrees = covered(feeling, reading)
        standing = [older for older in standing if older[0] == feeling or not older[1] & degrees]
        standing.append((feeling, degrees))
    return standing


def set_desks(admin, room_id, desks):
    saved = admin.call("office/room", id=room_id)["details"]
    admin.call("rooms/update", id=room_id, change={"was": saved, "now": saved | {"desks": desks}})


def check_mail_count(expected):
    assert LOG.read_text().count("You've been moved to") == expected


def check_lines(admin, workers, crowded_id):
    booths = [room["id"] for room in admin.call("office/rooms") if room["id"] != crowded_id]
    for person, booth in zip([admin] + workers, booths):
        set_desks(admin, booth, 1)
        person.call("seats/move_to", room_id=booth)

    # Each worker wants the booth before theirs, so the admin's leaving moves them all.
    for worker, booth in zip(workers, booths):
        assert worker.call("lines/ask_for", room_id=booth) == "waiting"
    admin.call("seats/move_to", room_id=crowded_id)
    for worker, booth in zip(workers, booths):
        assert worker.call("office/room", id=booth)["is_mine"]

    set_desks(admin, crowded_id, 1)
    for worker in workers:
        worker.call("lines/ask_for", room_id=crowded_id)
    assert len(admin.call("swaps/offers")) == len(workers)
    set_desks(admin, crowded_id, 500)
    assert admin.call("office/room", id=crowded_id)["occupants"] == len(workers) + 1
    keep_trying(lambda: check_mail_count(2 * len(workers)), AssertionError)


def check_counts(chart, people):
    assert chart["people"] == len(people), chart
    for feeling in ["cold", "hot"]:
        expected = [
            sum(any(felt == feeling and degree in at for felt, at in person) for person in people)
            for degree in DEGREES
        ]
        assert [tally[feeling] for tally in chart["tallies"]] == expected, (feeling, chart)


def check_office_chart(admin, workers, people):
    """The workers sit in threes, which leaves the last alone, and so uncounted."""
    rooms = admin.call("office/rooms")
    unlimited = [room["id"] for room in rooms if not room["details"].get("desks")]
    for number, worker in enumerate(workers):
        worker.call("seats/move_to", room_id=unlimited[number // 3])
    check_counts(admin.call("office/whole_chart"), people[:-1])


def check_leaver(admin):
    manager = invite(admin, "manager", role="manager")
    before = {person["name"]: person["id"] for person in admin.call("people/list")}
    for number in range(500):
        manager.call("people/invite", name="Guest", email=f"guest{number}@example.com", role="worker")
    admin.call("people/set_disabled", id=before["manager"], is_disabled=True)
    assert [person["id"] for person in admin.call("people/list")] == list(before.values())


def check_large_office():
    admin = Client()
    keep_trying(
        lambda: admin.call("account/sign_in", email="admin@example.com", password=PASSWORD),
        ConnectionError,
    )
    for number in range(200):
        details = {"name": f"Room {number}", "setting": temperature(21)}
        room_id = admin.call("rooms/add", details=details)

    workers, people = [invite(admin, f"worker{number}") for number in range(40)], []
    for worker in workers:
        worker.call("seats/move_to", room_id=room_id)
        people.append(report_all_day(worker, room_id))

    [chart] = [room["chart"] for room in admin.call("office/rooms") if room.get("chart")]
    check_counts(chart, people)
    check_lines(admin, workers, room_id)
    check_office_chart(admin, workers, people)
    check_leaver(admin)


random.seed(1)
settings = {"SMTP": "log", "ADMIN_EMAIL": "admin@example.com", "ADMIN_PASSWORD": PASSWORD}
with LOG.open("w") as log:
    command = ["timeout", "300", os.environ["PROGRAM"]]
    server = subprocess.Popen(command, env=os.environ | settings, stdout=log, stderr=log)
    try:
        check_large_office()
    finally:
        server.terminate()
        server.wait()
