#!/usr/bin/env python3
"""Has the built server plan and finish the largest visit there can be, for a cleaner with the most homes."""
import http.client
import json
import os
import re
import subprocess
import time
import uuid

cookie = ""


def call(name, status=200, /, **arguments):
    global cookie
    connection = http.client.HTTPConnection("127.0.0.1", int(os.environ["PORT"]), timeout=30)
    connection.request("POST", f"/_calls/{name}", json.dumps(arguments), {
        "Content-Type": "application/json",
        "Cookie": cookie,
        "Idempotency-Key": str(uuid.uuid4()),
        "Origin": os.environ["URL"].rstrip("/"),
    })
    reply = connection.getresponse()
    body = reply.read()
    assert reply.status == status, (name, reply.status, body)
    cookie = reply.getheader("Set-Cookie", cookie).split(";")[0]
    return json.loads(body)


def timed(name, status=200, /, **arguments):
    start = time.monotonic()
    result = call(name, status, **arguments)
    print(f"{name} took {1000 * (time.monotonic() - start):.0f} ms")
    return result


def eventually(attempt):
    """Waits for the server to start listening, or to print something."""
    for _ in range(300):
        try:
            return attempt()
        except (ConnectionRefusedError, IndexError):
            time.sleep(0.1)
    return attempt()


def join():
    person = {"name": "Rosa", "email": "rosa@example.com", "password": "a-long-password"}
    eventually(lambda: call("account/join", **person))
    pattern = r"mail: +(\w+-\w+-\w+)"
    code = eventually(lambda: re.findall(pattern, open("server.log").read())[0])
    call("account/join", code=code, **person)


def plan_largest_visit():
    home_id = call("homes/add", details={"name": "Manor"})
    for number in range(120):
        details = {"name": f"{number:060}", "minutes": 7, "every_days": 7}
        call("chores/add", home_id=home_id, details=details)
    booking = {"day": "9999-12-31", "time": "08:00", "minutes": 720}
    call("visits/book", home_id=home_id, booking=booking)

    # There's room for 102 chores, and a pin on any other would push out the last of those.
    visit = timed("next_visit/show", home_id=home_id)
    assert len(visit["planned"]) == 102
    assert [item["pushes_out"] for item in visit["left_out"]] == [[f"{101:060}"]] * 18
    return home_id, visit


def work_largest_visit(home_id, booked):
    ids = {"home_id": home_id, "visit_id": booked["id"]}
    chore_ids = [item["chore"]["id"] for item in booked["planned"]]
    timed("visits/start", **ids)
    timed("visits/tick", chore_id=chore_ids[0], is_done=True, **ids)
    visit = timed("next_visit/show", home_id=home_id)
    assert [item["chore"]["id"] for item in visit["planned"]] == chore_ids
    timed("visits/finish", seen=chore_ids[:1], note="", **ids)
    report = call("history/list", home_id=home_id)["reports"][0]
    assert [line["chore_id"] for line in report["skipped"]] == chore_ids[1:]


def carry_most_pins():
    home_id = call("homes/add", details={"name": "Grange"})
    for number in range(120):
        details = {"name": f"{number:060}", "minutes": 7, "every_days": 7}
        call("chores/add", home_id=home_id, details=details)
    booking = {"day": "9999-01-01", "time": "08:00", "minutes": 720}
    call("visits/book", home_id=home_id, booking=booking)
    for _ in range(3):
        visit = call("next_visit/show", home_id=home_id)
        ids = {"home_id": home_id, "visit_id": visit["id"]}
        last = visit["left_out"][-1]
        timed("pins/pin", chore_id=last["chore"]["id"], seen=last["pushes_out"], **ids)

    timed("visits/start", **ids)
    foretold = timed("next_visit/show", home_id=home_id)["ids_to_carry"]
    timed("visits/finish", seen=[], note="", **ids)
    report = timed("history/list", home_id=home_id)["reports"][0]
    assert report["carried_ids"] == foretold
    visit = timed("next_visit/show", home_id=home_id)
    carried = [item for item in visit["planned"] if item.get("skipped_on") == report["day"]]
    assert [item["chore"]["details"]["name"] for item in carried] == [f"{n:060}" for n in (117, 118, 119)]
    assert report["carried_ids"] == [item["chore"]["id"] for item in reversed(carried)]
    timed("pins/unpin", home_id=home_id, visit_id=visit["id"], chore_id=report["carried_ids"][0])


def set_aside_most_basics():
    home_id = call("homes/add", details={"name": "Lodge"})
    for number in range(120):
        details = {"name": f"{number:060}", "minutes": 6, "every_days": 7, "is_basic": True}
        call("chores/add", home_id=home_id, details=details)
    booking = {"day": "9999-12-31", "time": "08:00", "minutes": 720}
    call("visits/book", home_id=home_id, booking=booking)
    visit = timed("next_visit/show", home_id=home_id)
    ids = {"home_id": home_id, "visit_id": visit["id"]}
    chore_ids = [item["chore"]["id"] for item in visit["planned"]]
    assert len(chore_ids) == 120

    for chore_id in chore_ids[:-1]:
        call("basics/set_aside", chore_id=chore_id, **ids)
    timed("basics/set_aside", chore_id=chore_ids[-1], **ids)
    timed("basics/put_back", chore_id=chore_ids[0], **ids)
    assert len(timed("next_visit/show", home_id=home_id)["planned"]) == 1
    timed("visits/start", **ids)
    timed("visits/finish", seen=[], note="", **ids)
    report = call("history/list", home_id=home_id)["reports"][0]
    assert [line["chore_id"] for line in report["set_aside"]] == chore_ids[1:]


def refuse_among_most_basics():
    home_id = call("homes/add", details={"name": "Villa"})
    for number in range(119):
        details = {"name": f"{number:060}", "minutes": 6, "every_days": 7, "is_basic": True}
        call("chores/add", home_id=home_id, details=details)
    call("chores/add", home_id=home_id, details={"name": "Windows", "minutes": 12, "every_days": 7})
    call("visits/book", home_id=home_id, booking={"day": "9999-12-31", "time": "08:00", "minutes": 720})
    visit = call("next_visit/show", home_id=home_id)
    ids = {"home_id": home_id, "visit_id": visit["id"]}
    basic_id, windows_id = visit["planned"][0]["chore"]["id"], visit["left_out"][0]["chore"]["id"]
    call("basics/set_aside", chore_id=basic_id, **ids)
    call("pins/pin", chore_id=windows_id, seen=[], **ids)
    refusal = timed("basics/put_back", 400, chore_id=basic_id, **ids)
    assert refusal["message"].endswith("726 minutes, in a visit of 720. Unpin a chore or set a basic aside first.")


def list_most_homes():
    for _ in range(96):
        call("sample/add", zone="Europe/London")
    assert len(timed("overview/list")) == 100


with open("server.log", "w") as log:
    settings = {**os.environ, "SMTP": "log"}
    server = subprocess.Popen([os.environ["PROGRAM"]], env=settings, stdout=log, stderr=log)
    try:
        join()
        work_largest_visit(*plan_largest_visit())
        carry_most_pins()
        set_aside_most_basics()
        refuse_among_most_basics()
        list_most_homes()
    finally:
        server.terminate()
        server.wait()
