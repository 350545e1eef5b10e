#!/usr/bin/env python3
"""Fills the built server with years' worth of bad evenings, and checks its totals at that size."""
import datetime
import http.client
import json
import os
import subprocess
import time
import uuid

EVENINGS = 2_000
PARTY = 300
COST = 15_000
PORT = int(os.environ["PORT"])
OWNER = {"email": "owner@example.com", "password": "a-long-password-for-a-test"}
cookie = ""


def call(export, status=200, **arguments):
    global cookie
    connection = http.client.HTTPConnection("127.0.0.1", PORT, timeout=30)
    headers = {
        "content-type": "application/json",
        "origin": f"http://127.0.0.1:{PORT}",
        "idempotency-key": str(uuid.uuid4()),
        "cookie": cookie,
    }
    connection.request("POST", f"/_calls/{export}", json.dumps(arguments), headers)
    reply = connection.getresponse()
    body = reply.read()
    connection.close()
    assert reply.status == status, (export, reply.status, body)
    cookie = reply.getheader("set-cookie", cookie).split(";")[0]
    return json.loads(body)


def sign_in():
    for _ in range(200):
        try:
            return call("account/sign_in", **OWNER)
        except ConnectionRefusedError:
            time.sleep(0.1)
    raise SystemExit("the server didn't start")


def fill_book():
    """Every second evening gets a promise."""
    today = datetime.date.fromisoformat(call("desk/look_up", search="")["today"])
    call("budget/set", month=f"{today:%Y-%m}", change={"was": 0, "now": EVENINGS * COST})
    call("menu/add", name="Flan", cost=COST)
    menu = call("menu/list")
    last_day = call("last_days/setting")["last_day"]
    terms = {"offers": menu, "last_day": last_day, "gesture_id": menu[0]["id"], "set_apart": []}
    for n in range(EVENINGS):
        day = today - datetime.timedelta(days=n % 360)
        complaint = {"day": str(day), "problem": "slow", "story": "An hour for the asado. " * 10}
        id = call("evenings/record", name=f"Guest {n}", phone=f"4000-{n:04}", complaint=complaint)
        if n % 2 == 0:
            call("calling/take_call", seen=call("evenings/one", id=id)["summary"])
            call("promises/make", id=id, **terms)


def timed(export, **arguments):
    start = time.monotonic()
    result = call(export, **arguments)
    print(f"{export}: {(time.monotonic() - start) * 1000:.0f} ms")
    return result


def check_totals():
    assert timed("desk/look_up", search="")["promised"]["total"] == EVENINGS // 2
    assert timed("desk/look_up", search="4000-1234")["promised"]["total"] == 1
    assert len(timed("calling/queue")) == EVENINGS // 2
    assert timed("calling/held") == []
    assert timed("reminders/list") == []
    assert timed("calling/waiting_count") == EVENINGS // 2
    assert timed("budget/owed") == {"count": EVENINGS // 2, "cost": EVENINGS // 2 * COST}
    assert timed("book/page", query={"sort": "guest"})["total"] == EVENINGS
    total = timed("results/report", period="ever")["total"]
    assert (total["evenings"], total["promised"]) == (EVENINGS, EVENINGS // 2)


def check_many_dates():
    """An entry that has had every date of the year is compared with the whole book."""
    first, last = (
        call("desk/look_up", search=f"4000-{n:04}")["promised"]["newest"][0]
        for n in (0, EVENINGS - 2)
    )
    was = first["complaint"]
    today = datetime.date.fromisoformat(was["day"])
    id = call("evenings/record", name=last["guest"]["name"], phone="5000-0000", complaint=was)
    for days_ago in reversed(range(360)):
        now = was | {"day": str(today - datetime.timedelta(days=days_ago))}
        was = call("evenings/correct", id=id, change={"was": was, "now": now})

    # It has had the last guest's name and date, so this ties their gesture to the first one's.
    call("calling/take_call", seen=timed("evenings/one", id=id)["summary"])
    assert first in timed("calling/possible_parties", id=id)
    timed("calling/close", id=id, closing="duplicate", same_party_as=first["id"])
    assert timed("calling/held") == [last]
    assert timed("calling/waiting_count") == EVENINGS // 2 + 1
    timed("promises/honor", status=400, seen=last, day=last["gesture"]["promised_on"])
    timed("promises/free", id=last["id"], set_apart=[first["id"]])
    for summary in (first, last):
        timed("promises/honor", seen=summary, day=summary["gesture"]["promised_on"])


def check_long_history():
    """Correcting a day reads the evening's history. On a real clock, only today's can be saved."""
    id = call("desk/look_up", search="4000-0000")["honored"]["newest"][0]["id"]
    for n in range(EVENINGS):
        call("evenings/add_note", id=id, note=f"Note {n}")
    seen = timed("evenings/one", id=id)["day_to_correct"]
    timed("honored_days/correct", seen=seen, day=seen["day"])
    timed("honored_days/correct", status=400, seen=seen, day="9999-12-31")
    assert call("evenings/one", id=id)["day_to_correct"] == seen


def check_big_party():
    """A whole banquet is closed as one guest's party, and then reopened."""
    head = call("desk/look_up", search="4000-0200")["promised"]["newest"][0]
    ids = []
    for n in range(PARTY):
        guest = {"name": f"«Primo» {n}", "phone": f"+52 (0)55 1000 {n:04}"}
        ids.append(call("evenings/record", complaint=head["complaint"], **guest))
        call("calling/take_call", seen=call("evenings/one", id=ids[-1])["summary"])
        call("calling/close", id=ids[-1], closing="duplicate", same_party_as=head["id"])
    for search, found in [("primo", PARTY), ("+52 01 55 1000 0007", 1)]:
        owed = timed("desk/look_up", search=search)["promised"]
        assert owed["newest"] == [head] and len(owed["companions"]) == found
    assert timed("calling/held") == []
    for id in ids:
        call("calling/reopen", id=id)
    assert len(timed("evenings/one", id=ids[0])["lookalikes"]) == PARTY
    assert timed("desk/look_up", search="primo")["others"]["total"] == PARTY


def seconds_for(export, **arguments):
    start = time.monotonic()
    call(export, **arguments)
    return time.monotonic() - start


def check_long_requests():
    """A long request has to be read, but mustn't be gone through again for every evening."""
    reading = seconds_for("desk/look_up", search="z " * 400_000)  # This matches nobody.
    choices = ",".join(f"stage:{n}" for n in range(60_000))
    for export, arguments in [
        ("desk/look_up", {"search": "t " * 400_000}),
        ("book/page", {"query": {"search": "t " * 400_000}}),
        ("book/page", {"status": 400, "query": {"filter": choices}}),
        ("book/page", {"status": 400, "query": {"sort": choices}}),
    ]:
        seconds = seconds_for(export, **arguments)
        print(f"{export}, with a long request: {seconds * 1000:.0f} ms")
        assert seconds < 10 * reading + 1, (export, seconds, reading)


settings = {"ADMIN_EMAIL": OWNER["email"], "ADMIN_PASSWORD": OWNER["password"]}
with open("server.log", "w") as log:
    server = subprocess.Popen([os.environ["PROGRAM"]], env=os.environ | settings, stderr=log)
    try:
        sign_in()
        fill_book()
        check_totals()
        check_many_dates()
        check_long_history()
        check_big_party()
        check_long_requests()
    finally:
        server.terminate()
        server.wait()
