#!/usr/bin/env python3
"""Runs the built server with far more sets than a brigade has, and kills it to see what lasts."""
import contextlib
import datetime
import json
import os
import pathlib
import re
import subprocess
import time
import urllib.request

URL = os.environ["URL"]
CHIEF = {"email": "chief@example.com", "password": "a-password"}
LOG = pathlib.Path("server.log")
browser = urllib.request.build_opener(
    urllib.request.ProxyHandler({}), urllib.request.HTTPCookieProcessor()
)


@contextlib.contextmanager
def server(**settings):
    process = subprocess.Popen(
        [os.environ["PROGRAM"]], env={**os.environ, **settings}, stderr=LOG.open("w")
    )
    try:
        wait_until_up()
        yield
    finally:
        process.kill()
        process.wait()


def wait_until_up():
    for _ in range(300):
        with contextlib.suppress(OSError):
            return browser.open(f"{URL}/healthz")
        time.sleep(0.1)
    raise SystemExit("The server didn't start.")


def call(export, **arguments):
    headers = {"content-type": "application/json", "origin": URL}
    request = urllib.request.Request(
        f"{URL}/_calls/{export}", json.dumps(arguments).encode(), headers
    )
    return json.load(browser.open(request, timeout=30))


def seen(set_id):
    return call("cards/one", id=set_id)["sight"]


def become_mechanic():
    call("people/invite", name="Marek", email="marek@example.com", role="mechanic")
    for _ in range(300):
        if link := re.search(r"/reset#([\w.-]+)", LOG.read_text()):
            call("reset/set_password", code=link[1], password="a-password")
            return call("account/sign_in", email="marek@example.com", password="a-password")
        time.sleep(0.1)
    raise SystemExit("No invitation was printed.")


with server():
    assert b"Enough Sets for a Team" in browser.open(URL).read(), "it starts with no settings"

with server(ADMIN_EMAIL=CHIEF["email"], ADMIN_PASSWORD=CHIEF["password"]):
    call("account/sign_in", **CHIEF)
    for prefix in "ABC":
        model_id = call("models/add", name=f"Model {prefix}")
        batch = {"model_id": model_id, "numbers": f"{prefix}-1..{prefix}-200"}
        assert call("register/preview", **batch)["numbers"][199] == f"{prefix}-200"
        ids = call("register/add", **batch)
        for i, set_id in enumerate(ids[:102]):
            severity = "unusable" if i < 51 else "minor"
            call("reports/add", set_id=set_id, severity=severity, description="ż" * 500)

with server():
    started = time.monotonic()
    desk = call("desk/today")
    print(f"The desk for 600 sets took {time.monotonic() - started:.3f} s.")
    assert desk["teams"] == 87, "149 sets of each model make 29 teams"
    assert len(desk["repairs"]) == len(desk["minor_jobs"]) == 153

    # Every set gets a date in one call, and then a model's 200 become overdue in another.
    started = time.monotonic()
    sets = [{"id": it["id"], "last_service": None, "times_dated": 0} for it in call("cards/list")]
    today = datetime.date.fromisoformat(call("outlook/ahead")["days"][0]["day"])
    dates = {"sets": sets, "day": str(today - datetime.timedelta(days=20))}
    assert call("schedule/preview_last_service", **dates) is None
    call("schedule/set_last_service", **dates, shown=None)
    told = call("schedule/redated", sets=sets)["message"]
    assert len(re.findall(r"[ABC]-\d+", told)) == 600, "a second chief would be told of each"
    for model, interval in zip(call("models/list"), [14, 25, 730]):
        shown = call("schedule/preview_interval", model_id=model["id"], interval=interval)
        assert len(shown["numbers"]) == 200 if interval == 14 else shown is None
        change = {"was": None, "now": interval}
        call("schedule/set_interval", model_id=model["id"], shown=shown, change=change)
    print(f"Dating them and setting the intervals took {time.monotonic() - started:.3f} s.")

with server(TZ="Pacific/Kiritimati"):
    desk = call("desk/today")
    assert desk["teams"] == 58 and len(desk["repairs"]) == 302
    last_day = today + datetime.timedelta(days=5)
    for ahead in call("outlook/ahead")["days"]:
        assert ahead["teams"] == (58 if ahead["day"] <= str(last_day) else 29)

# All of A's sets are overdue, and all of B's are due soon. The minimum lets just 99 of B's 149
# counting sets go, with its 51 unusable ones.
with server(SMTP="log"):
    policy = call("policy/current")
    call("policy/update", change={"was": policy, "now": {**policy, "minimum": 39}})
    become_mechanic()
    started = time.monotonic()
    racks = [rack for rack in call("desk/today")["racks"] if rack["offers_due_sets"]]
    for rack, effect in zip(racks, [(58, 58), (58, 39)], strict=True):
        shown = call("trolley/preview", model_id=rack["model_id"])
        assert len(shown["sets"]) == 200
        assert tuple(call("trolley/start", shown=shown).values()) == effect
    print(f"Taking two models' due sets took {time.monotonic() - started:.3f} s.")

with server():
    desk = call("desk/today")
    assert desk["teams"] == 39 and len(desk["on_bench"]) == 200 + 99 + 51

    # A service is recorded and reopened many times, and the chart has every change of the day.
    started = time.monotonic()
    set_id = desk["on_bench"][0]["id"]
    for _ in range(100):
        call("bench/record", seen=seen(set_id), fixed_ids=[], work="Serviced", is_service=True)
        call("bench/send_back", seen=seen(set_id), reason="A strap is loose")
    assert call("cards/one", id=set_id)["job"]["first_serviced_on"] >= str(today)
    assert call("trend/recent")[-1]["teams"] == call("desk/today")["teams"] == 39
    print(f"Recording a service 100 times, and the chart, took {time.monotonic() - started:.3f} s.")
