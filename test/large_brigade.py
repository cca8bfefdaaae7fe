#!/usr/bin/env python3
"""Runs the built server with far more sets than a brigade has, and kills it to see what lasts."""
import contextlib
import datetime
import json
import os
import subprocess
import time
import urllib.request

URL = os.environ["URL"]
CHIEF = {"email": "chief@example.com", "password": "a-password"}
browser = urllib.request.build_opener(
    urllib.request.ProxyHandler({}), urllib.request.HTTPCookieProcessor()
)


@contextlib.contextmanager
def server(**settings):
    process = subprocess.Popen(
        [os.environ["PROGRAM"]], env={**os.environ, **settings}, stderr=subprocess.DEVNULL
    )
    try:
        wait_until_up()
        yield
    finally:
        process.kill()
        process.wait()


def wait_until_up():
    for _ in range(300):
        with contextlib.suppress(OSError):
            return browser.open(f"{URL}/healthz")
        time.sleep(0.1)
    raise SystemExit("The server didn't start.")


def call(export, **arguments):
    headers = {"content-type": "application/json", "origin": URL}
    request = urllib.request.Request(
        f"{URL}/_calls/{export}", json.dumps(arguments).encode(), headers
    )
    return json.load(browser.open(request, timeout=30))


with server():
    assert b"Enough Sets for a Team" in browser.open(URL).read(), "it starts with no settings"

with server(ADMIN_EMAIL=CHIEF["email"], ADMIN_PASSWORD=CHIEF["password"]):
    call("account/sign_in", **CHIEF)
    for prefix in "ABC":
        model_id = call("models/add", name=f"Model {prefix}")
        batch = {"model_id": model_id, "numbers": f"{prefix}-1..{prefix}-200"}
        assert call("register/preview", **batch)["numbers"][199] == f"{prefix}-200"
        ids = call("register/add", **batch)
        for i, set_id in enumerate(ids[:102]):
            severity = "unusable" if i < 51 else "minor"
            call("reports/add", set_id=set_id, severity=severity, description="ż" * 500)

with server():
    started = time.monotonic()
    desk = call("desk/today")
    print(f"The desk for 600 sets took {time.monotonic() - started:.3f} s.")
    assert desk["teams"] == 87, "149 sets of each model make 29 teams"
    assert len(desk["repairs"]) == len(desk["minor_jobs"]) == 153

    # Every set gets a date in one call, and then a model's 200 become overdue in another.
    started = time.monotonic()
    sets = [{"id": card["id"], "last_service": None} for card in call("cards/list")]
    today = datetime.date.fromisoformat(call("outlook/ahead")["days"][0]["day"])
    dates = {"sets": sets, "day": str(today - datetime.timedelta(days=20))}
    assert call("schedule/preview_last_service", **dates) is None
    call("schedule/set_last_service", **dates, shown=None)
    for model, interval in zip(call("models/list"), [14, 25, 730]):
        shown = call("schedule/preview_interval", model_id=model["id"], interval=interval)
        assert len(shown["numbers"]) == 200 if interval == 14 else shown is None
        change = {"was": None, "now": interval}
        call("schedule/set_interval", model_id=model["id"], shown=shown, change=change)
    print(f"Dating them and setting the intervals took {time.monotonic() - started:.3f} s.")

with server(TZ="Pacific/Kiritimati"):
    desk = call("desk/today")
    assert desk["teams"] == 58 and len(desk["repairs"]) == 302
    last_day = today + datetime.timedelta(days=5)
    for ahead in call("outlook/ahead")["days"]:
        assert ahead["teams"] == (58 if ahead["day"] <= str(last_day) else 29)
