#!/usr/bin/env python3
"""Fills the built server with years of orders, kills it, and checks what it serves afterward."""
import datetime
import http.client
import json
import os
import subprocess
import time
import uuid

SETTINGS, ORDERS, PLANNED = 50, 3000, 600
PORT = int(os.environ["PORT"])
LOGIN = {"email": "boss@example.com", "password": "a-long-enough-password"}
cookies = {}


def call(export, **arguments):
    connection = http.client.HTTPConnection("127.0.0.1", PORT, timeout=30)
    connection.request("POST", f"/_calls/{export}", json.dumps(arguments), {
        "Content-Type": "application/json",
        "Origin": f"http://127.0.0.1:{PORT}",
        "Idempotency-Key": str(uuid.uuid4()),
        "Cookie": "; ".join(f"{name}={value}" for name, value in cookies.items() if value),
    })
    reply = connection.getresponse()
    body = reply.read()
    connection.close()
    assert reply.status < 300, (export, reply.status, body)
    for header in reply.headers.get_all("Set-Cookie", []):
        name, value = header.split(";")[0].split("=", 1)
        cookies[name] = value
    return json.loads(body or "null")


def with_server(work):
    settings = {"ADMIN_EMAIL": LOGIN["email"], "ADMIN_PASSWORD": LOGIN["password"]}
    with open("server.log", "a") as log:
        server = subprocess.Popen([os.environ["PROGRAM"]], env=os.environ | settings, stderr=log)
    try:
        sign_in_once_ready()
        return work()
    finally:
        server.kill()
        server.wait()


def sign_in_once_ready():
    for _ in range(300):
        try:
            return call("account/sign_in", **LOGIN)
        except ConnectionError:
            time.sleep(0.1)
    raise SystemExit("The server didn't start.")


def fill():
    """Each order replaces its setting's last one. Returns the briefing that's read at the end."""
    scale = {"positions": ["Open", "Shut"]}
    for i in range(SETTINGS):
        call("equipment/add", equipment=f"Valve {i}", name="Position", scale=scale)
    settings = call("equipment/list")
    ids = [setting["id"] for setting in settings]
    for last in range(ORDERS):
        cancels = [last + 1 - SETTINGS] if last >= SETTINGS else []
        proposal = {"setting_id": ids[last % SETTINGS], "value": "Open", "cancels": cancels}
        post(last, settings, proposal)

    briefing = call("briefings/file", id=call("briefings/start"))["briefing"]
    post(ORDERS, settings, {"setting_id": ids[0], "value": "Shut"})
    call("briefings/acknowledge", id=briefing["id"])
    return briefing


def post(last_order, settings, proposal):
    seen = {"last_order": last_order, "settings": settings}
    call("orders/post", seen=seen, proposal=proposal, wording="As agreed. " * 20)


def check(briefing):
    began = time.monotonic()
    present = call("book/present")
    print(f"The board took {1000 * (time.monotonic() - began):.0f} ms.")
    assert len(present["entries"]) == SETTINGS + 1 and len(present["conflicts"]) == 1
    assert len(call("orders/list")) == ORDERS + 1
    assert call("briefings/file", id=briefing["id"])["briefing"] == briefing
    assert call("briefings/backlog")["change_count"] == 1


def plan():
    """An order starts in each of the next minutes, and cancels one. Returns the shift's briefing."""
    settings = call("equipment/list")
    soon = datetime.datetime.now(datetime.timezone.utc) + datetime.timedelta(hours=1)
    for i in range(PLANNED):
        post(ORDERS + 1 + i, settings, {
            "setting_id": settings[i % SETTINGS]["id"],
            "value": "Open",
            "from": (soon + datetime.timedelta(minutes=i)).strftime("%Y-%m-%dT%H:%M:00Z"),
            "cancels": [ORDERS - i] if i < SETTINGS else [],
        })

    began = time.monotonic()
    briefing = call("briefings/file", id=call("briefings/start"))["briefing"]
    print(f"A briefing with {PLANNED} starts took {1000 * (time.monotonic() - began):.0f} ms.")
    changes = [len(milestone["changes"]) for milestone in briefing["due"]]
    assert changes == [2] * SETTINGS + [1] * (PLANNED - SETTINGS)
    call("briefings/acknowledge", id=briefing["id"])
    return briefing


def rename_all():
    began = time.monotonic()
    for setting in call("equipment/list"):
        seen = call("equipment/naming", id=setting["id"])
        label = setting["equipment"].replace("Valve", "Sluice")
        call("equipment/rename", seen=seen, equipment=label, name="Travel")
    print(f"A rename took {1000 * (time.monotonic() - began) / SETTINGS:.0f} ms.")


def check_renamed(entries):
    """The book is as it was, apart from its names."""
    for entry in entries:
        given = entry["order"]["directive"]
        given.update(equipment=given["equipment"].replace("Valve", "Sluice"), setting="Travel")
    assert call("orders/list") == entries


as_read = with_server(fill)
with_server(lambda: check(as_read))
planned = with_server(plan)
under_old_names = with_server(lambda: call("orders/list"))
with_server(rename_all)
with_server(lambda: check_renamed(under_old_names))
assert with_server(lambda: call("briefings/file", id=planned["id"]))["briefing"] == planned
