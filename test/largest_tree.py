#!/usr/bin/env python3
"""Builds the largest tree on the built server, which starts with no data, and restarts it.
The shares are then compared with Python's own fractions."""
import json, os, re, subprocess, time, urllib.request, uuid
from fractions import Fraction

GENERATIONS, CHILDREN = 20, 25
cookie = ""


def call(export, **arguments):
    global cookie
    url, key = f"{os.environ['URL']}/_calls/{export}", str(uuid.uuid4())
    headers = {"content-type": "application/json", "cookie": cookie, "idempotency-key": key}
    request = urllib.request.Request(url, json.dumps(arguments).encode(), headers)
    with urllib.request.urlopen(request, timeout=60) as reply:
        cookie = reply.headers.get("set-cookie", cookie).split(";")[0]
        return json.load(reply)


def wait_for(attempt):
    for _ in range(600):
        try:
            if result := attempt():
                return result
        except OSError:
            pass
        time.sleep(0.1)
    raise TimeoutError(open("log").read())


def with_server(work):
    settings, log = {**os.environ, "SMTP": "log"}, open("log", "a")
    server = subprocess.Popen([os.environ["PROGRAM"]], env=settings, stdout=log, stderr=log)
    try:
        wait_for(lambda: urllib.request.urlopen(f"{os.environ['URL']}/healthz"))
        return work()
    finally:
        server.kill()
        server.wait()


def build():
    account = {"name": "Ann", "email": "ann@example.com", "password": "a-password"}
    call("account/join", **account)
    code = wait_for(lambda: re.search(r"\b\w{4}-\w{4}-\w{4}\b", open("log").read()))
    call("account/join", **account, code=code.group())

    estate, parent = call("estates/open", details={"name": "Edith"}), 0
    for _ in range(GENERATIONS):
        for number, status in enumerate(["living"] * (CHILDREN - 2) + ["unknown", "dead"]):
            name = str(number).ljust(100, "é")
            child = call("interview/add_child", id=estate, parent_id=parent, name=name, status=status)
        seen = call("estates/show", id=estate)["revision"]
        call("interview/set_children_confirmed", id=estate, seen=seen, parent_id=parent, are_confirmed=True)
        parent = child
    return estate


estate = with_server(build)
report = with_server(lambda: call("estates/show", id=estate)["report"])

assert len(report["people"]) == 1 + GENERATIONS * CHILDREN
for person in report["people"]:
    assert person["portion"]["fraction"] == str(Fraction(1, CHILDREN ** person["generation"])), person

# Each generation has one unknown child, and the last dead one hasn't been asked about.
held = sum(Fraction(1, CHILDREN**depth) for depth in [*range(1, GENERATIONS + 1), GENERATIONS])
assert report["held"]["fraction"] == str(held), report["held"]
assert report["inherited"]["fraction"] == str(1 - held), report["inherited"]
