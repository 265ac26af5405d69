#!/usr/bin/env python3
"""One account saves all that it can on a small server, from several devices at once.
Someone else must then still be able to join and work."""
import time, urllib.error
from concurrent.futures import ThreadPoolExecutor
from support.built_server import User, with_server

DEVICES = 16


def renamed(was):
    letter = "😁" if "😀" in was["name"] else "😀"  # These take four bytes each.
    return {"name": letter * 100, "status": "living", "note": letter * 500}


def new_person(user):
    estate = user.call("estates/open", details={"name": "Edith"})
    was = {"name": "Tom", "status": "living"}
    person = {"id": estate, "person_id": user.call("interview/add_child", id=estate, parent_id=0, **was)}
    user.call("interview/update_person", **person, change={"was": was, "now": renamed(was)})
    return person


def edit_until_refused(user, person, edit, has_key):
    was = user.call("estates/show", id=person["id"])["report"]["people"][1]["details"]
    try:
        while True:
            change = {"was": was, "now": edit(was)}
            was = user.call("interview/update_person", has_key, **person, change=change)
    except urllib.error.HTTPError as refusal:
        return refusal.code


def play():
    mal = User("mal")
    people = [new_person(mal) for _ in range(DEVICES)]
    shared = people[0]["id"]
    mal.call("relatives/admit", id=shared, name="Ann", address="ann@example.com")
    with ThreadPoolExecutor(DEVICES) as devices:
        # Each of these adds to a history.
        renaming = set(devices.map(lambda it: edit_until_refused(mal, it, renamed, has_key=False), people))
        mal.call("relatives/remove", id=shared, seen=mal.call("relatives/list", id=shared)[0])

        # These change nothing, but each reply is kept for a day in case its call is repeated.
        resaving = set(devices.map(lambda it: edit_until_refused(mal, it, dict.copy, has_key=True), people))

    ann = User("ann")
    for _ in range(100):
        ann.call("estates/open_sample")
    assert (renaming, resaving) == ({400}, {429}), (renaming, resaving)

    # The admission was the only other change that counts.
    assert sum(mal.call("estates/show", id=it["id"])["revision"] for it in people) == 4_999


# The count starts again at midnight, so don't play across it.
if (until_midnight := -time.time() % 86_400) < 60:
    time.sleep(until_midnight)

with_server(play, STET_MEMORY="128M")
