#!/usr/bin/env python3
"""Starts on data that was saved before there were invitations or payments, by the build of commit 024d71c.
In it, Ann has admitted Bo and Cy to the sample. Bo has sent a tip, and Cy hasn't joined."""
import pathlib, subprocess, urllib.error
from support.built_server import User, with_server


def check(ann, bo, cy):
    [estate] = [it["id"] for it in bo.call("estates/list")]
    for relative in bo, cy:
        assert relative.call("estates/show", id=estate)["report"] == ann.call("estates/show", id=estate)["report"]
        assert relative.call("invitations/find", id=estate) is None
    assert [tip["text"] for tip in bo.call("tips/list", id=estate)] == ["There was a fifth child."]
    return {it["name"]: it["has_accepted"] for it in ann.call("relatives/list", id=estate)}


def upgrade():
    ann, bo, cy = User("ann", has_joined=True), User("bo", has_joined=True), User("cy")
    assert check(ann, bo, cy) == {"Bo": True, "Cy": True}
    ann.call("relatives/admit", id=ann.call("estates/list")[0]["id"], name="Di", address="di@example.com")
    return ann, bo, cy


def check_payments(ann):
    estate = ann.call("estates/list")[0]["id"]
    assert [it["text"] for it in ann.call("history/list", id=estate)["events"]] == ["Opened the estate of Edith Hale."]
    totals = ann.call("books/account", id=estate)["totals"]
    assert (totals["paid"], totals["owed"]) == (0, 270_000), totals

    was = ann.call("estates/show", id=estate)["details"]
    ann.call("estates/update", id=estate, change={"was": was, "now": {**was, "value": None}})
    assert ann.call("books/account", id=estate) is None
    for export, arguments in ("pay", {"person_id": 1, "amount": "1.00"}), ("pay_round", {"percent": 50}):
        try:
            ann.call(f"payments/{export}", id=estate, seen=2, date="2026-12-01", reference="", **arguments)
            raise AssertionError(f"{export} succeeded")
        except urllib.error.HTTPError as refusal:
            assert b"needs a value" in refusal.read()


subprocess.run(["tar", "xzf", pathlib.Path(__file__).parent / "support/before_invitations.tar.gz"], check=True)
users = with_server(upgrade)

# A restart doesn't take the new invitation for an earlier admission.
assert with_server(lambda: check(*users)) == {"Bo": True, "Cy": True, "Di": False}

with_server(lambda: check_payments(users[0]))
