#!/usr/bin/env python3
"""Pays the largest value to 500 heirs on the built server, in as many entries as one day allows, and
restarts it. The statement and some searches are then compared with Python's own sums."""
from support.built_server import User, with_server

HEIRS, CENTS, ROUNDS, REPAYMENTS = 500, 99_999_999_999_999, range(12, 100, 12), 495
DUE = CENTS // HEIRS
PAID = DUE * ROUNDS[-1] // 100
LONGEST = {"date": "2026-12-01", "reference": "😀" * 100}


def cents(amount):
    return amount * 100


def name(person):
    return str(person).ljust(100, "😀")


def build():
    ann = User("ann")
    estate = ann.call("estates/open", details={"name": "Edith", "value": "999999999999.99"})
    for person in range(1, HEIRS + 1):
        ann.call("interview/add_child", id=estate, parent_id=0, name=name(person), status="living")
    ann.decide("interview/set_children_confirmed", estate, parent_id=0, are_confirmed=True)
    for percent in ROUNDS:
        assert len(ann.call("payments/preview_round", id=estate, percent=percent)["payouts"]) == HEIRS
        ann.decide("payments/pay_round", estate, percent=percent, **LONGEST)
    for person in range(1, REPAYMENTS + 1):
        ann.decide("payments/repay", estate, person_id=person, amount="0.07", **LONGEST)
    ann.decide("payments/pay", estate, person_id=1, amount="5.00", **LONGEST)
    ann.decide("payments/void", estate, position=HEIRS * len(ROUNDS) + REPAYMENTS)
    return ann, estate


def check():
    paid = [PAID - 7] * REPAYMENTS + [PAID] * (HEIRS - REPAYMENTS)
    statement = ann.call("books/account", id=estate)
    assert [cents(row["figures"]["owed"]) for row in statement["rows"]] == [DUE - it for it in paid]
    assert cents(statement["in_hand"]) == CENTS - sum(paid)

    # This reopens the list, so nobody is due anything.
    ann.decide("interview/remove_person", estate, person_id=1)
    assert cents(ann.call("books/account", id=estate)["totals"]["overpaid"]) == sum(paid)
    entries = ann.call("books/entries", id=estate, wants_all=True)["newest"]
    assert len(entries) == HEIRS * len(ROUNDS) + REPAYMENTS + 1
    assert (entries[0]["name"], entries[0]["reference"]) == (name(1), LONGEST["reference"])

    for search, people in (name(1), [1]), ("49", [it for it in range(1, HEIRS + 1) if "49" in str(it)]), \
            (LONGEST["reference"], range(1, HEIRS + 1)), ("😀" * 99 + "x", []):
        matches = [it for it in entries if it["entry"]["person_id"] in people]
        for wants_all, listed in (False, matches[:100]), (True, matches):
            found = ann.call("books/entries", id=estate, wants_all=wants_all, search=search)
            assert (found["newest"], found["more_count"]) == (listed, len(matches) - len(listed))
            assert cents(found["total"]) == sum(paid[person - 1] for person in people)


ann, estate = with_server(build, STET_MEMORY="128M")
with_server(check, STET_MEMORY="128M")
