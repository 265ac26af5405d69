#!/usr/bin/env python3
"""Builds the largest estate in one day on the built server, which starts with no data, and restarts it.
The shares are then compared with Python's own fractions."""
from fractions import Fraction
from support.built_server import User, with_server

GENERATIONS, CHILDREN, RELATIVES = 20, 25, 500


def build():
    ann = User("ann")
    estate, parent = ann.call("estates/open", details={"name": "Edith"}), 0
    for _ in range(GENERATIONS):
        for number, status in enumerate(["living"] * (CHILDREN - 2) + ["unknown", "dead"]):
            name = str(number).ljust(100, "é")
            child = ann.call("interview/add_child", id=estate, parent_id=parent, name=name, status="unknown")
            was, now = {"name": name, "status": "unknown"}, {"name": name, "status": status, "note": "é" * 500}
            ann.call("interview/update_person", id=estate, person_id=child, change={"was": was, "now": now})
        ann.decide("interview/set_children_confirmed", estate, parent_id=parent, are_confirmed=True)
        parent = child

    for number in range(RELATIVES):
        ann.call("relatives/admit", id=estate, name="Cousin", address=f"kin{number}@example.com")
    return ann, estate


ann, estate = with_server(build)
report = with_server(lambda: ann.call("estates/show", id=estate)["report"])

assert len(report["people"]) == 1 + GENERATIONS * CHILDREN
for person in report["people"]:
    assert person["portion"]["fraction"] == str(Fraction(1, CHILDREN ** person["generation"])), person

# Each generation has one unknown child, and the last dead one hasn't been asked about.
held = sum(Fraction(1, CHILDREN**depth) for depth in [*range(1, GENERATIONS + 1), GENERATIONS])
assert report["held"]["fraction"] == str(held), report["held"]
assert report["inherited"]["fraction"] == str(1 - held), report["inherited"]
