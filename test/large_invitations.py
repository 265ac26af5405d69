#!/usr/bin/env python3
"""Bo is invited to 24 of the largest trees, and Cy to as many empty ones.
Bo's home screen must be about as quick as Cy's."""
import time
from concurrent.futures import ThreadPoolExecutor
from support.built_server import User, with_server


def invite(executor, name, children):
    estate = executor.call("estates/open", details={"name": "Edith"})
    for number in range(children):
        child = str(number).ljust(100, "é")
        executor.call("interview/add_child", id=estate, parent_id=number // 25 * 25, name=child, status="dead")
    executor.call("relatives/admit", id=estate, name=name, address=f"{name}@example.com")


def seconds_for_home(user):
    start = time.perf_counter()
    inbox = user.call("invitations/list")
    assert (user.call("estates/list"), len(inbox["newest"]), inbox["more_count"]) == ([], 20, 4)
    return time.perf_counter() - start


def play():
    bo, cy = User("bo"), User("cy")
    executors = [User(f"mal{number}") for number in range(3)] * 8  # Each has 5,000 changes a day.
    with ThreadPoolExecutor(12) as devices:
        for name, children in ("bo", 500), ("cy", 0):
            list(devices.map(lambda executor: invite(executor, name, children), executors))

    # The best of many tries leaves out whatever else the machine is doing.
    large, empty = map(min, zip(*[(seconds_for_home(bo), seconds_for_home(cy)) for _ in range(200)]))
    assert large < 2 * empty, (large, empty)


with_server(play)
