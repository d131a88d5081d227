#!/usr/bin/env python3
"""A done job holds every working deep unit, and a second job is cancelled with 99 covers off one of them."""
from helpers.fleets import DEEP, add_done_jobs, add_largest_fleet, cancel, job, plan
from helpers.service import call, two_copies

with two_copies():
    add_largest_fleet()

    # With the two below, as many jobs hold units as may, and the list has a second page.
    add_done_jobs(35, is_cancelled=True)
    add_done_jobs(198)

    shown, opened = job(DEEP[40:]), DEEP[-1]
    assert shown["state"] == "done" and "problem" not in shown

    call(204, "PATCH", f"/parts/{opened}-99", {"is_faulty": True})
    call(204, "PATCH", "/parts/x0", {"revision": "r148"})
    mending = job([opened])
    for number in range(1, 100):
        call(201, "POST", f"/jobs/{mending['id']}/steps/{number}")
    cancel([mending])

    covers = {move["part"] for move in call(200, "GET", f"/jobs/{mending['id']}")["loose_ends"]}
    assert len(covers) == 99
    assert covers.isdisjoint(step["move"]["part"] for step in plan(DEEP[:1], days=401)["steps"])
    closing = plan([opened])
    assert closing["holes"] == [] and len(closing["steps"]) == 101

    problem = call(200, "GET", f"/jobs/{shown['id']}")["problem"]
    listed = call(200, "GET", "/jobs")
    listed = listed["items"] + call(200, "GET", f"/jobs?after={listed['next']}")["items"]
    assert problem.startswith(opened) and [each["problem"] for each in listed if "problem" in each] == [problem]
    cancel([shown])
