#!/usr/bin/env python3
"""Accepts a job of 8,000 steps on the largest fleet, and then two at once, up to the quota of jobs."""
from helpers.fleets import DEEP, add_done_jobs, add_largest_fleet, book_tests, cancel, change_date, day, job, plan, race_for_jobs
from helpers.service import call, two_copies


def the_largest_job():
    """It has to wait for its donors' tests, and is cancelled without moving anything."""
    largest = job(DEEP[:40])
    assert len(largest["steps"]) == 8_000 and call(200, "GET", f"/jobs/{largest['id']}") == largest
    assert call(409, "POST", f"/jobs/{largest['id']}/steps/1")["code"] == "too_early"
    assert sum(len(unit["held_by"]) for unit in call(200, "GET", "/units")["items"]) == 80
    assert all(part["held_by"] for part in call(200, "GET", "/parts?unit=U40")["items"])
    assert len(plan(DEEP)["obstacles"]) == 80
    assert change_date(largest, 401) == {**largest, "by": day(401)}
    assert change_date(largest, 1, 409)["code"] == "too_early"
    cancel([largest])


def cancel_the_tests_but_u40s():
    for reservation in call(200, "GET", "/reservations")["items"]:
        if reservation["unit"] != "U40":
            call(204, "DELETE", f"/reservations/{reservation['id']}")


def two_jobs_at_once():
    """No donor that they need may be reserved, so that they can begin today."""
    jobs = race_for_jobs([DEEP[:20], DEEP[20:40]])
    for each in jobs:
        assert call(201, "POST", f"/jobs/{each['id']}/steps/1")["warnings"] == []
        assert call(201, "POST", "/moves", each["steps"][1]["move"], copy=1)["warnings"] == []

    add_done_jobs(197)
    job(["P3"])
    assert job(["P3"], 409)["code"] == "over_quota"
    for n, each in enumerate(jobs):
        assert change_date(each, 401 + n)["state"] == "open"
    assert [each["state"] for each in call(200, "GET", "/jobs")["items"]].count("open") == 2
    cancel(jobs)


with two_copies():
    add_largest_fleet()
    book_tests()
    the_largest_job()
    cancel_the_tests_but_u40s()
    two_jobs_at_once()
