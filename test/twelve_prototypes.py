#!/usr/bin/env python3
"""Builds three of twelve prototypes from the other nine, while leads and engineers race."""
import concurrent.futures

from helpers.fleets import PROTOTYPES, add_prototypes, cancel, change_date, day, job, plan, race_for_jobs
from helpers.service import BENCH, SCRAP, call, send, two_copies

EMPTY, WORKING = PROTOTYPES[:3], PROTOTYPES[3:]


def race_for_donors(unit, donors):
    """One copy puts off the donors' demonstration, as the other accepts a job that waits for it."""
    shown = change_date(job(donors), 1)
    with concurrent.futures.ThreadPoolExecutor(2) as pool:
        put_off = pool.submit(send, "PATCH", f"/jobs/{shown['id']}", {"by": day(400)})
        status, waiting = pool.submit(send, "POST", "/jobs", {"units": [unit], "by": day(400), "bin": "bench"}, copy=1).result()

    assert (put_off.result()[0], status) in [(200, 409), (409, 201)]
    cancel([shown, waiting] if status == 201 else [shown])


def leads_race():
    for _ in range(5):
        cancel(race_for_jobs([[unit] for unit in EMPTY]))
        race_for_donors(EMPTY[0], WORKING)


def follow_a_plan():
    answer = plan(EMPTY)
    assert len({hole["unit"] for hole in answer["holes"]}) == 3 and len(answer["steps"]) == 240
    for step in answer["steps"]:
        assert call(201, "POST", "/moves", step["move"])["warnings"] == []
    assert all(call(200, "GET", f"/units/{unit}")["is_working"] for unit in EMPTY)


def a_busy_day():
    """Eight engineers take stock of parts and scrap them, all at once."""
    def work(n):
        call(201, "POST", "/parts", {"serial": f"busy{n}", "kind": "k0", "revision": "A", "place": BENCH})
        call(201, "POST", "/moves", {"part": f"busy{n}", "from": BENCH, "to": SCRAP})

    with concurrent.futures.ThreadPoolExecutor(8) as pool:
        list(pool.map(work, range(80)))
    assert len(call(200, "GET", "/parts?is_scrapped=true")["items"]) == 80


with two_copies():
    add_prototypes()
    leads_race()
    follow_a_plan()
    a_busy_day()
