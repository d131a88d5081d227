#!/usr/bin/env python3
"""Tries to pass the quotas of units, reservations and parts, on a fleet that's at them all."""
import itertools

from helpers.fleets import add_largest_fleet, book_tests, reserve
from helpers.service import BENCH, SCRAP, call, slot, two_copies


def one_too_many():
    call(409, "POST", "/units", {"name": "extra", "design": "deep"})
    call(409, "POST", "/parts", {"serial": "extra", "kind": "cell", "revision": "r0", "place": BENCH})
    reserve("U0", 300, 301, status=409)


def the_last_part():
    """Scraps a part, to make room for one. Only what would put one too many in use is refused."""
    move = {"part": "U40-0", "from": slot("U40", "s0"), "to": SCRAP}
    assert call(201, "POST", "/moves", move)["warnings"] == ["reserved_unit"]

    free_slot = slot("U0", "s0")
    serials = (f"last{n}" for n in itertools.count())

    def add(place, status):
        serial = next(serials)
        call(status, "POST", "/parts", {"serial": serial, "kind": "cell", "revision": "r0", "place": place})
        return serial

    for here, there in [(BENCH, free_slot), (free_slot, BENCH)]:
        add(SCRAP, 201)
        last = add(here, 201)
        add(there, 409)
        add(SCRAP, 201)
        call(204, "PATCH", f"/parts/{last}", {"is_faulty": True})
        call(201, "POST", "/moves", {"part": last, "from": here, "to": there})
        call(201, "POST", "/moves", {"part": last, "from": there, "to": SCRAP})


with two_copies():
    add_largest_fleet()
    book_tests()
    one_too_many()
    the_last_part()
