#!/usr/bin/env python3
"""Reads the largest fleet, and asks for its largest plans."""
from helpers.fleets import DEEP, add_largest_fleet, book_tests, plan
from helpers.service import call, two_copies

with two_copies():
    add_largest_fleet()
    book_tests()

    assert len(call(200, "GET", "/units")["items"]) == 100
    assert len(call(200, "GET", "/designs/deep")["slots"][99]["behind"]) == 99
    assert len(call(200, "GET", "/parts?bin=bench")["items"]) == 200
    assert len(plan(DEEP[:1])["holes"]) == 100
    assert len(plan(DEEP[:40])["holes"]) == 4_000
    assert len(plan(DEEP[:20] + DEEP[60:])["holes"]) == 2_000
    assert len(plan(DEEP)["obstacles"]) == 4_000
