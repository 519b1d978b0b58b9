#!/usr/bin/env python3
"""Takes back a fault that covered a busy year, which changes every charge in it. Takes minutes.

    stet build
    PROGRAM=tmp/main PORT=8080 DATA=$(mktemp -d) kit/bin/with-database slow/busy_year.py
"""
import pathlib
import sys

sys.path.insert(0, str(pathlib.Path(__file__).parent.parent / "test"))
from harness import (
    DAY, PARTNERS, PROGRAMS, call, largest_almanac, log, set_up_2020, supply, timed, two_servers,
)


def log_a_year():
    """As many charges as if every night were full, with one program for each entry."""
    for day in range(0, 366 * DAY, DAY):
        for n in range(10):
            log("calibration", day + n, day + n + 1, PROGRAMS)


def charged():
    return {program["charged"] for program in call("GET", "/programs")["items"]}


with two_servers():
    set_up_2020(PARTNERS, weight=2)
    supply("2020", largest_almanac())
    fault = log("fault", 0, 366 * DAY)["id"]
    timed("logging the year", log_a_year)
    assert charged() == {0}
    timed("deleting the fault", lambda: call("DELETE", f"/log/{fault}", expect=204, timeout=360))

    # Each night's ten moonlit minutes are shared by a hundred programs.
    assert {amount * 10 for amount in charged()} == {366}
