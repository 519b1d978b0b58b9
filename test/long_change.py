#!/usr/bin/env python3
"""Rewrites 300 nights' charges three times, while an operator logs another night every second."""
import itertools
import time
from concurrent.futures import ThreadPoolExecutor

from largest import DAY, PROGRAMS, at, call, log, span, timed, two_servers

SHARES = [{"partner": "north", "percent": 100}]
DUSKS = [day * DAY + 20 * 60 for day in range(365)]


def supply(dusks, moonlit_minutes=0):
    nights = [
        {
            "date": at(dusk)[:10],
            "dusk": at(dusk),
            "dawn": at(dusk + 600),
            "moonlight": [span(dusk, dusk + moonlit_minutes)] if moonlit_minutes else [],
        }
        for dusk in dusks
    ]
    call("POST", "/semesters/2020/almanac", {"nights": nights}, 204, timeout=360)


def calibrate(dusk):
    for start in range(dusk, dusk + 40, 10):
        log("calibration", start, start + 10, PROGRAMS)


def set_up():
    call("PUT", "/partners/north", {"name": "North"}, 204)
    terms = {"first_night": "2020-01-01", "last_night": "2020-12-30", "moonless_weight": 1.5}
    call("POST", "/semesters", {"id": "2020", "shares": SHARES, **terms}, 201)
    for program in PROGRAMS:
        grant = {"title": program, "allocation": 600, "shares": SHARES, "astronomers": []}
        call("POST", "/semesters/2020/programs", {"id": program, **grant}, 201)
    supply(DUSKS)
    for dusk in DUSKS[:300]:
        calibrate(dusk)


def charged():
    return call("GET", f"/programs/{PROGRAMS[1]}")["charged"]


def main():
    set_up()
    account = call("POST", "/accounts", {"name": "Olga", "role": "operator"}, 201)["id"]
    token = call("POST", f"/accounts/{account}/token", expect=201)["token"]
    minutes = itertools.count(DUSKS[-1])

    def while_logging(what, change):
        """At least one entry has to be sent and accepted while the change is under way."""
        with ThreadPoolExecutor(1) as director:
            running = director.submit(timed, what, change)
            time.sleep(0.3)
            overtook = 0
            while not running.done():
                start = next(minutes)
                log("observation", start, start + 1, PROGRAMS[:1], copy=start % 2, token=token)
                overtook += not running.done()
                time.sleep(1)
        assert overtook, what
        return running.result()

    assert charged() == 180
    fault = while_logging("the fault", lambda: log("fault", DUSKS[0], DUSKS[299] + 600, timeout=360))
    assert charged() == 0
    while_logging("deleting it", lambda: call("DELETE", f"/log/{fault['id']}", expect=204, timeout=360))
    assert charged() == 180
    while_logging("the almanac", lambda: supply(DUSKS[:300], moonlit_minutes=180))
    assert charged() == 120


with two_servers():
    main()
