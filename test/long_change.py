#!/usr/bin/env python3
"""Rewrites 300 nights' charges three times, while an operator logs another night every second."""
import itertools
import time
from concurrent.futures import ThreadPoolExecutor

from harness import DAY, PROGRAMS, add_person, call, log, night, set_up_2020, supply, timed, two_servers

DUSKS = [day * DAY + 20 * 60 for day in range(365)]


def calibrate(dusk):
    for start in range(dusk, dusk + 40, 10):
        log("calibration", start, start + 10, PROGRAMS)


def set_up():
    set_up_2020(["north"], weight=1.5)
    supply("2020", [night(dusk, dusk + 600) for dusk in DUSKS], timeout=360)
    for dusk in DUSKS[:300]:
        calibrate(dusk)


def charged():
    return call("GET", f"/programs/{PROGRAMS[1]}")["charged"]


def main():
    set_up()
    _, token = add_person("Olga", "operator")
    minutes = itertools.count(DUSKS[-1])

    def while_logging(what, change):
        """At least one entry has to be sent and accepted while the change is under way."""
        with ThreadPoolExecutor(1) as director:
            running = director.submit(timed, what, change)
            time.sleep(0.3)
            overtook = 0
            while not running.done():
                start = next(minutes)
                log("observation", start, start + 1, PROGRAMS[:1], copy=start % 2, token=token)
                overtook += not running.done()
                time.sleep(1)
        assert overtook, what
        return running.result()

    assert charged() == 180
    fault = while_logging("the fault", lambda: log("fault", DUSKS[0], DUSKS[299] + 600, timeout=360))
    assert charged() == 0
    while_logging("deleting it", lambda: call("DELETE", f"/log/{fault['id']}", expect=204, timeout=360))
    assert charged() == 180
    moonlit = [night(dusk, dusk + 600, [(dusk, dusk + 180)]) for dusk in DUSKS[:300]]
    while_logging("the almanac", lambda: supply("2020", moonlit, timeout=360))
    assert charged() == 120


with two_servers():
    main()
