#!/usr/bin/env python3
"""Runs two copies of the built server on one database, with racing operators and the largest inputs."""
import time
from concurrent.futures import ThreadPoolExecutor

from harness import (
    DAY, PARTNERS, PROGRAMS, add_partners, add_person, add_semester, call, date_of, grant,
    largest_almanac, log, send, set_up_2020, span, supply, timed, two_servers,
)


def minutes_of(report):
    return {total["category"]: total["minutes"] for total in report["totals"] if total["minutes"]}


def race():
    """Four operators log one night through both copies. Each ten minutes loses one to weather."""
    def observe(n):
        log("observation", 10 * n, 10 * n + 10, [PROGRAMS[n]], copy=n % 2)
        log("weather", 10 * n, 10 * n + 1, copy=n % 2)

    with ThreadPoolExecutor(4) as operators:
        list(operators.map(observe, range(40)))
    report = call("GET", "/nights/2020-01-01")
    assert minutes_of(report) == {"observation": 360, "weather": 40, "idle": 1040}, report


def fill_a_night():
    """The most entries that a night can have, of which some are the largest calibrations."""
    for n in range(1000):
        programs = PROGRAMS if n >= 980 else [PROGRAMS[n % 100]]
        log("calibration", DAY + n, DAY + n + 1, programs)
    assert log("fault", DAY, DAY + 1, expect=409)["code"] == "night_full"
    assert minutes_of(call("GET", "/nights/2020-01-02")) == {"calibration": 1000, "idle": 440}


def show_astronomer_the_fullest_night():
    """They join the hundred programs' teams in turn, and are shown one more charge each time."""
    account, token = add_person("Ann", "astronomer")
    path = "/nights/2020-01-02"
    whole = call("GET", path)
    call("GET", path, expect=404, token=token)
    for count, program in enumerate(sorted(PROGRAMS), 1):
        call("PUT", f"/programs/{program}", grant(PARTNERS, [1, account]), 204)
        assert call("GET", path, copy=1, token=token) == {**whole, "charges": whole["charges"][:count]}

    assert timed("an astronomer's fullest night", lambda: call("GET", path, token=token)) == whole
    call("GET", "/nights/2020-01-03", expect=404, token=token)


def check_standings():
    standings = timed("the standings", lambda: call("GET", "/semesters/2020/standings"))
    assert sum(minutes_of(standings).values()) == 366 * DAY
    balances = [partner["running"]["balance"] for partner in standings["partners"]]
    assert len(balances) == 100 and balances == sorted(balances)
    idle = next(total for total in standings["totals"] if total["category"] == "idle")
    unassigned = sum(partner["running"]["unassigned"] for partner in standings["partners"])
    assert unassigned == idle["weighted"] and sum(balances) == 0

    programs = timed("a page of programs", lambda: call("GET", "/programs"))["items"]
    used = sum(partner["running"]["used"] for partner in standings["partners"])
    assert used == sum(program["charged"] for program in programs)


def replace_every_partner():
    """The next semester has a hundred new partners, so all of this one's are leaving."""
    before = call("GET", "/semesters/2020/standings")["partners"]
    joining = sorted(f"joining-{n}" for n in range(100))
    add_partners(joining)
    add_semester("2021", "2021-01-01", "2021-12-31", joining, weight=2)

    standings = timed("the longest order", lambda: call("GET", "/semesters/2020/standings"))
    assert standings["priority_for"] == "2021"
    places = [(each["priority"], each["partner"]) for each in standings["partners"][:100]]
    assert places == list(enumerate(joining, 1))
    for partner in before:
        del partner["priority"]
    assert standings["partners"][100:] == before


def shorten_every_night():
    """The fullest night's last entry is in its 1000th minute."""
    assert supply("2020", largest_almanac(999), expect=409)["code"] == "entry_stranded"
    assert minutes_of(call("GET", "/nights/2020-12-31")) == {"idle": DAY}
    supply("2020", largest_almanac(1000))
    assert minutes_of(call("GET", "/nights/2020-01-02")) == {"calibration": 1000}


def close_while_logging():
    """Operators log through both copies until they're refused, and the director closes meanwhile."""
    def observe(day):
        for start in range(day * DAY, day * DAY + 1000):
            entry = {"kind": "observation", "programs": [PROGRAMS[day]], **span(start, start + 1)}
            status, reply = send("POST", "/log", entry, copy=day % 2)
            if status != 201:
                assert (status, reply["code"]) == (409, "semester_closed"), (status, reply)
                return start - day * DAY
            time.sleep(0.05)
        raise AssertionError("the semester was never closed")

    with ThreadPoolExecutor(4) as operators:
        logged = operators.map(observe, range(2, 6))
        time.sleep(0.5)
        call("POST", "/semesters/2020/close", {"accept_gaps": True}, 204)
        for day, minutes in enumerate(logged, 2):
            assert minutes_of(call("GET", f"/nights/{date_of(day * DAY)}")).get("observation", 0) == minutes

    shown = call("GET", "/semesters/2020/standings")["partners"]
    balances = {each["partner"]: each["running"]["balance"] for each in shown}
    [record] = call("GET", "/semesters/2020/closings")["items"]
    assert record["balances"] == [{"partner": p, "balance": balances[p]} for p in sorted(PARTNERS)]


def close_the_longest_semester():
    """Its last 360 nights are under one fault, which runs on into the next year."""
    gaps = timed("the most unlogged nights", lambda: call("GET", "/semesters/2020/gaps"))
    assert gaps == {"missing": [], "unlogged": [date_of(day * DAY) for day in range(2, 366)]}
    assert len(call("GET", "/semesters/2021/gaps")["missing"]) == 365
    fault = f"/log/{log('fault', 6 * DAY, 372 * DAY)['id']}"
    timed("closing while operators log", close_while_logging)

    before = call("GET", "/semesters/2020/standings")
    last_dawn = 365 * DAY + 1000
    timed("ending the fault", lambda: call("PUT", fault, {"kind": "fault", **span(6 * DAY, last_dawn)}, 204))
    too_short = {"kind": "fault", **span(6 * DAY, last_dawn - 1)}
    assert call("PUT", fault, too_short, 409)["code"] == "semester_closed"
    assert supply("2020", largest_almanac(), expect=409)["code"] == "semester_closed"
    assert call("GET", "/semesters/2020/standings") == before

    for _ in range(50):
        call("POST", "/semesters/2020/reopen", {"reason": "\U0001f52d" * 2000}, 204)
        call("POST", "/semesters/2020/close", {"accept_gaps": True}, 204)
    page = timed("a page of closings", lambda: call("GET", "/semesters/2020/closings?limit=100"))
    assert [each["action"] for each in page["items"]] == ["close", "reopen"] * 50 and page["next"]


def main():
    with two_servers():
        set_up_2020(PARTNERS, weight=2)
        timed("the largest almanac", lambda: supply("2020", largest_almanac()))
        timed("racing operators", race)
        fault = timed("the longest fault", lambda: log("fault", 0, 366 * DAY))
        assert minutes_of(call("GET", "/nights/2020-12-31")) == {"fault": DAY}
        call("DELETE", f"/log/{fault['id']}", expect=204)
        timed("the fullest night", fill_a_night)
        timed("the largest almanac again", lambda: supply("2020", largest_almanac()))
        show_astronomer_the_fullest_night()
        check_standings()
        replace_every_partner()
        assert len(call("GET", "/semesters/2020/almanac")["nights"]) == 366
        assert len(timed("a page of the log", lambda: call("GET", "/log"))["items"]) == 100
        timed("a page of charges", lambda: call("GET", "/programs/program-0/charges"))
        timed("shortening every night, twice", shorten_every_night)
        close_the_longest_semester()


main()
