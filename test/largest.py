#!/usr/bin/env python3
"""Runs two copies of the built server on one database, with racing operators and the largest inputs."""
import contextlib
import datetime
import json
import os
import subprocess
import time
import urllib.error
import urllib.request
from concurrent.futures import ThreadPoolExecutor
from decimal import Decimal

TOKEN = "a-token-for-this-script-only"
PORTS = [int(os.environ["PORT"]), int(os.environ["PORT"]) + 1]
START = datetime.datetime(2020, 1, 1)
DAY = 1440
PARTNERS = [f"partner-{n}" for n in range(100)]
PROGRAMS = [f"program-{n}" for n in range(100)]
SHARES = [{"partner": partner, "percent": 1} for partner in PARTNERS]


def send(method, path, body=None, copy=0, timeout=60, token=TOKEN):
    request = urllib.request.Request(
        f"http://127.0.0.1:{PORTS[copy]}{path}",
        method=method,
        data=None if body is None else json.dumps(body).encode(),
        headers={"authorization": f"Bearer {token}", "content-type": "application/json"},
    )
    try:
        reply = urllib.request.urlopen(request, timeout=timeout)
    except urllib.error.HTTPError as refusal:
        reply = refusal
    text = reply.read()
    return reply.status, json.loads(text, parse_float=Decimal) if text else None


def call(method, path, body=None, expect=200, **options):
    status, reply = send(method, path, body, **options)
    assert status == expect, (method, path, status, reply)
    return reply


def timed(what, action):
    began = time.monotonic()
    result = action()
    print(f"{what}: {time.monotonic() - began:.2f} s", flush=True)
    return result


def at(minute):
    return (START + datetime.timedelta(minutes=minute)).isoformat() + "Z"


def span(start, end):
    return {"starts_at": at(start), "ends_at": at(end)}


def log(kind, start, end, programs=(), **options):
    entry = {"kind": kind, "programs": list(programs), **span(start, end)}
    return call("POST", "/log", entry, **{"expect": 201, **options})


def minutes_of(report):
    return {total["category"]: total["minutes"] for total in report["totals"] if total["minutes"]}


def wait_until_up(copy):
    for _ in range(600):
        try:
            return call("GET", "/partners", copy=copy)
        except OSError:
            time.sleep(0.1)
    raise TimeoutError("the server didn't start")


def supply_almanac(length=DAY, expect=204):
    """366 nights of 24 hours. Each has ten moonlit hours, so it's worth 600 + 840 * 2 = 2280."""
    nights = [
        {
            "date": at(day)[:10],
            "dusk": at(day),
            "dawn": at(day + length),
            "moonlight": [span(day + 120 * n, day + 120 * n + 60) for n in range(10)],
        }
        for day in range(0, 366 * DAY, DAY)
    ]
    return call("POST", "/semesters/2020/almanac", {"nights": nights}, expect)


def set_up():
    for partner in PARTNERS:
        call("PUT", f"/partners/{partner}", {"name": partner}, 204)
    terms = {"first_night": "2020-01-01", "last_night": "2020-12-31", "moonless_weight": 2}
    call("POST", "/semesters", {"id": "2020", "shares": SHARES, **terms}, 201)
    for program in PROGRAMS:
        grant = {"title": program, "allocation": 600, "shares": SHARES, "astronomers": [1]}
        call("POST", "/semesters/2020/programs", {"id": program, **grant}, 201)
    timed("the largest almanac", supply_almanac)


def race():
    """Four operators log one night through both copies. Each ten minutes loses one to weather."""
    def observe(n):
        log("observation", 10 * n, 10 * n + 10, [PROGRAMS[n]], copy=n % 2)
        log("weather", 10 * n, 10 * n + 1, copy=n % 2)

    with ThreadPoolExecutor(4) as operators:
        list(operators.map(observe, range(40)))
    report = call("GET", "/nights/2020-01-01")
    assert minutes_of(report) == {"observation": 360, "weather": 40, "idle": 1040}, report


def fill_a_night():
    """The most entries that a night can have, of which some are the largest calibrations."""
    for n in range(1000):
        programs = PROGRAMS if n >= 980 else [PROGRAMS[n % 100]]
        log("calibration", DAY + n, DAY + n + 1, programs)
    assert log("fault", DAY, DAY + 1, expect=409)["code"] == "night_full"
    assert minutes_of(call("GET", "/nights/2020-01-02")) == {"calibration": 1000, "idle": 440}


def show_astronomer_the_fullest_night():
    """They join the hundred programs' teams in turn, and are shown one more charge each time."""
    account = call("POST", "/accounts", {"name": "Ann", "role": "astronomer"}, 201)["id"]
    token = call("POST", f"/accounts/{account}/token", expect=201)["token"]
    path = "/nights/2020-01-02"
    whole = call("GET", path)
    call("GET", path, expect=404, token=token)
    for count, program in enumerate(sorted(PROGRAMS), 1):
        grant = {"title": program, "allocation": 600, "shares": SHARES, "astronomers": [1, account]}
        call("PUT", f"/programs/{program}", grant, 204)
        assert call("GET", path, copy=1, token=token) == {**whole, "charges": whole["charges"][:count]}

    assert timed("an astronomer's fullest night", lambda: call("GET", path, token=token)) == whole
    call("GET", "/nights/2020-01-03", expect=404, token=token)


def check_standings():
    standings = timed("the standings", lambda: call("GET", "/semesters/2020/standings"))
    assert sum(minutes_of(standings).values()) == 366 * DAY
    balances = [partner["running"]["balance"] for partner in standings["partners"]]
    assert len(balances) == 100 and balances == sorted(balances)
    idle = next(total for total in standings["totals"] if total["category"] == "idle")
    unassigned = sum(partner["running"]["unassigned"] for partner in standings["partners"])
    assert unassigned == idle["weighted"] and sum(balances) == 0

    programs = timed("a page of programs", lambda: call("GET", "/programs"))["items"]
    used = sum(partner["running"]["used"] for partner in standings["partners"])
    assert used == sum(program["charged"] for program in programs)


def replace_every_partner():
    """The next semester has a hundred new partners, so all of this one's are leaving."""
    before = call("GET", "/semesters/2020/standings")["partners"]
    joining = sorted(f"joining-{n}" for n in range(100))
    for partner in joining:
        call("PUT", f"/partners/{partner}", {"name": partner}, 204)
    shares = [{"partner": partner, "percent": 1} for partner in joining]
    terms = {"first_night": "2021-01-01", "last_night": "2021-12-31", "moonless_weight": 2}
    call("POST", "/semesters", {"id": "2021", "shares": shares, **terms}, 201)

    standings = timed("the longest order", lambda: call("GET", "/semesters/2020/standings"))
    assert standings["priority_for"] == "2021"
    places = [(each["priority"], each["partner"]) for each in standings["partners"][:100]]
    assert places == list(enumerate(joining, 1))
    for partner in before:
        del partner["priority"]
    assert standings["partners"][100:] == before


def shorten_every_night():
    """The fullest night's last entry is in its 1000th minute."""
    assert supply_almanac(999, expect=409)["code"] == "entry_stranded"
    assert minutes_of(call("GET", "/nights/2020-12-31")) == {"idle": DAY}
    supply_almanac(1000)
    assert minutes_of(call("GET", "/nights/2020-01-02")) == {"calibration": 1000}


def close_while_logging():
    """Operators log through both copies until they're refused, and the director closes meanwhile."""
    def observe(day):
        for start in range(day * DAY, day * DAY + 1000):
            entry = {"kind": "observation", "programs": [PROGRAMS[day]], **span(start, start + 1)}
            status, reply = send("POST", "/log", entry, copy=day % 2)
            if status != 201:
                assert (status, reply["code"]) == (409, "semester_closed"), (status, reply)
                return start - day * DAY
            time.sleep(0.05)
        raise AssertionError("the semester was never closed")

    with ThreadPoolExecutor(4) as operators:
        logged = operators.map(observe, range(2, 6))
        time.sleep(0.5)
        call("POST", "/semesters/2020/close", {"accept_gaps": True}, 204)
        for day, minutes in enumerate(logged, 2):
            assert minutes_of(call("GET", f"/nights/{at(day * DAY)[:10]}")).get("observation", 0) == minutes

    shown = call("GET", "/semesters/2020/standings")["partners"]
    balances = {each["partner"]: each["running"]["balance"] for each in shown}
    [record] = call("GET", "/semesters/2020/closings")["items"]
    assert record["balances"] == [{"partner": p, "balance": balances[p]} for p in sorted(PARTNERS)]


def close_the_longest_semester():
    """Its last 360 nights are under one fault, which runs on into the next year."""
    gaps = timed("the most unlogged nights", lambda: call("GET", "/semesters/2020/gaps"))
    assert gaps == {"missing": [], "unlogged": [at(day * DAY)[:10] for day in range(2, 366)]}
    assert len(call("GET", "/semesters/2021/gaps")["missing"]) == 365
    fault = f"/log/{log('fault', 6 * DAY, 372 * DAY)['id']}"
    timed("closing while operators log", close_while_logging)

    before = call("GET", "/semesters/2020/standings")
    last_dawn = 365 * DAY + 1000
    timed("ending the fault", lambda: call("PUT", fault, {"kind": "fault", **span(6 * DAY, last_dawn)}, 204))
    too_short = {"kind": "fault", **span(6 * DAY, last_dawn - 1)}
    assert call("PUT", fault, too_short, 409)["code"] == "semester_closed"
    assert supply_almanac(expect=409)["code"] == "semester_closed"
    assert call("GET", "/semesters/2020/standings") == before

    for _ in range(50):
        call("POST", "/semesters/2020/reopen", {"reason": "\U0001f52d" * 2000}, 204)
        call("POST", "/semesters/2020/close", {"accept_gaps": True}, 204)
    page = timed("a page of closings", lambda: call("GET", "/semesters/2020/closings?limit=100"))
    assert [each["action"] for each in page["items"]] == ["close", "reopen"] * 50 and page["next"]


@contextlib.contextmanager
def two_servers():
    servers = [
        subprocess.Popen(
            [os.environ["PROGRAM"]],
            env={**os.environ, "PORT": str(port), "ADMIN_TOKEN": TOKEN},
            stderr=open(f"server-{port}.log", "w"),
        )
        for port in PORTS
    ]
    try:
        for copy in range(2):
            wait_until_up(copy)
        yield
    finally:
        for server in servers:
            server.terminate()
            server.wait()


def main():
    with two_servers():
        set_up()
        timed("racing operators", race)
        fault = timed("the longest fault", lambda: log("fault", 0, 366 * DAY))
        assert minutes_of(call("GET", "/nights/2020-12-31")) == {"fault": DAY}
        call("DELETE", f"/log/{fault['id']}", expect=204)
        timed("the fullest night", fill_a_night)
        timed("the largest almanac again", supply_almanac)
        show_astronomer_the_fullest_night()
        check_standings()
        replace_every_partner()
        assert len(call("GET", "/semesters/2020/almanac")["nights"]) == 366
        assert len(timed("a page of the log", lambda: call("GET", "/log"))["items"]) == 100
        timed("a page of charges", lambda: call("GET", "/programs/program-0/charges"))
        timed("shortening every night, twice", shorten_every_night)
        close_the_longest_semester()


if __name__ == "__main__":
    main()
