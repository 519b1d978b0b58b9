"""What the scripts in test/ and slow/ share. It has no #! line, so it isn't run as a test."""
import contextlib
import datetime
import json
import os
import subprocess
import time
import urllib.error
import urllib.request
from decimal import Decimal

TOKEN = "a-token-for-this-script-only"
PORTS = [int(os.environ["PORT"]), int(os.environ["PORT"]) + 1]
START = datetime.datetime(2020, 1, 1)
DAY = 1440

# The most that a semester and a calibration can have.
PARTNERS = [f"partner-{n}" for n in range(100)]
PROGRAMS = [f"program-{n}" for n in range(100)]


# Running the servers, and calling them

def send(method, path, body=None, copy=0, timeout=60, token=TOKEN):
    request = urllib.request.Request(
        f"http://127.0.0.1:{PORTS[copy]}{path}",
        method=method,
        data=None if body is None else json.dumps(body).encode(),
        headers={"authorization": f"Bearer {token}", "content-type": "application/json"},
    )
    try:
        reply = urllib.request.urlopen(request, timeout=timeout)
    except urllib.error.HTTPError as refusal:
        reply = refusal
    text = reply.read()
    return reply.status, json.loads(text, parse_float=Decimal) if text else None


def call(method, path, body=None, expect=200, **options):
    status, reply = send(method, path, body, **options)
    assert status == expect, (method, path, status, reply)
    return reply


def wait_until_up(copy):
    for _ in range(600):
        try:
            return call("GET", "/partners", copy=copy)
        except OSError:
            time.sleep(0.1)
    raise TimeoutError("the server didn't start")


@contextlib.contextmanager
def two_servers():
    servers = [
        subprocess.Popen(
            [os.environ["PROGRAM"]],
            env={**os.environ, "PORT": str(port), "ADMIN_TOKEN": TOKEN},
            stderr=open(f"server-{port}.log", "w"),
        )
        for port in PORTS
    ]
    try:
        for copy in range(2):
            wait_until_up(copy)
        yield
    finally:
        for server in servers:
            server.terminate()
            server.wait()


def timed(what, action):
    began = time.monotonic()
    result = action()
    print(f"{what}: {time.monotonic() - began:.2f} s", flush=True)
    return result


# Times, which the scripts count in minutes from START

def at(minute):
    return (START + datetime.timedelta(minutes=minute)).isoformat() + "Z"


def span(start, end):
    return {"starts_at": at(start), "ends_at": at(end)}


def date_of(minute):
    return at(minute)[:10]


# Bodies of requests

def equal_shares(partners):
    return [{"partner": partner, "percent": 100 // len(partners)} for partner in partners]


def terms(semester, first_night, last_night, partners, weight):
    return {
        "id": semester,
        "first_night": first_night,
        "last_night": last_night,
        "moonless_weight": weight,
        "shares": equal_shares(partners),
    }


def grant(partners, astronomers, allocation=600):
    shares = equal_shares(partners)
    return {"title": "A survey", "allocation": allocation, "shares": shares, "astronomers": astronomers}


def night(dusk, dawn, moonlight=()):
    spans = [span(moonrise, moonset) for moonrise, moonset in moonlight]
    return {"date": date_of(dusk), "dusk": at(dusk), "dawn": at(dawn), "moonlight": spans}


def largest_almanac(length=DAY):
    """A night for each day of 2020, from midnight, with ten moonlit hours in as many spans."""
    return [
        night(day, day + length, [(day + 120 * n, day + 120 * n + 60) for n in range(10)])
        for day in range(0, 366 * DAY, DAY)
    ]


# Setting up, and logging

def add_person(name, role):
    """Returns their account's id and their token."""
    account = call("POST", "/accounts", {"name": name, "role": role}, 201)["id"]
    return account, call("POST", f"/accounts/{account}/token", expect=201)["token"]


def add_partners(partners):
    for partner in partners:
        call("PUT", f"/partners/{partner}", {"name": partner}, 204)


def add_semester(semester, first_night, last_night, partners, weight):
    call("POST", "/semesters", terms(semester, first_night, last_night, partners, weight), 201)


def set_up_2020(partners, weight):
    """One semester for the whole year, with all of PROGRAMS and no almanac yet."""
    add_partners(partners)
    add_semester("2020", "2020-01-01", "2020-12-31", partners, weight)
    for program in PROGRAMS:
        call("POST", "/semesters/2020/programs", {"id": program, **grant(partners, [1])}, 201)


def supply(semester, nights, expect=204, **options):
    return call("POST", f"/semesters/{semester}/almanac", {"nights": nights}, expect, **options)


def log(kind, start, end, programs=(), **options):
    entry = {"kind": kind, "programs": list(programs), **span(start, end)}
    return call("POST", "/log", entry, **{"expect": 201, **options})
