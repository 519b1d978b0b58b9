#!/usr/bin/env python3
"""Gets the standings of fifteen years with 9,000 joint programs, and closes their semesters."""
import os
import subprocess
import time

from largest import DAY, at, call, timed, two_servers

PARTNERS = [f"partner-{n}" for n in range(10)]
SEMESTERS = 30
FIRST_DAY = -3652  # 2010-01-01


def sql(statements):
    command = ["psql", os.environ["DATABASE_URL"], "-XAtqc", statements]
    return subprocess.run(command, check=True, stdout=subprocess.PIPE, text=True).stdout


def days_of(semester):
    return [(FIRST_DAY + 180 * semester + night) * DAY for night in range(180)]


def set_up():
    """Programs and entries go straight into the database, which saves 18,000 requests. Supplying
    the almanac then charges them."""
    for partner in PARTNERS:
        call("PUT", f"/partners/{partner}", {"name": partner}, 204)
    shares = [{"partner": partner, "percent": 10} for partner in PARTNERS]
    for n in range(SEMESTERS):
        first, *_, last = (at(day)[:10] for day in days_of(n))
        terms = {"first_night": first, "last_night": last, "moonless_weight": 1.5, "shares": shares}
        call("POST", "/semesters", {"id": f"s{n}", **terms}, 201)

    sql("""
        create temp table run as
          select nextval('entry_id_seq') as entry, id as semester, id || '-' || n as program,
            (first_night + n / 2 + time '20:00' + n % 2 * interval '1 hour') at time zone 'UTC' as start
          from semester, generate_series(0, 299) n;
        insert into program select program, semester, 'A survey', 600 from run;
        insert into program_share select program, semester, partner.id, 10 from run, partner;
        insert into entry select entry, 'observation', start, start + '1 hour', '', 1 from run;
        insert into entry_program select entry, program from run""")

    for n in range(SEMESTERS):
        nights = [
            {"date": at(day)[:10], "dusk": at(day + 1200), "dawn": at(day + 1800), "moonlight": []}
            for day in days_of(n)
        ]
        call("POST", f"/semesters/s{n}/almanac", {"nights": nights}, 204)


def promptly(*request):
    """It should take a second or two. This allows for a slow machine that runs other scripts too."""
    began = time.monotonic()
    reply = call(*request)
    seconds = time.monotonic() - began
    assert seconds < 6, (request, seconds)
    return reply


def main():
    with two_servers():
        timed("setting up", set_up)
        shown = timed("the standings", lambda: promptly("GET", "/semesters/s29/standings"))
        figures = {"entitled": 486_000, "used": 81_000, "unassigned": 405_000, "balance": 0}
        assert [partner["running"] for partner in shown["partners"]] == [figures] * 10

        for n in range(SEMESTERS):
            promptly("POST", f"/semesters/s{n}/close", {"accept_gaps": True}, 204)


if __name__ == "__main__":
    main()
