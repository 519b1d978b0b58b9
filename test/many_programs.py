#!/usr/bin/env python3
"""Gets the standings of fifteen years with 9,000 joint programs, and closes their semesters."""
import os
import subprocess
import time

from harness import (
    DAY, TOKEN, add_partners, add_person, add_semester, call, date_of, grant, night, span, supply,
    terms, timed, two_servers,
)

PARTNERS = [f"partner-{n}" for n in range(10)]
SEMESTERS = 30
FIRST_DAY = -3652  # 2010-01-01


def sql(statements):
    command = ["psql", os.environ["DATABASE_URL"], "-XAtqc", statements]
    return subprocess.run(command, check=True, stdout=subprocess.PIPE, text=True).stdout


def days_of(semester):
    return [(FIRST_DAY + 180 * semester + night) * DAY for night in range(180)]


def set_up():
    """Programs and entries go straight into the database, which saves 18,000 requests. Supplying
    the almanac then charges them."""
    add_partners(PARTNERS)
    for n in range(SEMESTERS):
        first, *_, last = days_of(n)
        add_semester(f"s{n}", date_of(first), date_of(last), PARTNERS, weight=1.5)

    sql("""
        create temp table run as
          select nextval('entry_id_seq') as entry, id as semester, id || '-' || n as program,
            (first_night + n / 2 + time '20:00' + n % 2 * interval '1 hour') at time zone 'UTC' as start
          from semester, generate_series(0, 299) n;
        insert into program select program, semester, 'A survey', 600 from run;
        insert into program_share select program, semester, partner.id, 10 from run, partner;
        insert into entry select entry, 'observation', start, start + '1 hour', '', 1 from run;
        insert into entry_program select entry, program from run""")

    for n in range(SEMESTERS):
        supply(f"s{n}", [night(day + 1200, day + 1800) for day in days_of(n)])


def promptly(*request):
    """It should take a second or two. This allows for a slow machine that runs other scripts too."""
    began = time.monotonic()
    reply = call(*request)
    seconds = time.monotonic() - began
    assert seconds < 6, (request, seconds)
    return reply


def rows_read():
    """Postgres has counted all that a connection read once that has closed."""
    others = "from pg_stat_activity where datname = current_database() and pid <> pg_backend_pid()"
    while sql(f"select 1 {others} and backend_type = 'client backend'"):
        time.sleep(0.05)
    return int(sql("""
        select (select sum(seq_tup_read) from pg_stat_user_tables)
          + (select sum(idx_tup_read) from pg_stat_user_indexes)"""))


def every_route():
    day = days_of(29)[0]
    entry = {"kind": "setup", "programs": ["s29-0"], **span(day + 1400, day + 1410)}
    granted = grant(PARTNERS, [2], allocation=60)
    shared = [
        "/partners", "/semesters", "/semesters/s29", "/semesters/s29/almanac", "/programs",
        "/programs?semester=s29", "/programs/s29-0", "/programs/s29-0/charges", f"/nights/{date_of(day)}",
    ]
    private = ["/accounts", "/log"] + [f"/semesters/s29/{part}" for part in ["gaps", "standings", "closings"]]
    yield "director", "POST", "/semesters", terms("new", "2030-01-01", "2030-01-01", PARTNERS, weight=2), 201
    yield "director", "DELETE", "/semesters/new", None, 204
    yield "director", "POST", "/semesters/s29/programs", {"id": "new", **granted}, 201
    yield "director", "DELETE", "/programs/new", None, 204
    yield "director", "PUT", "/programs/s29-0", granted, 204
    yield "director", "POST", "/semesters/s29/almanac", {"nights": [night(day + 1210, day + 1800)]}, 204
    yield "director", "POST", "/log", entry, 201
    yield "director", "PUT", "/log/9001", entry, 204
    yield "director", "DELETE", "/log/9001", None, 204
    yield "director", "POST", "/semesters/s29/close", {"accept_gaps": True}, 204
    yield "director", "POST", "/semesters/s29/reopen", {"reason": "A mistake"}, 204
    yield from (("director", "GET", path) for path in shared + private)
    yield from (("astronomer", "GET", path) for path in shared)


def check_growth(tokens):
    """A route that reads each row once or twice slows down no faster than the books grow."""
    tables = ["night", "night_total", "program", "program_share", "entry", "entry_program", "charge"]
    stored = sum(int(sql(f"select count(*) from {table}")) for table in tables)
    for role, *request in every_route():
        before = rows_read()
        with two_servers():
            call(*request, token=tokens[role])
        read = rows_read() - before
        assert read <= 2 * stored, f"{request[:2]} read {read:,} rows, and the books have {stored:,}"


def main():
    with two_servers():
        timed("setting up", set_up)
        shown = timed("the standings", lambda: promptly("GET", "/semesters/s29/standings"))
        figures = {"entitled": 486_000, "used": 81_000, "unassigned": 405_000, "balance": 0}
        assert [partner["running"] for partner in shown["partners"]] == [figures] * 10

        for n in range(SEMESTERS):
            promptly("POST", f"/semesters/s{n}/close", {"accept_gaps": True}, 204)

        call("POST", "/semesters/s29/reopen", {"reason": "To try the other routes"}, 204)
        _, ann = add_person("Ann", "astronomer")

    check_growth({"director": TOKEN, "astronomer": ann})


main()
