# Telescope Time Shares

Partner institutions fund a telescope in return for fixed shares of its time. This HTTP service charges each night's minutes to observing programs and their partners, and shows who is owed time. It keeps its data in Postgres.

The director sets up semesters, programs and the *almanac*, which is a table of each night's twilight and moonlight. Operators log what happened. Astronomers see what they have left and how their nights went, and the director sees each partner's balance and the order of priority for the next semester. [NOTES.md](NOTES.md) has the finer rules, and [AGENTS.md](AGENTS.md) is a guide to the code.

## Running it
You need Stet, and Postgres 14 or later. From this folder, these commands build the server, start it with a development database, and wait until it answers `ok`:

    stet build
    export ADMIN_TOKEN=$(openssl rand -hex 16)
    kit/bin/with-database tmp/main &
    curl -s --retry 30 --retry-delay 1 --retry-connrefused 127.0.0.1:8080/healthz; echo

In production, run the program by itself with these settings. Any number of copies can share a database.

| Setting | Meaning |
|-|-|
| `DATABASE_URL` | This is the address of the database, and is required. |
| `ADMIN_TOKEN` | This signs in the first director, who is account 1. The server won't start unless it's at least 16 bytes long. |
| `HOST`, `PORT` | The server listens here. The defaults are 127.0.0.1 and 8080. |
| `HOSTS` | These are the server's domain names, if it has any. |
| `SQL_POOL` | Each copy has this many connections to the database, or 16 by default. Keep it at 3 or more, since two are kept back so that a token can always be replaced. |

## Charging a night
Run these in the same shell, on a new database. They set up a semester with two partners and two programs, log one night, and show what it cost. A director can do everything, so they all use `ADMIN_TOKEN`.

    api() { curl -s -X "$1" "127.0.0.1:8080$2" -H "Authorization: Bearer $ADMIN_TOKEN" ${3:+--json "$3"}; echo; }

    api PUT /partners/north '{"name": "North University"}'
    api PUT /partners/south '{"name": "South Institute"}'
    api POST /semesters '{"id": "2026B", "first_night": "2026-07-01", "last_night": "2026-12-31", "moonless_weight": 1.5,
      "shares": [{"partner": "north", "percent": 60}, {"partner": "south", "percent": 40}]}'
    api POST /semesters/2026B/almanac '{"nights": [{"date": "2026-12-01", "dusk": "2026-12-01T20:00:00Z", "dawn": "2026-12-02T06:00:00Z",
      "moonlight": [{"starts_at": "2026-12-01T13:00:00Z", "ends_at": "2026-12-02T00:00:00Z"}]}]}'

    api POST /accounts '{"name": "Ann", "role": "astronomer"}'
    api POST /accounts/2/token
    api POST /semesters/2026B/programs '{"id": "stars", "title": "Old stars", "allocation": 900, "astronomers": [2],
      "shares": [{"partner": "north", "percent": 75}, {"partner": "south", "percent": 25}]}'
    api POST /semesters/2026B/programs '{"id": "burst", "title": "Afterglows", "allocation": 120, "astronomers": [],
      "shares": [{"partner": "south", "percent": 100}]}'

    api POST /log '{"kind": "calibration", "starts_at": "2026-12-01T20:00:00Z", "ends_at": "2026-12-01T20:30:00Z", "programs": ["stars", "burst"]}'
    api POST /log '{"kind": "observation", "starts_at": "2026-12-01T20:30:00Z", "ends_at": "2026-12-02T06:00:00Z", "programs": ["stars"]}'
    api POST /log '{"kind": "interruption", "starts_at": "2026-12-02T01:00:00Z", "ends_at": "2026-12-02T01:20:00Z", "programs": ["burst"]}'
    api POST /log '{"kind": "weather", "starts_at": "2026-12-02T04:00:00Z", "ends_at": "2026-12-02T09:00:00Z", "note": "Fog"}'

    api GET /nights/2026-12-01
    api GET /programs/stars
    api GET /semesters/2026B/standings

Amounts are *weighted minutes*: a moonlit minute costs 1, and a moonless one the semester's `moonless_weight`. Here "stars" is charged 555 and has 345 left. The night had 600 usable, so south was entitled to 240. It used 183.75, which is a balance of -56.25, and has priority.

A partner's `balance` is `used` + `unassigned` − `entitled`, so a negative one is owed time. It's `entitled` to its share of the *usable* time, which is all that wasn't lost to weather or a fault, and `unassigned` is its share of the idle time and overhead. The balances add up to zero, and a night that nobody logged doesn't move them, beyond rounding. Once a later semester is set up, `priority_for` names the next one, and just its partners get a `priority`.

### Who pays for a minute
Where entries overlap, the minute goes to the one that's highest here. The last three can't overlap each other. A minute with no entry is `idle`.

| `kind` | Who pays (`programs`) |
|-|-|
| `weather` | Nobody |
| `fault` | Nobody |
| `interruption` | The one program that interrupted |
| `observation` | One program |
| `setup` | One program. With none, it's `overhead` |
| `calibration` | The programs that used it, equally |

A correction replaces the whole entry. If its `kind` is `setup`, it has to give `programs`, with `[]` for overhead, or it gets 400. A new entry may leave that out.

### The limit on moonlight
A span of moonlight has to start no earlier than 24 hours before its night's dusk, and end no later than 24 hours after its dawn. Otherwise the whole table gets 400, which names the night. A slip inside that limit isn't caught: moonlight that's dated a day early or late can still be accepted, and make its night moonless.

## Closing a semester
Once a semester is over, and all earlier ones are closed, the director can close it. The one above has ended, but most of its nights were never supplied, so closing it means accepting those gaps:

    api GET /semesters/2026B/gaps
    api POST /semesters/2026B/close '{"accept_gaps": true}'
    api GET /semesters/2026B/closings

Closing records the partners' balances, and semesters and standings then show `closed` as true. From then on, a change to its log, its almanac or its programs' time gets 409 `semester_closed`, whoever sends it. So does setting up an earlier semester. Weather or a fault that runs on into the next semester can still be corrected there.

To mend a mistake, reopen the semester with a `reason`, after any later one that's closed. Then correct it, and close it again. The records of all that are kept for good.

    api POST /semesters/2026B/reopen '{"reason": "The fog came an hour later"}'
    api PUT /log/4 '{"kind": "weather", "starts_at": "2026-12-02T05:00:00Z", "ends_at": "2026-12-02T09:00:00Z", "note": "Fog"}'
    api POST /semesters/2026B/close '{"accept_gaps": true}'

## Routes
Each role can also do what's listed above it. Lists are paged by `limit` and `after`, which takes the last page's `next`. Send an `Idempotency-Key` header with a write to make it safe to retry.

| Role | Route | |
|-|-|-|
| anyone | `GET /healthz` | Answers `ok`, and needs no token |
| astronomer | `GET /partners`, `/semesters`, `/semesters/:id`, `/semesters/:id/almanac` | |
| | `GET /programs?semester=`, `/programs/:id` | `allocation`, `charged` and `remaining`. Astronomers see only their own programs |
| | `GET /programs/:id/charges` | What each entry cost the program |
| | `GET /nights/:date` | The night's minutes by category, and its charges by program. Astronomers get only the nights that their programs are logged in, with all of the totals and only their own programs' charges |
| operator | `POST /log`, `PUT /log/:id`, `DELETE /log/:id`, `GET /log?from=&to=` | The log. Changes to different nights run side by side, however long they take |
| | `GET /semesters/:id/gaps` | The dates that are `missing` from the almanac, and the nights that are over and `unlogged` |
| director | `GET /accounts`, `POST /accounts`, `POST /accounts/:id/token` | A new token ends the last one, and doesn't wait for that account's requests |
| | `PUT /partners/:id` | Adds or renames a partner |
| | `POST /semesters`, `DELETE /semesters/:id` | One that has ever been closed can't be deleted |
| | `POST /semesters/:id/almanac` | Adds or corrects nights. It can't leave a log entry in no night |
| | `POST /semesters/:id/programs`, `PUT /programs/:id`, `DELETE /programs/:id` | `PUT` takes the same body without its `id` |
| | `GET /semesters/:id/standings` | Partners' balances through that semester. The next one's partners come first, by `priority`, or this one's if there's no next |
| | `POST /semesters/:id/close` | Takes `{}`, or `{"accept_gaps": true}` to close in spite of gaps |
| | `POST /semesters/:id/reopen` | Takes a `reason` |
| | `GET /semesters/:id/closings` | Each close, with the running balances as they then stood, and each reopening, with its reason |

## Shutting a director out
For anyone else, it's enough to issue a new token and throw it away. But a director was shown every token that they issued, may have added accounts, and may know `ADMIN_TOKEN`. Any director's token that still works would let them undo what you do, so:

1. Stop every copy of the server. Start one with a new `ADMIN_TOKEN`, where only you can reach it, such as with `HOST=127.0.0.1` on a port that no proxy forwards to.
2. With that token, list every account by `GET /accounts`, following `next` to the last page.
3. Call `POST /accounts/:id/token` for each one, since nothing records who issued a token. Include account 1, whose issued token isn't ended by changing `ADMIN_TOKEN`.
4. Throw away the new tokens for that director and for any account that you don't know, and hand out the rest.
5. Start the other copies, all with the new `ADMIN_TOKEN`.

If they could reach the database, change its password too.

## Upgrading from an older version
Stop every copy of the older version before you start this one, which upgrades the database as it starts. An older copy that kept running might not take turns with this one when both change the same night, and might not refuse changes to a closed semester. Versions with either problem won't start again on the upgraded database.

What an older version stored is kept, even if it would now be refused. A night with moonlight past the limit counts as it stands, until you supply it again with that mended. An entry that's in no night counts for nothing until a night reaches it, and can be corrected or deleted.

## What's proved, and what's tested
A rule is kept in up to three ways. What's *proved* holds for every input, and `stet prove` checks that. What the *database checks* can't be committed otherwise, whoever writes to it. What's *only tested* has been tried on examples, by `stet test --scripts`.

**Where the proofs stop.** They cover working out the figures from the entries, amounts and shares that are handed in, and say nothing of a call that panics or runs out of time. Reading those from the database, adding up nights, and storing or sending the answers are only tested. The database doesn't work the figures out itself, so it accepts wrong ones that are written by hand, if they add up. They stay until their night is next worked out.

The tests run the real server on Postgres. They compare its figures with a plain model of the rules, race its callers, retry through crashes and lost replies, and send the largest inputs. The numbers below are those of the rules in NOTES.md.

### Every minute lands in exactly one category (1)
- **Proved:** Every minute is counted once, and the usable ones are exactly those with no weather or fault. A minute costs 1 if the almanac has the moon up, and otherwise the moonless weight. If the log is *unambiguous*, each category has exactly the minutes that the table of kinds gives it, at what they cost. That means that observations, setup and calibrations don't overlap, and no two interruptions start together.
- **The database checks** that the log is unambiguous, and that a night's minutes add up to its length.
- Finding a night's entries and storing its totals are **only tested**.

### Nobody pays for weather or a fault, and an interruption pays for what it took (2 and 3)
- **Proved:** No work is charged for weather, a fault, or a minute that an interruption took from it. An interruption is charged for all that it took, and a program's other work for all that it had to itself. If the log is unambiguous, a program's entry is charged for exactly the minutes in which it had the telescope, at what they cost.
- **The database checks** that weather and faults name no program.
- Storing the charges, and adding them up for what a program has left, are **only tested**.

### Dividing time neither loses any nor makes any up (4 and 10)
- **Proved, for programs:** Each program that an entry names gets one charge for it, and no other program does. A calibration's programs each pay within 0.01 of an equal part. What the entries cost adds up to the night's observation, interruption, setup and calibration.
- **Proved, for partners:** A partner's `entitled`, `used` and `unassigned` are its percents of that time, to within 0.01 for each semester or program, and its balance follows from those. That holds for `running` and for `this_semester`. The running figures add up to all of the usable time, all of the charges and all of the unassigned time. Both kinds of balance add up to exactly zero, as long as the usable time equals the charges plus the unassigned time.
- **The database checks** that shares add up to 100, and that a night's charges add up to its charged categories.
- Who gets an odd hundredth is **only tested**.

### Priority goes to the partner furthest below its share (5 and 11)
The *ranked* partners are the next semester's, or this one's if there's no next.
- **Proved:** The standings list the ranked partners and all that have had a share, once each, and nobody else. Only the ranked partners have a priority. It runs from 1 with no gap, lowest running balance first, with ties by id, and the others follow, sorted the same way. Which partners are ranked changes nobody's figures.
- Finding the ranked partners is **only tested**. So is which nights and semesters count, including that a later semester's time is left out.

### The charges always agree with the log and the almanac (6 and 19)
- **Proved:** No route works a night out unless it has first asked for the locks of a change to the log or the almanac, in the same transaction.
- **The database checks** that a night's totals were written after the last change to its entries, their programs, its row of the almanac or its semester's weight.
- That the locks cover the right nights, and no others, is **only tested**. So is that a retried request is done once.

### Slips in the log and the almanac are refused (8, 20 and 21)
- **The database checks** that moving or deleting a night leaves each of its entries in some night.
- Refusing an entry that's in no night, moonlight that's past the limit, and a correction to setup with no `programs` is **only tested**.

### A closed semester's figures never move (12 and 13)
- **Proved:** A closed night refuses any change to an entry that has, or would have, a minute in it, and refuses nothing else. The one exception is a correction to weather or a fault that keeps its kind and the same minutes of that night. Such a correction changes neither the category of any of those minutes nor who pays for it.
- **The database checks** for stale totals as above, and the server never works a closed night out again. So a route that forgot to refuse a change to one couldn't commit it. The database doesn't protect a closed semester's programs.
- The rule as a whole is **only tested**. That includes finding an entry's closed nights, refusing changes to the almanac and the programs, and changes that race a close.

### Semesters are closed in order, and on the record (14 and 15)
- **Proved:** A close records each partner that has had a share, once and in order of id, and nobody else. From the same totals and charges, the standings show the same running balances.
- **The database checks** that no closed semester comes after an open one. Each close and reopening has a record with its account, a reopening's has a reason, and no record can be changed or deleted.
- Finding a semester's gaps, and whether it's over, is **only tested**.

### People see and do only what their role allows (7, 9, 16, 17 and 18)
- All of this is **only tested**. Each route is tried by each role. An astronomer's replies are compared with and without another team's program, and tokens are replaced while their accounts have requests under way. NOTES.md says what an astronomer can still work out.
