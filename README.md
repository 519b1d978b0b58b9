# Telescope Time Shares

An HTTP service on Postgres that charges each night's minutes to programs and partner institutions. The director sets up semesters, programs and tables of twilight and moonlight, and operators log what happened. Astronomers see what they have left and how their nights went, and the director sees who is owed time. [NOTES.md](NOTES.md) has the finer rules.

## Running it
It needs Postgres 14 or later. `stet build` writes tmp/main, and the script starts a development database for it:

    stet build
    export ADMIN_TOKEN=$(openssl rand -hex 16)
    kit/bin/with-database tmp/main &

In production, run the program with `DATABASE_URL` and `ADMIN_TOKEN`, and if you need them `HOST`, `PORT` and `HOSTS` (its domain names). Any number of copies can share a database. `ADMIN_TOKEN` signs in the first director.

Copies rely on each other's locks, which a build from before src/locks.stet doesn't take. So stop any such copy before you start this one. It won't start again on that database.

## One night
    api() { curl -s -X "$1" "127.0.0.1:8080$2" -H "Authorization: Bearer $ADMIN_TOKEN" ${3:+--json "$3"}; echo; }

    api PUT /partners/north '{"name": "North University"}'
    api PUT /partners/south '{"name": "South Institute"}'
    api POST /semesters '{"id": "2026B", "first_night": "2026-08-01", "last_night": "2027-01-31", "moonless_weight": 1.5,
      "shares": [{"partner": "north", "percent": 60}, {"partner": "south", "percent": 40}]}'
    api POST /semesters/2026B/almanac '{"nights": [{"date": "2026-12-01", "dusk": "2026-12-01T20:00:00Z", "dawn": "2026-12-02T06:00:00Z",
      "moonlight": [{"starts_at": "2026-12-01T13:00:00Z", "ends_at": "2026-12-02T00:00:00Z"}]}]}'

    api POST /accounts '{"name": "Ann", "role": "astronomer"}'
    api POST /accounts/2/token
    api POST /semesters/2026B/programs '{"id": "stars", "title": "Old stars", "allocation": 900, "astronomers": [2],
      "shares": [{"partner": "north", "percent": 75}, {"partner": "south", "percent": 25}]}'
    api POST /semesters/2026B/programs '{"id": "burst", "title": "Afterglows", "allocation": 120, "astronomers": [],
      "shares": [{"partner": "south", "percent": 100}]}'

    api POST /log '{"kind": "calibration", "starts_at": "2026-12-01T20:00:00Z", "ends_at": "2026-12-01T20:30:00Z", "programs": ["stars", "burst"]}'
    api POST /log '{"kind": "observation", "starts_at": "2026-12-01T20:30:00Z", "ends_at": "2026-12-02T06:00:00Z", "programs": ["stars"]}'
    api POST /log '{"kind": "interruption", "starts_at": "2026-12-02T01:00:00Z", "ends_at": "2026-12-02T01:20:00Z", "programs": ["burst"]}'
    api POST /log '{"kind": "weather", "starts_at": "2026-12-02T04:00:00Z", "ends_at": "2026-12-02T09:00:00Z", "note": "Fog"}'

    api GET /nights/2026-12-01
    api GET /programs/stars
    api GET /semesters/2026B/standings

Amounts are *weighted minutes*: a moonlit minute costs 1, and a moonless one the semester's `moonless_weight`. Here "stars" is charged 555 and has 345 left. The night had 600 usable, so south was entitled to 240. It used 183.75, which is a balance of -56.25, and has priority.

A span of moonlight has to start no earlier than 24 hours before its night's dusk, and end no later than 24 hours after its dawn. Otherwise the whole table gets 400, which names the night. A slip inside that limit isn't caught: moonlight that's dated a day early or late can still be accepted, and make its night moonless.

A partner's `balance` is `used` + `unassigned` − `entitled`, where `unassigned` is its share of the idle time and overhead. So the balances add up to zero, and a night that nobody logged doesn't move them, beyond rounding. Once a later semester is set up, `priority_for` names the next one, and just its partners get a `priority`.

## Closing a semester
    api GET /semesters/2026B/gaps
    api POST /semesters/2026B/close '{"accept_gaps": true}'
    api GET /semesters/2026B/closings

Once a semester is over, and all earlier ones are closed, the director can close it. That records the partners' balances, and semesters and standings then show `closed` as true. From then on, a change to its log, its almanac or its programs' time gets 409 `semester_closed`, whoever sends it. So does setting up an earlier semester. Weather or a fault that runs on into the next semester can still be corrected there.

To mend a mistake, reopen the semester with a `reason`, after any later one that's closed. Then correct it, and close it again. The records of all that are kept for good.

A build from before semesters could be closed won't start on a database that this one has opened. Stop any that's still running before you close one, since it wouldn't refuse those changes.

## Routes
Each role can also do what's listed above it. Lists are paged by `limit` and `after`, which takes the last page's `next`. Send an `Idempotency-Key` header with a write to make it safe to retry.

| Role | Route | |
|-|-|-|
| astronomer | `GET /partners`, `/semesters`, `/semesters/:id`, `/semesters/:id/almanac` | |
| | `GET /programs?semester=`, `/programs/:id` | `allocation`, `charged` and `remaining`. Astronomers see only their own programs |
| | `GET /programs/:id/charges` | What each entry cost the program |
| | `GET /nights/:date` | The night's minutes by category, and its charges by program. Astronomers get only the nights that their programs are logged in, with all of the totals and only their own programs' charges |
| operator | `POST /log`, `PUT /log/:id`, `DELETE /log/:id`, `GET /log?from=&to=` | The log. Changes to different nights run side by side, however long they take |
| | `GET /semesters/:id/gaps` | The dates that are `missing` from the almanac, and the nights that are over and `unlogged` |
| director | `GET /accounts`, `POST /accounts`, `POST /accounts/:id/token` | A new token ends the last one, and doesn't wait for that account's requests |
| | `PUT /partners/:id` | Adds or renames a partner |
| | `POST /semesters`, `DELETE /semesters/:id` | One that has ever been closed can't be deleted |
| | `POST /semesters/:id/almanac` | Adds or corrects nights. It can't leave a log entry in no night |
| | `POST /semesters/:id/programs`, `PUT /programs/:id`, `DELETE /programs/:id` | `PUT` takes the same body without its `id` |
| | `GET /semesters/:id/standings` | Partners' balances through that semester. The next one's partners come first, by `priority`, or this one's if there's no next |
| | `POST /semesters/:id/close` | Takes `{}`, or `{"accept_gaps": true}` to close in spite of gaps |
| | `POST /semesters/:id/reopen` | Takes a `reason` |
| | `GET /semesters/:id/closings` | Each close, with the running balances as they then stood, and each reopening, with its reason |

Where entries overlap, the minute goes to the one that's highest here. The last three can't overlap each other. A minute with no entry is `idle`.

| `kind` | Who pays (`programs`) |
|-|-|
| `weather` | Nobody |
| `fault` | Nobody |
| `interruption` | The one program that interrupted |
| `observation` | One program |
| `setup` | One program. With none, it's `overhead` |
| `calibration` | The programs that used it, equally |

A correction replaces the whole entry. If its `kind` is `setup`, it has to give `programs`, with `[]` for overhead, or it gets 400. A new entry may leave that out.

## Shutting a director out
For anyone else, it's enough to issue a new token and throw it away. But a director was shown every token that they issued, may have added accounts, and may know `ADMIN_TOKEN`. Any director's token that still works would let them undo what you do, so:

1. Stop every copy of the server. Start one with a new `ADMIN_TOKEN`, where only you can reach it, such as with `HOST=127.0.0.1` on a port that no proxy forwards to.
2. With that token, list every account by `GET /accounts`, following `next` to the last page.
3. Call `POST /accounts/:id/token` for each one, since nothing records who issued a token. Include account 1, whose issued token isn't ended by changing `ADMIN_TOKEN`.
4. Throw away the new tokens for that director and for any account that you don't know, and hand out the rest.
5. Start the other copies, all with the new `ADMIN_TOKEN`.

If they could reach the database, change its password too.

## What's proved, and what's tested
**Where the proofs stop.** They cover working out the figures from the entries, amounts and shares that are handed in, and say nothing of a call that panics or runs out of time. Reading those from the database, adding up nights, and storing or sending the answers are only tested. So is who may see or do what.

**Proved, about a night** (src/ledger.stet, src/entries.stet, src/sky.stet and src/books.stet):
- Every minute is counted once, so the categories' minutes add up to the night. The usable ones are exactly those with no weather or fault.
- A minute costs 1 if the almanac has the moon up, and otherwise the moonless weight.
- No work is charged for weather, a fault, or a minute that an interruption took from it. An interruption is charged for all that it took, and a program's other work for all that it had to itself.
- Each program that an entry names gets one charge for it, and no other program does. A calibration's programs each pay within 0.01 of an equal part.
- What the entries cost adds up to the night's observation, interruption, setup and calibration.

Two more are proved as long as observations, setup and calibrations don't overlap, and no two interruptions start together. The database refuses any other log.
- Each category has exactly the minutes that the table of kinds gives it, at what they cost.
- A program's entry is charged for exactly the minutes in which it had the telescope, at what they cost.

**Proved, about the standings** (src/balances.stet and src/standings.stet). The *ranked* partners are the next semester's, or this one's if there's no next.
- The standings list the ranked partners and all that have had a share, once each, and nobody else.
- Only the ranked partners have a priority. It runs from 1 with no gap, lowest running balance first, with ties by id. The others follow, sorted the same way.
- A partner's `entitled`, `used` and `unassigned` are its percents of that time, to within 0.01 for each semester or program. Its balance is `used` + `unassigned` − `entitled`. That holds for `running` and for `this_semester`.
- The partners' running figures add up to all of the usable time, all of the charges and all of the unassigned time.
- The balances add up to exactly zero, both running and for the semester, as long as the usable time equals the charges plus the unassigned time. The database checks each night's charges, as below.
- Which partners are ranked changes nobody's figures. That a later semester's time is left out of an earlier one's figures is only tested.

**Proved, about closing** (src/closed_nights.stet, src/ledger.stet and src/standings.stet). These are parts of the rule that a closed semester's figures never move. The whole rule is only tested.
- A closed night refuses any change to an entry that has, or would have, a minute in it. The one exception is a correction to weather or a fault that keeps its kind and the same minutes of that night. It refuses nothing else. Finding an entry's closed nights is only tested.
- A correction that a closed night allows changes neither the category of any of its minutes nor who pays for it.
- A close records each partner that has had a share, once and in order of id, and nobody else. From the same totals and charges, the standings show the same running balances.

**Proved, about locks** (src/main.stet): no route settles a night unless it has first called one of the two functions that lock nights for that, in the same transaction. That those lock the right nights, and no others, is only tested.

**Checked by the database at each commit,** whoever writes:
- Shares add up to 100, a night's minutes add up to its length, and its charges add up to its charged categories. Weather and faults name no program.
- A night's totals were written after the last change to its entries, their programs, its row of the almanac or its semester's weight. So a route can't forget to settle, or settle too soon. The database doesn't work the figures out itself, so it would accept wrong ones that add up.
- Moving or deleting a night leaves each of its entries in some night.
- No closed semester comes after an open one. Each close and reopening has a record with its account, and a reopening's has a reason. A record can't be changed or deleted.
- The server never settles a closed night, so a route that forgot to refuse a change to one couldn't commit it. The database doesn't protect a closed semester's programs, or stop figures being written by hand.

**Only tested:** finding a night's entries, storing its totals and charges, who gets an odd hundredth, which nights and semesters count for the standings, finding the next semester and its partners, adding up nights for those and for what a program has left, refusing a new entry that's in no night, refusing moonlight that's far from its night or a correction to setup with no `programs`, the gaps, when a semester may be closed or reopened, refusing changes to a closed semester's almanac and programs, which nights are an astronomer's own, and who may see or do what.
- The server is compared with a plain model, on each night's books, each program's charges and each semester's standings. That has up to three semesters with generated terms, two later ones that are set up and deleted, and a clock that moves through their nights. It closes and reopens them too, and checks the gaps, the records, and that a closed semester's figures stay as they were. As teams change, it checks which nights two astronomers can open, and that each gets the operators' report without the other programs' charges. It also supplies moonlight at the edge of its limit, and sends corrections that leave out `programs`.
- Each kind of long change runs between two nights that are being logged, and neither holds the other up. Random changes to the same nights are sent together, and have to leave the books that the log and the almanac give.
- A close is raced against changes to the log, the almanac and programs, which are each either counted or refused. It's also raced against a reopening, another close, and setting up or deleting a semester.
- An astronomer's report is raced against a correction and a change of team, and is either whole or not found.
- Other tests race its callers, retry through crashes and lost replies, and search for a request that gets a 500.
- Each route is tried by each role. Three scenes check that an astronomer's replies are the same whether or not another program exists and has observed on other nights, and whichever program interrupted them or shared their calibration. NOTES.md says what they can still work out.
- A token that's replaced is refused for a request that had partly arrived, and a director can't renew theirs as they're shut out. One scene replaces `ADMIN_TOKEN` and every account's token, and checks that none that a director knew still works.
- A token is replaced promptly while its account keeps sending refused entries, or has forty reads or writes stalled in the database.
- test/long_change.py rewrites 120,000 charges while an operator logs another night. test/many_programs.py, which needs `psql`, gets the standings of 9,000 joint programs, closes their thirty semesters, and counts the rows that routes read there.
- test/largest.py runs two real copies on the largest almanac, a full night as staff and an astronomer see it, a change of all 100 partners and a close while operators log. slow/busy_year.py, which the gate doesn't run, rewrites a year of 366,000 charges while nobody else writes.
