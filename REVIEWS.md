# Reviews

## 2027-01-07, at 7c78d9a
Two bugs, and both need a lot of data. I saw no wrong figure, no lost data, and nobody let in who shouldn't be. Times are for `stet build`'s program, on four cores and Postgres 15.

### Bug 1: a long correction fails while an operator logs a different night
**Input.** Set up a semester of 366 nights from 2026-01-10, each from 20:00 to 06:00, with 100 programs. In each of its first 300 nights, log 10 calibrations for all 100 programs. That's 300,000 charges, fewer than slow/busy_year.py has. Have an operator log a one-minute observation in the night of 2027-01-06 every 10 s. Meanwhile, `POST /log` a fault over the first 300 nights. The two have no night in common.

**Right answer.** 201. With nobody else writing it takes 27 s, and NOTES.md gives a change five minutes before it gets 503.

**What it did.** 503 "it can't be done now" both times, after 232 s and 207 s, and the fault wasn't logged. All of the operator's entries were. Once the operator stopped, the same request got 201 in 25 s.

With 4 calibrations a night, the fault takes 5 s alone, and still got 503 on 15 tries of 15: five each with an entry every 1, 2 and 5 s. The quickest refusal came after 9 s. Deleting weather of that length failed too, with an entry each second, so the work under it stayed free. A change that takes 1 s alone (9,000 charges) always got through.

### Bug 2: after enough programs, the standings and closing time out
**Input.** Set up 30 semesters of 180 nights, with ten partners at 10% each. Give each semester 300 programs, shared equally by all ten, and log one observation for each program. That's 15 years, but only 9,000 entries. Get the last semester's standings. Then close the semesters in order.

**Right answer.** 200 and 204, in a second or two. SPEC.md has the director see running balances, and nothing limits the number of semesters or programs. With 360 programs and 32,760 entries, the standings took 0.05 s.

**What it did.** The standings got 504 "the request took too long" after 30 s, every time, even on an idle server after `vacuum analyze`. The closes got slower and slower, until the 19th got 503 after 30 s, which also blocks all later ones. Neither request can be sent in parts.

| Programs so far | Standings, 10 partners each | 3 partners each |
|-|-|-|
| 1,500 | 1.7 s | 0.5 s |
| 3,000 | 5 s | 1 s |
| 6,000 | 18 s | 3.4 s |
| 9,000 | 504 | 7.4 s |
| 15,000 | not run | 19 s |

### For the owner to decide
I tried each of these. They follow the written rules, but could hurt someone.
1. **Wrong terms become permanent at the first close.** I closed a semester with its shares swapped, and reopened it. It can't be changed, deleted (`in_use`) or set up again (`overlap`), so those shares stay in every later running balance.
2. **A shared night can give away another team's exact charge.** Bob only shared a calibration, and the night's totals showed him that the one observation cost 540, though not whose it was. This bears on the open question in NOTES.md.
3. **One logged minute hides an unlogged night.** With just daytime weather that ended a minute after dusk, a semester had no gaps, and closed without `accept_gaps`.
4. **Work that runs on too long blocks the next semester's almanac.** An observation from a semester's last night to 21:00 the next day is accepted if that evening's night isn't supplied yet. Supplying it then gets `wrong_semester`, which names no entry. If the first semester has been closed, it has to be reopened.
5. **A closed semester's shares of a program can be changed in the database.** One `update` by hand took a partner from 360 to −540 and gave it priority, while the record of the close still said 360. No route does that.

### What else I tried
- 4,500 random changes to the log, almanac, teams, shares and closings, on two servers. After each, the nights, two astronomers' reports, the programs' totals, the standings and the records agreed with a model of my own.
- Strangers, replaced tokens, and an `Idempotency-Key` that's repeated, reused or sent by someone else.
- Ids such as `NULL` and `007`, NULs and emoji in notes, odd offsets and decimals, the years 0 to 9999, pages of one item, and another list's `next`.
- 32 callers in one night, eight for the same minute, a close as operators log, and 200 races of an entry against moving or deleting its night.
- Killing the server during a long change, which left nothing behind. Four retries at once then logged it just once.
- The fullest night, with 999 calibrations of 100 programs and weather over them, and three years of 30 entries a night.

## 2027-01-08, at f4b7ccb
One new bug, which needs almost no data. I saw no wrong figure. The code is the same as in the last review, so I didn't try its two bugs again.

### Bug 3: an operator can stop the director from shutting them out
**Input.**
1. Set up semester A with the nights of 2026-12-01 and 12-02, and B with 12-03, each from 20:00 to 06:00 with no moonlight and a weight of 1.5. "stars" is a program of A, and "dust" of B. Log an observation for stars for all of the night of 12-02.
2. With an operator's token, run eight loops at once, numbered N from 0 to 7. Each sends this to `POST /log`, and sends it again as soon as it's answered. Every one gets 409 `wrong_semester`, so they leave nothing in the log.

       {"kind": "interruption", "starts_at": "2026-12-01T20:0N:00Z", "ends_at": "2026-12-02T06:00:00Z", "programs": ["dust"]}

3. Meanwhile, as the director, call `POST /accounts/:id/token` for that operator.
4. Once that's answered, `DELETE` the observation with the operator's old token.

**Right answer.** 201 for the director, and then 401 for the operator. NOTES.md says "To shut someone out, issue them a new token", and README.md says that's enough for anyone but a director. No other route can do it, since an account can't be deleted or given another role.

**What it did.** The director got 503 "it can't be done now" after 30 s, on 10 tries of 10, four of them in a row. The old token still worked: the deletion got 204, and stars' `charged` went from 900 to 0. The director got 201 only once the operator chose to stop.

- It's the same whether the director calls the operator's copy of the server or another.
- It isn't just load. With the same loops under another operator's token, the director got 201 within 0.01 s, three times of three.
- Four loops were enough, twice of twice, and two weren't. Nor were eight that all used the same `starts_at`.
- Eight loops of `PUT /log/:id` did it too, twice of twice, each trying to give a different observation of A to dust.

### For the owner to decide
I tried each of these. They follow the written rules, but could hurt someone.
1. **Moonlight with a wrong date is accepted without warning.** I supplied a moonlit night again with its moonlight a year early. It got 204, the night became moonless, and its program's charge went from 600 to 900.
2. **The almanac can have its nights out of order.** Swapping the times of two neighboring nights got 204, and an observation on the evening of 06-04 was then charged to the night of 06-05.
3. **A full night can't be given its weather.** With 1,000 entries in one night, three nights of weather got `night_full`, which names no night. The program stayed charged for that time.
4. **A correction that leaves out `programs` makes setup free.** `PUT /log/:id` with just a kind and new times got 204. It took the program's charge from 90 to 0 and erased the note, and no history is kept.
5. **A long change can hold up people who only read.** While a fault over 366,000 charges was being deleted, 20 entries for one of its nights waited for it, and an astronomer's `GET /programs/:id` then took 13 s. With three waiting, it took 0.03 s. All of them succeeded.

### What else I tried
- Upgrading a database that the first build (e55bf6f) had filled, with that build still running, an entry that it had left in no night, and a retry across the upgrade. The nights and charges stayed the same. Two builds from before closing then refused to start, as README.md says.
- Restoring a `pg_dump` into a new database, which gave the same replies. It still refused an earlier semester, deleting a record of a close, and truncating the records or the books.
- Cutting the database's connections 39 times while six callers logged 2,000 entries and retried with their keys. Each was logged once.
- Up to 64 callers that each logged a different night. All 4,480 entries got 201, and the charges added up.
- Ten years with 1,200 programs and 72,800 entries, timing the routes after each semester, with one astronomer on every team. Nothing took a second. A night with 60,000 charges on top of that took 2 s to rewrite.
- Misspelled, repeated and null fields, leap seconds, ids at the ends of their range or differing only in case, odd queries, `HEAD` and `OPTIONS` as an astronomer, and paging through 242 closings.
