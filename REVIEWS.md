# Reviews

## 2027-01-07, at 7c78d9a
Two bugs, and both need a lot of data. I saw no wrong figure, no lost data, and nobody let in who shouldn't be. Times are for `stet build`'s program, on four cores and Postgres 15.

### Bug 1: a long correction fails while an operator logs a different night
**Input.** Set up a semester of 366 nights from 2026-01-10, each from 20:00 to 06:00, with 100 programs. In each of its first 300 nights, log 10 calibrations for all 100 programs. That's 300,000 charges, fewer than slow/busy_year.py has. Have an operator log a one-minute observation in the night of 2027-01-06 every 10 s. Meanwhile, `POST /log` a fault over the first 300 nights. The two have no night in common.

**Right answer.** 201. With nobody else writing it takes 27 s, and NOTES.md gives a change five minutes before it gets 503.

**What it did.** 503 "it can't be done now" both times, after 232 s and 207 s, and the fault wasn't logged. All of the operator's entries were. Once the operator stopped, the same request got 201 in 25 s.

With 4 calibrations a night, the fault takes 5 s alone, and still got 503 on 15 tries of 15: five each with an entry every 1, 2 and 5 s. The quickest refusal came after 9 s. Deleting weather of that length failed too, with an entry each second, so the work under it stayed free. A change that takes 1 s alone (9,000 charges) always got through.

### Bug 2: after enough programs, the standings and closing time out
**Input.** Set up 30 semesters of 180 nights, with ten partners at 10% each. Give each semester 300 programs, shared equally by all ten, and log one observation for each program. That's 15 years, but only 9,000 entries. Get the last semester's standings. Then close the semesters in order.

**Right answer.** 200 and 204, in a second or two. SPEC.md has the director see running balances, and nothing limits the number of semesters or programs. With 360 programs and 32,760 entries, the standings took 0.05 s.

**What it did.** The standings got 504 "the request took too long" after 30 s, every time, even on an idle server after `vacuum analyze`. The closes got slower and slower, until the 19th got 503 after 30 s, which also blocks all later ones. Neither request can be sent in parts.

| Programs so far | Standings, 10 partners each | 3 partners each |
|-|-|-|
| 1,500 | 1.7 s | 0.5 s |
| 3,000 | 5 s | 1 s |
| 6,000 | 18 s | 3.4 s |
| 9,000 | 504 | 7.4 s |
| 15,000 | not run | 19 s |

### For the owner to decide
I tried each of these. They follow the written rules, but could hurt someone.
1. **Wrong terms become permanent at the first close.** I closed a semester with its shares swapped, and reopened it. It can't be changed, deleted (`in_use`) or set up again (`overlap`), so those shares stay in every later running balance.
2. **A shared night can give away another team's exact charge.** Bob only shared a calibration, and the night's totals showed him that the one observation cost 540, though not whose it was. This bears on the open question in NOTES.md.
3. **One logged minute hides an unlogged night.** With just daytime weather that ended a minute after dusk, a semester had no gaps, and closed without `accept_gaps`.
4. **Work that runs on too long blocks the next semester's almanac.** An observation from a semester's last night to 21:00 the next day is accepted if that evening's night isn't supplied yet. Supplying it then gets `wrong_semester`, which names no entry. If the first semester has been closed, it has to be reopened.
5. **A closed semester's shares of a program can be changed in the database.** One `update` by hand took a partner from 360 to −540 and gave it priority, while the record of the close still said 360. No route does that.

### What else I tried
- 4,500 random changes to the log, almanac, teams, shares and closings, on two servers. After each, the nights, two astronomers' reports, the programs' totals, the standings and the records agreed with a model of my own.
- Strangers, replaced tokens, and an `Idempotency-Key` that's repeated, reused or sent by someone else.
- Ids such as `NULL` and `007`, NULs and emoji in notes, odd offsets and decimals, the years 0 to 9999, pages of one item, and another list's `next`.
- 32 callers in one night, eight for the same minute, a close as operators log, and 200 races of an entry against moving or deleting its night.
- Killing the server during a long change, which left nothing behind. Four retries at once then logged it just once.
- The fullest night, with 999 calibrations of 100 programs and weather over them, and three years of 30 entries a night.
