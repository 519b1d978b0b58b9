# Notes

## What must always hold
1. Every minute of a night lands in exactly one category.
2. My program is never charged for a minute that was lost to weather or a fault.
3. An urgent interruption is charged to the program that interrupted, and not to the one that was interrupted.
4. Dividing a calibration among programs, or a joint program among partners, neither loses time nor makes any up.
5. Priority 1 goes to the partner that's furthest below its share of usable time, of those that the order is for. Each of those has exactly one place, and nobody else has one.
6. The charges always agree with the log and the almanac as they now stand, whatever was corrected, retried or sent at the same time.
7. An astronomer sees only their own programs, and only the director sees the standings or hands out time.
8. No change leaves a log entry without a minute in some night of the almanac. Such an entry is refused with `outside_nights`. Changing the almanac or deleting a semester is refused with `entry_stranded`, until someone corrects or deletes the entry.
9. Once a token has been replaced, nothing more is begun with it, even for a request that had partly arrived, or a change to the log that's still waiting for its night. Those get 401. Any other transaction that was already running may finish.
10. The partners' balances add up to exactly zero, both running and for one semester. What one partner is owed, others have had.
11. Setting up or deleting a later semester never changes a partner's figures for an earlier one.
12. While a semester is closed, its nights' totals, its programs' charges and remaining time, and its partners' figures, running ones included, stay exactly as they were when it closed.
13. A change that's sent at the same time as a close is either counted in the recorded balances or refused. The close waits up to five minutes for those that are under way.
14. No closed semester comes after an open one, and none is reopened without a record of who did it and why.
15. The record of a close or a reopening never changes or disappears.
16. I can open every night in which one of my programs is logged, even one that cost it nothing or hasn't ended. That goes by the log and the teams as they now stand. Any other night gets the same 404 as a date that isn't in the almanac.
17. Each figure that I'm shown for a night is the same as the operators see.
18. Nothing that an operator or an astronomer sends with their token can stop the director from replacing it.
19. A change to the log or the almanac never fails because someone is logging a night that it doesn't touch.
20. No night is accepted with moonlight more than 24 hours outside it.
21. No correction turns a program's setup into overhead unless it says so.

## Other rules
**The log**
- A night runs from the end of evening twilight to the start of morning twilight, so work in twilight is free. Work that's all in twilight, such as sky flats, can't be logged.
- Times are whole minutes from 1900 on, with any offset. An entry has the minute that it starts at, and not the one that it ends at.
- An entry can't start in the future, but may end in it. It counts in every night that it reaches.
- Work lasts at most 24 hours, and weather or a fault 366 days. A calibration has at most 100 programs, and a night 1,000 entries, including its weather and faults.
- A change to the log or the almanac has five minutes, and rewrites about 10,000 charges a second. One that needs longer gets 503 and changes nothing, so send the almanac in parts, or log or shorten a fault in steps.
- Changes that touch the same night take turns, and the wait counts toward their five minutes. An entry for any other night waits only for a free connection to the database, and for the checks at the end of another's commit.
- Of two interruptions, the one that started later gets the minutes that both cover. Two can't start in the same minute. An interruption's own setup is logged as part of it.
- A program can only be logged on a night of its own semester.
- An overrun isn't refused. The program's `remaining` goes below zero, and its partners are charged in full.
- Any operator may correct or delete any entry of an open semester, however old. It then shows who wrote it last, and no history is kept.

**Standings**
- A night counts once its dawn has passed, even if nothing was logged for it. A program's own balance includes a night that's under way.
- Each semester's idle time and overhead are added together before they're divided among its partners.
- Priority goes by the running balance, which is an amount that's carried over all semesters, and not a ratio. So a large partner that's 5% short can rank above a small one that's 20% short.
- The next semester is the earliest by date of those after the one asked about, even with a gap between them. If there's none, `priority_for` is left out. So the order follows the later semesters, even for one that's closed.
- A partner that's joining for the first time has running figures of 0, and no `this_semester`. One that's coming back has the balance that it left with.
- The standings and a close take time in proportion to the charges and shares so far. They run out of memory at about 1.7 million shares, such as 17,000 programs that each have 100 partners.
- Amounts are kept to 0.01. A calibration's odd hundredths go to the first programs by id. A partner's go by largest remainder, and then by id.

**Closing**
- A date is `missing` if the almanac has no night for it, even if it's still to come. A night is `unlogged` once its dawn has passed, if all of it is idle. One logged minute of any kind is enough.
- A close is refused with the first that applies of `semester_closed`, `not_over`, `earlier_open` and `gaps_remain`. A semester is over once the date in UTC is past its `last_night` and all of its dawns have passed.
- Weather or a fault in a closed night can be given a new note, and an end that's in twilight can move. Work there can't be corrected at all, even in its note.
- A closed semester's programs can't be added or deleted, and only their titles and astronomers can change. Their shares count as the same in any order.
- A reason for reopening is any 1 to 2,000 characters, even spaces.

**What an astronomer can work out**
- Their charges show the entries' ids, whose gaps tell how busy the log is. They also show how many minutes an entry lost, and roughly how many programs shared a calibration.
- In their own nights, `charges` lists only their programs, but `totals` includes other programs' work. So they can tell how much of each kind the others had and what it cost in all, even if that was one team's. They can't tell which programs those were, or how they divided it.

**Setting up**
- A semester has up to 366 nights and 100 partners, and can't overlap another. Its terms can't be changed, but it can be deleted, with its almanac, while it has no programs.
- The director sets each semester's moonless weight, above 1 and up to 10. A minute is moonless or moonlit, as the supplied table says, with no grade for the moon's phase.
- Shares are percents with two places, so they can't be exact thirds. One of three equal partners gets 33.34.
- A night lasts at most 24 hours, has at most 10 spans of moonlight, and can't overlap another. Its dusk, in UTC, is on its date or on the day before or after.
- A night can't be taken out of the almanac. One that was supplied by mistake is idle time.
- A program's partners must have shares of its semester. Changing its shares also redivides what it has already been charged. It has at most 200 astronomers, and can't be deleted while the log names it.
- An account can't be deleted or given another role.
- Issuing a token for account 1 doesn't end `ADMIN_TOKEN`.
