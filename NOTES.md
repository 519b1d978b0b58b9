# Notes

## What must always hold
1. Every minute of a night lands in exactly one category.
2. My program is never charged for a minute that was lost to weather or a fault.
3. An urgent interruption is charged to the program that interrupted, and not to the one that was interrupted.
4. Dividing a calibration among programs, or a joint program among partners, neither loses time nor makes any up.
5. Priority 1 goes to the partner that's furthest below its share of usable time, of those that the order is for. Each of those has exactly one place, and nobody else has one.
6. The charges always agree with the log and the almanac as they now stand, whatever was corrected, retried or sent at the same time.
7. An astronomer sees only their own programs, and only the director sees the standings or hands out time.
8. No change leaves a log entry without a minute in some night of the almanac.
9. Once a token has been replaced, nothing more is begun with it, even for a request that had partly arrived. Only a transaction that was already running may finish.
10. The partners' balances add up to exactly zero, both running and for one semester. What one partner is owed, others have had.
11. Setting up or deleting a later semester never changes a partner's figures for an earlier one.
12. While a semester is closed, its nights' totals, its programs' charges and remaining time, and its partners' figures, running ones included, stay exactly as they were when it closed.
13. A change that's sent at the same time as a close is either counted in the recorded balances or refused.
14. No closed semester comes after an open one, and none is reopened without a record of who did it and why.
15. The record of a close or a reopening never changes or disappears.
16. I can open every night in which one of my programs is logged, even one that cost it nothing, and no other night.
17. Each figure that I'm shown for a night is the same as the operators see.
18. Nothing that an operator or an astronomer sends with their token can stop the director from replacing it.
19. A change to the log or the almanac never fails because someone is logging a night that it doesn't touch.
20. No night is accepted with moonlight more than 24 hours outside it.
21. No correction turns a program's setup into overhead unless it says so.

## Other rules
**The log**
- A night runs from the end of evening twilight to the start of morning twilight, so work in twilight is free. An entry that's all in twilight, such as sky flats, is refused with `outside_nights`.
- Setup is paid for by the program that it was for, and setup for no program is overhead. A calibration is shared equally among the programs that the operator lists, however long each of them observed.
- Times are whole minutes from 1900 on, with any offset. An entry has the minute that it starts at, and not the one that it ends at.
- An entry can't start in the future, but may end in it. It counts in every night that it reaches.
- An entry that an earlier version left in no night stays in the log, and counts for nothing until a night reaches it. It can be corrected or deleted.
- Work lasts at most 24 hours, and weather or a fault 366 days. A night has at most 1,000 entries, and a calibration 100 programs.
- A change to the log or the almanac has five minutes, and rewrites about 10,000 charges a second. One that needs longer gets 503 and changes nothing, so send the almanac in parts, or log or shorten a fault in steps.
- Changes that touch the same night take turns, and the wait counts toward their five minutes. A change to the log that's still waiting when its token is replaced gets 401. An entry for any other night waits only for a free connection to the database, and for the checks at the end of another's commit.
- Of two interruptions, the one that started later gets the minutes that both cover. Two can't start in the same minute. An interruption's own setup is logged as part of it.
- A program can only be logged on a night of its own semester.
- An overrun isn't refused. The program's `remaining` goes below zero, and its partners are charged in full.
- The database accepts wrong figures that are written into it by hand, if they add up. They stay until their night is next settled.
- Any operator may correct or delete any entry, however old, unless it has a minute in a closed night. It then shows who wrote it last, and no history is kept.

**Standings**
- A night counts once its dawn has passed, even if nothing was logged for it. A program's own balance includes a night that's under way.
- Usable time is all of a night that wasn't lost to weather or a fault. A partner is `entitled` to its share of that.
- Idle time and overhead are usable, and the partners bear them by their shares, as `unassigned`. Each semester's two are added together and then divided, and the running figure adds up the semesters.
- A balance is `used` + `unassigned` − `entitled`, so a negative one is owed time. It's an amount in weighted minutes, carried over all semesters, and not a ratio. So a large partner that's 5% short can rank above a small one that's 20% short.
- The order is for the partners of the next semester, which `priority_for` names. That's the earliest by date of those after the one asked about, even with a gap between them. If there's none, `priority_for` is left out, and the order is for the partners of the semester asked about.
- Those partners get a `priority` of 1, 2, 3 and on, lowest running balance first, with ties by id. One that's joining for the first time has running figures of 0, and no `this_semester`. One that's coming back has the balance that it left with.
- Every other partner that has had a share so far comes after them, in the same order, with its figures and no `priority`.
- The standings and a close take time in proportion to the charges and shares so far. They run out of memory at about 1.7 million shares, such as 17,000 programs that each have 100 partners.
- Amounts are kept to 0.01. A calibration's odd hundredths go to the first programs by id. A partner's go by largest remainder, and then by id.

**Closing**
- A date is `missing` if the almanac has no night for it, even if it's still to come. A night is `unlogged` once its dawn has passed, if all of it is idle. One logged minute of any kind is enough.
- A close is refused with the first that applies of `semester_closed`, `not_over`, `earlier_open` and `gaps_remain`. A semester is over once the date in UTC is past its `last_night` and all of its dawns have passed.
- A close waits up to five minutes for changes to its semester that are under way, and counts them.
- While a semester is closed, even a director gets `semester_closed` for adding, correcting or deleting an entry that has or would have a minute in its nights, supplying its almanac, adding or deleting one of its programs, changing one's allocation or shares, or setting up an earlier semester.
- The exception is a correction to weather or a fault that keeps its kind, and covers exactly the same minutes of every closed night. So its note can change, and an end that's in twilight or an open night can move. Work can't be corrected at all, even in its note.
- A closed program's title and astronomers can change. Its shares count as the same in any order.
- A closed semester's `priority_for` and priorities still follow the later semesters, and so does which joining partners are listed. The record of a close leaves those partners out.
- Semesters are reopened latest first. A reason is any 1 to 2,000 characters, even spaces.

**An astronomer's nights**
- A night is their own if an entry of any kind has a minute in it and names a program whose team they're on. That goes by the log and the teams as they now stand, whether or not the night has ended or its semester is closed.
- Their `charges` list only their own programs. The `totals` are the whole night's, even where they show what one other team's work cost.
- Any other night gets the same 404 as a date that isn't in the almanac.

**What an astronomer can work out**
- Their charges show the entries' ids, whose gaps tell how busy the log is. They also show how many minutes an entry lost, and roughly how many programs shared a calibration.
- The totals of their own nights include other programs' work. So they can tell how much of each kind the others had and what it cost in all, but not which programs those were, or how they divided it.

**Setting up**
- A semester has up to 366 nights and 100 partners, and can't overlap another. Its terms can't be changed, but it can be deleted, with its almanac, while it has no programs, no entry needs its nights and it has never been closed.
- The director sets each semester's moonless weight, above 1 and up to 10. A minute is moonless or moonlit, as the supplied table says, with no grade for the moon's phase.
- Shares are percents with two places, so they can't be exact thirds. One of three equal partners gets 33.34.
- A night lasts at most 24 hours, has at most 10 spans of moonlight, and can't overlap another. Its dusk, in UTC, is on its date or on the day before or after.
- A night that an earlier version stored with moonlight more than 24 hours outside it still counts as it stands. It can only be supplied again with that mended.
- A night can't be taken out of the almanac. One that was supplied by mistake is idle time, which moves no balance beyond rounding.
- A change to the almanac that would leave a log entry in no night is refused with `entry_stranded`, until someone corrects or deletes the entry. So is deleting a semester whose nights are an entry's only ones.
- A program's partners must have shares of its semester. Changing its shares also redivides what it has already been charged. It has at most 200 astronomers, and can't be deleted while the log names it.

**Accounts**
- An account can't be deleted or given another role. To shut someone out, issue them a new token and throw it away. A director takes more, as README.md says.
- A new token uses one of the two connections that each copy keeps back from transactions, so `SQL_POOL`, which is 16 unless it's set, should be at least 3.
- Account 1 has two ways in: `ADMIN_TOKEN`, and any token that was issued for it. Replacing one doesn't end the other.
- Shutting a director out doesn't end the tokens that they issued, and they were shown each one.
