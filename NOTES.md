# Notes

## Open questions about the spec
SPEC.md is a short brief. Each of these was decided. A different answer to any of the first ten would change who is owed time.

1. **Is idle time usable?** Yes. Usable time is all of a night that wasn't lost to weather or a fault. Idle time and overhead are charged to nobody, so they leave every partner owed its share of them, and the balances add up to less than zero.
2. **Is "furthest below its share" an amount or a ratio?** An amount, in weighted minutes, carried over all semesters. A large partner that's 5% short can rank above a small one that's 20% short.
3. **How much more does moonless time weigh?** The director sets that for each semester, above 1 and up to 10. A minute is moonless or moonlit, as the supplied table says, with no grade for the moon's phase.
4. **Is twilight part of the night?** No. A night runs from the end of evening twilight to the start of morning twilight, so work in twilight is free. An entry that's all in twilight, such as sky flats, is refused with `outside_nights`.
5. **Who pays for setup?** The program that it was for. Setup for no program is the observatory's overhead.
6. **How is a calibration shared?** Equally among the programs that the operator lists as its users, however long each of them observed.
7. **What if a change to the almanac would leave a log entry in no night?** It's refused, with the code `entry_stranded`, until someone corrects or deletes the entry. So is deleting a semester whose nights are an entry's only ones. Otherwise a mistyped dusk would wipe out charges unnoticed, and a forgotten fault would come back with the next almanac. The price is that a true correction of twilight has to wait for that too.
8. **Who is in the priority order for next semester?** The partners that have had a share so far. One that's leaving is listed, and can have priority 1. One that's joining isn't, though with its balance of 0 it would go before any partner in surplus. The alternative is to list just the next semester's partners, once it's set up.
9. **Can a night be taken out of the almanac?** No. One that was supplied by mistake counts as idle time that the partners are owed, unless it's logged as a fault or cut to a minute. The alternative is a route that deletes a night that no entry needs.
10. **Can shares be exact thirds?** No. They're percents with two places, so one of three equal partners gets 33.34. That's 10 more weighted minutes than the others in each 100,000. The alternative is whole parts, such as 1:1:1.
11. **Should account 1 have two ways in?** It does: `ADMIN_TOKEN`, and any token that was issued for it. Replacing one doesn't end the other, so after a leak, replace both. The alternative is to refuse to issue it a token.
12. **Should shutting out a director end the tokens that they issued?** It doesn't. They were shown each one, so they can sign in as those people until those tokens are replaced too. The alternative is to record who issued each token, and end them together.
13. **May an astronomer learn how busy the log is?** They can, from the gaps in their entries' ids. The alternative is random ids, which would change the API.

## What must always hold
1. Every minute of a night lands in exactly one category.
2. My program is never charged for a minute that was lost to weather or a fault.
3. An urgent interruption is charged to the program that interrupted, and not to the one that was interrupted.
4. Dividing a calibration among programs, or a joint program among partners, neither loses time nor makes any up.
5. Priority goes to the partner that's furthest below its share of usable time.
6. The charges always agree with the log and the almanac as they now stand, whatever was corrected, retried or sent at the same time.
7. An astronomer sees only their own programs, and only the director sees the standings or hands out time.
8. No change leaves a log entry without a minute in some night of the almanac.
9. Once a token has been replaced, nothing more is begun with it, even for a request that had partly arrived. Only a transaction that was already running may finish.

## Other rules
**The log**
- Times are whole minutes from 1900 on, with any offset. An entry has the minute that it starts at, and not the one that it ends at.
- An entry can't start in the future, but may end in it. It counts in every night that it reaches.
- An entry that an earlier version left in no night stays in the log, and counts for nothing until a night reaches it. It can be corrected or deleted.
- Work lasts at most 24 hours, and weather or a fault 366 days. A night has at most 1,000 entries, and a calibration 100 programs.
- A change to the log or the almanac has five minutes, and rewrites about 10,000 charges a second. One that needs longer gets 503 and changes nothing, so send the almanac in parts, or log or shorten a fault in steps.
- Of two interruptions, the one that started later gets the minutes that both cover. Two can't start in the same minute. An interruption's own setup is logged as part of it.
- A program can only be logged on a night of its own semester.
- An overrun isn't refused. The program's `remaining` goes below zero, and its partners are charged in full.
- Any operator may correct or delete any entry, however old. It then shows who wrote it last, and no history is kept.

**Standings**
- A night counts once its dawn has passed, even if nothing was logged for it. A program's own balance includes a night that's under way.
- A balance is what a partner used minus what it was entitled to, so a negative one is owed time. Ties go in order of the partners' ids.
- A partner that has no share of a later semester keeps its balance, and its place in the order.
- Amounts are kept to 0.01. A calibration's odd hundredths go to the first programs by id. A partner's go by largest remainder, and then by id.

**What an astronomer can work out**
- Their charges show the entries' ids (question 13). They also show how many minutes an entry lost, though not to what, and roughly how many programs shared a calibration.

**Setting up**
- A semester has up to 366 nights and 100 partners, and can't overlap another. Its terms can't be changed, but it can be deleted, with its almanac, while it has no programs and no entry needs its nights.
- A night lasts at most 24 hours, has at most 10 spans of moonlight, and can't overlap another. Its dusk, in UTC, is on its date or on the day before or after.
- A program's partners must have shares of its semester. Changing its shares also redivides what it has already been charged. It has at most 200 astronomers, and can't be deleted while the log names it.
- An account can't be deleted or given another role. To shut someone out, issue them a new token and throw it away. For a director, see questions 11 and 12.
