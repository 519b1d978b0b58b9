# Notes

## Open questions about the spec
SPEC.md is a short brief. Each of these was decided, and a different answer would change who is owed time.

1. **Is idle time usable?** Yes. Usable time is all of a night that wasn't lost to weather or a fault. Idle time and overhead are charged to nobody, so they leave every partner owed its share of them, and the balances add up to less than zero.
2. **Is "furthest below its share" an amount or a ratio?** An amount, in weighted minutes, carried over all semesters. A large partner that's 5% short can rank above a small one that's 20% short.
3. **How much more does moonless time weigh?** The director sets that for each semester, above 1 and up to 10. A minute is moonless or moonlit, as the supplied table says, with no grade for the moon's phase.
4. **Is twilight part of the night?** No. A night runs from the end of evening twilight to the start of morning twilight, so work in twilight is free.
5. **Who pays for setup?** The program that it was for. Setup for no program is the observatory's overhead.
6. **How is a calibration shared?** Equally among the programs that the operator lists as its users, however long each of them observed.

## What must always hold
1. Every minute of a night lands in exactly one category.
2. My program is never charged for a minute that was lost to weather or a fault.
3. An urgent interruption is charged to the program that interrupted, and not to the one that was interrupted.
4. Dividing a calibration among programs, or a joint program among partners, neither loses time nor makes any up.
5. Priority goes to the partner that's furthest below its share of usable time.
6. The charges always agree with the log and the almanac as they now stand, whatever was corrected, retried or sent at the same time.
7. An astronomer sees only their own programs, and only the director sees the standings or hands out time.
