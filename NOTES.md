# Notes

## Open questions

SPEC.md is a brief, so these were decided here. The ministry should confirm them.

1. **What is the formula?** The brief names its inputs only. Extra time is the time that the
   remaining bytes need at the observed pace, plus a margin, plus the outages, up to the cap. Each
   filing window sets its own cap, margin and slowest pace.
2. **Does the cap also limit credit for an outage?** Here it does. So an outage that lasts through
   all of the capped time, or is only recorded after it, leaves an upload late. The remedy is a new
   window.
3. **Which wins if the cap and a promise disagree?** The promise. If office hours grow after a
   deadline was given, it stays, though the new calendar may count more than the cap before it.
4. **When is a deadline "given"?** When the applicant declares their files. The closing time that a
   window advertises follows the calendar both ways, so it can still get earlier for those who
   haven't declared.
5. **When is an upload "under way"?** Once one whole block has arrived. Someone who has only
   declared by closing has no pace, and gets credit for outages alone.

## Rules that must always hold

1. A deadline that I've been given never gets earlier, whatever happens to the calendar.
2. My block is taken if it arrives before my deadline, and nobody's is taken after theirs.
3. What's filed is exactly what was declared before closing: nobody uses extra time to change a file.
4. Nobody's extra time is more than the cap, and none of mine is spent while the office is closed.
5. Each second of an outage is credited once, however many records cover it.
6. A block that was acknowledged is never lost, and my receipt never changes.
7. Only I and the ministry's staff can see my filing, and only I can add to it or withdraw it.
