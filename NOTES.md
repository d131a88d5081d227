# Notes

## Open questions
SPEC.md is a short brief, so these were decided without the owner.
- **What does the date do?** A plan is for one day's work, on or before the date. It waits for a test to end only if there's no earlier plan, or if waiting breaks fewer working units. Days are in UTC.
- **Is a unit "reserved" before its test begins?** Yes, even if the test is after the demonstration, since no plan gives the parts back.
- **May a chosen unit be reserved?** Yes. It isn't opened on a day of its test, and it keeps every part that suits it.
- **Does the lead name the units?** Yes. There's no "any three units".
- **Whose is the connector?** The part's. Each kind of part has at most one limit, and each removal from a unit is one unplugging. Wear on the unit's own socket isn't followed.
- **May an engineer do what a plan may not?** Yes. A removal from a reserved unit, or one past a limit, has already happened, so it's recorded with a warning.

## Rules that must always hold
1. Every part is in exactly one unit, bin or scrap record, and no slot holds two parts.
2. Every removal and installation is on record, and every removal counts against the connector.
3. A plan never robs a unit that's reserved for a test.
4. A plan never takes a connector past its unplugging limit.
5. A plan never reaches through a part. Whatever it removes just to reach another, it puts back.
6. After a plan's steps every chosen unit works, and the holes are exactly those that it lists.
7. A plan doesn't break a working unit when spares and incomplete units would do.
