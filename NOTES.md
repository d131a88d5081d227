# Notes

## Rules that must always hold
1. Every part is in exactly one unit, bin or scrap record, and no slot holds two parts.
2. Every removal and installation is on record, and every removal counts against the connector.
3. A plan never robs a unit that's reserved for a test. The reservation lasts until midnight in the workshop at the end of the test's last day.
4. A plan never takes a connector past its unplugging limit.
5. A plan never reaches through a part. Whatever it removes just to reach another, it puts back.
6. After a plan's steps every chosen unit works, and the holes are exactly those that it lists.
7. A plan doesn't break a working unit when free parts from bins and incomplete units would fill the chosen ones.
8. A plan moves no part for nothing. Each step's reason is true, and so is each obstacle, of the slot, part or unit that it names.
9. No plan uses the part in a reserved or held unit's loose end, unless that unit is chosen.
10. No plan or job takes what another job holds on its day, even when two leads ask at once, or a date is changed.
11. A job's steps are done once each, in order, and a step is marked done exactly when its move is on record for that job.
12. An open job's remaining steps make its units work, without robbing a reserved unit or passing an unplugging limit.
13. A done job has a `problem` exactly when it holds a unit that doesn't work.
14. A job's saved plan never changes. Changing its date moves no part and changes nothing else that's saved, and a change that's refused leaves everything as it was.
15. Nothing is read or saved with a token once it has been replaced or its account closed. A closed account never gets another, and the admin has none but `ADMIN_TOKEN`.
16. Sending more requests with a token can't keep a lead from ending it.
17. Closing an account loses no record and frees no reserved unit.

## Other rules

### Parts and units
- A unit works if every slot has a part that isn't faulty, of a revision that the slot accepts. So one whose lid is merely off is incomplete, and is a preferred donor unless it's reserved or held.
- A faulty part, or one of the wrong revision, may be installed. One of another kind may not.
- A move is refused while the record has another part in its way. A new part may be entered behind others, since it's already there.
- An engineer may do what a plan may not. A removal from a reserved unit, or one past a limit, has already happened, so it's recorded with a warning.
- The connector is the part's, so wear on the unit's own socket isn't followed. A part that's past its limit still works where it is.
- Reservations of one unit may overlap. Only they make it `is_reserved`, or give the warning `reserved_unit`.

### Plans
- Whoever asks for a plan names the units. There's no "any three units".
- A plan is for one day's work, on or before the date. It waits for a test or a done job's hold to end only if there's no earlier plan, or if waiting breaks fewer working units.
- A unit is reserved before its test begins, even if the test is after the demonstration, since no plan gives the parts back.
- A chosen unit may be reserved, even on the day of the demonstration. It isn't opened on a day of its test, and it keeps every part that suits it.
- A chosen unit that isn't reserved or held may hand a good part to another chosen unit, and take a different revision in its place.
- A donor isn't given a replacement. If P1 needs P2's revision B camera, and P2 would work with a spare A, the plan still leaves P2 broken. Choosing both units gets the trade.
- A part that goes from one unit to another waits in the bin, so it takes two steps.
- A plan's holes are just those that it makes, and it doesn't put back what an earlier plan or job took off.
- A plan may use a connector's last unplugging. A spare at its limit may be fitted, and one past it may not.
- A reply doesn't say when its plan isn't the very best. A donor with two parts that suit can cost 32 steps where 24 would do, and with 40 units the search often stops early.

### Obstacles
- If several slots compete for too few parts, `no_part` names as many of them as would go without. It's judged on the last day that the work could be done, or on the date if there's none.
- The limit protects a faulty part too. One with no unplugging left makes its unit `worn_out`, until someone removes it by hand.
- `worn_out` names only the outermost worn part, and isn't joined by a `no_part` for that slot. So clearing one obstacle can show another.
- If tests leave no day for the work, `under_test` names every chosen unit that needs work and has a test by the date. Moving just some of those tests may be enough.
- If a held part has been moved by hand into a free unit, and would have to come out to mend it, the obstacle is `held`, with the `part` as well as the `unit` and the `job`. Other obstacles are listed beside it.

### Jobs
- A job's `units` are sorted, and listed once each. One that has no plan is `impossible`, even at the quota.
- A job's plan is for the fleet as it was when the lead asked. It isn't made again just because a better one has become possible before it's saved.
- An open or stuck job holds its things even before its `day`, and still holds the units and parts of the steps that it has done. A part that's merely in a held unit has an empty `held_by`.
- A done job has its `problem` even while a second job is mending its unit, since the lid is off.
- A done job's hold counts as a reservation when another job is judged `stuck`. So it doesn't stop a `put_back`, but a second job for that unit is stuck if the part that it was to replace turns out to be good.
- A `put_back` that's done while a reservation has its job stuck leaves the job stuck. It's refused as `not_open` if anything but a reservation is wrong with the job.
- A step's move that's sent to `POST /moves` when the step would be refused, as when it's too early or its job is stuck or has lapsed, isn't counted later. The part has to go back for the job to go on.

### Loose ends
- A loose end that was put back is listed again if its part returns to the job's bin.
- A lid that an earlier job left off a unit that an open or stuck job now holds is in no loose end. So it's a spare, even if the unit is reserved, unless the lid is held too.
- A job that was accepted before a unit was reserved or held keeps that unit's lid, even if it lapses and is given a new date.
- A part that's in the loose ends of two reserved or held units is only used if both are chosen.

### Changing a job's date
- A date that's past is 400, even for a cancelled job.
- Only a later date is refused as `held`, and only in these cases. The lead can then cancel the other job. Otherwise a done job may be able to take an earlier date, and a lapsed one can be replaced by a new job.
  - A lapsed job would hold a unit or a part that an open or stuck job now holds, even for a step that's already done.
  - A lapsed job's remaining steps would open a donor, or borrow from a chosen unit, that a done job holds. It may mend such a unit, as a new job may.
  - A done job would hold a unit on or after the `day` of an open or stuck job whose remaining steps do that to it.
- A change of date doesn't look at tests, or at where the parts now are. So a lapsed job may come back `stuck`, and a done job may hold a unit that has since been robbed.
- If today's date goes back, as when two copies' clocks differ or `TIME_ZONE` is changed, a lapsed job holds its things again. But it's `stuck` if its remaining steps touch what a later job has taken.

### Accounts, names and quotas
- Two accounts may have one name, and a lead may close their own. What's done with a token is recorded in its account's name, whoever took the token.
- Closing an account doesn't look at an `idempotency-key`, since doing it twice is harmless.
- Bins, kinds, designs and units aren't renamed or deleted. A kind's limit, a unit's design and a design's slots don't change, apart from their revisions.
- A name has 1 to 64 ASCII letters, digits, dots, dashes or underscores, and begins with a letter or a digit. Case matters, but two serials can't differ by case alone, even if one has been scrapped.
- The quotas are 100 units, 100 slots in a design, 50 revisions for a slot, 20,000 parts that aren't scrapped, 50 unfinished reservations for a unit, and 200 jobs that hold anything. A count that's sent is at most 1,000,000, a note 2,000 characters, and a body 64 KiB.
