# Notes

## Open questions
- What if a job's next step is a `put_back`, but a reservation has the job stuck because of a later step? The ticket says that a reservation never stops a `put_back`, so that step is accepted, by either route, and the job stays `stuck`. It's still `not_open` if anything else is wrong with the job.
- Should a lid be kept for a unit that an open or stuck job holds? The ticket keeps only a part that's in `loose_ends`, and that hold still leaves the move out. So a lid that an earlier job left off such a unit is a spare, even if the unit is reserved, unless the lid is held too.

## Rules that must always hold
1. Every part is in exactly one unit, bin or scrap record, and no slot holds two parts.
2. Every removal and installation is on record, and every removal counts against the connector.
3. A plan never robs a unit that's reserved for a test.
4. A plan never takes a connector past its unplugging limit.
5. A plan never reaches through a part. Whatever it removes just to reach another, it puts back.
6. After a plan's steps every chosen unit works, and the holes are exactly those that it lists.
7. A plan doesn't break a working unit when free parts from bins and incomplete units would fill the chosen ones.
8. A plan moves no part for nothing, and each step's reason is true.
9. Each obstacle is true of the slot, part or unit that it names.
10. Nothing is read or saved with a token once it's been replaced. The admin has no token but `ADMIN_TOKEN`.
11. A test protects its unit until midnight in the workshop at the end of its last day.
12. Once an account is closed, nothing more is read or saved with any token of its own, and it never gets another.
13. Closing an account loses no record and frees no reserved unit.
14. No plan or job takes what another job holds on its day, even when two leads ask at once, or a date is changed.
15. A job's steps are done once each, in order, and a step is marked done exactly when its move is on record for that job.
16. An open job's remaining steps make its units work, without robbing a reserved unit or passing an unplugging limit.
17. A job's saved plan never changes. The demonstration's date is no part of that plan.
18. Changing a date moves no part, and never changes a job's steps or which of them are done.
19. A change of date that's refused leaves everything as it was.
20. Sending more requests with a token can't keep a lead from ending it.
21. No plan uses the part in a reserved or held unit's loose end, unless that unit is chosen.
22. A done job has a `problem` exactly when it holds a unit that doesn't work.

## Other rules
- A unit works if every slot has a part that isn't faulty, of a revision that the slot accepts.
- A unit that's only open is incomplete, so unless it's held, it's a preferred donor while its lid is on the bench. A plan doesn't put back what an earlier plan or job took off.
- Whoever asks for a plan names the units. There's no "any three units".
- A plan is for one day's work, on or before the date. It waits for a test or a done job's hold to end only if there's no earlier plan, or if waiting breaks fewer working units.
- A unit is reserved before its test begins, even if the test is after the demonstration, since no plan gives the parts back.
- A chosen unit may be reserved. It isn't opened on a day of its test, and it keeps every part that suits it.
- A donor isn't given a replacement. If P1 needs P2's revision B camera, and P2 would work with a spare A, the plan still leaves P2 broken. Choosing both units gets the trade.
- A plan holds nothing until it's accepted as a job, so two plans may count on the same spare.
- A job's `units` are sorted, and listed once each. One that has no plan is `impossible`, even at the quota.
- A unit doesn't work while its lid is off, so a done job has a `problem` even while a second job is mending its unit.
- A job's plan is for the fleet as it was when the lead asked. It's made again if something spoils it before it's saved, but not if a better one has just become possible.
- An open or stuck job still holds the units and parts of the steps that it has done. A part that's merely in a held unit has an empty `held_by`.
- A later date that would give a job something that another job has is 409 `held`, after the other three codes, with words that name the other job. The lead can cancel the other job. Otherwise a done job may be able to take an earlier date. That doesn't help a lapsed job, whose lead can accept a new job instead. It's refused when:
  - A lapsed job would hold a unit or a part that an open or stuck job now holds, even for a step that's already done.
  - A lapsed job's remaining steps would open a donor, or borrow from a chosen unit, that a done job holds.
  - A done job would hold a unit on or after the `day` of an open or stuck job whose remaining steps do that to it.
- If the date goes back, as when two copies' clocks differ or `TIME_ZONE` is changed, a lapsed job holds its things again. But it's `stuck` if its remaining steps touch what a later job has taken.
- A date that's past is 400, even for a cancelled job. One that's no later than the old date is never refused as `held`.
- A change of date doesn't look at tests, or at where the parts now are. So a lapsed job may come back `stuck`, and a done job may hold a unit that has since been robbed, which its `problem` then names.
- A lapsed job that's given a new date may mend a chosen unit that a done job holds, as a new job may.
- A done job's hold counts as a reservation when another job is judged `stuck`. So it doesn't stop a `put_back`, but a second job for that unit is stuck if the part that it was to replace turns out to be good.
- A plan doesn't touch a held part that has been moved by hand into a free unit. If it would have to come out to mend that unit, the obstacle is `held`, with the `part` as well as the `unit` and the `job`. Other obstacles are listed beside it.
- A hold doesn't make a unit `is_reserved`, or give the warning `reserved_unit`.
- A step's move that's sent to `POST /moves` when the step would be refused, as when it's too early or its job is stuck, isn't counted later. The part has to go back for the job to go on.
- A loose end that was put back is listed again if its part returns to the job's bin.
- A job that was accepted before a unit was reserved or held keeps that unit's lid, even if it lapses and is given a new date.
- A part that's in the loose ends of two reserved or held units is only used if both are chosen.
- A plan needn't be the very best, and a reply doesn't say when it isn't. A donor with two parts that suit can cost 32 steps where 24 would do. With 40 units, the search often stops before it has found the fewest to break.
- A plan's holes are those that it makes. `GET /units` shows the older ones.
- The connector is the part's. Each kind of part has at most one limit, and each removal from a unit is one unplugging. Wear on the unit's own socket isn't followed.
- The limit protects a faulty part too. One with no unplugging left makes its unit `worn_out`, until someone removes it by hand.
- A plan may use a connector's last unplugging. A spare at its limit may be fitted, and one past it may not. A part past its limit still works where it is.
- A chosen unit that isn't reserved may hand a good part to another chosen unit, and take a different revision in its place.
- If several slots compete for too few parts, `no_part` names as many of them as would go without. It's judged on the last day that the work could be done, or on the date if there's none.
- `worn_out` names only the outermost worn part, and isn't joined by a `no_part` for that slot. So clearing one obstacle can show another.
- If tests leave no day for the work, `under_test` names every chosen unit that needs work and has a test by the date. Moving just some of those tests may be enough.
- A part that goes from one unit to another waits in the bin, so it takes two steps.
- An engineer may do what a plan may not. A removal from a reserved unit, or one past a limit, has already happened, so it's recorded with a warning.
- A move is refused while the record has another part in its way. A new part may be entered behind others, since it's already there.
- A faulty part, or one of the wrong revision, may be installed. One of another kind may not.
- Reservations of one unit may overlap.
- Any lead can add an account, take a token for another, or close one, even their own. Two accounts may have one name.
- Closing an account doesn't look at an `idempotency-key`, since doing it twice is harmless.
- Bins, kinds, designs and units aren't renamed or deleted. A kind's limit, a unit's design and a design's slots don't change, apart from their revisions.
- A name has 1 to 64 ASCII letters, digits, dots, dashes or underscores, and begins with a letter or a digit. Case matters, but two serials can't differ by case alone.
- The quotas are 100 units, 100 slots in a design, 50 revisions for a slot, 20,000 parts that aren't scrapped, 50 unfinished reservations for a unit, and 200 jobs that hold anything. A count that's sent is at most 1,000,000, a note 2,000 characters, and a body 64 KiB.
