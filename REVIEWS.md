# Reviews

## 2027-01-08, after changing a job's date (e8b0548)
**No bug was found.** All of this was tried on the built program. To make days pass, the stored dates were moved back.

- **Random work:** 113 fleets of 4 to 12 units, with 160 events each. About 3,500 requests for a job agreed with a brute force on whether there's a plan, the working units broken and the day. Of about 7,500 changes of date, none changed another job's state, and no refused one changed anything. No step robbed a reserved or held unit, or passed a limit.
- **Choosing donors:** 144 fleets of twelve units, with 40 or 100 slots one behind another. Each plan broke the fewest units, in at most 0.4 s.
- **The largest job:** 100 units of 100 slots, 20,000 parts and 20,000 steps, with the longest names. It took 2.5 s to accept, 0.8 s to show, give another date or do a step of, and 300 MB. Sent again with its key, a job that large gets 409 `already_done`, and isn't saved twice.
- **Callers:** a stranger, an engineer on a lead's route, a closed account's retry, and one key sent eight times at once. On two copies, two lapsed jobs and a new one raced for one camera 60 times, and just one won each time. One copy was killed as each of a job's steps was sent to both, and each step was counted once.
- **Odd input:** the years 0, 1 and 9999, NULs and half characters in notes, repeated and unknown fields, bad ids and cursors, and the zones furthest ahead and behind.

### For the owner to decide
Each of these follows README.md, NOTES.md or the ticket, but could hurt someone. They start from the ticket's three units, on the 8th. "The job" is for P1 by the 8th, and borrows C2 from P2.

1. **A done job can be put off onto a unit that no longer works, and nothing says so.** Accept a job for P2 by the 8th. On the 9th, a job for P1 takes P2's camera. Changing the first job's date to the 12th is 200 and `done`, with no `problem`, though P2 has no camera to show. Should the reply warn of that?
2. **A job that comes back can break a working unit, while its hole says that it won't.** Accept the job while L2 is faulty. On the 9th, mark L2 good, add a spare camera, and change the date. The job is `open`, its hole still has `was_working: false`, and its steps take C2 from the working P2 with no warning. Should the lead be told that the holes are out of date?
3. **A reserved unit can lose its lid to a plan.** Do the job's step 1. On the 9th, reserve P2, mark L3 faulty and add a spare camera. A job for P3 fits L2 as a spare and lists no hole, and L2 drops out of the first job's `loose_ends`. Should a loose end's part be kept for its unit?
4. **A unit that's held for a demonstration can be left open, with no loose end.** P2 is held through the 15th. A second job, by the 8th, takes off L2 to replace a faulty C2, and lapses. Its `loose_ends` is empty, and nothing holds L2. Should it be listed?
5. **A job that's waiting for a unit stops that unit from being mended for its own demonstration.** P2 is held through the 10th, so a job for P1 by the 15th is for the 11th. L2 goes faulty, and there's a spare lid. A plan for P2 by the 10th is `held`, and so is putting P2's demonstration off to the 11th. The only way to a plan is to cancel the waiting job.
6. **A lapsed job can't pick up while another job has a donor that it has finished with.** Do the job's steps 1 to 3, which close P2. On the 9th, accept a job that fits a spare camera to P2. The first job's remaining steps don't touch P2, but changing its date is 409 `held`. NOTES.md says to pick an earlier date, but even today is refused. This is part of the first open question there.
7. **A step that's done by hand while its job has lapsed isn't counted, and gets no warning.** Do step 1, and on the 9th send step 2's move to `POST /moves`. With a new date the job is `stuck` until C2 goes back in. Taking it out again brings its count to 6, where 5 would have done. Should such a move count once the job is back?
