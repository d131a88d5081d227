# Reviews

## 2027-01-08, a second look at the same code (d6a620d)
**One bug was found.** All of this was tried on the built program.

### Bug: whoever has a token can keep a lead from ending it
**Input.** Start one copy with README.md's two units and a spare camera, S, on the bench. Add an engineer, account 2, and give it a token. With that token, open 16 keep-alive connections, and on each send this again as soon as it's answered. The lid is on, so each is 409 and changes nothing.

    POST /moves {"part": "C2", "from": {"type": "unit", "unit": "P2", "slot": "camera"}, "to": {"type": "bin", "bin": "bench"}}

A second later, as the admin, send `DELETE /accounts/2` or `POST /accounts/2/token`.

**Right answer.** 204 or 201, once the writes that are under way have finished, and then 401 for the old token. README.md says that these routes end the token, and they're its only cure for one that has leaked. The token's holder mustn't be able to prevent that.

**What it did.** The admin's request waited 30 s, and got 503 `it can't be done now`. The account stayed open, and the old token then scrapped S with 201, which can't be undone.
- With 16 connections, five of the six tries that the writes outlasted failed in this way. With 32, the one try did. With 12 it took 9 s, and with 8 under 0.5 s. This was on four cores.
- Both routes fail. A step that's refused as `out_of_order` does as well as the move.
- The server wasn't overloaded or holding callers off. Under the same load, closing another account or replacing its token took 0.01 s, and none of the engineer's requests got a 429 or a 503. Once the writes stopped, the same request succeeded at once.

### What else was tried
- **A real midnight,** in `Australia/Eucla` on two copies. A job lapsed, a reservation ended and a waiting job's day came, all at midnight. The lapsed job took a new date, and both were finished.
- **An upgrade** from 8072f26, with its data and the old copy still running. History, an engineer's token and an idempotency key carried over, and the admin's stored token ended.
- **Cut connections:** the database's connections were ended 128 times during 1,200 moves that were retried with keys. Each move was recorded once. One key for `POST /jobs`, sent eight times at once to two copies, made one job in each of 60 rounds.
- **Donors whose parts fit many slots:** 240 fleets of twelve units, with 40 to 100 slots, shared kinds, overlapping revisions and worn parts. A brute force found no plan that broke fewer units, and none where the answer was `impossible`.
- **Names and lists:** `NULL`, `007`, `history` and the like as every sort of name, through a whole job. Every paged list was read at four page sizes, with up to 476 items, tied dates and the longest notes.

### For the owner to decide
These are beside the seven below. The first four start from the ticket's three units, and "the job" is for P1 by the 15th.

1. **A unit whose lid is merely off is robbed before one that's really broken.** Put a camera in P3 and mark L3 faulty, and a plan for P1 takes that camera. Move L2 to the bench, and it takes P2's instead, with `was_working: false`, though P2 only needed its lid back. Should such a unit count as working?
2. **Reserving a donor halfway through a job stops it being closed.** Do steps 1 and 2, and reserve P2 for next month. That's 201 with no warning, and the job is `stuck`, so step 3, which puts L2 back, is refused. If L2 is put back by hand, the job stays `stuck` even after the reservation is cancelled, until L2 is unplugged again. Should putting a cover back be allowed, or the reservation warn?
3. **A unit can be promised for a demonstration during its test.** With P1 reserved from the 13th through the 17th, the job is accepted as `open`, and nothing mentions the test. Should it?
4. **A mistaken or false scrapping is for good, and may be in the wrong name.** A lead took a token for an engineer and scrapped a part, and its history names only the engineer. The part can't be moved back, and its serial can't be entered again. Should a lead be able to undo it, and should taking someone's token be on record?
5. **The largest fleets take longer than README.md's "a few seconds".** Take 100 units of 100 slots, one behind another: 12 empty, 24 free, and 64 whose tests end on different days. Plans for 3 to 12 units took 6 to 13 s, or up to 24 s with the longest names. When two jobs of six units were asked for at once, one got 503 after 31 s, and wasn't saved. With 100 open jobs of 200 steps, `GET /jobs` took 7 s. With twelve units, each of these plans and lists took under 0.3 s. Is that enough?

## 2027-01-08, after changing a job's date (e8b0548)
**No bug was found.** All of this was tried on the built program. To make days pass, the stored dates were moved back.

- **Random work:** 113 fleets of 4 to 12 units, with 160 events each. About 3,500 requests for a job agreed with a brute force on whether there's a plan, the working units broken and the day. Of about 7,500 changes of date, none changed another job's state, and no refused one changed anything. No step robbed a reserved or held unit, or passed a limit.
- **Choosing donors:** 144 fleets of twelve units, with 40 or 100 slots one behind another. Each plan broke the fewest units, in at most 0.4 s.
- **The largest job:** 100 units of 100 slots, 20,000 parts and 20,000 steps, with the longest names. It took 2.5 s to accept, 0.8 s to show, give another date or do a step of, and 300 MB. Sent again with its key, a job that large gets 409 `already_done`, and isn't saved twice.
- **Callers:** a stranger, an engineer on a lead's route, a closed account's retry, and one key sent eight times at once. On two copies, two lapsed jobs and a new one raced for one camera 60 times, and just one won each time. One copy was killed as each of a job's steps was sent to both, and each step was counted once.
- **Odd input:** the years 0, 1 and 9999, NULs and half characters in notes, repeated and unknown fields, bad ids and cursors, and the zones furthest ahead and behind.

### For the owner to decide
Each of these follows README.md, NOTES.md or the ticket, but could hurt someone. They start from the ticket's three units, on the 8th. "The job" is for P1 by the 8th, and borrows C2 from P2.

1. **A done job can be put off onto a unit that no longer works, and nothing says so.** Accept a job for P2 by the 8th. On the 9th, a job for P1 takes P2's camera. Changing the first job's date to the 12th is 200 and `done`, with no `problem`, though P2 has no camera to show. Should the reply warn of that?
2. **A job that comes back can break a working unit, while its hole says that it won't.** Accept the job while L2 is faulty. On the 9th, mark L2 good, add a spare camera, and change the date. The job is `open`, its hole still has `was_working: false`, and its steps take C2 from the working P2 with no warning. Should the lead be told that the holes are out of date?
3. **A reserved unit can lose its lid to a plan.** Do the job's step 1. On the 9th, reserve P2, mark L3 faulty and add a spare camera. A job for P3 fits L2 as a spare and lists no hole, and L2 drops out of the first job's `loose_ends`. Should a loose end's part be kept for its unit?
4. **A unit that's held for a demonstration can be left open, with no loose end.** P2 is held through the 15th. A second job, by the 8th, takes off L2 to replace a faulty C2, and lapses. Its `loose_ends` is empty, and nothing holds L2. Should it be listed?
5. **A job that's waiting for a unit stops that unit from being mended for its own demonstration.** P2 is held through the 10th, so a job for P1 by the 15th is for the 11th. L2 goes faulty, and there's a spare lid. A plan for P2 by the 10th is `held`, and so is putting P2's demonstration off to the 11th. The only way to a plan is to cancel the waiting job.
6. **A lapsed job can't pick up while another job has a donor that it has finished with.** Do the job's steps 1 to 3, which close P2. On the 9th, accept a job that fits a spare camera to P2. The first job's remaining steps don't touch P2, but changing its date is 409 `held`. NOTES.md says to pick an earlier date, but even today is refused. This is part of the first open question there.
7. **A step that's done by hand while its job has lapsed isn't counted, and gets no warning.** Do step 1, and on the 9th send step 2's move to `POST /moves`. With a new date the job is `stuck` until C2 goes back in. Taking it out again brings its count to 6, where 5 would have done. Should such a move count once the job is back?
