# Reviews

## 2027-01-09, at 2e54ec3: one small bug

### Bug: a cart sets off for its second field on the morning that a combine is sent to its first
**Input.** Found two co-ops with 2 farms and seed 115, and inspect nothing. For day 1, give combine-1, cart-1 and cart-2 [alder-river], and combine-2 and cart-3 [birch-home]. For day 2, give combine-2 [birch-river]. Give cart-3 [birch-river] in one co-op, and [birch-river, alder-river] in the other.

**The right answer.** Combine-2 has the same day 2 in both. README.md says that carts "serve the first field on their list where a working combine can use them", and tells players to put a field first to get it a cart. Combine-2 heads for birch-river from 08:00, works there all day and never breaks down, so cart-3's second field shouldn't matter. A combine that's still on its way does count: given these lists for day 1 instead, combine-2 had the same timeline either way on each of 60 seeds.

**What it did.** With the longer list, cart-3 doesn't come until 09:17, which is after a round trip to alder-river. The report blames `carts_busy`.

| Cart-3's list | Combine-2's first wait | Its minutes of cutting | Day 2's `saved_tons` |
|-|-|-|-|
| [birch-river] | 09:24 to 09:57 | 390 | 320.669 |
| [birch-river, alder-river] | 08:50 to 09:17 | 363 | 312.643 |

Seed 103 does the same, though its dew keeps both combines from cutting until 08:30. A late dew hides the wait, but ordinary play meets the stray trip: by the model below, there was one in 218 of 300 seasons whose paired lists were redrawn each evening.

### What was tried, on the built server unless it says otherwise
- **Costs, hold-ups and lives.** 900 seasons of every size were rerun a minute at a time by a throwaway model, from their JSON. It agreed on every timeline and its totals, the debriefs' `plans`, 3,266 breakdowns' costs in reports, and 7,160 worn parts' lives, carts' and the dryer's included. It was written from the code, so it shares the code's reading of the rules.
- **A full disk,** both simulated and as a limit on file size. Changes get 507, reads work, and a day that's due waits and then runs once. `/healthz` still says ok meanwhile.
- **The clock,** only in a simulation: set back an hour, again across a kill, and two days forward and back. Each day ran once, and agreeing still ended the evening.
- **Upgrades.** One folder went through four earlier builds and this one, gaining 30 co-ops and some days under each. Views and reports read the same after each upgrade. 86 debriefs matched a fresh co-op's, and the other 64 were rightly `no_debrief`. Each earlier build then refused the folder, and left it usable.
- **A crowd.** 2,000 six-farm co-ops fell due together after an outage, and played on through a kill. With one seed and plan, their reports of days 1 to 3 were all alike. Another player's writes took at most 0.03 s.
- **Accounts and requests.** Odd members' names, a deleted member's name taken again, a logout, misspelled and repeated JSON fields, and a join's idempotency key replayed after leaving, by another member and on another co-op.

Still not tried: reply times as a leak.

### For the owner to decide
These follow the written rules, but could teach the wrong lesson. The six questions in the review below are still open. Both examples use 2 farms, all six fields for every combine and cart in the order shown, and no inspections.

1. **Should a debrief charge one breakdown for the timing of the others?** On seed 225, combine-2's knife stops it for two hours on day 4. The debrief says 160.754 t, or 80 t an hour, though a combine only cuts 18. Most of that is because its bearing would otherwise have failed late on day 5, and not on the morning of day 6. With paired lists, 9% of debriefs' breakdowns cost over 18 t an hour, and one cost 433. README.md says that other parts wear as they then would, but a trainer can't see when that has swamped the figure.
2. **Should a worn part that lasted the season have a `best_day`?** On seed 48, combine-2's knife is `left`, with 225 minutes to spare. The debrief still says to inspect it on day 4, for a gain of 119 t. That's the same luck for which a harmless noise is given no best day. It happened to 74 of 307 such parts, on seeds 0 to 299.

## 2027-01-09, at 3f71e2f: no bug found

### What was tried, on the built server
- **Seasons.** 1,619 random ones, of every size, checked from the JSON alone: the grain account, each minute of each timeline, warnings, inspections, and the lives of combines' parts. 3,232 of their debriefs' choices were each played by a real co-op with the same seed, and all agreed.
- **Callers.** A stranger and a call with no token on each of a co-op's routes, values at and past the limits, odd names and malformed bodies, repeated idempotency keys, 70 foundings against the quota of 50, and deleting an account that's in 50 co-ops just before a kill.
- **Restarts.** A kill on each day of 160 six-farm co-ops that had just agreed, an outage of two evenings, and 20 co-ops from the first build that landed, renamed and played to the end. 80 six-farm debriefs, 40 at a time, took 9 s in all.
- **The data folder.** It works through a link, and a second server is refused. A journal that's missing, has a changed bit or has lost part of a saved change stops the server from starting.

Not tried: a full disk, the machine's clock being set back, and reply times as a leak.

### For the owner to decide
None of these is plainly against the written rules, but each could hurt a player or a trainer.

1. **Should day 6's report and the debrief give a breakdown the same cost?** Both count to the rain, yet they can be far apart. With 2 farms and seed 60, give every combine and cart all six fields in the order shown, and inspect nothing. Day 6's report prices combine-2's knife at 35.985 t (18 t an hour), and the debrief at 3.285 t (1.6 t an hour). That combine's bearing had 11 minutes left, and may fail in the debrief's replay but not in the report's. Both follow README.md, but a trainer who is teaching what an hour costs gets two answers. A lone breakdown on day 6 was priced differently in 12 of the 1,619 seasons.
2. **Should a player be able to read the answers first?** NOTES.md allows for someone who searches for the seed. With a small seed, like README.md's 1, that needs no code of ours. For a co-op with seed 42, another player founded co-ops with seeds 0, 1, 2 and so on until the forecast matched, played that seed alone, and read in its debrief which noises are harmless. A script did it all in under a second. README.md doesn't tell a trainer to pick a large seed.
3. **Should a co-op be able to remove someone?** An invitation still works after it's been used, so anyone it's passed to can take a free farm. They can then change every order and the name, or hold each day until `runs_at` by never agreeing. Nobody can remove them, and the invitation only changes when someone leaves.
4. **Should a newcomer be let in while a day is under way?** One who joins just after the last agreement gets 201, and sees day 1 with `is_ready` false. The day then runs early without them, though rule 5 says "every one of us". The gap is short, but sending both requests at once hit it in 126 of 150 tries.
5. **Is it fine that 13% of breakdowns show a gain** under random plans? It also happens with a beginner's plan. With the plan in 1 and seed 30, combine-2's nine-hour bearing failure on day 4 costs -50.447 t. README.md explains it, but the report itself doesn't.
6. **Should a name that shows as blank be accepted?** A lone U+200B is, as NOTES.md says, so such a co-op is hard to find in a list. Any neighbor can rename it.
