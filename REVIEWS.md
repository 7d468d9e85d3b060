# Reviews

## 2027-01-09, at 3f71e2f: no bug found

### What was tried, on the built server
- **Seasons.** 1,619 random ones, of every size, checked from the JSON alone: the grain account, each minute of each timeline, warnings, inspections, and the lives of combines' parts. 3,232 of their debriefs' choices were each played by a real co-op with the same seed, and all agreed.
- **Callers.** A stranger and a call with no token on each of a co-op's routes, values at and past the limits, odd names and malformed bodies, repeated idempotency keys, 70 foundings against the quota of 50, and deleting an account that's in 50 co-ops just before a kill.
- **Restarts.** A kill on each day of 160 six-farm co-ops that had just agreed, an outage of two evenings, and 20 co-ops from the first build that landed, renamed and played to the end. 80 six-farm debriefs, 40 at a time, took 9 s in all.
- **The data folder.** It works through a link, and a second server is refused. A journal that's missing, has a changed bit or has lost part of a saved change stops the server from starting.

Not tried: a full disk, the machine's clock being set back, and reply times as a leak.

### For the owner to decide
None of these is plainly against the written rules, but each could hurt a player or a trainer.

1. **Should day 6's report and the debrief give a breakdown the same cost?** Both count to the rain, yet they can be far apart. With 2 farms and seed 60, give every combine and cart all six fields in the order shown, and inspect nothing. Day 6's report prices combine-2's knife at 35.985 t (18 t an hour), and the debrief at 3.285 t (1.6 t an hour). That combine's bearing had 11 minutes left, and may fail in the debrief's replay but not in the report's. Both follow README.md, but a trainer who is teaching what an hour costs gets two answers. A lone breakdown on day 6 was priced differently in 12 of the 1,619 seasons.
2. **Should a player be able to read the answers first?** NOTES.md allows for someone who searches for the seed. With a small seed, like README.md's 1, that needs no code of ours. For a co-op with seed 42, another player founded co-ops with seeds 0, 1, 2 and so on until the forecast matched, played that seed alone, and read in its debrief which noises are harmless. A script did it all in under a second. README.md doesn't tell a trainer to pick a large seed.
3. **Should a co-op be able to remove someone?** An invitation still works after it's been used, so anyone it's passed to can take a free farm. They can then change every order and the name, or hold each day until `runs_at` by never agreeing. Nobody can remove them, and the invitation only changes when someone leaves.
4. **Should a newcomer be let in while a day is under way?** One who joins just after the last agreement gets 201, and sees day 1 with `is_ready` false. The day then runs early without them, though rule 5 says "every one of us". The gap is short, but sending both requests at once hit it in 126 of 150 tries.
5. **Is it fine that 13% of breakdowns show a gain** under random plans? It also happens with a beginner's plan. With the plan in 1 and seed 30, combine-2's nine-hour bearing failure on day 4 costs -50.447 t. README.md explains it, but the report itself doesn't.
6. **Should a name that shows as blank be accepted?** A lone U+200B is, as NOTES.md says, so such a co-op is hard to find in a list. Any neighbor can rename it.
