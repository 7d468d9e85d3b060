# Notes

## Rules that must always hold
1. A combine stops whenever its tank is full and no cart is beside it.
2. Every kilogram of dry grain is accounted for, from field to store. None appears, and none goes missing.
3. A part only fails from wear, after an earlier day's report showed us its symptom, and within the life that the handbook gives it.
4. Each day runs once, in order, and its report never changes afterward.
5. A day doesn't run early unless every one of us agreed to the plan as it stands.
6. Only our co-op's neighbors can see it, give it orders or rename it.
7. The timeline explains every minute of each combine's working day. A new one only says `no_cart_sent` when no cart had that combine's field on its list, and only says `carts_elsewhere` when one did.
8. Nothing that we're sent says whether a noise is harmless, or how long its part has left, until it fails or is inspected. Its loudness is the only hint. These secrets end with the season, in the debrief alone, and needn't hold against someone who picks the `seed` or searches for it.
9. In a new co-op, until cutting ends, no cart sets off for a later field on its list while a working combine heads for an earlier one.
10. Our co-op can only be renamed to a name that a new one could have. Renaming never starts or delays a day, and never changes what we harvest.
11. A debrief's `saved_if_left_tons` and each of its choices are exactly what a co-op with our seed, our carts' timing and those orders would save. So the choice that we really made shows what we really saved.
12. Reading a debrief changes nothing, and it's the same for every neighbor, every time.
13. A debrief never advises inspecting a part that would have lasted to the season's end, at 08:00 after day 6.
14. An upgrade never changes the tons in our reports or our debrief, or takes our debrief away.

## Other rules that a player would notice

### Co-ops
- Each farm has three fields, which are in the co-op whether or not someone has joined for it. Grain is pooled, and the co-op has one score.
- There are two combines and three carts for two or three farms, three and five for four farms, and four and six for more. The crop and the dryer grow with the combines.
- A newcomer may join at any time while a farm is free. An invitation can be reused, and nobody can be removed. It changes whenever someone leaves, and the last to leave deletes the co-op and its reports.
- A member is in at most 50 co-ops, finished ones included.
- White space in a name is Unicode's White_Space. A name of only zero-width characters is accepted, though it shows as blank.
- A bad name gets its 400 before the co-op is looked up, so an outsider gets that whether or not the co-op exists.

### Evenings
- The first evening starts when the co-op is founded. Each later one is counted from when the last day ran, so an outage runs at most one day unplanned.
- Any neighbor may assign any machine, and the latest order stands. An order that changes nothing leaves `revision` as it was.
- The whole forecast is known from the start, and is always right.

### Combines and carts
- A day runs from 08:00 to 08:00. Carts and the dryer work on through the night, and a timeline ends when cutting does.
- A full combine may still drive to its next field. If the last field on its list is finished while it's driving there, it still arrives, and waits there for a cart. With an empty tank, it draws no cart to a field that it won't cut.
- In the minute that a combine with grain sets off, it counts for both fields, and a cart serves whichever it lists first. So a cart that lists the new field first leaves without that last unloading.
- Of two combines in a field, the later-numbered one sets off in the very minute that the other finishes it. A cart that's empty in the yard counts it at once, and one that's in a field reacts a minute later.
- At a full bin, the cart that has waited longest tips first. Time at an inspection doesn't count, and a tie goes to the lower number. A dry load never waits.

### Grain
- Every ton is weighed without its water, so drying never changes a total.
- Grain is two points damper for two hours after the dew lifts. It only spoils by heat in the dryer's bin.
- After the rain, the account counts all that wasn't stored as spoiled, while `uncut_tons` and `holds_tons` still show where it lies.

### Parts and their costs
- A part only wears while its machine works: a combine cutting, a cart on the road, or the dryer drying. Its life in the handbook counts from its symptom's first report. Once it's inspected or repaired, it lasts the rest of the season.
- The mechanic takes at most six inspections a day, in the order that they were booked. Repairs don't wait for the mechanic, and are all done by the next 08:00.
- A day's total cost is from a run with no breakdowns at all, so the costs of single ones needn't add up to it.
- A cost's minutes only count up to the end of cutting, except for the dryer's. If two parts of a machine fail together, the day's total counts their minutes once. A debrief's costs have the real season's minutes.
- In a replay, a booking that's skipped takes no time, and isn't one of the mechanic's six. A worn part that the replay keeps from failing is still replaced if it's inspected.
