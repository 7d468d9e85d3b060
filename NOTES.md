# Notes

## Rules that must always hold
1. A combine stops whenever its tank is full and no cart is beside it.
2. Every kilogram of dry grain is accounted for, from field to store. None appears, and none goes missing.
3. A part never fails unless an earlier day's report showed us its symptom.
4. Each day runs once, in order, and its report never changes afterward.
5. A day doesn't run early unless every one of us agreed to the plan as it stands.
6. Only our co-op's neighbors can see it or give it orders.
7. The timeline explains every minute of each combine's working day.
8. Nothing that we're sent says whether a noise is harmless, or how long its part has left, until it fails or is inspected. Its loudness is the only hint. These secrets end with the season, in the debrief alone.
9. A part only fails within the life that the handbook gives it.
10. A new report only says `no_cart_sent` when no cart had that combine's field on its list, and only says `carts_elsewhere` when one did.
11. A debrief's `saved_if_left_tons` and each of its choices are exactly what a co-op with our seed, our carts' timing and those orders would save. So the choice that we really made shows what we really saved.
12. Reading a debrief changes nothing, and it's the same for every neighbor, every time.
13. Only a neighbor can rename our co-op, and only to a name that a new co-op could have.
14. Renaming never starts or delays a day, and never changes what we harvest.
15. In a new co-op, until cutting ends, no cart sets off for a later field on its list while a working combine heads for an earlier one.
16. An upgrade never changes the tons in our reports or our debrief, or takes our debrief away.
17. A debrief never advises inspecting a part that would have lasted to the season's end, at 08:00 after day 6.

## Other rules that a player would notice
- An evening ends when every neighbor is ready, or when the co-op's own time limit is up, so one absent player can't stall the rest.
- Any neighbor may assign any machine, and the latest order stands. Grain is pooled, and the co-op has one score.
- Dry grain means dry matter. Every ton in the game is weighed without its water, so drying never changes a total.
- Parts fail only from wear, so every breakdown was a choice.
- A full combine stops cutting, but may drive to its next field.
- The secrets needn't hold against someone who picks the `seed`, or searches for it from the forecast.
- A spare cart doesn't move on down its list. Three carts with the same list all serve its first working field.
- In the minute that a combine with grain sets off, it counts for both fields, and a cart serves whichever it lists first. So a cart that lists the new field first leaves without that last unloading.
- Of two combines in a field, the later-numbered one sets off in the very minute that the other finishes it. A cart that's empty in the yard counts it at once, and one that's in a field reacts a minute later.
- A combine with an empty tank doesn't draw carts to a field that it won't cut, even while it's still driving there.
- A day runs from 08:00 to 08:00. Carts and the dryer work on through the night, and a timeline ends when cutting does.
- If the last field on a combine's list is finished while it's driving there, it still arrives, and waits there for a cart.
- At a full bin, the cart that has waited longest tips first. Time at an inspection doesn't count, and a tie goes to the lower number. A dry load never waits.
- A report that was stored before there was a `carts_elsewhere` says `no_cart_sent` for both.
- The whole forecast is known from the start, and is always right.
- There are two combines and three carts for two or three farms, three and five for four farms, and four and six for more. The crop and the dryer grow with the combines.
- One player can play alone, since every farm's fields are in the co-op whether or not someone has joined for it.
- The first evening starts when the co-op is founded. Each later one is counted from when the last day ran, so an outage runs at most one day unplanned.
- A newcomer may join at any time while a farm is free. An invitation can be reused, and nobody can be removed. It changes whenever someone leaves, and the last to leave deletes the co-op and its reports.
- A member is in at most 50 co-ops, finished ones included.
- The first day has no breakdowns, since no report came before it. A part only wears while its machine works (a combine cutting, a cart on the road, or the dryer drying), and the life in the handbook counts from its symptom's first report.
- The mechanic takes at most six inspections a day, in the order that they were booked. Repairs don't wait for the mechanic, and are all done by the next 08:00.
- A part that's been inspected or repaired lasts the rest of the season.
- Grain is two points damper for two hours after the dew lifts. It only spoils by heat in the dryer's bin.
- After the rain, the account counts all that wasn't stored as spoiled, while `uncut_tons` and `holds_tons` still show where it lies.
- In a report, a breakdown's cost is its own day's real difference, even when that's negative, or the co-op catches up later. The costs of single breakdowns needn't add up to the day's, which is from a run with none at all.
- A cost per hour only counts hours up to the end of cutting, except for the dryer's. If two parts of a machine fail together, the day's total counts their hours once.
- White space in a co-op's name is Unicode's White_Space. A name of only zero-width characters is accepted, though it shows as blank.
- A report that was stored before co-ops could be renamed shows the name that its co-op was founded with, even an unreadable one.
- A bad name gets its 400 before the co-op is looked up, as any malformed body does. So an outsider who sends one gets 400, whether or not the co-op exists.
- There's no debrief until day 6 has run, and none for a co-op that ran a day before plans were kept.
- A replay is the whole season again, with the same luck and each day's plan as it stood when that day ran, but for one change. All the parts wear as they then would. A booking whose part has no symptom that evening is skipped, takes no time, and isn't one of the mechanic's six.
- A debrief's costs run to the rain. They come from replays in which one part, or every part, never fails, though an inspection still replaces a worn one. Their minutes are the real season's.
- A debrief has each noise that a report of days 1 to 5 listed. Its choices are the later days on which the part hadn't yet failed and the mechanic had room, so there may be none. The inspection goes last in the queue, except on the day that it really happened.
- A noise's best day is the latest of the choices that save most, if that beats leaving it and its part `fails_if_left`.
