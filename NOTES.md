# Notes

## Open questions about the spec
- **When does the next day run?** SPEC.md doesn't say how long an evening is. Here it ends when every neighbor is ready, or when the co-op's own time limit is up, so one absent player can't stall the rest.
- **Who may assign a shared machine?** Here any neighbor may, and the latest order stands. Grain is pooled, and the co-op has one score.
- **Is "dry grain" the grain's weight without its water?** It's taken so. Every ton in the game is dry matter, so drying never changes a total.
- **Can a part fail from anything but wear?** SPEC.md leaves room for it. Here none does, so every breakdown was a choice.

## Rules that must always hold
1. A combine stops whenever its tank is full and no cart is beside it.
2. Every kilogram of dry grain is accounted for, from field to store. None appears, and none goes missing.
3. A part never fails unless an earlier day's report showed us its symptom.
4. Each day runs once, in order, and its report never changes afterward.
5. A day doesn't run early unless every one of us agreed to the plan as it stands.
6. Only our co-op's neighbors can see it or give it orders.
7. The timeline explains every minute of each combine's working day.
