# Notes

## Open questions about the spec
- **How many levels are "a few"?** At most four, unless the user says otherwise.
- **Can the new system add a one-off task to a visit?** We assume not. So an overdue task makes the first visit a service of its own level or a larger one.
- **Can the new system count calendar months?** We assume so, unless the user says that it only counts days.
- **What does a trip to the site cost?** Nothing, unless the user says. So by default a plan may add visits to spare a long task.
- **What if a task has no last completion date?** Nobody can say that it isn't overdue, so it goes into the first visit.

## Rules that must always hold
1. No task's interval gets longer.
2. No task's first new visit is later than its old due date, unless that date has already passed.
3. Overdue tasks go into the very first visit, which is then on the start date.
4. Each level's interval is an exact whole multiple of the level below, and there are no more levels than the new system allows.
5. Every date in a plan is one that the cycle really reaches from its starting point, and none is before the start date.
6. No task is lost: each one is in a plan, or is reported as one that can't be expressed.
