# service-levels

Converts individually timed transmitter maintenance tasks into a few nested service levels, where each larger service includes the smaller ones, and carries over what is already due.

    stet release -o out/service-levels
    out/service-levels examples/tasks.csv --start 2027-02-01 --out plan.csv

That prints [this report](examples/report.txt), with each transmitter's plan, its extra labor, the shortened intervals and the conditions that can't be expressed. It also writes [this file](examples/plan.csv).

| Option | Meaning |
|-|-|
| `--start DATE` | The first day of the new system. It's required. |
| `--levels N` | The most levels that a transmitter may have, 4 by default. |
| `--visit-minutes N` | Travel and setup for each visit, 0 by default. Set it for remote sites, or a plan may add trips to spare a long task. |
| `--days-only` | Never plan in calendar months. |
| `--out PATH` | Also write the plans as CSV, replacing that file. |

It exits with 1 if the list has mistakes, which it names by line, with 2 for a wrong command line or an unreadable file, and with 3 if the output couldn't be written.

## The task list
It's a CSV file in UTF-8, like [this one](examples/tasks.csv), with these six columns in any order.

| Column | Holds |
|-|-|
| `transmitter`, `task` | Their names. |
| `interval` | Such as `30 days`, `2 weeks`, `6 months` or `1 year`, or `30d`, `2w`, `6m` or `1y`. Empty for a task that's done only on a condition. |
| `last_done` | Such as `2027-01-31`. If it's empty, the task counts as overdue. |
| `minutes` | The labor for doing it once. |
| `condition` | Any trigger other than the calendar, such as a reading or running hours. It's reported as one that can't be expressed. If the task has an interval too, it's planned by that. |

## Reading a plan
The levels are those that take the least labor a year, and each task goes into the largest level that comes round often enough. The visits of a cycle are numbered from 1, and the last is the largest service. With levels of 1, 3 and 12 months, visits 3, 6 and 9 are level 2, and visit 12 is level 3. The plan starts with the visit and the date that bring the least work forward.

A transmitter whose intervals are all in months or years is planned in calendar months, with visits no later than the 28th. Any other is planned in days, and a month then counts as short as it can be: 1 month is 28 days, 3 months are 89 and a year is 365.

The plan file has a row for each task that has an interval. `start_date`, `start_visit` and `cycle_length` belong to its transmitter. `level` is the smallest service that includes it, and `interval`, `unit` and `first_date` are that level's. Conditions are only in the report.

## What's proved
These hold for every plan that's made from a transmitter's intervals and due dates. [src/promises.stet](src/promises.stet) states them.
- Every task that has an interval is in a level.
- No task's interval gets longer, from whichever date it's counted.
- A task's first visit is never later than its old due date, unless that's before the start date.
- Overdue tasks are in the very first visit, which is then on the start date.
- Each level's interval is an exact whole multiple of the level below, and there are no more levels than allowed.
- Each level's first date is one that the cycle reaches from its starting point, and none is before the start date.

The proofs don't rule out a crash. Indexes and ranges that aren't proved are checked at run time.

Only tested: that the levels and the starting point are the cheapest (against searches of every choice, on small inputs), reading the list and working out its due dates, the labor figures, and writing the report and the plan file.
