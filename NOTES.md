# Notes

## Rules that must always hold
1. No task's interval gets longer, between any two of its visits. So a plan in months keeps to the 1st to the 28th.
2. No planned task's first visit is later than its old due date, which is its last completion date plus its interval. If it's overdue, it goes into the very first visit, which is then on the start date.
3. Each level's interval is an exact whole multiple of the level below, and there are no more levels than the new system allows.
4. Every date in a plan is one that the cycle really reaches from its starting point, and none is before the start date.
5. No task is lost. Unless the list is refused, each row that has anything but white space in it is planned or reported under its own transmitter. A task with an interval is either planned or listed as too frequent, never both, and is listed only if none of the given levels fits it.
6. The plan file has each planned task once, with its own level, interval and starting point.
7. With `--intervals`, a level's number means the interval that was given for it, on every transmitter, and each planned task is in the largest level that fits it.
8. `--visit-day N` changes only the starting point of a plan in months, so that all its visits are on the Nth. It changes nothing in a plan that rule 2 keeps off that day, and never changes the levels, their unit, their tasks or the yearly labor.
9. Rows whose transmitter names differ only in the ways that README.md gives are in one plan. All other transmitters stay apart.
10. No work is planned or reported under a transmitter's or a task's name that has no letter or digit, or left unplanned for a condition that has none.
11. Quotes never join two full-width lines, as README.md defines them, into one task, condition or header.
12. Two ignored columns give the same answer whether or not they share a heading.

## Other rules

### Reading the list
- Every bad row is named, in line order, but broken quoting or a CR with no LF outside quotes stops the reading.
- If the header repeats or lacks any of the six columns, all of those are named, and no other mistake is.
- A last completion date after the start date is refused, and so is a task that's next due after the year 9999.
- `last_done` and `minutes` are ignored for a task that has no interval.
- A row of nothing but invisible characters, such as U+200B, isn't blank. It refuses the list, with its line number.
- A line ends at LF or CR LF, both for line numbers and for the rule on quotes. A lone CR inside quotes doesn't end one.
- A wrapped row with the wrong number of cells is refused for that, even if it also has two full-width lines.

### Refusing options
- Mistakes in `--intervals` itself are refused before the list is read, and only the first is named. A start that's too late for its months is only found in a list that has no bad rows.
- `--visit-day` is refused before the list is read. Its clash with `--days-only` is named before any mistake in `--intervals`, and its clash with levels in days or weeks only if those have no mistake. It's accepted even if every transmitter turns out to be planned in days.

### Planning
- A month after January 31 is the last day of February.
- Chosen levels don't depend on what's due, except that a start after the 28th can make them count days. Of equally cheap levels, those with fewer visits win, and of equally cheap starting points, the lowest visit number.
- The first visit is as late as the due dates and any `--visit-day` allow, even if that's more than one interval after the start date.
- An interval of centuries doesn't mean "never", and is planned like any other. The time grows with the longest interval: in days, 9,999 years take about a second for each transmitter.

### Labor
- Yearly labor takes a year as 365.2425 days. Work brought forward is each task's labor times the part of its new interval by which it's early.
- With `--visit-minutes`, the visits count in the choice of levels and of the starting point, and in every labor total. The old system is taken to have had as many as its most frequent planned task, with the next when its soonest planned task was due.
