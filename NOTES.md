# Notes

## Open questions about the spec
- **Is Unicode's idea of a letter or a digit the right one?** We use it as it is: categories L and Nd. So a few rare characters that look like marks or blanks, such as `ʺ` (U+02BA), `々`, `ー` and the Hangul filler U+3164, pass as a name or a condition, while `①` or `Ⅳ` (U+2163) alone is refused.

## Rules that must always hold
1. No task's interval gets longer, between any two of its visits. So a plan in months keeps to the 1st to the 28th.
2. No planned task's first new visit is later than its old due date, unless that date has already passed. The old due date is its last completion date plus its interval.
3. Planned tasks that are overdue go into the very first visit, which is then on the start date.
4. Each level's interval is an exact whole multiple of the level below, and there are no more levels than the new system allows.
5. Every date in a plan is one that the cycle really reaches from its starting point, and none is before the start date.
6. No task is lost: each one is in its own transmitter's plan, or is reported as too frequent for any level or as one that can't be expressed.
7. The plan file has each planned task once, with its own level, interval and starting point.
8. Rows whose transmitter names differ only in the ways that README.md gives are in one plan. All other transmitters stay apart.
9. A row that has anything but white space in it is never skipped. It's planned or reported, or the list is refused.
10. With `--intervals`, a level's number means the interval that was given for it, on every transmitter, and each planned task is in the largest level that fits it.
11. Each task with an interval is either planned or listed as too frequent, never both, and is listed only if none of the given levels fits it.
12. With `--visit-day N`, a plan in months has all its visits on the Nth, unless rule 2 or 3 leaves no way to. It's then the same as without the option.
13. `--visit-day` never changes a transmitter's levels, whether they count days or months, which level a task is in, or the yearly labor.
14. A plan in days is the same with `--visit-day` as without it.
15. Quotes never join two full-width lines, as README.md defines them, into one task, condition or header.
16. No work is planned or reported under a transmitter's or a task's name that has no letter or digit.
17. No task is left unplanned for a condition that has no letter or digit.
18. Two ignored columns give the same answer whether or not they share a heading.

## Other rules
- One bad row refuses the whole list, and nothing is written. Every bad row is named, in line order, but broken quoting or a CR with no LF outside quotes stops the reading.
- A row of nothing but invisible characters, such as U+200B, isn't blank. It refuses the list, with its line number.
- A last completion date after the start date is refused, and so is a task that's next due after the year 9999.
- Cells may be separated by commas, semicolons, tabs or bars, whichever the header's six columns are. Headings may be in any case.
- If the header repeats or lacks any of the six columns, all of those are named, and no other mistake is.
- A line ends at LF or CR LF, both for line numbers and for the rule on quotes. A lone CR inside quotes doesn't end one.
- A wrapped row with the wrong number of cells is refused for that, even if it also has two full-width lines.
- `last_done` and `minutes` are ignored for a task that has no interval.
- The new system can't add a one-off task to a visit. So an overdue task makes the first visit a service of its own level or a larger one.
- An interval of centuries doesn't mean "never", and is planned like any other. The time grows with the longest interval: in days, 9,999 years take about a second for each transmitter.
- A month after January 31 is the last day of February.
- If the start date is after the 28th and a task is due by the end of that month, its transmitter is planned in days, and the report says why. Months from `--intervals` never switch to days: if such a task fits a level, the run is refused, naming the first such transmitter in the report's order.
- Mistakes in `--intervals` itself are refused before the list is read, and only the first is named. A start that's too late for its months is only found in a list that has no bad rows.
- `--visit-day` is refused before the list is read. Its clash with `--days-only` is named before any mistake in `--intervals`, and its clash with levels in days or weeks only if those have no mistake. It's accepted even if every transmitter turns out to be planned in days.
- Chosen levels don't depend on what's due, apart from that choice of days. Of equally cheap levels, those with fewer visits win, and of equally cheap starting points, the lowest visit number.
- The first visit is as late as the due dates and any `--visit-day` allow, even if that's more than one interval after the start date.
- Yearly labor takes a year as 365.2425 days. Work brought forward is each task's labor times the part of its new interval by which it's early.
- With `--visit-minutes`, the visits count in the choice of levels and of the starting point, and in every labor total. The old system is taken to have had as many as its most frequent planned task, with the next when its soonest planned task was due.
