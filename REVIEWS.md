# Reviews

## 2027-01-08, at 31cefd0
Three bugs, all in reading the list. None was found in planning, or in `--visit-day`. Each list below was run as `tmp/main tasks.csv --start 2027-02-01 --out plan.csv`.

### 1. Ditto marks lose a whole transmitter, with no warning
Every row has all eight cells. Line 3 has a ditto mark in each of its last three, and line 5 has one under `notes`.

    transmitter,task,interval,last_done,minutes,condition,notes,engineer
    Ridge FM,Change intake filter,3m,2027-01-15,30,if clogged,see manual,Ann
    Ridge FM,Change exhaust filter,3m,2027-01-15,30,",","
    Harbor TV,Check coolant,1m,2026-11-01,20,,see manual,Bob
    Harbor TV,Test interlocks,3m,2026-12-15,60,,",Cy

**Right answer:** exit 1, naming line 3, and no plan file. NOTES.md refuses a quoted cell that would make two or more whole rows without its quotes, and its rules 6 and 9 say that no task is lost.

**What it did:** exit 0, "Total for 1 transmitter" and "Tasks planned: 2 (0 overdue, 0 shortened)". Harbor TV is nowhere in the report or the plan file, though its coolant check is overdue. With the quotes deleted, it plans all four tasks.

### 2. Stray quotes hide whole rows if the first is on a short row
Line 2 opens a quote and lacks its last comma. Line 5 has an inch mark.

    transmitter,task,interval,last_done,minutes,condition
    Ridge FM,"Change air filter,1w,2027-01-15,30
    Harbor TV,Check coolant,1m,2026-11-01,20,
    Harbor TV,Test interlocks,3m,2026-12-15,60,
    Ridge FM,Inspect duct 6",1y,2027-01-15,30,

**Right answer:** exit 1, naming line 2, and no plan file, by the same rules. Without the quotes, lines 3 to 5 are whole rows.

**What it did:** exit 0, with one yearly task, whose name is the text between the quotes, and a first visit on 2028-01-15. The weekly filter change and both of Harbor TV's tasks aren't planned, and the total says "0 overdue".

### 3. Two ignored columns with the same heading refuse a good list
This one is minor.

    transmitter,task,interval,last_done,minutes,condition,Notes,Notes
    A,f,1m,2027-01-15,30,,a,b

**Right answer:** a plan. Each of the six columns is there once, and NOTES.md says that other columns are ignored.

**What it did:** exit 1, with "two columns have the same name", which doesn't say which. `Checked by` beside `checked_by` does the same.

### For the owner to decide
These were all seen. They may be deliberate, but could hurt a user.
- **A plan can miss the visit day with little notice.** One overdue task puts all of a transmitter's visits on the start date's day of the month, for good (the open question in NOTES.md). Its section says so, but the totals don't, and the exit code is 0. One `90d` task among tasks in months makes a chosen plan count days, and the report then doesn't mention the visit day.
- **An overdue task that fits no given level** isn't in the plan file or in the totals' count of overdue tasks. Only its own transmitter's section shows that it's overdue.
- **A list that's cut short can still be accepted,** if the cut is between rows or in a row's last cell, where 240 minutes may become 24. A header alone replaces an earlier plan file with an empty one, and exits with 0.
- **Free travel can multiply trips.** Without `--visit-minutes`, a 10-minute task every 4 months and a 240-minute task every 5 get a visit every month.
- **Turkish capitals split a transmitter.** `Çamlıca` and `ÇAMLICA` get two plans, though README.md says that case is ignored.
- **A properly quoted cell can be taken for stray quotes.** A last-column condition of `Any of:`, a line break and `VSWR, arc, heat, smoke, flow, door` refuses the list.
- **Formulas.** `=1+1`, `+5V rail` and `-48V check` all reach the plan file as typed. README.md warns only of `=`.
- **A direction mark (U+200E) in a transmitter's name** shows as U+FFFD in the report. In a task's name it's left out.

### What else was tried
- The 24 given cases have the right output and exit code.
- 4,000 random lists, mixing the planning options, agree with a separate exhaustive search in exact arithmetic: on the cheapest levels, the starting point, ties, the plan file and the labor. They include month ends, leap days and the year 2100.
- 40,000 lists with scattered quotes found bug 1. The example cut at every byte, and 5,000 damaged copies of it, caused no panic.
- Odd names, dates, intervals, encodings and visit days; the largest numbers; both ends of the calendar; a list pasted twice; and the plan file as input.
- `--out` reaching the list by links, pipes in and out, a full disk for the report, and four runs at once while the list was being replaced. The list was never overwritten, and the plan file was always whole.
- 200,000 tasks on one transmitter take 0.5 s, and 5,000 transmitters with tasks from daily to 25-yearly take 1.7 s. Thirty with a 9,999-year task take 14 s, as NOTES.md warns.

## 2027-01-08, second review, at 71acc92
No new bug was found. The three above are still there. This review looked where that one didn't, mostly with the release build, and with `--start 2027-02-01` unless another is given.

### For the owner to decide
These were all seen. They may be deliberate, but could hurt a user.
- **Ditto marks that a spreadsheet has quoted properly become a transmitter.** This list exits with 0 and plans a third transmitter, named `"`, with Ridge FM's overdue belts and Harbor TV's feeder. The totals count all four tasks, so README.md's advice to compare counts doesn't catch it.

      transmitter,task,interval,last_done,minutes,condition
      Ridge FM,Change filter,1m,2027-01-15,30,
      """",Check belts,3m,2026-10-15,30,
      Harbor TV,Check coolant,1m,2027-01-15,30,
      """",Sweep feeder,1y,2026-10-15,30,

- **One empty date can repeat yesterday's overhaul.** `A,Check labels,5y,,5,` and `A,Overhaul,5y,2027-01-31,2400,` are both planned for 2027-02-01, since there are no one-off tasks. The report shows 39.97 hours brought forward, but doesn't point to the five-minute task as the cause.
- **A dash under `condition` lets a forgotten interval through.** `A,Check coolant,,2026-01-15,30,-` is reported as a condition of `-`, and isn't planned. With that cell empty, the row is a mistake.
- **A `site` column doesn't keep transmitters apart.** Two sites that each have a `TX1` get one plan between them, with exit 0, if their tasks' names differ.
- **Intervals that nearly match a given level drop a whole level.** On `1m,3m,1y`, a `90d` task is done monthly, a `365d` or `52w` task quarterly, and a `30d` task isn't planned. That's the owner's rule, and the report shows it.
- **A repeated option silently takes its last value.** `--intervals 1m --intervals 3m --intervals 1y` gives one yearly level, and plans 2 of the 8 timed tasks in examples/tasks.csv.
- **`--out plan.csv > plan.csv` loses the report,** with exit 0. The plan file is whole.
- **The reason for counting days can mislead.** With `--start 2027-01-29` and a monthly task that was due on January 5, the report says that "work is due after the 28th", and not that it's overdue.
- **Some refusals are hard to act on.** A no-break space after a heading, or a row of `,,,,,` above the header, gives "the header lacks" columns that are plainly there. A list in Windows-1252 gets "it isn't UTF-8 text", with no line number.

### What else was tried
- 1,500 lists built from a known cycle, with chosen or given levels, travel and visit days, each got that cycle's starting point back, with no extra or early labor.
- 1,000 random fleets, with up to 25 tasks a transmitter. Following each plan file for 30 services of every task, none was late, and the report agreed on levels and first dates. Shuffling rows and columns, changing the separator, quoting, line ends or byte-order mark, and planning a transmitter alone changed no plan. More levels never cost more.
- Options before the list, `--out=`, `--`, empty values, and file names that are long, start with a dash or aren't UTF-8. `--out` as a folder, a dangling or looping link, and standard output.
- 200 runs that were sent a kill signal at a random moment, and one whose plan file hit a size limit, each left the old plan file or the whole new one.
- Spreadsheet leftovers, control characters in names, and line numbers after wrapped cells and blank rows.
- 16,384 columns, a million blank rows, a cell of 500,000 lines, a name with 200,000 accents, and 200,000 transmitters, bad rows or tasks that fit no level each take under a second.
