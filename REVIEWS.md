# Reviews

## 2027-01-08, at 31cefd0
Three bugs, all in reading the list. None was found in planning, or in `--visit-day`. Each list below was run as `tmp/main tasks.csv --start 2027-02-01 --out plan.csv`.

### 1. Ditto marks lose a whole transmitter, with no warning
Every row has all eight cells. Line 3 has a ditto mark in each of its last three, and line 5 has one under `notes`.

    transmitter,task,interval,last_done,minutes,condition,notes,engineer
    Ridge FM,Change intake filter,3m,2027-01-15,30,if clogged,see manual,Ann
    Ridge FM,Change exhaust filter,3m,2027-01-15,30,",","
    Harbor TV,Check coolant,1m,2026-11-01,20,,see manual,Bob
    Harbor TV,Test interlocks,3m,2026-12-15,60,,",Cy

**Right answer:** exit 1, naming line 3, and no plan file. NOTES.md refuses a quoted cell that would make two or more whole rows without its quotes, and its rules 6 and 9 say that no task is lost.

**What it did:** exit 0, "Total for 1 transmitter" and "Tasks planned: 2 (0 overdue, 0 shortened)". Harbor TV is nowhere in the report or the plan file, though its coolant check is overdue. With the quotes deleted, it plans all four tasks.

### 2. Stray quotes hide whole rows if the first is on a short row
Line 2 opens a quote and lacks its last comma. Line 5 has an inch mark.

    transmitter,task,interval,last_done,minutes,condition
    Ridge FM,"Change air filter,1w,2027-01-15,30
    Harbor TV,Check coolant,1m,2026-11-01,20,
    Harbor TV,Test interlocks,3m,2026-12-15,60,
    Ridge FM,Inspect duct 6",1y,2027-01-15,30,

**Right answer:** exit 1, naming line 2, and no plan file, by the same rules. Without the quotes, lines 3 to 5 are whole rows.

**What it did:** exit 0, with one yearly task, whose name is the text between the quotes, and a first visit on 2028-01-15. The weekly filter change and both of Harbor TV's tasks aren't planned, and the total says "0 overdue".

### 3. Two ignored columns with the same heading refuse a good list
This one is minor.

    transmitter,task,interval,last_done,minutes,condition,Notes,Notes
    A,f,1m,2027-01-15,30,,a,b

**Right answer:** a plan. Each of the six columns is there once, and NOTES.md says that other columns are ignored.

**What it did:** exit 1, with "two columns have the same name", which doesn't say which. `Checked by` beside `checked_by` does the same.

### For the owner to decide
These were all seen. They may be deliberate, but could hurt a user.
- **A plan can miss the visit day with little notice.** One overdue task puts all of a transmitter's visits on the start date's day of the month, for good (the open question in NOTES.md). Its section says so, but the totals don't, and the exit code is 0. One `90d` task among tasks in months makes a chosen plan count days, and the report then doesn't mention the visit day.
- **An overdue task that fits no given level** isn't in the plan file or in the totals' count of overdue tasks. Only its own transmitter's section shows that it's overdue.
- **A list that's cut short can still be accepted,** if the cut is between rows or in a row's last cell, where 240 minutes may become 24. A header alone replaces an earlier plan file with an empty one, and exits with 0.
- **Free travel can multiply trips.** Without `--visit-minutes`, a 10-minute task every 4 months and a 240-minute task every 5 get a visit every month.
- **Turkish capitals split a transmitter.** `Çamlıca` and `ÇAMLICA` get two plans, though README.md says that case is ignored.
- **A properly quoted cell can be taken for stray quotes.** A last-column condition of `Any of:`, a line break and `VSWR, arc, heat, smoke, flow, door` refuses the list.
- **Formulas.** `=1+1`, `+5V rail` and `-48V check` all reach the plan file as typed. README.md warns only of `=`.
- **A direction mark (U+200E) in a transmitter's name** shows as U+FFFD in the report. In a task's name it's left out.

### What else was tried
- The 24 given cases have the right output and exit code.
- 4,000 random lists, mixing the planning options, agree with a separate exhaustive search in exact arithmetic: on the cheapest levels, the starting point, ties, the plan file and the labor. They include month ends, leap days and the year 2100.
- 40,000 lists with scattered quotes found bug 1. The example cut at every byte, and 5,000 damaged copies of it, caused no panic.
- Odd names, dates, intervals, encodings and visit days; the largest numbers; both ends of the calendar; a list pasted twice; and the plan file as input.
- `--out` reaching the list by links, pipes in and out, a full disk for the report, and four runs at once while the list was being replaced. The list was never overwritten, and the plan file was always whole.
- 200,000 tasks on one transmitter take 0.5 s, and 5,000 transmitters with tasks from daily to 25-yearly take 1.7 s. Thirty with a 9,999-year task take 14 s, as NOTES.md warns.
