# service-levels

This command is for a broadcaster's engineers who are moving their transmitter maintenance to a new system. Today each filter change and inspection has its own interval. The new system allows only a few *service levels* for each transmitter, such as monthly, quarterly and yearly. Each level's interval is a multiple of the one below, and its service includes all the smaller ones.

You give the command a list of your tasks. It chooses the levels, puts each task in one, and finds where to start in the cycle, so that no planned task waits longer than it would have. It also reports what the change costs, and which work the levels can't express.

## Making a plan
Build the command, and then run it on the example list. `--start` is the first day of the new system.

    stet release -o out/service-levels
    out/service-levels examples/tasks.csv --start 2027-02-01 --out plan.csv

[The list](examples/tasks.csv) has two transmitters. These are its header and the second one's rows:

```text
transmitter,task,interval,last_done,minutes,condition
Harbor TV,Check coolant,1 month,2027-01-12,20,
Harbor TV,Test interlocks,3 months,2026-12-15,60,
Harbor TV,Clean heat exchanger,4 months,2026-11-20,90,
Harbor TV,Sweep antenna feeder,1 year,2026-09-30,180,
```

The command saves [a plan file](examples/plan.csv) for the new system, and prints [a report](examples/report.txt) for you. This is the report's part on Harbor TV:

```text
Harbor TV
  Start on 2027-02-12 with visit 5 of 12 in the cycle.

  Level  Every      First on    At visit
  1      1 month    2027-02-12  5
  2      3 months   2027-03-12  6
  3      12 months  2027-09-12  12

  Task                  In levels  First on    Was due
  Check coolant         1-3        2027-02-12  2027-02-12
  Test interlocks       2-3        2027-03-12  2027-03-15
  Clean heat exchanger  2-3        2027-03-12  2027-03-20
  Sweep antenna feeder  3          2027-09-12  2027-09-30

  Shortened             From      To        Extra hours a year
  Clean heat exchanger  4 months  3 months                1.50

  Extra labor: 1.50 hours a year (from 15.50 to 17.00)
  Work brought forward: 0.31 hours, once
```

## Reading a plan
Harbor TV gets a visit every month, in a cycle of 12 visits. The visits of a cycle are numbered from 1, and the last is the largest service. So here visits 3, 6 and 9 are level 2, visit 12 is level 3, and the others are level 1. The plan starts with visit 5, on February 12, because that visit and date bring the least work forward.

Unless you give them, the levels are those that take the least labor a year. Each task goes into the largest level that comes round often enough, and is part of every larger service too. The heat exchanger was cleaned every 4 months, so it goes into the 3-month level. It's listed as *shortened*, and cleaning it more often is the *extra labor*. *Work brought forward* is the one-time cost of doing tasks before they were due.

A planned task that's overdue goes into the very first visit, which is then on the start date. A condition, such as `emission below 80%`, has no place in a level, so the report lists it under "Can't be expressed". The report ends with the totals for all the transmitters.

With chosen levels, a transmitter whose intervals are all in months or years is planned in calendar months, with visits no later than the 28th. Any other is planned in days, and months then count as short as they can be, with no leap days: 1 month is 28 days, 3 months are 89, a year is 365 and 10 years are 3,650. If you start after the 28th, a transmitter with work that's overdue or due by that month's end is planned in days too, and the report says why.

The plan file has a row for each planned task. `start_date`, `start_visit` and `cycle_length` belong to its transmitter. `level` is the smallest service that includes it, and `interval`, `unit` and `first_date` are that level's. Conditions are only in the report.

## Writing the task list
The list is a CSV file in UTF-8, with a header and then a row for each task. Its cells may be separated by commas, semicolons, tabs or bars, whichever the header's columns are. It needs these six columns, in any order, and their headings may be in any case. One that's missing or appears twice is refused, by name. Other columns are ignored, and may share a heading.

| Column | What to write |
|-|-|
| `transmitter`, `task` | Give their names. Rows with the same transmitter share one plan. |
| `interval` | Write it like `30 days`, `2 weeks`, `6 months` or `1 year`, or like `30d`, `2w`, `6m` or `1y`. Leave it empty for a task that's done only on a condition. |
| `last_done` | Write a date like `2027-01-31`. If it's empty, the task counts as overdue. |
| `minutes` | Give the labor for doing the task once. |
| `condition` | Give any trigger other than the calendar, such as a reading or running hours. It's reported as one that can't be expressed. If the task has an interval too, it's planned by that, if a level fits it. If it has none, this cell needs a letter or a digit, so a dash won't do. |

If the list has mistakes, the command names them by line, and makes no plan. The finer points of [names, blank rows and quotes](#names-blank-rows-and-quotes) are below.

## Options and exit codes
| Option | What it does |
|-|-|
| `--start DATE` | It gives the first day of the new system, and is required. |
| `--levels N` | It sets the most levels that a transmitter may have, which is 4 by default. |
| `--intervals LIST` | It gives [your own levels](#giving-the-levels-yourself) for every transmitter, such as `1m,3m,1y,3y`. |
| `--visit-minutes N` | It gives the travel and setup for each visit, which is 0 by default. Set it for remote sites, or a plan may add trips to spare a long task. |
| `--visit-day N` | It names [the day of the month](#one-day-of-the-month), from 1 to 28, for the visits of plans in months. |
| `--days-only` | It makes every plan count days, and never calendar months. |
| `--out PATH` | It saves the plans as CSV, replacing that file. The file can't be a named pipe. |

The command exits with 1 if the list has mistakes. It exits with 2 for a wrong command line, levels or a visit day that can't be used, or an unreadable file. It exits with 3 if the output couldn't be written. A closed pipe, as after `| head`, ends it quietly with 141.

## Giving the levels yourself
    out/service-levels examples/fleet.csv --start 2027-02-01 --intervals 1m,3m,1y,3y

That prints [this report](examples/fleet_report.txt). The items are written as in the `interval` column, with commas between and any spaces around them. They are levels 1, 2, 3 and so on, for every transmitter.

Each task goes into the largest level that fits it, meaning one that's no longer than its interval. Against levels in days, a task's months count as short as they can be, as above. Against a task in days, a level's months count as long as they can be: 366 days for each whole year, plus the longest run of the other months. So levels of 1, 3 and 12 months need 31, 92 and 366 days.

A transmitter has only the levels that hold a task of its own, and they keep their numbers from your list. Its cycle counts visits of its smallest level.

**A task that fits no level stays on its own interval, outside the new system, even if it's overdue.** The report lists it as too frequent for any level. It has no row in the plan file, and counts in none of the labor lines.

The run is refused, with no report or plan file, if:
- an item is empty or isn't an interval;
- days or weeks are mixed with months or years;
- a level isn't longer than the one before, and a whole multiple of it;
- there are more items than `--levels` allows;
- they're months, with `--days-only`;
- they're months, the start is after the 28th, and a task that fits a level is overdue or due by that month's end. The message names the first such transmitter.

## One day of the month
    out/service-levels examples/fleet.csv --start 2027-02-01 --intervals 1m,3m,1y,3y --visit-day 1

With `--visit-day N`, a plan in months has its visits on the Nth, whether its levels are chosen or given. It starts with the visit and the Nth that bring the least work forward, travel included, so that may be another visit of the cycle than without the option. The levels, the tasks in them and the yearly labor don't change. A plan in days is left as it is.

**Due dates come first.** If a planned task is due before the first Nth on or after the start date, its transmitter is planned as it is without the option, and the report says so under its tasks. That goes for an overdue task too, which is done on the start date. If `--start` is itself on the Nth, every plan in months keeps to that day.

The run is refused, with no report or plan file, if N isn't a whole number from 1 to 28, or if it comes with `--days-only` or with `--intervals` in days or weeks.

## Names, blank rows and quotes
A transmitter's or a task's name needs a letter or a digit, in any script. So `"`, `''`, `〃` and `-` are refused, and `7`, `東京` and `-48V` are accepted.

Names are compared without case, surrounding spaces or the invisible characters U+00AD, U+200B, U+200E, U+200F, U+2060 and U+FEFF. Each run of white space, including tabs, line breaks and no-break spaces, then counts as one space, and an accented letter is the same whether it's stored as one character or two. Nothing more is guessed, so `TX1`, `TX-1` and `TX 1` are three transmitters. A transmitter keeps its first spelling. A second task of the same name on one transmitter is refused.

In the report, each tab or line break in a name or a condition shows as one space. The plan file keeps names as typed, since the new system must match them.

After the header, a row whose cells are all empty or white space is skipped, however many it has, but it still counts in line numbers. Any other row needs as many cells as the header, and is never padded.

A quoted cell may have several lines, but two stray quotes, such as ditto or inch marks, look just the same. So where a row or the header runs over several lines, each of them is split at every separator, quoted or not. A line is *full width* if it has at least as many pieces as the header has cells. If two or more are, the row or header is refused, by its first line. So is a wrapped heading with no row under it.

## Limits
- **An overdue task brings its whole service into the first visit,** since the new system can't add a one-off task to a visit. That visit is a service of the task's own level or a larger one. So one empty `last_done` on a small yearly check can repeat a yearly overhaul that was done last week.
- **A `site` column doesn't keep two transmitters of one name apart,** since it's ignored. Two sites that each have a `TX1` get one plan between them, with no warning, unless a repeated task's name refuses the list. Put the site in the name, as in `Ridge TX1`.
- **If you open the plan file in a spreadsheet, a name that starts with `=`, `+`, `-` or `@` may be run as a formula.**
- **Stray quotes can still join lines of which fewer than two are full width,** and so lose a task with no warning. If your list has ditto or inch marks, compare its number of tasks with the report's totals.
- A wrapped cell with many commas may be refused, though it's properly quoted. Take out its line breaks, and it will pass.
- A word such as `ditto` or `n/a` is taken as written.
- A letter or a digit means a character in Unicode's categories L and Nd. So a few that look like marks or blanks, such as `ʺ` (U+02BA), `々`, `ー` and the Hangul filler U+3164, pass as a name or a condition, while `①` or `Ⅳ` (U+2163) alone is refused.
- Case is ignored in the same way for every language, so `Çamlıca` and `ÇAMLICA` stay apart.

## What's proved
The compiler proves some rules for every input, while tests try the others on many inputs. In short, it's proved that no planned task's interval gets longer, and that it's first done by its old due date, or in the very first visit if it's overdue. It's also proved that the levels nest, and that the plan file holds those plans. That a plan is the cheapest, and all that the report says, are only tested. To check both kinds, run `stet prove --thorough` and then `stet test --thorough --scripts`.

The rules below hold for every list that's accepted, from the text that's read to the plan file that's saved, apart from [the gaps below](#whats-only-tested). The claims in [src/main.stet](src/main.stet) join the parts.

**Reading the list** ([sheet](src/sheet.stet), [fleet](src/fleet.stet), [row](src/row.stet))
- The header has each of the six columns exactly once.
- Every CSV row after the header becomes a task, a condition or both, of the one transmitter that it names. Only rows of white space are skipped, and no row is padded or cut to fit the header.
- A transmitter has nothing but what its own rows say.
- Every transmitter and task has a letter or a digit in its name.
- A task with no interval has a letter or a digit in its condition.
- A task is due one interval after it was last done, or has no due date if that cell is empty.

**Each plan** ([promises](src/promises.stet), which count dates by their own [calendar](src/calendar.stet))
- Each task with an interval is in a level of its transmitter's plan, unless it's too frequent for the levels that you gave. The rest of this list is about the planned tasks.
- Planning never crashes or hangs, given enough memory.
- Every level has a task of its own. Unless you give the levels, they're numbered from 1 with no gaps.
- No task's interval gets longer, from whichever date it's counted.
- A task's first visit is never later than its old due date, unless that's before the start date.
- Overdue tasks are in the very first visit, which is then on the start date.
- Each time that a task is done, a later visit does it again within its old interval, for as long as that ends by the year 9999. For that, a plan in months keeps to the 1st to the 28th.
- Each level's interval is an exact whole multiple of the level below, and there are no more levels than allowed.
- Each level's first date is the first on which the cycle reaches it from the starting point, and none is before the start date.
- With `--days-only`, every level counts days.

**With `--intervals`** ([given](src/given.stet), [conversion](src/conversion.stet), and [fitting](src/fitting.stet) for what fits)
- On every transmitter, level N has the interval of your list's Nth item.
- Each planned task is in the largest level of your list that fits it.
- A task that fits no level is set aside as too frequent, and isn't in the plan. No other task is set aside.
- The whole run is refused if the levels are months, the start is after the 28th, and a task that fits a level is overdue or due by that month's end. Planning fails for no other reason.

**With `--visit-day N`** ([plan](src/plan.stet), [its proofs](src/proofs/plan.stet) and [promises](src/promises.stet))
- All of the above still holds.
- A plan in months has every visit on the Nth, unless one of its tasks is due before the first Nth on or after the start date. An overdue task counts as due on the start date.

These two are proved only for the step that plans one transmitter. That they hold for a whole run is only tested.
- A plan in days, or one with a task that can't wait for the Nth, is the same as without `--visit-day`.
- Every plan has the same levels as without it, with the same numbers, intervals, units and tasks.

**The plan file** ([plan_file](src/plan_file.stet))
- Read as CSV, it has the header, one row for each planned task, and nothing else. The row has that task's own transmitter, level number, interval and first date, and its transmitter's starting point.
- A run with `--out` that succeeds has saved it there. Nothing is saved if the task list is refused, or if the operating system says that `--out` is the list itself.

## What's only tested
- CSV reads all the lines between two quotes as one cell, so the proofs don't count them as rows. That quotes never join two full-width lines is only tested, and [they can join others](#limits).
- How an interval such as `2 weeks` is read, which spaces are trimmed, what counts as having a letter or a digit, and which names count as the same are only tested.
- That a good list is accepted, that ignored columns may share a heading, and which bad rows are refused and named, are only tested.
- Everything that the report says, including its dates and labor figures, is only tested. It's proved just to be made from plans that keep the rules above, and to be printed whole.
- The proofs keep work from being late, but don't limit how early it is, or how short the chosen levels are. That the levels and the starting point are the cheapest, with or without a visit day, is only tested, against searches of every choice, on small inputs.
- That chosen levels count months when they can is only tested. `--visit-day` depends on that, since it leaves a plan in days alone.
- Which `--intervals` lists and visit days are accepted or refused, and what a refusal says, are only tested.
- Reading the command line, the exit codes, and that a transmitter's name keeps its first spelling are only tested.
- That a crash or a failing disk leaves the old plan file or the new one is only tested.
- That reading the list and writing the results never crash or hang is only tested, on good and damaged lists.
- The new system is assumed to run a plan as "Reading a plan" says.
