#!/bin/sh
# Runs a very large fleet, and the longest intervals that fit in the calendar, through $PROGRAM.
set -eu

header=transmitter,task,interval,last_done,minutes,condition

awk -v header="$header" 'BEGIN {
  print header
  n = split("1w,2w,30d,45d,2m,3m,6m,1y,2y,5y", intervals, ",")
  for (site = 0; site < 2000; site++)
    for (task = 0; task < 50; task++)
      printf "TX %d,Task %d,%s,2027-01-%02d,%d,\n",
        site, task, intervals[task % n + 1], (site + task) % 31 + 1, (site * task) % 240 + 5
}' > fleet.csv
"$PROGRAM" fleet.csv --start 2027-02-01 --out plan.csv > report
grep -q 'Tasks planned: 100000 ' report
[ "$(wc -l < plan.csv)" -eq 100001 ]

# Doubling from one day gives as many levels as there can be, and a cycle of millions of visits.
awk -v header="$header" 'BEGIN {
  print header
  for (days = 1; days <= 3652424; days *= 2) printf "TX,Task %d,%dd,,%d,\n", days, days, days
  print "TX,Longest,3652424d,0000-01-01,1,"
}' > long.csv
"$PROGRAM" long.csv --start 0000-01-01 --levels 99 > report
grep -q 'with visit 2097152 of 2097152 ' report
grep -q '^  22  *2,097,152 days' report

# The same two lists on given levels, of which a month fits none of the three shortest intervals.
"$PROGRAM" fleet.csv --start 2027-02-01 --intervals 1m,3m,1y,3y --out plan.csv > report
grep -q 'Tasks planned: 70000 ' report
grep -q 'Too frequent for any level: 30000$' report
[ "$(wc -l < plan.csv)" -eq 70001 ]

doubling=$(awk 'BEGIN { for (days = 1; days <= 3652424; days *= 2) printf "%dd,", days }')
"$PROGRAM" long.csv --start 0000-01-01 --levels 22 --intervals "${doubling%,}" > report
grep -q 'with visit 2097152 of 2097152 ' report
grep -q '^  22  *2,097,152 days' report

# The fleet on a visit day, which nothing that's planned is due before.
"$PROGRAM" fleet.csv --start 2027-02-01 --intervals 1m,3m,1y,3y --visit-day 10 \
  --out plan.csv > report
[ "$(grep -c '^TX [0-9]*,[0-9-]*-10,.*,months,[0-9-]*-10,' plan.csv)" -eq 70000 ]

# The longest cycle in months, on a visit day.
awk -v header="$header" 'BEGIN {
  print header
  for (months = 1; months <= 119999; months *= 2) printf "TX,Task %d,%dm,0000-01-01,5,\n", months, months
}' > months.csv
"$PROGRAM" months.csv --start 0000-01-01 --levels 99 --visit-day 28 > report
grep -q 'Start on 0000-01-28 with visit 1 of 65536 ' report

# As many columns as a spreadsheet has, under one heading, and a cell of half a million lines.
awk -v header="$header" 'BEGIN {
  printf "%s", header
  for (column = 6; column < 16384; column++) printf ",Notes"
  printf "\nTX,Fan,1m,,5,,\""
  for (line = 0; line < 500000; line++) print "belts, filters"
  printf "\""
  for (column = 7; column < 16384; column++) printf ","
}' > wide.csv
"$PROGRAM" wide.csv --start 2027-02-01 > report
grep -q 'Tasks planned: 1 ' report

# Ditto marks on the fleet's first and last rows would make one row of it all.
sed '2s/$/"/; $s/$/"/' fleet.csv > ditto.csv
code=0
"$PROGRAM" ditto.csv --start 2027-02-01 2> err || code=$?
[ "$code" -eq 1 ]
grep -q 'ditto.csv:2: a quoted cell' err
