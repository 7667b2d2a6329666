Ridge FM
  Start on 2027-01-30 with visit 5 of 12 in the cycle.

  Level  Every     First on    At visit
  1      28 days   2027-01-30  5
  2      84 days   2027-02-27  6
  3      336 days  2027-08-14  12

  Task             In levels  First on    Was due
  Check coolant    1-3        2027-01-30  2027-01-30
  Test interlocks  2-3        2027-02-27  2027-03-15
  Clean PA cavity  3          2027-08-14  2027-08-15

  Shortened        From       To        Extra hours a year
  Check coolant    1 month    28 days                 0.35
  Test interlocks  3 months   84 days                 0.35
  Clean PA cavity  12 months  336 days                0.35

  Extra labor: 2.61 hours a year (from 30.00 to 32.61)
  Work brought forward: 0.20 hours, once

  Too frequent for any level  Every    Next due              Hours a year
  Log meter readings          14 days  2027-01-18 (overdue)          6.52

  Can't be expressed  Condition       In the plan
  Log meter readings  after any trip  no
  Clean PA cavity     arcing          by its interval only

Total for 1 transmitter
  Tasks planned: 3 (0 overdue, 3 shortened)
  Too frequent for any level: 1
  Conditions that can't be expressed: 2
  Extra labor: 2.61 hours a year (from 30.00 to 32.61)
  Work brought forward: 0.20 hours, once
