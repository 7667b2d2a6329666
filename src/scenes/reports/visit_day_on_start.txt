Mesa FM
  Start on 2027-03-28 with visit 3 of 6 in the cycle.

  Level  Every     First on    At visit
  1      1 month   2027-03-28  3
  2      6 months  2027-06-28  6

  Task                  In levels  First on    Was due
  Exercise generator    1-2        2027-03-28  2027-03-28
  Inspect tower lights  2          2027-06-28  2027-06-30

  Extra labor: 0.00 hours a year (from 11.00 to 11.00)
  Work brought forward: 0.01 hours, once

  Can't be expressed    Condition   In the plan
  Inspect tower lights  lamp alarm  by its interval only

Total for 1 transmitter
  Tasks planned: 2 (0 overdue, 0 shortened)
  Conditions that can't be expressed: 1
  Extra labor: 0.00 hours a year (from 11.00 to 11.00)
  Work brought forward: 0.01 hours, once
