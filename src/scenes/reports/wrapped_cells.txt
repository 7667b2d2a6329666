Ridge FM
  Start on 2027-06-10 with visit 3 of 3 in the cycle.

  Level  Every      First on    At visit
  1      4 months   2027-06-10  3
  2      12 months  2027-06-10  3

  Task            In levels  First on    Was due
  Change filter   1-2        2027-06-10  2027-06-10
  Inspect feeder  2          2027-06-10  2027-06-10

  Shortened      From      To        Extra hours a year
  Change filter  5 months  4 months                0.30

  Extra labor: 0.30 hours a year (from 3.20 to 3.50)
  Work brought forward: 0.00 hours, once

  Can't be expressed  Condition                  In the plan
  Inspect feeder      VSWR over 1.3 or arcing    by its interval only
  Change filter       pressure drop over 120 Pa  by its interval only

Total for 1 transmitter
  Tasks planned: 2 (0 overdue, 1 shortened)
  Conditions that can't be expressed: 2
  Extra labor: 0.30 hours a year (from 3.20 to 3.50)
  Work brought forward: 0.00 hours, once
