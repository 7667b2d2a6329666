TX 1
  Start on 2027-02-10 with visit 8 of 12 in the cycle.

  Level  Every      First on    At visit
  1      1 month    2027-02-10  8
  2      3 months   2027-03-10  9
  3      12 months  2027-06-10  12

  Task           In levels  First on    Was due
  Change filter  1-3        2027-02-10  2027-02-10
  Check belt     2-3        2027-03-10  2027-03-10
  Clean cavity   3          2027-06-10  2027-06-10

  Extra labor: 0.00 hours a year (from 12.00 to 12.00)
  Work brought forward: 0.00 hours, once

  Can't be expressed  Condition           In the plan
  Replace tube        emission below 80%  no

Total for 1 transmitter
  Tasks planned: 3 (0 overdue, 0 shortened)
  Conditions that can't be expressed: 1
  Extra labor: 0.00 hours a year (from 12.00 to 12.00)
  Work brought forward: 0.00 hours, once
