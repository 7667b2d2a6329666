Harbor TV
  Start on 2027-03-05 with visit 3 of 4 in the cycle.

  Level  Every      First on    At visit
  1      3 months   2027-03-05  3
  2      12 months  2027-06-05  4

  Task              In levels  First on    Was due
  Check dehydrator  1-2        2027-03-05  2027-03-05
  Clean PA cavity   2          2027-06-05  2027-08-31

  Extra labor: 0.00 hours a year (from 13.33 to 13.33)
  Work brought forward: 0.95 hours, once

Total for 1 transmitter
  Tasks planned: 2 (0 overdue, 0 shortened)
  Conditions that can't be expressed: 0
  Extra labor: 0.00 hours a year (from 13.33 to 13.33)
  Work brought forward: 0.95 hours, once
