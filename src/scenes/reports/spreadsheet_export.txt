Summit FM
  Start on 2027-02-21 with visit 1 of 1 in the cycle.

  Level  Every    First on    At visit
  1      30 days  2027-02-21  1

  Task               In levels  First on    Was due
  Check fans, belts  1          2027-02-21  2027-02-21
  Inspect mast       1          2027-02-21  2027-03-03

  Shortened     From     To       Extra hours a year
  Inspect mast  50 days  30 days               48.70

  Extra labor: 48.70 hours a year (from 366.46 to 415.16)
  Work brought forward: 3.33 hours, once

  Can't be expressed  Condition        In the plan
  Inspect mast        ice over 1,5 cm  by its interval only

Total for 1 transmitter
  Tasks planned: 2 (0 overdue, 1 shortened)
  Conditions that can't be expressed: 1
  Extra labor: 48.70 hours a year (from 366.46 to 415.16)
  Work brought forward: 3.33 hours, once
