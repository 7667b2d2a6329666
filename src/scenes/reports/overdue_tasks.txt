Ridge FM
  Start on 2027-02-01 with visit 12 of 12 in the cycle.

  Level  Every      First on    At visit
  1      1 month    2027-02-01  12
  2      12 months  2027-02-01  12

  Task                In levels  First on    Was due
  Change air filters  1-2        2027-02-01  2027-02-20
  Test interlocks     1-2        2027-02-01  no record (overdue)
  Clean PA cavity     2          2027-02-01  2027-01-15 (overdue)

  Shortened        From      To       Extra hours a year
  Test interlocks  3 months  1 month                2.67

  Extra labor: 2.67 hours a year (from 11.33 to 14.00)
  Work brought forward: 0.31 hours, once

Total for 1 transmitter
  Tasks planned: 3 (2 overdue, 1 shortened)
  Conditions that can't be expressed: 0
  Extra labor: 2.67 hours a year (from 11.33 to 14.00)
  Work brought forward: 0.31 hours, once
