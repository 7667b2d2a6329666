Ridge FM
  Start on 2027-02-15 with visit 1 of 1 in the cycle.

  Level  Every    First on    At visit
  1      1 month  2027-02-15  1

  Task           In levels  First on    Was due
  Change filter  1          2027-02-15  2027-02-15

  Extra labor: 0.00 hours a year (from 6.00 to 6.00)
  Work brought forward: 0.00 hours, once

Total for 1 transmitter
  Tasks planned: 1 (0 overdue, 0 shortened)
  Too frequent for any level: 0
  Conditions that can't be expressed: 0
  Extra labor: 0.00 hours a year (from 6.00 to 6.00)
  Work brought forward: 0.00 hours, once
