TX 1
  Start on 2027-02-10 with visit 1 of 1 in the cycle.

  Level  Every    First on    At visit
  1      1 month  2027-02-10  1

  Task           In levels  First on    Was due
  Change filter  1          2027-02-10  2027-02-10

  Extra labor: 0.00 hours a year (from 6.00 to 6.00)
  Work brought forward: 0.00 hours, once

TX1
  Start on 2027-02-12 with visit 2 of 3 in the cycle.

  Level  Every     First on    At visit
  1      1 month   2027-02-12  2
  2      3 months  2027-03-12  3

  Task           In levels  First on    Was due
  Change filter  1-2        2027-02-12  2027-02-12
  Check belt     2          2027-03-12  2027-03-12

  Extra labor: 0.00 hours a year (from 8.00 to 8.00)
  Work brought forward: 0.00 hours, once

Total for 2 transmitters
  Tasks planned: 3 (0 overdue, 0 shortened)
  Conditions that can't be expressed: 0
  Extra labor: 0.00 hours a year (from 14.00 to 14.00)
  Work brought forward: 0.00 hours, once
