Valley AM
  Start on 2027-02-15 with visit 2 of 3 in the cycle.

  Level  Every     First on    At visit
  1      1 month   2027-02-15  2
  2      3 months  2027-03-15  3

  Task                    In levels  First on    Was due
  Change air filters      1-2        2027-02-15  2027-02-24
  Grease blower bearings  2          2027-03-15  2027-04-09

  Extra labor: 0.00 hours a year (from 12.00 to 12.00)
  Work brought forward: 0.56 hours, once

Total for 1 transmitter
  Tasks planned: 2 (0 overdue, 0 shortened)
  Conditions that can't be expressed: 0
  Extra labor: 0.00 hours a year (from 12.00 to 12.00)
  Work brought forward: 0.56 hours, once
