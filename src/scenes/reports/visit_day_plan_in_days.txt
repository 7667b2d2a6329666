Butte AM
  Start on 2027-03-01 with visit 1 of 1 in the cycle.

  Level  Every     First on    At visit
  1      3 months  2027-03-01  1

  Task              In levels  First on    Was due
  Check dehydrator  1          2027-03-01  2027-03-19

  Extra labor: 0.00 hours a year (from 1.33 to 1.33)
  Work brought forward: 0.07 hours, once

Canyon FM
  Start on 2027-02-17 with visit 2 of 3 in the cycle.

  Level  Every    First on    At visit
  1      28 days  2027-02-17  2
  2      84 days  2027-03-17  3

  Task                    In levels  First on    Was due
  Change air filters      1-2        2027-02-17  2027-02-17
  Grease blower bearings  2          2027-03-17  2027-03-24

  Extra labor: 0.00 hours a year (from 10.87 to 10.87)
  Work brought forward: 0.08 hours, once

Total for 2 transmitters
  Tasks planned: 3 (0 overdue, 0 shortened)
  Conditions that can't be expressed: 0
  Extra labor: 0.00 hours a year (from 12.20 to 12.20)
  Work brought forward: 0.15 hours, once
