Mesa FM
  Start on 2027-01-31 with visit 1 of 1 in the cycle.

  Level  Every    First on    At visit
  1      89 days  2027-01-31  1

  Task              In levels  First on    Was due
  Check dehydrator  1          2027-01-31  2027-01-31

  This counts days, since work is due after the 28th. To keep months, start by the 28th.

  Shortened         From      To       Extra hours a year
  Check dehydrator  3 months  89 days                0.03

  Extra labor: 0.03 hours a year (from 1.33 to 1.37)
  Work brought forward: 0.00 hours, once

Butte AM
  Start on 2027-02-28 with visit 1 of 1 in the cycle.

  Level  Every     First on    At visit
  1      3 months  2027-02-28  1

  Task              In levels  First on    Was due
  Check dehydrator  1          2027-02-28  2027-02-28

  Extra labor: 0.00 hours a year (from 1.33 to 1.33)
  Work brought forward: 0.00 hours, once

Total for 2 transmitters
  Tasks planned: 2 (0 overdue, 1 shortened)
  Conditions that can't be expressed: 0
  Extra labor: 0.03 hours a year (from 2.67 to 2.70)
  Work brought forward: 0.00 hours, once
