Valley AM
  Start on 2027-02-09 with visit 1 of 1 in the cycle.

  Level  Every     First on    At visit
  2      3 months  2027-02-09  1

  Task              In levels  First on    Was due
  Check dehydrator  2          2027-02-09  2027-02-09

  These visits aren't on day 10 of the month, since work is overdue or due before the first such day.

  Extra labor: 0.00 hours a year (from 1.33 to 1.33)
  Work brought forward: 0.00 hours, once

Canyon FM
  Start on 2027-02-01 with visit 1 of 1 in the cycle.

  Level  Every     First on    At visit
  2      3 months  2027-02-01  1

  Task              In levels  First on    Was due
  Check dehydrator  2          2027-02-01  2027-01-20 (overdue)

  These visits aren't on day 10 of the month, since work is overdue or due before the first such day.

  Extra labor: 0.00 hours a year (from 1.33 to 1.33)
  Work brought forward: 0.00 hours, once

Butte AM
  Start on 2027-02-10 with visit 1 of 1 in the cycle.

  Level  Every     First on    At visit
  2      3 months  2027-02-10  1

  Task              In levels  First on    Was due
  Check dehydrator  2          2027-02-10  2027-02-12

  Extra labor: 0.00 hours a year (from 1.33 to 1.33)
  Work brought forward: 0.01 hours, once

Total for 3 transmitters
  Tasks planned: 3 (1 overdue, 0 shortened)
  Too frequent for any level: 0
  Conditions that can't be expressed: 0
  Extra labor: 0.00 hours a year (from 4.00 to 4.00)
  Work brought forward: 0.01 hours, once
