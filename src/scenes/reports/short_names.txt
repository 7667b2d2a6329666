7
  Start on 2027-02-15 with visit 1 of 1 in the cycle.

  Level  Every    First on    At visit
  1      1 month  2027-02-15  1

  Task  In levels  First on    Was due
  -48V  1          2027-02-15  2027-02-15

  Extra labor: 0.00 hours a year (from 6.00 to 6.00)
  Work brought forward: 0.00 hours, once

  Can't be expressed  Condition  In the plan
  -48V                -          by its interval only

東京
  Start on 2027-03-20 with visit 1 of 1 in the cycle.

  Level  Every     First on    At visit
  2      3 months  2027-03-20  1

  Task  In levels  First on    Was due
  #2    2          2027-03-20  2027-03-20

  Extra labor: 0.00 hours a year (from 4.00 to 4.00)
  Work brought forward: 0.00 hours, once

  Can't be expressed  Condition  In the plan
  Replace tube        <80%       no

Total for 2 transmitters
  Tasks planned: 2 (0 overdue, 0 shortened)
  Too frequent for any level: 0
  Conditions that can't be expressed: 2
  Extra labor: 0.00 hours a year (from 10.00 to 10.00)
  Work brought forward: 0.00 hours, once
