Ridge FM
  Start on 2027-02-15 with visit 2 of 3 in the cycle.

  Level  Every     First on    At visit
  1      1 month   2027-02-15  2
  2      3 months  2027-03-15  3

  Task             In levels  First on    Was due
  Change filter    1-2        2027-02-15  2027-02-15
  Inspect 6" duct  2          2027-03-15  2027-03-15

  Extra labor: 0.00 hours a year (from 9.00 to 9.00)
  Work brought forward: 0.00 hours, once

  Can't be expressed  Condition                             In the plan
  Change filter       Any of: VSWR, arc, heat, smoke, flow  by its interval only

Total for 1 transmitter
  Tasks planned: 2 (0 overdue, 0 shortened)
  Too frequent for any level: 0
  Conditions that can't be expressed: 1
  Extra labor: 0.00 hours a year (from 9.00 to 9.00)
  Work brought forward: 0.00 hours, once
