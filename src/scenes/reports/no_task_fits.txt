Relay 1
  No plan, since no task fits a level.

  Too frequent for any level  Every    Next due             Hours a year
  Check air pressure          1 month  no record (overdue)          2.00
  Log meter readings          7 days   2027-01-31                  13.04

Relay 2
  No plan, since no task has an interval.

  Can't be expressed  Condition           In the plan
  Replace final tube  emission below 80%  no

Relay 3
  Start on 2027-07-28 with visit 1 of 1 in the cycle.

  Level  Every      First on    At visit
  2      12 months  2027-07-28  1

  Task                 In levels  First on    Was due
  Tighten connections  2          2027-07-28  2027-07-31

  Shortened            From       To         Extra hours a year
  Tighten connections  18 months  12 months                1.00

  Extra labor: 1.00 hours a year (from 2.00 to 3.00)
  Work brought forward: 0.02 hours, once

  Too frequent for any level  Every     Next due              Hours a year
  Check dehydrator            2 months  2027-01-01 (overdue)          2.00

Total for 3 transmitters
  Tasks planned: 1 (0 overdue, 1 shortened)
  Too frequent for any level: 3
  Conditions that can't be expressed: 1
  Extra labor: 1.00 hours a year (from 2.00 to 3.00)
  Work brought forward: 0.02 hours, once
