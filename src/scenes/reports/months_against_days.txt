Ridge FM
  Start on 2027-02-28 with visit 5 of 12 in the cycle.

  Level  Every      First on    At visit
  1      1 month    2027-02-28  5
  2      3 months   2027-03-28  6
  3      12 months  2027-09-28  12

  Task                  In levels  First on    Was due
  Check coolant         1-3        2027-02-28  2027-02-28
  Inspect belts         1-3        2027-02-28  2027-04-06
  Test interlocks       2-3        2027-03-28  2027-03-31
  Clean PA cavity       2-3        2027-03-28  2027-08-15
  Sweep antenna feeder  3          2027-09-28  2027-09-30

  Shortened             From      To         Extra hours a year
  Check coolant         31 days   1 month                  0.07
  Inspect belts         91 days   1 month                  5.99
  Test interlocks       92 days   3 months                 0.03
  Clean PA cavity       365 days  3 months                12.00
  Sweep antenna feeder  366 days  12 months                0.01

  Extra labor: 18.10 hours a year (from 17.90 to 36.00)
  Work brought forward: 7.09 hours, once

  Too frequent for any level  Every    Next due    Hours a year
  Change air filters          30 days  2027-02-19          6.09

Total for 1 transmitter
  Tasks planned: 5 (0 overdue, 5 shortened)
  Too frequent for any level: 1
  Conditions that can't be expressed: 0
  Extra labor: 18.10 hours a year (from 17.90 to 36.00)
  Work brought forward: 7.09 hours, once
