Ridge FM
  Start on 2027-02-01 with visit 12 of 24 in the cycle.

  Level  Every     First on    At visit
  1      14 days   2027-02-01  12
  2      28 days   2027-02-01  12
  3      84 days   2027-02-01  12
  4      336 days  2027-07-19  24

  Task                  In levels  First on    Was due
  Log meter readings    1-4        2027-02-01  2027-02-08
  Change air filters    2-4        2027-02-01  2027-01-19 (overdue)
  Inspect blower belts  3-4        2027-02-01  2027-03-01
  Clean PA cavity       4          2027-07-19  2027-08-15

  Shortened             From       To        Extra hours a year
  Change air filters    30 days    28 days                 0.43
  Inspect blower belts  3 months   84 days                 0.26
  Clean PA cavity       12 months  336 days                0.35

  Extra labor: 1.04 hours a year (from 19.61 to 20.65)
  Work brought forward: 0.70 hours, once

  Can't be expressed  Condition                  In the plan
  Change air filters  pressure drop over 120 Pa  by its interval only
  Replace final tube  emission below 80%         no

Harbor TV
  Start on 2027-02-12 with visit 5 of 12 in the cycle.

  Level  Every      First on    At visit
  1      1 month    2027-02-12  5
  2      3 months   2027-03-12  6
  3      12 months  2027-09-12  12

  Task                  In levels  First on    Was due
  Check coolant         1-3        2027-02-12  2027-02-12
  Test interlocks       2-3        2027-03-12  2027-03-15
  Clean heat exchanger  2-3        2027-03-12  2027-03-20
  Sweep antenna feeder  3          2027-09-12  2027-09-30

  Shortened             From      To        Extra hours a year
  Clean heat exchanger  4 months  3 months                1.50

  Extra labor: 1.50 hours a year (from 15.50 to 17.00)
  Work brought forward: 0.31 hours, once

Total for 2 transmitters
  Tasks planned: 8 (1 overdue, 4 shortened)
  Conditions that can't be expressed: 2
  Extra labor: 2.54 hours a year (from 35.11 to 37.65)
  Work brought forward: 1.01 hours, once
