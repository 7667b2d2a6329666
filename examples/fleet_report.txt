Mt Baldy FM
  Start on 2027-02-01 with visit 12 of 36 in the cycle.

  Level  Every      First on    At visit
  1      1 month    2027-02-01  12
  2      3 months   2027-02-01  12
  3      12 months  2027-02-01  12
  4      36 months  2029-02-01  36

  Task                         In levels  First on    Was due
  Exercise generator           1-4        2027-02-01  2027-02-10
  Change air filters           1-4        2027-02-01  2027-02-05
  Tower light inspection       2-4        2027-02-01  2027-03-01
  Check dehydrator             2-4        2027-02-01  2027-02-15
  Grease blower bearings       2-4        2027-02-01  2027-03-15
  Clean PA cavity              3-4        2027-02-01  2027-08-15
  Tighten connections          3-4        2027-02-01  2027-06-15
  Replace controller battery   3-4        2027-02-01  2027-01-10 (overdue)
  Tower structural inspection  4          2029-02-01  2029-07-01
  Replace coolant              4          2029-02-01  2030-06-01

  Shortened                   From       To         Extra hours a year
  Grease blower bearings      6 months   3 months                 2.00
  Replace controller battery  24 months  12 months                0.08
  Replace coolant             60 months  36 months                1.07

  Extra labor: 3.15 hours a year (from 36.35 to 39.50)
  Work brought forward: 10.07 hours, once

  Too frequent for any level  Every   Next due    Hours a year
  Log meter readings          7 days  2027-02-03         13.04

  Can't be expressed      Condition                  In the plan
  Change air filters      pressure drop over 120 Pa  by its interval only
  Grease blower bearings  2000 running hours         by its interval only
  Replace final tube      emission below 80%         no

Harbor TV
  Start on 2027-03-15 with visit 6 of 12 in the cycle.

  Level  Every      First on    At visit
  2      3 months   2027-03-15  6
  4      36 months  2028-09-15  12

  Task                  In levels  First on    Was due
  Test interlocks       2-4        2027-03-15  2027-03-15
  Clean heat exchanger  2-4        2027-03-15  2027-03-20
  Repaint tower         4          2028-09-15  2028-09-30

  Shortened             From       To         Extra hours a year
  Repaint tower         48 months  36 months                0.83
  Clean heat exchanger  4 months   3 months                 1.50

  Extra labor: 2.33 hours a year (from 11.00 to 13.33)
  Work brought forward: 0.22 hours, once

Total for 2 transmitters
  Tasks planned: 13 (1 overdue, 5 shortened)
  Too frequent for any level: 1
  Conditions that can't be expressed: 3
  Extra labor: 5.48 hours a year (from 47.35 to 52.83)
  Work brought forward: 10.29 hours, once
