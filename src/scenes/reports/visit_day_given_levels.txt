Ridge FM
  Start on 2027-02-10 with visit 5 of 12 in the cycle.

  Level  Every      First on    At visit
  1      1 month    2027-02-10  5
  2      3 months   2027-03-10  6
  3      12 months  2027-09-10  12

  Task                In levels  First on    Was due
  Change air filters  1-3        2027-02-10  2027-02-18
  Check dehydrator    2-3        2027-03-10  2027-03-22
  Clean PA cavity     3          2027-09-10  2027-09-25

  Extra labor: 0.00 hours a year (from 11.33 to 11.33)
  Work brought forward: 0.34 hours, once

Ridge TV
  Start on 2027-03-10 with visit 2 of 4 in the cycle.

  Level  Every      First on    At visit
  2      3 months   2027-03-10  2
  3      12 months  2027-09-10  4

  Task                 In levels  First on    Was due
  Check coolant level  2-3        2027-03-10  2027-04-06
  Tighten connections  3          2027-09-10  2027-10-14

  Extra labor: 0.00 hours a year (from 5.67 to 5.67)
  Work brought forward: 0.48 hours, once

  Too frequent for any level  Every   Next due    Hours a year
  Log meter readings          7 days  2027-02-05         13.04

Total for 2 transmitters
  Tasks planned: 5 (0 overdue, 0 shortened)
  Too frequent for any level: 1
  Conditions that can't be expressed: 0
  Extra labor: 0.00 hours a year (from 17.00 to 17.00)
  Work brought forward: 0.82 hours, once
