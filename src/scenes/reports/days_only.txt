Harbor TV
  Start on 2027-02-10 with visit 2 of 3 in the cycle.

  Level  Every    First on    At visit
  1      28 days  2027-02-10  2
  2      84 days  2027-03-10  3

  Task                  In levels  First on    Was due
  Check coolant         1-2        2027-02-10  2027-02-10
  Clean heat exchanger  2          2027-03-10  2027-03-15

  Shortened             From      To       Extra hours a year
  Check coolant         1 month   28 days                0.35
  Clean heat exchanger  3 months  84 days                0.52

  Extra labor: 0.87 hours a year (from 10.00 to 10.87)
  Work brought forward: 0.09 hours, once

Total for 1 transmitter
  Tasks planned: 2 (0 overdue, 2 shortened)
  Conditions that can't be expressed: 0
  Extra labor: 0.87 hours a year (from 10.00 to 10.87)
  Work brought forward: 0.09 hours, once
