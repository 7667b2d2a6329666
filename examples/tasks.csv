transmitter,task,interval,last_done,minutes,condition
Ridge FM,Log meter readings,2 weeks,2027-01-25,15,
Ridge FM,Change air filters,30 days,2026-12-20,30,pressure drop over 120 Pa
Ridge FM,Inspect blower belts,3 months,2026-12-01,45,
Ridge FM,Clean PA cavity,1 year,2026-08-15,240,
Ridge FM,Replace final tube,,,,emission below 80%
Harbor TV,Check coolant,1 month,2027-01-12,20,
Harbor TV,Test interlocks,3 months,2026-12-15,60,
Harbor TV,Clean heat exchanger,4 months,2026-11-20,90,
Harbor TV,Sweep antenna feeder,1 year,2026-09-30,180,
