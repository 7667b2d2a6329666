transmitter,task,interval,last_done,minutes,condition
Mt Baldy FM,Log meter readings,1 week,2027-01-27,15,
Mt Baldy FM,Exercise generator,1 month,2027-01-10,45,
Mt Baldy FM,Change air filters,1 month,2027-01-05,30,pressure drop over 120 Pa
Mt Baldy FM,Tower light inspection,3 months,2026-12-01,60,
Mt Baldy FM,Check dehydrator,3 months,2026-11-15,20,
Mt Baldy FM,Grease blower bearings,6 months,2026-09-15,60,2000 running hours
Mt Baldy FM,Clean PA cavity,1 year,2026-08-15,240,
Mt Baldy FM,Tighten connections,1 year,2026-06-15,180,
Mt Baldy FM,Replace controller battery,2 years,2025-01-10,10,
Mt Baldy FM,Tower structural inspection,3 years,2026-07-01,960,
Mt Baldy FM,Replace coolant,5 years,2025-06-01,480,
Mt Baldy FM,Replace final tube,,,,emission below 80%
Harbor TV,Test interlocks,3 months,2026-12-15,60,
Harbor TV,Repaint tower,4 years,2024-09-30,600,
Harbor TV,Clean heat exchanger,4 months,2026-11-20,90,
