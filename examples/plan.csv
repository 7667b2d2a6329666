transmitter,start_date,start_visit,cycle_length,level,interval,unit,first_date,task,minutes
Ridge FM,2027-02-01,12,24,1,14,days,2027-02-01,Log meter readings,15
Ridge FM,2027-02-01,12,24,2,28,days,2027-02-01,Change air filters,30
Ridge FM,2027-02-01,12,24,3,84,days,2027-02-01,Inspect blower belts,45
Ridge FM,2027-02-01,12,24,4,336,days,2027-07-19,Clean PA cavity,240
Harbor TV,2027-02-12,5,12,1,1,months,2027-02-12,Check coolant,20
Harbor TV,2027-02-12,5,12,2,3,months,2027-03-12,Test interlocks,60
Harbor TV,2027-02-12,5,12,2,3,months,2027-03-12,Clean heat exchanger,90
Harbor TV,2027-02-12,5,12,3,12,months,2027-09-12,Sweep antenna feeder,180
