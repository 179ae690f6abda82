job,load,pickup_place,pickup_from,pickup_until,pickup_minutes,delivery_place,delivery_from,delivery_until,delivery_minutes
flour,80,Mill,08:30,08:45,10,Bakery,08:30,09:30,10
bread,30,Bakery,09:00,10:00,5,Harbour,09:30,11:00,5
samples,2,Clinic,09:10,09:15,3,Station,09:30,10:00,3
bran,50,Mill,08:30,08:45,5,Bakery,08:30,09:30,5
piano,300,Station,08:00,12:00,20,Clinic,08:00,12:00,20
keys,1,Clinic,09:40,10:15,2,Station,09:40,10:45,2
