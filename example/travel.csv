from,Depot,Mill,Bakery,Station,Clinic,Harbour
Depot,0,12,18,10,22,35
Mill,12,0,15,20,28,40
Bakery,18,16,0,9,14,30
Station,10,20,9,0,12,26
Clinic,22,28,14,13,0,20
Harbour,37,42,30,26,20,0
