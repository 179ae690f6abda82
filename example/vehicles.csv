vehicle,capacity,start_place,end_place,shift_start,shift_end
van,100,Depot,Depot,08:00,12:00
bike,15,Station,Station,09:00,11:00
