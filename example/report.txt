van (capacity 100, shift 08:00-12:00): drives 94 minutes, waits 33 minutes
  Stop      Job    Place    Window       Arrive  Wait  Leave  Load
  start            Depot                               08:00     0
  pickup    flour  Mill     08:30-08:45   08:12    18  08:40    80
  delivery  flour  Bakery   08:30-09:30   08:55     0  09:05     0
  pickup    bread  Bakery   09:00-10:00   09:05     0  09:10    30
  delivery  bread  Harbour  09:30-11:00   09:40     0  09:45     0
  pickup    fish   Harbour  10:00-10:30   09:45    15  10:10    40
  delivery  fish   Depot    10:30-11:45   10:47     0  10:52     0
  end              Depot                  10:52

bike (capacity 15, shift 09:00-11:00): drives 25 minutes, waits 2 minutes
  Stop      Job      Place    Window       Arrive  Wait  Leave  Load
  start              Station                             09:00     0
  pickup    samples  Clinic   09:10-09:15   09:12     0  09:15     2
  delivery  samples  Station  09:30-10:00   09:28     2  09:33     0
  end                Station                09:33

Unassigned
  bran (load 50, Mill to Bakery)
    No room on van at a time that works. At best, the pickup of bran leaves 130 aboard, 30 over capacity.
    Too big for bike. The capacity of bike is 15.
  piano (load 300, Station to Clinic)
    Too big for van and bike. The capacity of van is 100.

The plan keeps every rule. It serves 4 of 6 jobs with 2 vehicles and 119 minutes of driving.
