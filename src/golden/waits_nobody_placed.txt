At 0:25.0, time is up.
8 students in 8 tabs: 2 admitted, 1 still in line, 5 without a place.
167 messages: 0 lost, 0 repeated.

Admission order
turn      at  student  group      arrival  estimate  waited  notes
   1  0:10.0        3  senior           2         -  0:00.3
   2  0:20.0        6  sophomore        1    0:08.0  0:17.7

Still in line
student  group       arrival  last told  ahead  to wait  notes
      8  first-year        3          -      -        -

Waits
group       admitted  median estimate  median wait  longest wait  moved  passed
senior             1                -       0:00.3        0:00.3      0       0
sophomore          1           0:08.0       0:17.7        0:17.7      0       0
first-year         0                -            -             -      0       0

Audit: no receipt changed, nobody held two places or went in twice, nobody was left on a
server that had gone, nobody was passed during a grace period or unless their server had found
them absent, and admission kept to its rate.
