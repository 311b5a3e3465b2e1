At 0:15.0, time is up.
6 students in 6 tabs: 1 admitted, 5 still in line, 0 without a place.
167 messages: 0 lost, 0 repeated.

Admission order
turn      at  student  group   arrival  estimate  waited  notes
   1  0:10.0        3  senior        3    0:01.0  0:10.0

Still in line
student  group       arrival  last told  ahead  to wait  notes
      5  senior            5     0:11.0      0   0:00.0
      1  junior            1     0:11.0      1   0:00.0
      6  sophomore         6     0:11.0      2   0:00.0
      2  first-year        2     0:11.0      3   1:00.0
      4  first-year        4     0:11.0      4   1:00.0

Waits
group       admitted  median estimate  median wait  longest wait  moved  passed
senior             1           0:01.0       0:10.0        0:10.0      0       0
junior             0                -            -             -      0       0
sophomore          0                -            -             -      0       0
first-year         0                -            -             -      0       0

Audit: no receipt changed, nobody held two places or went in twice, nobody was left on a
server that had gone, nobody was passed during a grace period or unless their server had found
them absent, and admission kept to its rate.
