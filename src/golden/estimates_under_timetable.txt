At 0:30.0, time is up.
6 students in 6 tabs: 1 admitted, 5 still in line, 0 without a place.
272 messages: 0 lost, 0 repeated.

Timeline
  0:15.0  admission is paused for 0:40.0
  0:22.0  the interval is now 7s

Admission order
turn      at  student  group   arrival  estimate  waited  notes
   1  0:10.0        3  senior        3    0:10.0  0:10.0

Still in line
student  group       arrival  last told  ahead  to wait  notes
      5  senior            5     0:26.0      0   0:29.0
      1  junior            1     0:26.0      1   0:36.0
      6  sophomore         6     0:26.0      2   1:39.0
      2  first-year        2     0:26.0      3   1:46.0
      4  first-year        4     0:26.0      4   1:53.0

Waits
group       admitted  median estimate  median wait  longest wait  moved  passed   opens  last in
senior             1           0:10.0       0:10.0        0:10.0      0       0  0:00.0   0:10.0
junior             0                -            -             -      0       0  0:00.0        -
sophomore          0                -            -             -      0       0  2:00.0        -
first-year         0                -            -             -      0       0  2:00.0        -

Audit: no receipt changed, nobody held two places or went in twice, nobody was left on a
server that had gone, nobody was passed during a grace period or unless their server had found
them absent, and admission kept to its rate.
