At 0:45.0, time is up.
8 students in 8 tabs: 2 admitted, 6 still in line, 0 without a place.
602 messages: 0 lost, 0 repeated.

Timeline
  0:32.0  server 2 is asked to retire
  0:32.0  merge: server 2 hands 2 students to server 1

Admission order
turn      at  student  group   arrival  estimate  waited  notes
   1  0:10.0        3  senior        3    0:10.0  0:10.0
   2  0:20.0        5  senior        5    0:20.0  0:20.0

Still in line
student  group       arrival  last told  ahead  to wait  notes
      1  junior            1     0:41.0      0   1:19.0
      6  sophomore         6     0:41.0      1   1:29.0
      7  sophomore         7     0:43.0      2   1:37.0  1 move
      2  first-year        2     0:41.0      3   1:49.0
      4  first-year        4     0:43.0      4   1:57.0  1 move
      8  first-year        8     0:41.0      5   2:09.0

Waits
group       admitted  median estimate  median wait  longest wait  moved  passed   opens  last in
senior             2           0:20.0       0:20.0        0:20.0      0       0  0:00.0   0:20.0
junior             0                -            -             -      0       0  2:00.0        -
sophomore          0                -            -             -      1       0  2:00.0        -
first-year         0                -            -             -      1       0  2:00.0        -

Audit: no receipt changed, nobody held two places or went in twice, nobody was left on a
server that had gone, nobody was passed during a grace period or unless their server had found
them absent, and admission kept to its rate.
