At 10:55.0, the line is stuck.
6 students in 6 tabs: 1 admitted, 5 still in line, 0 without a place.
3,437 messages: 0 lost, 0 repeated.

Timeline
  0:15.0  server 1 crashes
  0:15.0  server 2 crashes
  0:18.0  server 1 is silent, and leaves 4 students with no server
  0:18.0  server 2 is silent, and leaves 1 student with no server

Admission order
turn      at  student  group   arrival  estimate  waited  notes
   1  0:10.0        3  senior        3    0:10.0  0:10.0

Still in line
student  group       arrival  last told  ahead  to wait  notes
      5  senior            5     0:11.0      0   0:09.0  1 move
      1  junior            1     0:11.0      1   0:19.0  1 move
      6  sophomore         6     0:11.0      2   0:29.0  1 move
      2  first-year        2     0:11.0      3   0:39.0  1 move
      4  first-year        4     0:11.0      4   0:49.0  1 move

Waits
group       admitted  median estimate  median wait  longest wait  moved  passed
senior             1           0:10.0       0:10.0        0:10.0      1       0
junior             0                -            -             -      1       0
sophomore          0                -            -             -      1       0
first-year         0                -            -             -      2       0

Audit: no receipt changed, nobody held two places or went in twice, nobody was left on a
server that had gone, nobody was passed during a grace period or unless their server had found
them absent, and admission kept to its rate.
