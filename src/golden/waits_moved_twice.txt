At 0:28.0, time is up.
8 students in 8 tabs: 2 admitted, 6 still in line, 0 without a place.
424 messages: 0 lost, 0 repeated.

Timeline
  0:12.0  server 1 is asked to retire
  0:12.0  merge: server 1 hands 5 students to server 2
  0:22.0  server 3 starts
  0:22.0  split: server 3 takes 3 students from server 2

Admission order
turn      at  student  group   arrival  estimate  waited  notes
   1  0:10.0        3  senior        3    0:10.0  0:10.0
   2  0:20.0        5  senior        5    0:20.0  0:20.0  1 move

Still in line
student  group       arrival  last told  ahead  to wait  notes
      1  junior            1     0:27.0      0   0:03.0  1 move
      6  sophomore         6     0:27.2      1   0:13.0  2 moves
      7  sophomore         7     0:26.0      2   0:24.0
      2  first-year        2     0:27.2      3   0:33.0  2 moves
      4  first-year        4     0:26.0      4   0:44.0
      8  first-year        8     0:27.2      5   0:53.0  2 moves

Waits
group       admitted  median estimate  median wait  longest wait  moved  passed
senior             2           0:20.0       0:20.0        0:20.0      1       0
junior             0                -            -             -      1       0
sophomore          0                -            -             -      1       0
first-year         0                -            -             -      2       0

Audit: no receipt changed, nobody held two places or went in twice, nobody was left on a
server that had gone, nobody was passed during a grace period or unless their server had found
them absent, and admission kept to its rate.
