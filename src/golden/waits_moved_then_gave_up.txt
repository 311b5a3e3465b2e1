At 1:00.0, everyone who stayed knows that they're in.
8 students in 8 tabs: 6 admitted, 2 still in line, 0 without a place.
611 messages: 0 lost, 0 repeated.

Timeline
  0:22.0  server 2 is asked to retire
  0:22.0  merge: server 2 hands 1 student to server 1

Admission order
turn      at  student  group      arrival  estimate  waited  notes
   1  0:10.0        6  senior           6    0:10.0  0:10.0
   2  0:20.0        8  senior           8    0:20.0  0:20.0
   3  0:30.0        3  junior           3    0:30.0  0:30.0
   4  0:40.0        7  junior           7    0:40.0  0:40.0
   5  0:50.0        1  sophomore        1    0:50.0  0:50.0
   6  1:00.0        2  sophomore        2    1:00.0  1:00.0

Still in line
student  group       arrival  last told  ahead  to wait  notes
      4  sophomore         4     0:16.0      5   0:54.0  gave up
      5  first-year        5     0:23.0      5   0:57.0  1 move, gave up

Waits
group       admitted  median estimate  median wait  longest wait  moved  passed
senior             2           0:20.0       0:20.0        0:20.0      0       0
junior             2           0:40.0       0:40.0        0:40.0      0       0
sophomore          2           1:00.0       1:00.0        1:00.0      0       0
first-year         0                -            -             -      1       0

Audit: no receipt changed, nobody held two places or went in twice, nobody was left on a
server that had gone, nobody was passed during a grace period or unless their server had found
them absent, and admission kept to its rate.
