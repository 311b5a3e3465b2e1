At 1:10.0, everyone who stayed knows that they're in.
8 students in 8 tabs: 7 admitted, 1 still in line, 0 without a place.
731 messages: 0 lost, 0 repeated.

Timeline
  0:32.0  server 1 is asked to retire
  0:32.0  merge: server 1 hands 3 students to server 2

Admission order
turn      at  student  group       arrival  estimate  waited  notes
   1  0:10.0        3  senior            3    0:01.0  0:10.0
   2  0:20.0        6  senior            6    0:21.0  0:20.0
   3  0:30.0        8  senior            8    0:21.0  0:30.0
   4  0:40.0        1  junior            1    0:41.0  0:40.0  1 move
   5  0:50.0        4  junior            4    0:41.0  0:50.0
   6  1:00.0        7  junior            7    1:01.0  1:00.0
   7  1:10.0        2  first-year        2    1:21.0  1:10.0  1 move

Still in line
student  group      arrival  last told  ahead  to wait  notes
      5  sophomore        5     0:16.0      5   1:00.0  1 move, passed, gave up

Waits
group       admitted  median estimate  median wait  longest wait  moved  passed
senior             3           0:21.0       0:20.0        0:30.0      0       0
junior             3           0:41.0       0:50.0        1:00.0      1       0
sophomore          0                -            -             -      1       1
first-year         1           1:21.0       1:10.0        1:10.0      1       0

Audit: no receipt changed, nobody held two places or went in twice, nobody was left on a
server that had gone, nobody was passed during a grace period or unless their server had found
them absent, and admission kept to its rate.
