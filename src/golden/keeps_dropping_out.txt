At 1:20.0, everyone who stayed knows that they're in.
8 students in 8 tabs: 7 admitted, 1 still in line, 0 without a place.
990 messages: 0 lost, 0 repeated.

Timeline
  0:05.0  server 2 is cut off for 0:05.0
  0:08.0  inherit: server 2 is silent, and leaves 3 students to 1 server
  0:10.0  split: server 2 takes 4 students from server 1
  0:25.0  server 2 is cut off for 0:05.0
  0:28.0  inherit: server 2 is silent, and leaves 4 students to 1 server
  0:30.0  server 2 is back, but must stay up for 2:00.0 first
  0:45.0  server 2 is cut off for 0:05.0
  0:50.0  server 2 is back, but must stay up for 2:00.0 first
  1:05.0  server 2 is cut off for 0:05.0
  1:10.0  server 2 is back, but must stay up for 2:00.0 first

Admission order
turn      at  student  group       arrival  estimate  waited  notes
   1  0:20.0        3  senior            3    0:10.0  0:20.0  1 move
   2  0:30.0        6  senior            6    0:20.0  0:30.0  2 moves
   3  0:40.0        8  senior            8    0:30.0  0:40.0  2 moves
   4  0:50.0        1  junior            1    0:40.0  0:50.0
   5  1:00.0        4  junior            4    0:50.0  1:00.0  3 moves
   6  1:10.0        7  junior            7    1:00.0  1:10.0  1 move
   7  1:20.0        2  first-year        2    1:20.0  1:20.0  2 moves

Still in line
student  group      arrival  last told  ahead  to wait  notes
      5  sophomore        5     0:16.0      6   1:04.0  passed, gave up

Waits
group       admitted  median estimate  median wait  longest wait  moved  passed
senior             3           0:20.0       0:30.0        0:40.0      3       0
junior             3           0:50.0       1:00.0        1:10.0      2       0
sophomore          0                -            -             -      0       1
first-year         1           1:20.0       1:20.0        1:20.0      1       0

Audit: no receipt changed, nobody held two places or went in twice, nobody was left on a
server that had gone, nobody was passed during a grace period or unless their server had found
them absent, and admission kept to its rate.
