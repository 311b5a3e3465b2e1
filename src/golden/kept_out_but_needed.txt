At 1:00.0, everyone who stayed knows that they're in.
6 students in 6 tabs: 6 admitted, 0 still in line, 0 without a place.
569 messages: 0 lost, 0 repeated.

Timeline
  0:05.0  server 2 is cut off for 0:05.0
  0:08.0  inherit: server 2 is silent, and leaves 2 students to 1 server
  0:10.0  split: server 2 takes 2 students from server 1
  0:15.0  server 2 is cut off for 0:05.0
  0:18.0  inherit: server 2 is silent, and leaves 2 students to 1 server
  0:20.0  server 2 is back, but must stay up for 2:00.0 first
  0:25.0  server 1 crashes
  0:28.0  server 1 is silent, and leaves 4 students with no server
  0:28.0  inherit: server 2, the only one, takes 4 students

Admission order
turn      at  student  group       arrival  estimate  waited  notes
   1  0:10.0        3  senior            3    0:10.0  0:10.0  1 move
   2  0:20.0        5  senior            5    0:20.0  0:20.0  2 moves
   3  0:30.0        1  junior            1    0:30.0  0:30.0  2 moves
   4  0:40.0        6  sophomore         6    0:40.0  0:40.0  2 moves
   5  0:50.0        2  first-year        2    0:50.0  0:50.0  4 moves
   6  1:00.0        4  first-year        4    1:00.0  1:00.0  3 moves

Waits
group       admitted  median estimate  median wait  longest wait  moved  passed
senior             2           0:20.0       0:20.0        0:20.0      2       0
junior             1           0:30.0       0:30.0        0:30.0      1       0
sophomore          1           0:40.0       0:40.0        0:40.0      1       0
first-year         2           1:00.0       1:00.0        1:00.0      2       0

Audit: no receipt changed, nobody held two places or went in twice, nobody was left on a
server that had gone, nobody was passed during a grace period or unless their server had found
them absent, and admission kept to its rate.
