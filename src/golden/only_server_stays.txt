At 1:00.0, everyone who stayed knows that they're in.
6 students in 6 tabs: 6 admitted, 0 still in line, 0 without a place.
646 messages: 0 lost, 0 repeated.

Timeline
  0:02.0  server 1 is cut off for 0:05.0
  0:05.0  server 1 is silent, and leaves 6 students with no server
  0:07.0  inherit: server 1, the only one, takes 6 students
  0:12.0  server 1 is cut off for 0:05.0
  0:15.0  server 1 is silent, and leaves 5 students with no server
  0:17.0  inherit: server 1, the only one, takes 5 students
  0:22.0  server 2 starts
  0:22.0  split: server 2 takes 2 students from server 1
  0:24.0  server 3 starts
  0:24.0  split: server 3 takes 1 student from server 1
  0:26.0  server 3 is asked to retire
  0:26.0  merge: server 3 hands 1 student to server 1

Admission order
turn      at  student  group       arrival  estimate  waited  notes
   1  0:10.0        3  senior            3    0:10.0  0:10.0  2 moves
   2  0:20.0        5  senior            5    0:20.0  0:20.0  4 moves
   3  0:30.0        1  junior            1    0:30.0  0:30.0  4 moves
   4  0:40.0        6  sophomore         6    0:40.0  0:40.0  5 moves
   5  0:50.0        2  first-year        2    0:50.0  0:50.0  5 moves
   6  1:00.0        4  first-year        4    1:00.0  1:00.0  6 moves

Waits
group       admitted  median estimate  median wait  longest wait  moved  passed
senior             2           0:20.0       0:20.0        0:20.0      2       0
junior             1           0:30.0       0:30.0        0:30.0      1       0
sophomore          1           0:40.0       0:40.0        0:40.0      1       0
first-year         2           1:00.0       1:00.0        1:00.0      2       0

Audit: no receipt changed, nobody held two places or went in twice, nobody was left on a
server that had gone, nobody was passed during a grace period or unless their server had found
them absent, and admission kept to its rate.
