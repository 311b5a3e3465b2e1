At 1:10.0, everyone who stayed knows that they're in.
6 students in 6 tabs: 6 admitted, 0 still in line, 0 without a place.
858 messages: 0 lost, 0 repeated.

Timeline
  0:12.1  server 3 starts
  0:12.1  split: server 3 takes 2 students from server 1
  0:15.3  server 1 crashes
  0:18.5  inherit: server 1 is silent, and leaves 2 students to 2 servers
  0:20.3  server 2 is cut off for 0:31.9
  0:23.5  inherit: server 2 is silent, and leaves 2 students to 1 server
  0:35.0  admission opens to junior students
  0:40.0  admission resumes after 0:20.0
  0:42.4  server 4 starts
  0:42.5  split: server 4 takes 1 student from server 3
  0:52.5  split: server 2 takes 0 students from server 3
  0:57.3  server 3 is asked to retire
  0:57.3  merge: server 3 hands 1 student to server 2

Admission order
turn      at  student  group       arrival  estimate  waited  notes
   1  0:10.0        3  senior            3    0:10.0  0:10.0
   2  0:20.0        5  senior            5    0:20.0  0:20.0  1 move
   3  0:40.0        1  junior            1    0:40.0  0:40.0  2 moves
   4  0:50.0        6  sophomore         6    0:50.0  0:50.0  1 move
   5  1:00.0        2  first-year        2    1:00.0  1:00.0  2 moves
   6  1:10.0        4  first-year        4    1:10.0  1:10.0  2 moves

Waits
group       admitted  median estimate  median wait  longest wait  moved  passed   opens  last in
senior             2           0:20.0       0:20.0        0:20.0      1       0  0:00.0   0:20.0
junior             1           0:40.0       0:40.0        0:40.0      1       0  0:35.0   0:40.0
sophomore          1           0:50.0       0:50.0        0:50.0      1       0  0:35.0   0:50.0
first-year         2           1:10.0       1:10.0        1:10.0      2       0  0:35.0   1:10.0

Audit: no receipt changed, nobody held two places or went in twice, nobody was left on a
server that had gone, nobody was passed during a grace period or unless their server had found
them absent, and admission kept to its rate.
