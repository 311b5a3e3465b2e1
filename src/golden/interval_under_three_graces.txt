At 6:40.0, everyone who stayed knows that they're in.
6 students in 6 tabs: 4 admitted, 2 still in line, 0 without a place.
4,467 messages: 0 lost, 0 repeated.

Timeline
  2:20.0  server 2 is cut off for 0:05.0
  2:23.0  inherit: server 2 is silent, and leaves 1 student to 1 server
  2:25.0  split: server 2 takes 2 students from server 1
  4:00.0  admission resumes after 2:40.0
  5:00.0  server 2 is cut off for 0:05.0
  5:03.0  inherit: server 2 is silent, and leaves 2 students to 1 server
  5:05.0  server 2 is back, but must stay up for 2:00.0 first

Admission order
turn      at  student  group       arrival  estimate  waited  notes
   1  1:20.0        4  senior            4    2:40.0  1:20.0
   2  4:00.0        1  junior            1    5:20.0  4:00.0
   3  5:20.0        5  junior            5    6:40.0  5:20.0  2 moves
   4  6:40.0        2  first-year        2    8:00.0  6:40.0  2 moves

Still in line
student  group   arrival  last told  ahead  to wait  notes
      3  senior        3     0:31.0      0   0:49.0  1 move, passed, gave up
      6  senior        6     0:06.0      2   3:54.0  passed, gave up

Waits
group       admitted  median estimate  median wait  longest wait  moved  passed
senior             1           2:40.0       1:20.0        1:20.0      1       2
junior             2           6:40.0       5:20.0        5:20.0      1       0
first-year         1           8:00.0       6:40.0        6:40.0      1       0

Audit: no receipt changed, nobody held two places or went in twice, nobody was left on a
server that had gone, nobody was passed during a grace period or unless their server had found
them absent, and admission kept to its rate.
