At 33:00.0, the line is stuck.
4 students in 4 tabs: 1 admitted, 3 still in line, 0 without a place.
24,098 messages: 14,493 lost, 485 repeated.

Timeline
  0:24.0  inherit: server 2 is silent, and leaves 2 students to 1 server
  0:24.4  split: server 2 takes 2 students from server 1
  0:47.5  inherit: server 1 is silent, and leaves 2 students to 1 server
  0:48.2  split: server 1 takes 2 students from server 2
  0:49.2  inherit: server 2 is silent, and leaves 2 students to 1 server
  0:49.9  server 2 is back, but must stay up for 20:00.0 first
  2:06.7  server 1 is silent, and leaves 3 students with no server
  2:06.8  inherit: server 2, the only one, takes 3 students
  2:06.9  server 1 is back, but must stay up for 20:00.0 first
  6:32.3  server 1 is back, but must stay up for 20:00.0 first
  7:20.0  server 2 is silent, and leaves 3 students with no server
  7:20.1  inherit: server 2, the only one, takes 3 students
 11:01.7  server 2 is silent, and leaves 3 students with no server
 11:01.9  inherit: server 1, the only one, takes 3 students
 11:01.9  server 2 is back, but must stay up for 20:00.0 first
 11:08.2  server 1 is silent, and leaves 3 students with no server
 11:08.5  inherit: server 1, the only one, takes 3 students
 11:59.9  server 2 is back, but must stay up for 20:00.0 first
 15:14.0  server 1 is silent, and leaves 3 students with no server
 15:14.2  inherit: server 1, the only one, takes 3 students
 17:11.6  server 2 is back, but must stay up for 20:00.0 first
 17:51.5  server 1 is silent, and leaves 3 students with no server
 17:51.5  inherit: server 1, the only one, takes 3 students
 18:27.0  server 1 is silent, and leaves 3 students with no server
 18:27.0  inherit: server 1, the only one, takes 3 students
 22:14.0  server 1 is silent, and leaves 3 students with no server
 22:14.2  inherit: server 2, the only one, takes 3 students
 22:14.7  server 1 is back, but must stay up for 20:00.0 first
 27:58.7  server 2 is silent, and leaves 3 students with no server
 27:58.8  inherit: server 2, the only one, takes 3 students
 32:39.5  server 2 is silent, and leaves 3 students with no server
 32:39.9  inherit: server 2, the only one, takes 3 students

Admission order
turn      at  student  group      arrival  estimate  waited  notes
   1  1:00.0        1  sophomore        2    1:00.7  1:00.0  3 moves

Still in line
student  group       arrival  last told  ahead  to wait  notes
      2  sophomore         3     1:11.2      0   0:51.0  22 moves, gave up
      3  first-year        1    32:54.8      1   1:07.0  22 moves
      4  first-year        4    32:58.6      2   2:03.0  23 moves

Waits
group       admitted  median estimate  median wait  longest wait  moved  passed
sophomore          1           1:00.7       1:00.0        1:00.0      2       0
first-year         0                -            -             -      2       0

Audit: no receipt changed, nobody held two places or went in twice, nobody was left on a
server that had gone, nobody was passed during a grace period or unless their server had found
them absent, and admission kept to its rate.
