At 57:58.7, the line is stuck.
8 students in 8 tabs: 1 admitted, 7 still in line, 0 without a place.
55,047 messages: 32,968 lost, 1,063 repeated.

Timeline
  0:05.0  server 2 is cut off for 0:05.0
  0:08.0  inherit: server 2 is silent, and leaves 1 student to 1 server
  0:10.3  split: server 2 takes 4 students from server 1
  0:15.0  server 2 is cut off for 0:05.0
  0:17.7  inherit: server 2 is silent, and leaves 4 students to 1 server
  0:20.6  server 2 is back, but must stay up for 32:00.0 first
  7:19.3  server 2 is back, but must stay up for 32:00.0 first
 13:02.0  server 1 is silent, and leaves 7 students with no server
 13:02.0  inherit: server 1, the only one, takes 7 students
 15:46.5  server 1 is silent, and leaves 7 students with no server
 15:46.5  inherit: server 1, the only one, takes 7 students
 20:10.3  server 2 is back, but must stay up for 32:00.0 first
 21:58.5  server 1 is silent, and leaves 7 students with no server
 21:58.7  inherit: server 2, the only one, takes 7 students
 21:59.4  server 1 is back, but must stay up for 32:00.0 first
 23:16.0  server 1 is back, but must stay up for 32:00.0 first
 24:47.8  server 1 is back, but must stay up for 32:00.0 first
 26:16.5  server 1 is back, but must stay up for 32:00.0 first
 27:43.0  server 1 is back, but must stay up for 32:00.0 first
 28:24.2  server 2 is silent, and leaves 7 students with no server
 28:24.3  inherit: server 1, the only one, takes 7 students
 28:25.3  server 2 is back, but must stay up for 32:00.0 first
 28:57.3  server 2 is back, but must stay up for 32:00.0 first
 29:18.7  server 1 is silent, and leaves 7 students with no server
 29:18.8  inherit: server 1, the only one, takes 7 students
 35:00.0  server 1 is silent, and leaves 7 students with no server
 35:00.1  inherit: server 1, the only one, takes 7 students
 35:20.2  server 2 is back, but must stay up for 32:00.0 first
 36:53.7  server 1 is silent, and leaves 7 students with no server
 36:53.9  inherit: server 2, the only one, takes 7 students
 36:54.0  server 1 is back, but must stay up for 32:00.0 first
 37:00.5  server 2 is silent, and leaves 7 students with no server
 37:00.5  inherit: server 2, the only one, takes 7 students
 37:44.9  server 1 is back, but must stay up for 32:00.0 first
 37:52.9  server 1 is back, but must stay up for 32:00.0 first
 42:31.7  server 2 is silent, and leaves 7 students with no server
 42:31.8  inherit: server 2, the only one, takes 7 students
 42:54.0  server 2 is silent, and leaves 7 students with no server
 42:54.0  inherit: server 2, the only one, takes 7 students
 42:56.7  server 1 is back, but must stay up for 32:00.0 first
 44:46.5  server 2 is silent, and leaves 7 students with no server
 44:47.0  inherit: server 1, the only one, takes 7 students
 44:47.5  server 2 is back, but must stay up for 32:00.0 first
 45:30.2  server 1 is silent, and leaves 7 students with no server
 45:30.2  inherit: server 1, the only one, takes 7 students
 46:35.0  server 1 is silent, and leaves 7 students with no server
 46:35.6  inherit: server 1, the only one, takes 7 students
 47:47.2  server 1 is silent, and leaves 7 students with no server
 47:47.6  inherit: server 1, the only one, takes 7 students
 50:03.0  server 1 is silent, and leaves 7 students with no server
 50:03.0  inherit: server 1, the only one, takes 7 students
 51:23.2  server 1 is silent, and leaves 7 students with no server
 51:23.2  inherit: server 1, the only one, takes 7 students
 54:07.0  server 2 is back, but must stay up for 32:00.0 first
 55:54.2  server 1 is silent, and leaves 7 students with no server
 55:54.2  inherit: server 1, the only one, takes 7 students
 56:12.0  server 1 is silent, and leaves 7 students with no server
 56:12.2  inherit: server 2, the only one, takes 7 students
 56:12.6  server 1 is back, but must stay up for 32:00.0 first
 56:20.7  server 1 is back, but must stay up for 32:00.0 first

Admission order
turn       at  student  group   arrival  estimate   waited  notes
   1  10:00.0        8  senior        8   10:06.7  10:00.0  2 moves

Still in line
student  group       arrival  last told  ahead  to wait  notes
      6  priority          4     1:33.3      0   3:33.0  39 moves, passed, gave up
      7  junior            5    57:34.5      1   7:29.0  36 moves
      2  junior            6    37:54.7      2  12:11.0  38 moves, gave up
      4  sophomore         1    57:53.8      3  17:07.0  36 moves
      5  sophomore         2    57:44.5      4  22:19.0  38 moves
      3  sophomore         7    57:53.7      5  27:07.0  36 moves
      1  first-year        3    23:00.6      6  32:00.0  36 moves, gave up

Waits
group       admitted  median estimate  median wait  longest wait  moved  passed
priority           0                -            -             -      1       1
senior             1          10:06.7      10:00.0       10:00.0      1       0
junior             0                -            -             -      2       0
sophomore          0                -            -             -      3       0
first-year         0                -            -             -      1       0

Audit: no receipt changed, nobody held two places or went in twice, nobody was left on a
server that had gone, nobody was passed during a grace period or unless their server had found
them absent, and admission kept to its rate.
