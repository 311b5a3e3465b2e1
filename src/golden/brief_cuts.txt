At 1:00.0, everyone who stayed knows that they're in.
6 students in 6 tabs: 6 admitted, 0 still in line, 0 without a place.
590 messages: 0 lost, 0 repeated.

Timeline
  0:05.0  server 1 is cut off for 0:01.5
  0:07.0  server 1 is cut off for 0:01.5
  0:09.0  server 1 is cut off for 0:01.5
  0:11.0  server 1 is cut off for 0:01.5
  0:13.0  server 1 is cut off for 0:01.5
  0:15.0  server 1 is cut off for 0:01.5
  0:17.0  server 1 is cut off for 0:01.5
  0:19.0  server 1 is cut off for 0:01.5
  0:21.0  server 1 is cut off for 0:01.5
  0:23.0  server 1 is cut off for 0:01.5
  0:25.0  server 1 is cut off for 0:01.5
  0:27.0  server 1 is cut off for 0:01.5
  0:29.0  server 1 is cut off for 0:01.5
  0:31.0  server 1 is cut off for 0:01.5
  0:33.0  server 1 is cut off for 0:01.5
  0:35.0  server 1 is cut off for 0:01.5
  0:37.0  server 1 is cut off for 0:01.5
  0:39.0  server 1 is cut off for 0:01.5
  0:41.0  server 1 is cut off for 0:01.5
  0:43.0  server 1 is cut off for 0:01.5
  0:45.0  server 1 is cut off for 0:01.5
  0:47.0  server 1 is cut off for 0:01.5
  0:49.0  server 1 is cut off for 0:01.5
  0:51.0  server 1 is cut off for 0:01.5
  0:53.0  server 1 is cut off for 0:01.5
  0:55.0  server 1 is cut off for 0:01.5
  0:57.0  server 1 is cut off for 0:01.5
  0:59.0  server 1 is cut off for 0:01.5

Admission order
turn      at  student  group       arrival  estimate  waited  notes
   1  0:10.0        3  senior            3    0:10.0  0:10.0
   2  0:20.0        5  senior            5    0:20.0  0:20.0
   3  0:30.0        1  junior            1    0:30.0  0:30.0
   4  0:40.0        6  sophomore         6    0:40.0  0:40.0
   5  0:50.0        2  first-year        2    0:50.0  0:50.0
   6  1:00.0        4  first-year        4    1:00.0  1:00.0

Waits
group       admitted  median estimate  median wait  longest wait  moved  passed
senior             2           0:20.0       0:20.0        0:20.0      0       0
junior             1           0:30.0       0:30.0        0:30.0      0       0
sophomore          1           0:40.0       0:40.0        0:40.0      0       0
first-year         2           1:00.0       1:00.0        1:00.0      0       0

Audit: no receipt changed, nobody held two places or went in twice, nobody was left on a
server that had gone, nobody was passed during a grace period or unless their server had found
them absent, and admission kept to its rate.
