At 1:15.0, time is up.
24 students in 52 tabs: 18 admitted, 6 still in line, 0 without a place.
4,460 messages: 1,297 lost, 1,619 repeated.

Timeline
  0:00.1  server 5 starts
  0:01.2  split: server 5 takes 0 students from server 1
  0:05.9  server 1 crashes
  0:09.5  inherit: server 1 is silent, and leaves 1 student to 4 servers
  0:53.2  server 3 is cut off for 0:31.1
  0:56.9  server 6 starts
  0:57.2  split: server 6 takes 2 students from server 3
  0:57.5  inherit: server 3 is silent, and leaves 2 students to 4 servers

Admission order
turn      at  student  group       arrival  estimate  waited  notes
   1  0:04.0       17  senior            2         -  0:02.0  2 tabs
   2  0:08.0       15  senior            3    0:09.9  0:06.2  2 tabs
   3  0:12.0       12  senior            5    0:14.0  0:11.3  2 tabs
   4  0:16.0       22  senior            6    0:18.1  0:15.2
   5  0:20.0        8  senior            7    0:21.2  0:17.4  2 tabs
   6  0:24.0       16  senior            8    0:24.4  0:21.4
   7  0:28.0        9  senior           13    0:30.3  0:27.1  3 tabs
   8  0:32.0       19  senior           20    0:29.8  0:27.8
   9  0:36.0        4  junior           14    0:35.7  0:32.7  4 tabs
  10  0:40.0       24  junior           18    0:38.7  0:35.3
  11  0:44.0       11  sophomore        15    0:41.8  0:39.9  2 tabs
  12  0:48.0        3  sophomore        16    0:48.7  0:46.2  3 tabs
  13  0:52.0        2  sophomore        19    0:48.8  0:46.3  3 tabs
  14  0:56.0        5  sophomore        21    0:53.0  0:50.2  3 tabs
  15  1:00.0       18  first-year        1    1:04.5  0:59.5  3 tabs
  16  1:04.0       23  first-year        9    1:10.8  1:01.1  4 tabs
  17  1:08.0        1  first-year       10    1:12.5  1:05.1  3 tabs, 1 move
  18  1:12.0       14  first-year       11    1:16.0  1:09.5  2 tabs, 1 move

Still in line
student  group       arrival  last told  ahead  to wait  notes
     21  first-year        4          -      -        -  2 tabs, passed, away
     20  first-year       12     0:38.9     10   0:43.0  gave up
      7  first-year       17          -      -        -  1 move, gave up
     10  first-year       22     0:38.9     12   0:52.0  3 tabs, 1 move, away
      6  first-year       23     1:14.9      2   0:12.0  2 tabs
     13  first-year       24     0:30.6     16   1:07.0  1 move, gave up

Waits
group       admitted  median estimate  median wait  longest wait  moved  passed
senior             8           0:21.2       0:17.4        0:27.8      0       0
junior             2           0:38.7       0:35.3        0:35.3      0       0
sophomore          4           0:48.8       0:46.3        0:50.2      0       0
first-year         4           1:12.5       1:05.1        1:09.5      5       1

Audit: no receipt changed, nobody held two places or went in twice, nobody was left on a
server that had gone, nobody was passed during a grace period or unless their server had found
them absent, and admission kept to its rate.
