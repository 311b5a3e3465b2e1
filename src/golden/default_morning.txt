At 10:55.9, everyone who stayed knows that they're in.
5,000 students in 7,116 tabs: 4,976 admitted, 24 still in line, 0 without a place.
936,768 messages: 46,645 lost, 44,503 repeated.

Timeline
  1:40.9  server 5 starts
  1:41.1  split: server 5 takes 511 students from server 3
  2:07.5  server 1 crashes
  2:11.0  inherit: server 1 is silent, and leaves 893 students to 4 servers
  2:38.1  admission resumes after 0:27.2
  2:41.0  admission resumes after 0:02.9
  2:49.9  server 2 is cut off for 0:31.9
  2:53.2  inherit: server 2 is silent, and leaves 902 students to 3 servers
  2:56.0  admission resumes after 0:02.8
  3:17.6  admission resumes after 0:04.9
  3:22.1  split: server 2 takes 565 students from server 5
  3:52.2  admission resumes after 0:30.1
  5:54.1  server 6 starts
  5:54.4  split: server 6 takes 363 students from server 3
  7:57.7  server 3 is asked to retire
  7:57.8  merge: server 3 hands 169 students to server 2
  8:27.9  admission resumes after 0:30.1
 10:03.6  admission resumes after 0:06.0
 10:45.0  admission resumes after 0:41.4
 10:55.5  admission resumes after 0:10.5

Admission order (15 of 4,976, and --all lists the rest)
turn       at  student  group       arrival  estimate   waited  notes
   1   0:00.3      200  senior            6         -   0:00.1
 356   0:35.8     4094  priority       4165         -   0:00.4
 711   1:11.3     4889  senior         1997    0:58.4   0:57.7
1067   1:46.9     3400  senior         3487    1:21.0   1:20.1  1 move
1422   2:52.3     4524  senior         4848    1:32.4   2:01.5  2 tabs
1777   4:07.1     4605  junior         1492    2:49.4   3:57.2  1 move
2133   4:42.7      764  junior         2981    3:13.2   4:20.9  1 move
2488   5:18.2     3998  junior         3701    3:21.8   4:48.6  1 move, passed
2843   5:53.7     3509  sophomore      1039    4:39.3   5:46.6  1 move
3199   6:30.2     3558  sophomore      2471    5:05.1   6:12.6  2 moves
3554   7:05.7     2896  sophomore      3801    5:27.2   6:35.2  2 moves
3909   7:41.2      467  first-year      309    6:31.8   7:39.0  1 move
4265   8:46.8     3686  first-year     1803    6:57.2   8:34.6  1 move
4620   9:22.3     2589  first-year     3354    7:20.3   8:57.0  1 move
4976  10:55.5     4351  first-year     4181    7:28.0  10:19.8  2 moves, passed

Still in line (15 of 24, and --all lists the rest)
student  group       arrival  last told  ahead  to wait  notes
    517  senior         4048     0:56.8    654   1:05.6  4 tabs, 1 move, passed, gave up
   3605  senior         4400     1:32.8    387   0:38.7  4 tabs, 1 move, passed, gave up
    957  junior          347     0:35.0    908   1:59.6  1 move, passed, gave up
   2758  junior         1360     0:26.7   1014   2:29.7  passed, gave up
   3325  junior         3073     4:12.6    328   0:32.8  passed, gave up
   2219  junior         3767     4:13.7    470   0:47.0  2 tabs, passed, gave up
   3823  junior         4418     3:05.0    979   1:37.9  passed, gave up
   4603  sophomore      1349     2:56.9   1494   2:29.4  4 tabs, 1 move, passed, gave up
   3295  sophomore      2536     4:57.0    948   1:34.8  2 tabs, 2 moves, passed, gave up
   2691  sophomore      4715     1:27.7   2908   4:50.8  2 moves, passed, gave up
   3678  first-year      310     1:11.5   3228   5:22.8  3 tabs, 2 moves, passed, gave up
   1568  first-year     1664     3:33.7   2618   4:21.8  passed, gave up
   4837  first-year     2227     8:14.4    289   0:28.9  1 move, passed, gave up
   2953  first-year     3839     7:01.2   1222   2:02.2  2 moves, passed, gave up
   1397  first-year     4592     2:54.6   3475   5:47.5  1 move, passed, gave up

Waits
group       admitted  median estimate  median wait  longest wait  moved  passed
priority         201                -       0:00.3        0:02.6      0       0
senior         1,252           1:07.4       1:05.5        3:51.2     99       7
junior         1,155           3:07.0       4:14.5        5:40.8    736      18
sophomore      1,228           5:06.9       6:14.6        8:42.3    831      12
first-year     1,140           7:06.7       8:43.8       10:23.5    834      13

Audit: no receipt changed, nobody held two places or went in twice, nobody was left on a
server that had gone, nobody was passed during a grace period or unless their server had found
them absent, and admission kept to its rate.
