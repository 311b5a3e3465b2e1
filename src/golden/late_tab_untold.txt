At 12:22.0, everyone who stayed is in, but not every tab was told.
3 students in 10 tabs: 3 admitted, 0 still in line, 0 without a place.
102 messages: 0 lost, 0 repeated.

Timeline
  0:05.0  server 1 crashes
  0:08.0  server 1 is silent, and leaves 0 students with no server

Admission order
turn      at  student  group       arrival  estimate  waited  notes
   1  0:00.1        2  senior            2         -  0:00.1  3 tabs
   2  0:00.2        1  junior            1         -  0:00.2  4 tabs
   3  0:00.3        3  first-year        3         -  0:00.3  3 tabs

Waits
group       admitted  median estimate  median wait  longest wait  moved  passed
senior             1                -       0:00.1        0:00.1      0       0
junior             1                -       0:00.2        0:00.2      0       0
first-year         1                -       0:00.3        0:00.3      0       0

Audit: no receipt changed, nobody held two places or went in twice, nobody was left on a
server that had gone, nobody was passed during a grace period or unless their server had found
them absent, and admission kept to its rate.
