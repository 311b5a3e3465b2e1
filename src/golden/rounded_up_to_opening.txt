At 0:05.0, time is up.
6 students in 6 tabs: 0 admitted, 6 still in line, 0 without a place.
93 messages: 0 lost, 0 repeated.

Still in line
student  group       arrival  last told  ahead  to wait  notes
      3  senior            3     0:01.0      0   0:00.0
      5  senior            5     0:01.0      1   0:00.0
      1  junior            1     0:01.0      2   2:00.0
      6  sophomore         6     0:01.0      3   2:00.0
      2  first-year        2     0:01.0      4   2:00.0
      4  first-year        4     0:01.0      5   2:00.0

Waits
group       admitted  median estimate  median wait  longest wait  moved  passed   opens  last in
senior             0                -            -             -      0       0  0:00.0        -
junior             0                -            -             -      0       0  1:05.0        -
sophomore          0                -            -             -      0       0  1:05.0        -
first-year         0                -            -             -      0       0  1:05.0        -

Audit: no receipt changed, nobody held two places or went in twice, nobody was left on a
server that had gone, nobody was passed during a grace period or unless their server had found
them absent, and admission kept to its rate.
