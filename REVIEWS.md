# Reviews

## 2027-01-09, after `--round` (e157af1)

**No bug found.** Some gaps could hurt a user, and are listed below for the owner to decide.

### What was tried
- 12,000 random mornings, each with and without `--round`. They mixed server changes, openings,
  pauses, interval changes, ties and `--until`, with up to 55% loss and 8s of delay. A separate
  script checked each report: one place and one turn each, admissions only in open slots, no
  estimate ending before an opening, the rounding and that it changes nothing else, the sums in
  Waits, and estimates within 1.4s on a perfect network. None panicked or failed its audit.
- The 16 examples and the ticket's 7 cases, which all match.
- No students or servers, extreme seeds, times of 36,000 years, malformed changes and rounding
  steps, and an output that's full or closed.
- Large runs: 25,000 students (38s), openings over four hours (29s), 1,000 servers and 2,000 changes.

### For the owner to decide
1. **A run can be called stuck while it's only waiting out a grace period.**
   `--loss 50 --grace 10m --seed 2` exits with 3 at 30:46.1, with 4,062 still in line, though a
   grace period began at 27:34.2. Add `pause@10h+0s`, which only puts off giving up, and the same
   morning resumes at 37:34.3 and lets in everyone who stayed. This follows NOTES.md's rule for
   giving up, which doesn't count moves that lost messages cause. It was only seen at 40% loss or
   more, with a grace or an interval of 10 minutes or more. Should such moves put off giving up?
2. **A rounded wait can be far too long before an opening** (NOTES.md's open question). With
   `--students 200 --rush 0s --churn 0 --away 0 --round 5m open:priority@15s`, every group's median
   estimate is over 5 minutes, and everyone is in by 0:34.9. A student who believed it and stepped
   away would be passed.
3. **A rounded wait can be 0:00.0 during a pause.** With
   `--students 500 --churn 0 --round 5m pause@20s+2m --until 40s`, students are told 0:00.0 when
   nobody can go in for another 1:40. Should a pause get the same care as an opening?
4. **A server that was lost twice can be given students early, while another is in service.** With
   `--students 100 --rush 0s --interval 10s --servers 1 cut:1@10s+5s cut:1@20s+5s add@30s add@35s retire:3@40s`,
   server 1 comes back at 0:25.1 as the only one. At 0:40.0 it's handed 24 students, after 15s of
   its 2 minutes, though server 2 is in service. Rule 9 as it's worded forbids that, but its ticket
   said that an only server doesn't wait. Does that exception last once others have joined?
5. **On a slow network, one server can't keep the pace, and nothing says so.**
   `--servers 1 --delay 2s --churn 0 --away 0 --quit 0` ends at 10:55.5, against 8:21.6 with the
   default delay. First-years' median estimate is 7:09.3, and their median wait 9:15.9. The same
   goes after an interval change, where NOTES.md promises the new pace without a limit. Four servers
   keep up.
6. **Students who never leave are passed at high loss, with a clean audit,** as README.md warns.
   With `--away 0 --quit 0 --churn 0`, that's 1 student at `--loss 50`, and 22 at `--loss 60`.

### Limits that the owner has already accepted, seen again
- Six servers that take turns to drop out for an hour stretch the default morning from under 10
  minutes to 67. An only server that keeps dropping out does about the same. With
  `--grace 4s --interval 30s`, one that drops out 4s before each slot makes 10 minutes into 69.
- Early estimates can be far out. With `--churn 0 --rush 10m`, one is 0:02.1 for a wait of 4:28.9.

### Small things
- README.md said that the line sticks at a little over 70% loss. The default morning lets everyone
  who stayed in at 80%, and sticks at 82%.
- A mistyped step beside `--churn`, as in `--churn 0 puase@1m+1s`, is refused with "--churn can't be
  used with a server change", which doesn't point to the word at fault.
