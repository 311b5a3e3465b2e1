# Reviews

## 2027-01-09, after `--round` (e157af1)

**No bug found.** Some gaps could hurt a user, and are listed below for the owner to decide.

### What was tried
- 12,000 random mornings, each with and without `--round`. They mixed server changes, openings,
  pauses, interval changes, ties and `--until`, with up to 55% loss and 8s of delay. A separate
  script checked each report: one place and one turn each, admissions only in open slots, no
  estimate ending before an opening, the rounding and that it changes nothing else, the sums in
  Waits, and estimates within 1.4s on a perfect network. None panicked or failed its audit.
- The 16 examples and the ticket's 7 cases, which all match.
- No students or servers, extreme seeds, times of 36,000 years, malformed changes and rounding
  steps, and an output that's full or closed.
- Large runs: 25,000 students (38s), openings over four hours (29s), 1,000 servers and 2,000 changes.

### For the owner to decide
1. **A run can be called stuck while it's only waiting out a grace period.**
   `--loss 50 --grace 10m --seed 2` exits with 3 at 30:46.1, with 4,062 still in line, though a
   grace period began at 27:34.2. Add `pause@10h+0s`, which only puts off giving up, and the same
   morning resumes at 37:34.3 and lets in everyone who stayed. This follows NOTES.md's rule for
   giving up, which doesn't count moves that lost messages cause. It was only seen at 40% loss or
   more, with a grace or an interval of 10 minutes or more. Should such moves put off giving up?
2. **A rounded wait can be far too long before an opening** (NOTES.md's open question). With
   `--students 200 --rush 0s --churn 0 --away 0 --round 5m open:priority@15s`, every group's median
   estimate is over 5 minutes, and everyone is in by 0:34.9. A student who believed it and stepped
   away would be passed.
3. **A rounded wait can be 0:00.0 during a pause.** With
   `--students 500 --churn 0 --round 5m pause@20s+2m --until 40s`, students are told 0:00.0 when
   nobody can go in for another 1:40. Should a pause get the same care as an opening?
4. **A server that was lost twice can be given students early, while another is in service.** With
   `--students 100 --rush 0s --interval 10s --servers 1 cut:1@10s+5s cut:1@20s+5s add@30s add@35s retire:3@40s`,
   server 1 comes back at 0:25.1 as the only one. At 0:40.0 it's handed 24 students, after 15s of
   its 2 minutes, though server 2 is in service. Rule 9 as it's worded forbids that, but its ticket
   said that an only server doesn't wait. Does that exception last once others have joined?
5. **On a slow network, one server can't keep the pace, and nothing says so.**
   `--servers 1 --delay 2s --churn 0 --away 0 --quit 0` ends at 10:55.5, against 8:21.6 with the
   default delay. First-years' median estimate is 7:09.3, and their median wait 9:15.9. The same
   goes after an interval change, where NOTES.md promises the new pace without a limit. Four servers
   keep up.
6. **Students who never leave are passed at high loss, with a clean audit,** as README.md warns.
   With `--away 0 --quit 0 --churn 0`, that's 1 student at `--loss 50`, and 22 at `--loss 60`.

### Limits that the owner has already accepted, seen again
- Six servers that take turns to drop out for an hour stretch the default morning from under 10
  minutes to 67. An only server that keeps dropping out does about the same. With
  `--grace 4s --interval 30s`, one that drops out 4s before each slot makes 10 minutes into 69.
- Early estimates can be far out. With `--churn 0 --rush 10m`, one is 0:02.1 for a wait of 4:28.9.

### Small things
- README.md said that the line sticks at a little over 70% loss. The default morning lets everyone
  who stayed in at 80%, and sticks at 82%.
- A mistyped step beside `--churn`, as in `--churn 0 puase@1m+1s`, is refused with "--churn can't be
  used with a server change", which doesn't point to the word at fault.

## 2027-01-09, a second look (8c42cb2)

**Two bugs found.** Both break NOTES.md's rule 7: "If I stay, and the network and at least one server
keep working, I get in, however often another server drops out." Neither is among the three limits
that the rule lists, since each has the default grace, one unsteady server, and a wait (2 minutes)
that's longer than the interval. Both runs exit with 0 and a clean audit.

### Bugs
1. **Students who stay never get in while their server keeps dropping out for half a second.**
   - Input: `tmp/main --away 0 --quit 0 --all $(seq -f 'cut:2@%gs+500ms' 20 1 3600)`. Nobody leaves,
     and three of the four servers are healthy.
   - Right answer: everyone gets in, however long the cuts go on. The same morning ends at 8:21.2
     with no server changes, and at 8:23.2 if server 2 crashes outright at 20s.
   - What it did: 182 students, seniors among them, are passed, and go in only after the last cut.
     The run ends at 60:21.5, or at 120:22.7 with two hours of cuts. Nobody is moved, and no slot
     is used from 8:04.7 to 24:59.7. Seeds 2 to 5 also leave people waiting at 50 minutes.
   - A small case, with no lost messages: `tmp/main --students 20 --servers 2 --rush 1s --interval 2s
     --away 0 --quit 0 --extra-tabs 0 --loss 0 --repeats 0 --all $(seq -f 'cut:2@%gs+500ms' 5 1 14400)`.
     Nineteen are in by 0:38.0. Student 19 is told 0:37.9, and goes in at 240:02.0.
   - It depends on the rhythm. With `--loss 0`, cuts of 1.5s every 2s and of 2.4s every 3s do it
     too. Cuts of 2s every 2.5s, 3s or 5s cost the default morning only a few seconds.
2. **One unsteady server stops the whole line, though its wait is longer than the interval.**
   - Input: `tmp/main --students 20 --servers 2 --interval 100s --quit 30 $(seq -f 'cut:2@%gs+5s' 170 200 7200)`.
     Server 1 is healthy, and server 2 is down for 5 seconds in every 200.
   - Right answer: those who stay keep going in. With no server changes, the morning ends at 30:00.5.
     Rule 7 excuses this only if the wait is shorter than the interval, and README.md only with a
     very short grace or several unsteady servers. It's close to those limits, so the owner may
     prefer to add it to them.
   - What it did: nobody goes in from 13:20.0 until the cuts are over, and the timeline says
     `123:20.0  admission resumes after 110:00.0`. With four hours of cuts, that gap is 230:00.0.
     Seeds 2 and 3 do the same. With `--quit 0 --away 0`, it ends on time.

### For the owner to decide
- **More servers make a bad network worse.** `--servers 100 --loss 60` sticks (exit 3) with 2,420
  still in line, and `--servers 30 --loss 60` takes 189:47.1, where four servers take 18:09.6.
  README.md gives only the default morning's limit, of about 80% loss. At 50%, 100 servers finish.
- **Waits leaves out everyone who's still in line,** in `median estimate`, `moved` and `passed`. The
  default morning passes 47 students, and the column adds up to 24. NOTES.md's "over those who were
  shown one" can be read to include the rest.

### What else was tried, with nothing found
- 8,000 random mornings, aimed where the last review didn't go: cuts of under or about 3 seconds,
  rapid and overlapping cuts, changes at the same instant or at the end of a grace period or a
  server's wait, intervals and graces with parts of a millisecond, and up to 85% loss and 40s of
  delay. A separate script replayed each timeline for who was in service and the wait after a
  second loss. It also matched the moves to the students' notes, and the ending to who was left.
  None panicked or failed its audit, and none stuck with a healthy server and up to 30% loss.
- Times written with spaces, signs, long units or as ISO 8601, empty words, line breaks and bytes
  that aren't UTF-8, repeated options, and more servers than fit in memory (exit 102).
- Full-size mornings with `--delay 1m` (24s), `--interval 1ms open:priority@30m` (24s), `--rush 8h`,
  `--grace 1h`, `--quit 100` and `--away 100 --churn 50`.
