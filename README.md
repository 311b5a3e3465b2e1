# Keeping Your Place in Line

This program simulates an online waiting room on registration morning, to show that students can
keep their places while the servers that hold the line come and go.

A registrar admits one student at a time, by priority group and then by order of arrival. Several
servers share the line, and split, merge and inherit its queues. A student who's moved to another
server gets a grace period to reconnect, during which nobody with a later place goes in. Meanwhile
messages are lost, repeated and delayed, and students open duplicate tabs and wander off.

The main rules are proved for the registrar and for a server, each by itself: a place never changes,
nobody holds two or goes in twice, and nobody is passed in a grace period. That the nodes work
together, and that everyone who stays gets in, is only tested. [What's proved](#whats-proved) and
the sections after it have the details.

## A first run

Build the program with `stet build`. In this small morning, six students arrive within 5 seconds,
and one may go in every 10. One of the two servers crashes at 15s, a new one starts at 25s, and the
clock stops at 45s.

```
tmp/main --students 6 --servers 2 --rush 5s --interval 10s --until 45s crash:1@15s add@25s
```

It prints this report:

```
At 0:45.0, time is up.
6 students in 7 tabs: 3 admitted, 3 still in line, 0 without a place.
590 messages: 23 lost, 27 repeated.

Timeline
  0:15.0  server 1 crashes
  0:18.0  inherit: server 1 is silent, and leaves 2 students to 1 server
  0:25.0  server 3 starts
  0:25.0  split: server 3 takes 2 students from server 2
  0:30.0  admission resumes after 0:20.0

Admission order
turn      at  student  group   arrival  estimate  waited  notes
   1  0:10.0        3  senior        1    0:11.6  0:09.5
   2  0:30.0        5  senior        4    0:18.7  0:28.0  2 tabs, 1 move
   3  0:40.0        1  junior        5    0:27.8  0:37.3  2 moves

Still in line
student  group       arrival  last told  ahead  to wait  notes
      6  sophomore         3     0:40.4      0   0:10.0  1 move
      4  first-year        2     0:44.0      1   0:17.0
      2  first-year        6     0:40.4      3   0:31.0

Waits
group       admitted  median estimate  median wait  longest wait  moved  passed
senior             2           0:18.7       0:28.0        0:28.0      1       0
junior             1           0:27.8       0:37.3        0:37.3      1       0
sophomore          0                -            -             -      1       0
first-year         0                -            -             -      0       0

Audit: no receipt changed, nobody held two places or went in twice, nobody was left on a
server that had gone, nobody was passed during a grace period or unless their server had found
them absent, and admission kept to its rate.
```

## Reading the report

Times are minutes and seconds. A section is left out if it has nothing to show, and a list of more
than 15 students is only a sample unless you add `--all`.

**The first three lines** say how the run ended, and count the students and the messages.

**Timeline** tells what happened to the servers, what the registrar did about it, and when admission
resumed after a gap. Here the registrar takes 3 seconds to notice the crash. Student 5 is next, and
has been moved, so the slot at 0:20 goes unused while the line waits for them to reconnect.

**Admission order** has a row for each student who went in.

- `turn` and `at` say in what order they went in, and when.
- `student` says who they are, and `group` and `arrival` are their place in line. Student 5 arrived
  after student 4, but goes first because they're a senior.
- `waited` is the time from opening their first tab to going in. `estimate` is what that would have
  been by the first wait that they were shown, or a dash if they went in before they were shown one.
- `notes` says if they opened several tabs, were moved to another server, or were `passed` by a
  later place while they weren't connected.

**Still in line** lists the others who have a place, in order. At the time under `last told`, each
was shown how many were `ahead` and how long they had `to wait`. Their notes also say if they're
`away` for now, or `gave up` and left for good.

**Waits** has a row for each group in which someone has a place. `moved` and `passed` count each
such student once, whether they're in or still in line. The medians and the longest wait are only
about those who went in, and are dashes if nobody did. If any opening is given, two more columns say
when each group `opens` and when its last student went in, which is a dash too if none has.

**Audit** is the verdict of an independent check of the run. If a rule was broken, it says
`RULES WERE BROKEN`, and lists when and for whom.

## Running other mornings

    tmp/main                        # 5,000 students, 4 servers and 5 random server changes
    tmp/main --all                  # the whole admission order, and not a sample
    tmp/main --until 3m             # who's still in line then, and what they were last told
    tmp/main --until 3m --round 1m  # the same, with students shown whole minutes
    tmp/main --loss 30 --repeats 50 --delay 2s --extra-tabs 100
    tmp/main add@1m retire:2@90s crash:1@2m cut:3@4m+20s
    tmp/main open:junior@5m open:sophomore@10m pause@6m+30s interval:250ms@7m
    tmp/main --help                 # every option, and its default

The same options give the same run, and `--seed` gives another. A word such as `add@1m` is a
*change*, which is either a server change or a step of the registrar's timetable.

### Server changes

If you give no server change, five happen at random, or as many as `--churn` says. You can't give
both.

| Server change | What happens to the students |
|-|-|
| `add@TIME` | The new server takes every second student of the longest queue. |
| `retire:SERVER@TIME` | Its queue merges into the shortest one, and then it stops. |
| `crash:SERVER@TIME` | After 3 seconds of silence, the other servers inherit them. |
| `cut:SERVER@TIME+LENGTH` | The same, but the server is still running, and can rejoin afterward. |

A cut that leaves a server silent for under 3 seconds isn't a loss, and nobody is moved. A server
that has been lost once rejoins as soon as it's heard from. After its second loss, and each later
one, it's kept out until it has stayed up for four grace periods, and then rejoins by the usual
split. That counts from when the registrar first hears from it again, and any 3 seconds of silence
start the count afresh. It doesn't wait with `--grace 0s`, or if no server is in service. One that
rejoins as the only server stays in service after others join.

### The timetable

| Step | What happens to admission |
|-|-|
| `open:GROUP@TIME` | Nobody in the group goes in before TIME, though they can take their places. |
| `pause@TIME+LENGTH` | Nobody goes in from TIME up to, but not including, TIME+LENGTH. |
| `interval:LENGTH@TIME` | The next slot is LENGTH after the last, or at TIME if that's later. Slots are then LENGTH apart. |

From highest to lowest, the groups are priority, senior, junior, sophomore and first-year. One with
no opening of its own opens with the one above it, and priority at 0s. A group can't open twice, or
before a higher one. Pauses may overlap, and an interval is at least 1ms. There's one slot for an
admission in each interval, and a slot that's closed or paused is lost.

The registrar knows the openings from the start, so estimates allow for them. It learns of a pause
or an interval only at its TIME, so earlier estimates don't. Steps aren't server changes, so the
random ones still happen as the seed has them, unless you add `--churn 0`.

### Rounded waits

With `--round TIME`, which is at least 1ms, the wait that a student is shown is rounded to the
nearest whole multiple of TIME, and exactly half rounds up. With `--round 1m`, 4:29.9 shows as
4:00.0, 4:30.0 as 5:00.0, and a short wait as 0:00.0. There's one exception: nobody is shown a wait
that ends before their group opens, so one that would is rounded up instead.

The report goes by what students were shown. `to wait` is the rounded wait, printed to a tenth of a
second like any time. `estimate` and `median estimate` count from a student's first tab to the end
of the first wait that they were shown, so they needn't be round. The count of those ahead, the real
waits and all other times stay exact, and the nodes send the same messages.

### How a run ends

| The first line says | Because | Exit code |
|-|-|-|
| `everyone who stayed knows that they're in` | Every tab has been told its turn, or abandoned. | 0 |
| `time is up` | The clock reached `--until`. | 0 |
| `everyone who stayed is in, but not every tab was told` | The run gave up, but every student is in or has left for good. | 0 |
| `the line is stuck` | The run gave up, and someone who stayed isn't in. | 3 |

A run gives up once nobody has gone in, and nothing planned has happened, for 10 minutes plus a
grace period and an interval. It may get more time after a server's late return or a recent move, as
NOTES.md says.

The program exits with 1 if the audit found a broken rule, 2 for a bad command line, and 4 if the
report couldn't be written. If several apply, 4 comes before 1, and 1 before 3.

## Limits

**Unsteady servers.** The line keeps moving while one server drops out again and again, but each
time still costs grace periods if it stays up long enough to rejoin, or if it's the only server. In
these cases, those who stay may get in only once the dropping out stops:

- When the interval is three grace periods or more, as with `--interval 100s` and the default grace,
  one server can make the line miss every slot. Its loss can hold up the line for the first of the
  four grace periods that it's kept out, and its return can right after them, so only three are sure
  to be free.
- With a grace of only a second or two, the server may rejoin before the students who were moved
  have reconnected. With `--grace 0s` it isn't kept out at all, and the line stands still for the
  3 seconds that each loss takes to notice.
- Several unsteady servers can take turns, since each has its own count. Six that do so for an hour
  can stretch the default morning to 67 minutes, and an only server can do about the same.
- If a server can be reached for under half a second at a time, its report can get out while no
  answer gets back. It then stays in service without getting its orders, and can hold up the whole
  line. With spells of half a second or more its students get in, however often it's briefly cut off
  and in whatever rhythm. They may be passed meanwhile, and the line may slow down.

**Slow networks.** The line keeps its pace with a `--delay` of up to 2s, even on one server. It
reaches a new pace within a few seconds of an interval change, but that may take 10 seconds at that
delay. On a slower network, or one that loses many messages, slots may go unused, and waits then run
longer than their estimates. More servers help with delay.

**Very high loss** does harm that the audit doesn't report. From about 50%, students who never leave
may be passed, because their server hears nothing from them for 20 seconds. And the more servers
there are, the more often one is given up by mistake, which holds up the line. The default morning
takes hours at over 80% loss, and sticks at about 85%. At 60% it takes hours with `--servers 30`,
and may stick with `--servers 100`.

**Being called stuck.** Recent moves earn a run more time only once until someone next goes in, so
that every run ends. A line whose students keep being moved for longer than that is still called
stuck, though it might have moved again.

**Early estimates** can be far out, either way. While only a few students have come, their pace is a
guess. If it's near the rate of admission, someone can be told 25 minutes and go in after 9 seconds.
With `--churn 0 --rush 10m`, someone is told 2 seconds and waits for four and a half minutes.

**Rounded waits** can mislead. One may end during a pause, so students can be shown 0:00.0 while
nobody can go in for minutes. Before an opening, one can be far too long: with
`--round 5m open:priority@15s`, a student who's about to go in is shown 5:00.0, and would be passed
if they believed it and stepped away.

**A mistyped step** such as `puase@1m+1s` is taken for a server change. Beside `--churn`, it's
refused with `--churn can't be used with a server change`, which doesn't name the word at fault.

**Size and speed.** Sizes have no limit but memory, and the program exits with 102 if that runs out.
The default run takes about half a second, one with 15,000 students five to ten, and one with 25,000
about half a minute. The time grows faster than the square of the crowd, since every tab keeps
checking in for as long as it waits. For the same reason, a `--delay` of a minute or an opening
after some hours can take 10 to 30 seconds. Each slot also looks through the whole ledger, so a very
short `--interval` is slow too.

## How it works

- A **tab** (src/tab.stet) carries the student's receipt, which has their group and arrival number.
  It checks in with its server at least every 5 seconds, is told how many are ahead and how long
  that may take, and tries other servers as well if it gets no answer. It retries each second,
  and after three retries at a random moment of each second, so no rhythm of cuts can match it.
- A **server** (src/server.stet) holds part of the line in memory, with one seat for all of a
  student's tabs. Four times a second it offers the registrar its first connected students.
- The **registrar** (src/registrar.stet) keeps the ledger of places (src/line.stet), and admits by
  merging the servers' offers. It moves students by numbered orders, which it repeats until they're
  acknowledged. An offer made before a student's latest move can't speak for them, so the line
  waits for a server that's behind, and doesn't take its word that they're gone. Once a second it
  takes a snapshot of the line, with the openings, the pause and the interval. Servers work out
  estimates from that (src/forecast.stet), and how many students to offer.

The nodes use no clock or network of their own. src/simulation.stet delivers their messages
(src/protocol.stet), fires their timers and tells the registrar of its timetable's steps
(src/timetable.stet). It also rounds an estimate as it's shown, so no node sees the round figure.
src/changes.stet reads the changes on the command line, src/patience.stet decides when a run gives
up, and src/report.stet writes the report.

A module's tests are beside it. src/simulation.tests and src/mornings/ run whole mornings, by
subject. src/main.tests runs the command, and compares its reports with those in src/golden/.
test/morning.sh runs full-size mornings through the built program. To check everything, run
`stet prove --thorough` and then `stet test --thorough --scripts`.

## What's proved

Each proof of a node is about that node alone, whatever messages reach it and in whatever order.

**The registrar and its ledger**

- A student's group is the one on the roster, and neither it nor their arrival number ever changes.
  The registrar answers a lookup only with that student's own receipt.
- No student holds two places, and none is admitted twice.
- When it looks for lost servers, it gives up exactly those that it hasn't had a report from for
  3 seconds. It lets a server in service go as soon as a new report from it asks to retire.
- In that same step, every student who waits on such a server is moved. Each waiting student always
  has a server that's in service, unless none is.
- A server that has been lost twice is kept out, and given no student, until it has stayed up for
  four grace periods. Its first new report after that brings it in, unless it has retired or asks
  to. One with fewer losses doesn't wait. Nor does one that reports while no other is in service,
  and it then stays in and can be given students, even after others join.
- A student whose server changes, for any reason, gets at least a whole grace period from the time
  of that move. Nothing cuts it short, and nobody with a later place is admitted while they wait and
  it lasts. After a crash, that time is when the registrar notices (see NOTES.md).
- Outside a grace period, a student is passed only if their own server says that they aren't
  connected. Only its newest offer counts, and only if it had been told to hold them by then. No
  later order takes away the seat of a student who's still waiting there.
- Nobody goes in before their group opens. That's at the latest opening of that group or a higher
  one, or at 0s if there's none. Once the registrar is told of a pause, nobody goes in until it
  ends.
- Two admissions are never closer than the interval that the registrar had at the later one.
- Only a new interval shifts the slots. The next slot is then one new interval after the last, or
  at once if that time has passed.
- The ledger admits only a student whom their server offers, or a newcomer whom it has yet to
  acknowledge. It never refuses the next student if they're there, their group is open, there's no
  pause and an interval has passed. That the registrar asks it at every slot is only tested.
- Each snapshot has the registrar's openings, pause and interval. An estimate that's worked out from
  one, and counted from its time, never ends before the student's group opens or that pause ends.

**A server**

- Once it acknowledges an order to hold a student, it holds them until a later order names them.
  Repeated orders and other students' messages don't disturb their seat.
- It records each check-in from a student whom it holds, if they show their own receipt. One from a
  second tab that has no receipt yet doesn't count as hearing from them.
- An offer never calls a student absent if the server holds them and has heard from them in the last
  20 seconds. It lists only such students, and lists at least one if there are any.

**Rounding**

- With `--round TIME`, every wait that a student is shown is a whole multiple of TIME, and doesn't
  end before their group opens. Storing and printing it for the report are only tested.
- Rounding gives the nearest multiple, with half going up. If that would end before the opening, it
  gives the first multiple that doesn't. It leaves the count of those ahead alone, and always gives
  a figure for times of up to 10,000 years.

**The end of a run**

- A run only ends as stuck if some student is neither in nor gone for good. They might still have
  got in later.
- It only ends as "in, but not every tab was told" if every student is in or gone for good.
- The rest is only tested: that every run ends, when it gives up or gets more time, that everyone
  who stayed is in when it ends normally, and the words and exit code for each ending.

**Where the proofs stop.** No proof covers the nodes together. They fit only if each node is told
the right time, its timers fire, and the messages that it gets are ones that were really sent to it.
The registrar also has to be given the openings, and told of each pause and interval on time.
That's the simulation's job, and the audit checks the result. Nor do the proofs rule out a panic. A
message that makes no sense, such as an order to let go of a student whom the server doesn't hold,
can stop the run.

## What's checked in every run

An audit (src/audit.stet) keeps its own books. From the messages that arrive, it works out which
servers are in service, whom each was told to hold, and who has checked in. It takes places,
admissions and the choice of a student's server from the ledger, and shares the nodes' timeouts
and their numbers for keeping a server out. It reads the timetable for itself. It reports:

- a wrong receipt or turn, in the ledger or in any notice that reaches a tab
- a second place, a second admission, or an admission that comes too soon
- an admission before the student's group opens, or during a pause
- a student who's left on a lost or retired server, or without a server while one is in service
- a student who's passed in a grace period, which they're owed even if nobody moved them
- a student who's passed without their own server's word that they're absent, or on a word that was
  false, if they've been connected ever since

The audit itself is only tested, on made-up histories and with registrars that give no grace or
don't know of an opening.

## What's only tested

The tests check each of these, but no proof covers them.

- Everyone who stays gets in. That takes newcomers getting places, new servers being put to use,
  orders being sent until they arrive, and grace periods ending on time. The tests lose up to half
  of all messages, with generated server changes. The cases under [Limits](#limits) can still hold
  it up.
- The line keeps moving while one server drops out again and again, and the timeline tells of a
  server that's kept out. The tests have 5 to 20 seconds of grace, and an interval of 2 seconds or
  just under three grace periods.
- Students get in while their own server keeps dropping out, in generated rhythms that leave it up
  for half a second or more, with delays of up to 2s.
- Changes are read or refused as this page says. Waiting for a step of the timetable is never
  "stuck", and the line reaches a new pace within a few seconds.
- No slot goes unused with delays of up to 2s and the default loss, on one to four servers.
- The estimate on a tab is the one that was worked out from a snapshot, rounded if that was asked
  for, and on a calm morning it comes near the real wait.
- Rounding changes nobody's place, turn or time of admission, and no message. The tests compare
  generated mornings with and without it.
- A split takes the right students, and each moved student is given the right server.
- Tabs reconnect, and show the right receipt and turn.
- A student at the keyboard keeps their server hearing from them. The proofs and the audit let them
  be passed if nothing gets through for 20 seconds.
- Waits agrees with the students and notes that `--all` lists.
- Positions, the simulated network, the printed report and exit codes 0 to 4 are right.
