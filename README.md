# Keeping Your Place in Line

Simulates an online waiting room on registration morning. Several servers share one line of
students, and split, merge and inherit its queues as they come and go. Messages are lost, repeated
and delayed, and students open duplicate tabs and wander off. The command reports what happened to
the servers, the order of admission, and the estimated and actual waits.

## Running it

Build it with `stet build`, and then:

    tmp/main                        # 5,000 students, 4 servers and 5 random server changes
    tmp/main --all                  # the whole admission order, and not a sample
    tmp/main --until 3m             # who's still in line then, and what they were last told
    tmp/main --until 3m --round 1m  # the same, with students shown whole minutes
    tmp/main --loss 30 --repeats 50 --delay 2s --extra-tabs 100
    tmp/main add@1m retire:2@90s crash:1@2m cut:3@4m+20s
    tmp/main open:junior@5m open:sophomore@10m pause@6m+30s interval:250ms@7m
    tmp/main --help

| Change | What happens to the students |
|-|-|
| `add@TIME` | The new server takes every second student of the longest queue. |
| `retire:SERVER@TIME` | Its queue merges into the shortest one, and then it stops. |
| `crash:SERVER@TIME` | After 3 seconds of silence, the other servers inherit them. |
| `cut:SERVER@TIME+LENGTH` | The same, but the server is still running, and can rejoin afterward. |

A server that has been lost once rejoins as soon as it's heard from. After its second loss, and each
later one, it's kept out until it has stayed up for four grace periods, and then rejoins by the
usual split. That counts from when the registrar first hears from it again, and any 3 seconds of
silence start the count afresh. It doesn't wait with `--grace 0s`, or if no server is in service.
One that rejoins as the only server stays in service after others join.

The rule has limits: a server that stays up long enough still costs grace periods each time that it
drops out, and so does one that's the only server. When the interval is three grace periods or more,
one unsteady server can stop the line for as long as it keeps dropping out. So it can with a grace
of only a second or two, and so can several that take turns (see NOTES.md).

A cut that leaves a server silent for under 3 seconds isn't a loss, and nobody is moved. Its
students still get in, however often that happens and in whatever rhythm, so long as the server can
be reached for at least half a second at a time. They may be passed meanwhile, and the line may slow
down. In a shorter spell, a server's report can get out while no answer gets back. It then stays in
service, and can hold up the whole line for as long as that goes on.

Three more kinds of change make up the registrar's timetable:

| Change | What happens to admission |
|-|-|
| `open:GROUP@TIME` | Nobody in the group goes in before TIME, though they can take their places. |
| `pause@TIME+LENGTH` | Nobody goes in from TIME up to, but not including, TIME+LENGTH. |
| `interval:LENGTH@TIME` | The next slot is LENGTH after the last, or at TIME if that's later. Slots are then LENGTH apart. |

The groups are priority, senior, junior, sophomore and first-year. One with no opening of its own
opens with the one above it, and priority at 0s. A group can't open twice, or before a higher one.
Pauses may overlap, and an interval is at least 1ms. A slot that's closed or paused is lost.

The registrar knows the openings from the start, so estimates allow for them. It learns of a pause
or an interval only at its TIME, so earlier estimates don't. If any opening is given, the report's
Waits also says when each group opened, and when its last student went in. These three aren't server
changes: the random ones still happen as the seed has them, unless you add `--churn 0`.

With `--round TIME`, which is at least 1ms, the wait that a student is shown is rounded to the
nearest whole multiple of TIME, and exactly half rounds up. With `--round 1m`, 4:29.9 shows as
4:00.0, 4:30.0 as 5:00.0, and a short wait as 0:00.0. There's one exception: nobody is shown a wait
that ends before their group opens, so one that would is rounded up instead. A rounded wait may end
during a pause.

The report goes by what students were shown. `to wait` is the rounded wait, printed to a tenth of a
second like any time. `estimate` and `median estimate` count from a student's first tab to the end
of the first wait that they were shown, so they needn't be round. The count of those ahead, the real
waits and all other times stay exact, and the nodes send the same messages.

The report's Waits has a row for each group in which someone has a place. `moved` and `passed` count
each such student once, whether they're in or still in line. The medians, the longest wait and
`last in` are only about those who went in, and are dashes if nobody did.

Times print as minutes and seconds. The same options give the same run, and `--seed` gives another.
It exits with 1 if the audit found a broken rule, 2 for a bad command line, 3 if the line got stuck,
and 4 if the report couldn't be written. If several apply, 4 comes before 1, and 1 before 3. Sizes
have no limit but memory, and it exits with 102 if that runs out.

A run gives up once nobody has gone in, and nothing planned has happened, for 10 minutes plus a
grace period and an interval (NOTES.md has the details). The line is only stuck if someone who
stayed isn't in by then. If every student is in or has left for good, it says `everyone who stayed
is in, but not every tab was told`, and that's no failure.

If the line would be stuck, but a waiting student was moved to their server less than a grace period
plus an interval ago, the run gets another 10 minutes plus a grace period and an interval. That's
allowed only once until someone next goes in, so that every run ends. A line whose students keep
being moved for longer than that is still called stuck, though it might have moved again.

The line keeps its pace with a `--delay` of up to 2s, even on one server. At that delay it may take
10 seconds to reach a new pace after an interval change. On a slower network, or one that loses many
messages, slots may go unused, and waits then run longer than their estimates. More servers help
with delay.

Very high loss does harm that the audit doesn't report. From about 50%, students who never leave may
be passed, because their server hears nothing from them for 20 seconds. And the more servers there
are, the more often one is given up by mistake, which holds up the line. The default morning takes
hours at over 80% loss, and sticks at about 85%. With `--servers 100` it may stick at 60%.

Early estimates can be far out. While only a few students have come, their pace is a guess, and if
it's near the rate of admission, someone can be told 25 minutes and go in after 9 seconds.

The default run takes about half a second, and one with 15,000 students five to ten. The time
grows faster than the square of the crowd, since every tab keeps checking in for as long as it
waits. Each slot also looks through the whole ledger, so a very short `--interval` is slow too.

## How it works

- A **tab** (src/tab.stet) carries the student's receipt, which has their group and arrival number.
  It checks in with its server at least every 5 seconds, is told how many are ahead and how long
  that may take, and tries other servers as well if it gets no answer. It retries each second,
  and after three retries at a random moment of each second, so no rhythm of cuts can match it.
- A **server** (src/server.stet) holds part of the line in memory, with one seat for all of a
  student's tabs. Four times a second it offers the registrar its first connected students.
- The **registrar** (src/registrar.stet) keeps the ledger of places (src/line.stet), and admits by
  merging the servers' offers. It moves students by numbered orders, which it repeats until they're
  acknowledged. An offer made before a student's latest move can't speak for them, so the line
  waits for a server that's behind, and doesn't take its word that they're gone. Once a second it
  takes a snapshot of the line, with the openings, the pause and the interval. Servers work out
  estimates from that (src/forecast.stet), and how many students to offer.

The nodes use no clock or network of their own. src/simulation.stet delivers their messages
(src/protocol.stet), fires their timers and tells the registrar of its timetable's steps
(src/timetable.stet). It also rounds an estimate as it's shown, so no node sees the round figure.

## What's proved

Each proof of a node is about that node alone, whatever messages reach it and in whatever order.

**The registrar and its ledger**

- A student's group is the one on the roster, and neither it nor their arrival number ever changes.
  The registrar answers a lookup only with that student's own receipt.
- No student holds two places, and none is admitted twice.
- When it looks for lost servers, it gives up exactly those that it hasn't had a report from for
  3 seconds. It lets a server in service go as soon as a new report from it asks to retire.
- In that same step, every student who waits on such a server is moved. Each waiting student always
  has a server that's in service, unless none is.
- A server that has been lost twice is kept out, and given no student, until it has stayed up for
  four grace periods. Its first new report after that brings it in, unless it has retired or asks
  to. One with fewer losses doesn't wait. Nor does one that reports while no other is in service,
  and it then stays in and can be given students, even after others join.
- A student whose server changes, for any reason, gets at least a whole grace period from the time
  of that move. Nothing cuts it short, and nobody with a later place is admitted while they wait and
  it lasts. After a crash, that time is when the registrar notices (see NOTES.md).
- Outside a grace period, a student is passed only if their own server says that they aren't
  connected. Only its newest offer counts, and only if it had been told to hold them by then. No
  later order takes away the seat of a student who's still waiting there.
- Nobody goes in before their group opens. That's at the latest opening of that group or a higher
  one, or at 0s if there's none. Once the registrar is told of a pause, nobody goes in until it
  ends.
- Two admissions are never closer than the interval that the registrar had at the later one.
- Only a new interval shifts the slots. The next slot is then one new interval after the last, or
  at once if that time has passed.
- The ledger admits only a student whom their server offers, or a newcomer whom it has yet to
  acknowledge. It never refuses the next student if they're there, their group is open, there's no
  pause and an interval has passed. That the registrar asks it at every slot is only tested.
- Each snapshot has the registrar's openings, pause and interval. An estimate that's worked out from
  one, and counted from its time, never ends before the student's group opens or that pause ends.

**A server**

- Once it acknowledges an order to hold a student, it holds them until a later order names them.
  Repeated orders and other students' messages don't disturb their seat.
- It records each check-in from a student whom it holds, if they show their own receipt. One from a
  second tab that has no receipt yet doesn't count as hearing from them.
- An offer never calls a student absent if the server holds them and has heard from them in the last
  20 seconds. It lists only such students, and lists at least one if there are any.

**Rounding**

- With `--round TIME`, every wait that a student is shown is a whole multiple of TIME, and doesn't
  end before their group opens. Storing and printing it for the report are only tested.
- Rounding gives the nearest multiple, with half going up. If that would end before the opening, it
  gives the first multiple that doesn't. It leaves the count of those ahead alone, and always gives
  a figure for times of up to 10,000 years.

**The end of a run**

- A run only ends as stuck if some student is neither in nor gone for good. They might still have
  got in later.
- It only ends as "in, but not every tab was told" if every student is in or gone for good.
- The rest is only tested: that every run ends, when it gives up or gets more time, that everyone
  who stayed is in when it ends normally, and the words and exit code for each ending.

**Where the proofs stop.** No proof covers the nodes together. They fit only if each node is told
the right time, its timers fire, and the messages that it gets are ones that were really sent to it.
The registrar also has to be given the openings, and told of each pause and interval on time.
That's the simulation's job, and the audit checks the result. Nor do the proofs rule out a panic. A
message that makes no sense, such as an order to let go of a student whom the server doesn't hold,
can stop the run.

## What's checked in every run

An audit (src/audit.stet) keeps its own books. From the messages that arrive, it works out which
servers are in service, whom each was told to hold, and who has checked in. It takes places,
admissions and the choice of a student's server from the ledger, and shares the nodes' timeouts
and their numbers for keeping a server out. It reads the timetable for itself. It reports:

- a wrong receipt or turn, in the ledger or in any notice that reaches a tab
- a second place, a second admission, or an admission that comes too soon
- an admission before the student's group opens, or during a pause
- a student who's left on a lost or retired server, or without a server while one is in service
- a student who's passed in a grace period, which they're owed even if nobody moved them
- a student who's passed without their own server's word that they're absent, or on a word that was
  false, if they've been connected ever since

The audit itself is only tested, on made-up histories and with registrars that give no grace or
don't know of an opening.

## What's only tested

- That everyone who stays gets in. That takes newcomers getting places, new servers being put to
  use, orders being sent until they arrive, and grace periods ending on time. The tests lose up to
  half of all messages, with generated server changes. Very high loss and rule 7's limits in
  NOTES.md can still hold it up.
- That the line keeps moving while one server drops out again and again, with 5 to 20 seconds of
  grace and an interval of 2 seconds or just under three grace periods, and what the timeline says
  of a server that's kept out.
- That students get in while their own server keeps dropping out, in generated rhythms that leave it
  up for half a second or more, with delays of up to 2s.
- How the timetable's words are read or refused, that waiting for one of its steps is never "stuck",
  and that the line reaches a new pace within a few seconds.
- That no slot goes unused with delays of up to 2s and the default loss, on one to four servers.
- That the estimate on a tab is the one that was worked out from a snapshot, rounded if that was
  asked for, and how near it comes.
- That rounding changes nobody's place, turn or time of admission, and no message. The tests compare
  generated mornings with and without it.
- Which students a split takes, and which server each moved student is given.
- That tabs reconnect, and show the right receipt and turn.
- That a student at the keyboard keeps their server hearing from them. The proofs and the audit let
  them be passed if nothing gets through for 20 seconds, which begins to happen at about 50% loss.
- That Waits agrees with the students and notes that `--all` lists.
- Positions, the simulated network, the printed report and exit codes 0 to 4.
