# Keeping Your Place in Line

Simulates an online waiting room on registration morning. Several servers share one line of
students, and split, merge and inherit its queues as they come and go. Messages are lost, repeated
and delayed, and students open duplicate tabs and wander off. The command reports what happened to
the servers, the order of admission, and the estimated and actual waits.

## Running it

Build it with `stet build`, and then:

    tmp/main                        # 5,000 students, 4 servers and 5 random server changes
    tmp/main --all                  # the whole admission order, and not a sample
    tmp/main --until 3m             # who's still in line then, and what they were last told
    tmp/main --loss 30 --repeats 50 --delay 2s --extra-tabs 100
    tmp/main add@1m retire:2@90s crash:1@2m cut:3@4m+20s
    tmp/main --help

| Change | What happens to the students |
|-|-|
| `add@TIME` | The new server takes every second student of the longest queue. |
| `retire:SERVER@TIME` | Its queue merges into the shortest one, and then it stops. |
| `crash:SERVER@TIME` | After 3 seconds of silence, the other servers inherit them. |
| `cut:SERVER@TIME+LENGTH` | The same, but the server is still running, and rejoins afterward. |

Times print as minutes and seconds. The same options give the same run, and `--seed` gives another.
It exits with 1 if the audit found a broken rule, 2 for a bad command line, 3 if the line got stuck,
and 4 if the report couldn't be written. Sizes have no limit but memory, and it exits with 102 if
that runs out.

The default run takes about half a second, and one with 15,000 students about five. The time grows
faster than the square of the crowd, since every tab keeps checking in for as long as it waits.

## How it works

- A **tab** (src/tab.stet) carries the student's receipt, which has their group and arrival number.
  It checks in with its server, is told how many are ahead and how long that may take, and tries
  another server if it gets no answer.
- A **server** (src/server.stet) holds part of the line in memory, with one seat for all of a
  student's tabs. Four times a second it offers the registrar its first connected students.
- The **registrar** (src/registrar.stet) keeps the ledger of places (src/line.stet), and admits by
  merging the servers' offers. It moves students by numbered orders, which it repeats until they're
  acknowledged. An offer made before a student's latest move can't speak for them, so the line
  waits for a server that's behind, and doesn't take its word that they're gone.

The nodes use no clock or network of their own. src/simulation.stet delivers their messages
(src/protocol.stet) and fires their timers.

## What's proved

These hold for the registrar's ledger, whatever messages reach it and in whatever order:

- A student's group is the one on the roster, and neither it nor their arrival number ever changes.
  The registrar answers a lookup only with that student's own receipt.
- No student holds two places, and none is admitted twice.
- A student's server changes only by a move that gives them a whole grace period. Nothing cuts it
  short, and nobody with a later place is admitted while they wait and it lasts.
- Outside a grace period, a student is passed only if the offer that the registrar holds from their
  own server acknowledges the order recorded for them, and says that they aren't connected.
- Admissions are at least `--interval` apart. When the ledger is asked to admit and one is due, the
  next student does go in if they're there.

## What's only tested

- That the registrar is given the right time, numbers its orders rightly, notices lost servers, and
  keeps the latest offers.
- That servers carry out their orders and report truly who's connected, and that tabs reconnect and
  show the right receipt and turn.
- That everyone who stays gets in. The tests lose up to half of all messages, with generated server
  changes. At about 70% loss the line sticks, and the command says so.
- Positions, estimates, the simulated network and the printed report.

Every run is also checked as it goes by an audit (src/audit.stet), which keeps its own books. It
looks at receipts, duplicate places and admissions, grace periods, the rate, and every notice that
reaches a tab.
