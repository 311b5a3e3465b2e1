// Mornings on which a server drops out again and again. Long cuts get it kept out, and short ones
// leave it in service.

import ../crowd { Person }
import ../options { Options }
import ../server_change { ServerChange }
import ../simulation { staged }
import ./generated { Millis, ServerCount, ToleratedDelayMillis }
import ./helpers { admission_times, finished, gone_senior, with_random_crowd }

// How long a server can be reached at a time, and how long it's then cut off.
data Rhythm { up: Duration, down: Duration }

// Server 1 keeps up this rhythm for ten minutes, starting with a cut.
fn Rhythm.cuts(self, from: Duration) -> List<ServerChange> {
  period = @up + @down
  List.filled_by(10m / period, round => ServerChange {
    at: from + period * round,
    action: :cut(1, @down),
  })
}

// Keeping the line moving

type GraceSeconds = Int where 5 <= it <= 20
type UpSeconds = Int where 1 <= it <= 100
type DownSeconds = Int where 1 <= it <= 10

// The first three changes of server may cost a grace period each. From then on, the line has to
// move for at least half of the time.
test "those who stay get in soon, however often another server drops out" (
  up: UpSeconds,
  down: DownSeconds,
  others: ServerCount,
  grace: GraceSeconds,
  seed: u8,
) {
  set_time_limit(120s)
  chosen = Options {
    students: 30,
    servers: others + 1,
    rush: 1s,
    interval: 2s,
    grace: grace * 1s,
    away: 0,
    quit: 40,
    seed,
  }

  rhythm = Rhythm { up: up * 1s, down: down * 1s }
  morning = finished(with_random_crowd(chosen, rhythm.cuts(from: 2s)))
  expect morning.agenda.now <= chosen.grace * 3 + chosen.expected_length() * 2
}

type ShortfallMillis = Int where 1 <= it <= 2000

// A cut starts `lead` seconds before every first, second or third slot, and lasts `down` seconds.
data Ambush {
  stride: Int where 1 <= it <= 3,
  lead: Int where 0 <= it <= 60,
  down: Int where 1 <= it <= 30,
}

// A server's first loss, its return and its second loss may each cost a slot. After that and each
// later loss it's out for four grace periods, and only the first can hold up the line. So a slot
// always falls in the other three.
test "with an interval just under three grace periods, the line moves whenever the cuts fall" (
  grace: GraceSeconds,
  shortfall: ShortfallMillis,
  ambush: Ambush,
  others: ServerCount,
  seed: u8,
) {
  set_time_limit(120s)
  interval = grace * 3s - shortfall * 1ms
  plan = List.filled_by(40 / ambush.stride, round => {
    slot = interval * ambush.stride * (round + 1)
    ServerChange { at: slot - (ambush.lead * 1s) % interval, action: :cut(1, ambush.down * 1s) }
  })

  // Every queue has seniors who have left, so each move holds up the line for a grace period.
  people = List.filled(10, gone_senior) + List.filled(6, Person { group: :junior, arrives: 2s })
  chosen = Options { servers: others + 1, interval, grace: grace * 1s, seed }
  morning = finished(staged(chosen, people, plan))

  var last = 0s
  for at in admission_times(morning) { expect at - replace(edit last, at) <= interval * 4 }
}

// Letting in the unsteady server's own students

// Forty students stay at the keyboard, and the last of them could go in at 1:20.
fn time_for_forty(plan: [ServerChange], options: Options) -> Duration {
  chosen = Options {
    ..options,
    students: 40,
    rush: 5s,
    interval: 2s,
    extra_tabs: 0,
    away: 0,
    quit: 0,
  }

  finished(with_random_crowd(chosen, plan)).agenda.now
}

test "students get in while their server flickers, even if it's the only one" {
  (up, down) = each((500ms, 500ms), (500ms, 1500ms), (600ms, 2400ms))
  chosen = Options { servers: each(1, 2), loss: 0 }
  expect time_for_forty(Rhythm { up, down }.cuts(from: 10s), chosen) < 2m
}

// In quarters of a second, so that many rhythms are in step with the nodes' timers. The server is
// up for at least half a second at a time, which is README.md's limit.
type UpQuarters = Int where 2 <= it <= 6
type DownQuarters = Int where 1 <= it <= 14

test "no steady rhythm of cuts keeps out a student who stays" (
  up: UpQuarters,
  down: DownQuarters,
  from: Millis,
  others: ServerCount,
  delay: ToleratedDelayMillis,
  is_lossy: Bool,
  seed: u8,
) {
  set_time_limit(120s)
  plan = Rhythm { up: up * 250ms, down: down * 250ms }.cuts(from * 1ms)
  loss = if is_lossy { 5 } else { 0 }
  chosen = Options { servers: others + 1, delay: delay * 1ms, loss, seed }
  expect time_for_forty(plan, chosen) < 5m
}
