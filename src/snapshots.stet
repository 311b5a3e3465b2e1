// How the registrar takes the snapshots that positions and estimates come from.

part of registrar

// The pace of arrivals is measured across the time for this many admissions, and for at least
// `least_window`. In only a few, a student or two would look like a flood that takes every turn.
const window_slots = 300
const least_window = 9s

// How many places had been given out at some time.
type Mark { at: Duration, issued: Size }

// Call this once in each `snapshot_period`. Each server gets the snapshot in reply to its next
// report.
pub fn Registrar.publish(edit self, now: Duration) {
  claim @snapshot is some(snapshot)
    and snapshot.at == now
    and snapshot.opens == @line.opens
    and snapshot.paused_until == @line.paused_until
    and snapshot.interval == @line.interval

  entries = @line.entries
  @marks.push_back(Mark { at: now, issued: entries.size })
  longest_window = max(@line.interval * window_slots, least_window)
  while now - @marks[0].at > longest_window { _ = @marks.pop_front() }

  var queues = List.filled(Group.all.size, List<Place>())
  var inflows = Group.all.map(group => Inflow { group, recent: 0, expected: 0 })
  for _, group in @roster { inflows[group.rank].expected += 1 }
  for at, entry in entries {
    place = entry.receipt.place
    inflows[place.group.rank].expected -= 1
    if at >= @marks[0].issued { inflows[place.group.rank].recent += 1 }
    if entry.turn is none and not entry.may_be_passed(@offers, now) {
      queues[place.group.rank].push(place)
    }
  }

  @snapshot = Frozen.of(Snapshot {
    at: now,
    issued: entries.size,
    line: queues.flat_map(queue => queue),
    interval: @line.interval,
    until_next_slot: max(@next_slot - now, 0s),
    opens: @line.opens,
    paused_until: @line.paused_until,
    inflows,
    window: now - @marks[0].at,
  })

  for _, edit member in @members { member.has_snapshot = false }
}

// A snapshot isn't repeated if it's lost, since another follows soon.
fn Registrar.share_snapshot(edit self, server: ServerId, edit out: List<Envelope>) {
  claim if (old self).strands_nobody() { @strands_nobody() }

  snapshot = @snapshot else return
  if not replace(edit @members[server].has_snapshot, true) {
    out.push(:to_server(server, :snapshot(snapshot)))
  }
}
