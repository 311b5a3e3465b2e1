// Positions and estimated waits. They're only advice, and no admission depends on them.

import ./receipt { Group, Openings, Place }
import ./units { Period }

pub data Outlook { ahead: Size, wait: Duration }

// Rounds the wait to the nearest multiple of `step`, and half up, but never to less than the time
// until the student's group opens. Returns none if that's too long for a Duration, whose own
// arithmetic would stop short at a time that isn't a multiple.
pub fn Outlook.rounded(self, step: Period, opens_in: Duration) -> Outlook? {
  claim if result is some(shown) {
    shown.ahead == @ahead and shown.wait.micros() % step.micros() == 0 and shown.wait >= opens_in
  }

  // It's less than half a step short. It's more than half a step long only if the multiple below it
  // would end too soon.
  claim if result is some(shown) {
    excess = shown.wait.micros() - @wait.micros()
    -step.micros() < 2 * excess
      and (2 * excess <= step.micros() or shown.wait.micros() - step.micros() < opens_in.micros())
  }

  // There's always a figure for times of up to 10,000 years.
  claim if @wait >= 0s and max(max(@wait, opens_in), step) <= 24h * 366 * 10_000 {
    result is not none
  }

  unit = step.micros()
  nearest = (@wait.micros() + unit / 2).floor_div(unit)
  least = opens_in.micros().ceil_div(unit)
  Outlook { ..self, wait: try Duration.checked_from_micros(max(nearest, least) * unit) }
}

// A snapshot of the whole line, which lets a server place its own students among everyone else's.
pub data Snapshot {
  at: Duration,
  issued: Size,               // how many places had been given out
  line: List<Place>,          // in order, without the students who may be passed
  interval: Duration,         // between admissions
  until_next_slot: Duration,  // how long it was until the next one
  opens: Openings,
  paused_until: Duration,  // by the pauses that had begun
  inflows: List<Inflow>,   // one for each group
  window: Duration,        // how far back `Inflow.recent` goes
} where at >= 0s and interval > 0s and until_next_slot >= 0s

pub data Inflow {
  group: Group,
  recent: Size,    // how many have just arrived
  expected: Size,  // how many on the roster haven't yet
}

// Returns none if the student arrived after the snapshot.
pub fn Snapshot.outlook(self, place: Place) -> Outlook? {
  // No estimate ends before the student's group opens, or before the pause does.
  claim if result is some(outlook) {
    @at + outlook.wait >= @opens[place.group.rank] and @at + outlook.wait >= @paused_until
  }

  if place.arrival > @issued { return none }

  ahead = @line.partition_point(other => other.is_before(place))
  var start = @first_slot(:priority)
  var slot = start + @turns_before(place.group, ahead, :priority, start)

  // The line may run dry before a later group opens, and then starts afresh with that group.
  for rank in 1..place.group.rank + 1 {
    invariant slot >= start and start >= @first_slot(Group.all[rank - 1])

    front = Group.all[rank]
    later = @first_slot(front)
    if later <= start { continue }

    start = later
    gone = @line.partition_point(other => other.group.rank < rank)
    slot = max(slot, start + @turns_before(place.group, ahead - gone, front, start))
  }

  proof @stays_open(place.group, slot)
  Outlook { ahead, wait: @until_next_slot + @interval * slot }
}

// The first slot that a group could use. Slots are counted from the next one, which is 0.
fn Snapshot.first_slot(self, group: Group) -> Int {
  closed_for = max(@opens[group.rank], @paused_until) - (@at + @until_next_slot)
  if closed_for <= 0s { 0 } else { closed_for.micros().ceil_div(@interval.micros()) }
}

proof fn Snapshot.stays_open(self, group: Group, slot: Int) {
  require slot >= @first_slot(group)
  claim @at + (@until_next_slot + @interval * slot) >= max(@opens[group.rank], @paused_until)
}

// How many go in before a student from the slot `start` on, if the groups above `front` have used
// earlier slots, and aren't counted in `ahead`. Arrivals in the other higher groups have had to
// wait.
fn Snapshot.turns_before(self, group: Group, ahead: Size, front: Group, start: Int) -> Size {
  come_and_gone = @arrivals(0, front.rank, start)
  come_to_wait = @arrivals(front.rank, group.rank, start)
  waiting = ahead + come_to_wait
  waiting + @overtakers(group, waiting, come_and_gone + come_to_wait)
}

// How many students whose rank is in `from..to` are likely to arrive in the time for these slots.
fn Snapshot.arrivals(self, from: Int, to: Int, slots: Int) -> Int {
  if slots == 0 { return 0 }

  among = @inflows.filter(inflow => from <= inflow.group.rank < to)
  recent = among.sum(inflow => inflow.recent)
  if recent == 0 { return 0 }

  likely = F64(recent) * (@interval * slots).float_seconds() / @window.float_seconds()
  likely.round().to_int_clamped(0, among.sum(inflow => inflow.expected))
}

// How many students of higher priority are likely to arrive during the wait, and go first. If they
// take a share s of the turns, the n who are ahead now take n / (1 - s) turns to go in. Some of
// those who are expected may have been `counted` already.
fn Snapshot.overtakers(self, group: Group, ahead: Size, counted: Size) -> Int {
  higher = @inflows.filter(inflow => inflow.group.rank < group.rank)
  expected = higher.sum(inflow => inflow.expected) - counted
  taken = @interval * higher.sum(inflow => inflow.recent)
  if taken == 0s { return 0 }
  if taken >= @window { return expected }

  likely = F64(ahead) * taken.float_seconds() / (@window - taken).float_seconds()
  likely.round().to_int_clamped(0, expected)
}
