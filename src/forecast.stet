// Positions and estimated waits. They're only advice, and no admission depends on them.

import ./receipt { Group, Place }

pub data Outlook { ahead: Size, wait: Duration }

// A snapshot of the whole line, which lets a server place its own students among everyone else's.
pub data Board {
  at: Duration,
  issued: Size,           // how many places had been given out
  line: List<Place>,      // in order, without the students who may be passed
  interval: Duration,     // between admissions
  next_slot: Duration,    // how long it was until the next one
  inflows: List<Inflow>,  // one for each group
  window: Duration,       // how far back `Inflow.recent` goes
}

pub data Inflow {
  group: Group,
  recent: Size,    // how many have just arrived
  expected: Size,  // how many on the roster haven't yet
}

// Returns none if the student arrived after the snapshot.
pub fn Board.outlook(self, place: Place) -> Outlook? {
  if place.arrival > @issued { return none }

  ahead = @line.partition_point(other => other.is_before(place))
  Outlook { ahead, wait: @next_slot + @interval * (ahead + @overtakers(place.group, ahead)) }
}

// How many students of higher priority are likely to arrive during the wait, and go first. If they
// take a share s of the turns, the n who are ahead now take n / (1 - s) turns to go in.
fn Board.overtakers(self, group: Group, ahead: Size) -> Int {
  higher = @inflows.filter(inflow => inflow.group.rank < group.rank)
  expected = higher.sum(inflow => inflow.expected)
  taken = @interval * higher.sum(inflow => inflow.recent)
  if taken == 0s { return 0 }
  if taken >= @window { return expected }

  likely = F64(ahead) * taken.float_seconds() / (@window - taken).float_seconds()
  likely.round().to_int_clamped(0, expected)
}
