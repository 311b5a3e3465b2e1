// The simulated clock, and the events that have yet to happen.

type Scheduled<T> { at: Duration, number: Size, event: T }

pub type Agenda<T> {
  pub readonly now: Duration = 0s,
  events: Heap<Scheduled<T>> = Heap(),
  added: Size = 0,
}

pub fn Agenda.new<T>() -> Agenda<T> { Agenda<T> {} }

// Events that are due at the same time happen in the order that they were added.
fn is_sooner<T>(a: Scheduled<T>, b: Scheduled<T>) -> Bool { (a.at, a.number) < (b.at, b.number) }

pub fn Agenda.add(edit self, at: Duration, take event: T) {
  require at >= @now

  @events.push(Scheduled { at, number: @added, event }, (a, b) => is_sooner(a, b))
  @added += 1
}

// Moves the clock on to the next event. If none is due by `deadline`, it moves to that.
pub fn Agenda.next(edit self, deadline: Duration) -> T? {
  require deadline >= @now

  if @events.peek() is some(first) and first.at <= deadline {
    @now = first.at
    scheduled = try @events.pop((a, b) => is_sooner(a, b))
    return take scheduled.event
  }

  @now = deadline
  none
}

test "events come in order of time, and then of adding, up to a deadline" {
  var agenda = Agenda.new<Int>()
  for number, at in [3s, 1s, 9s, 1s, 1s] { agenda.add(at, number) }
  for number in [1, 3, 4, 0] { expect agenda.next(deadline: 3s) == number }
  expect agenda.next(deadline: 5s) is none and agenda.now == 5s
  expect agenda.next(deadline: 1m) == 2 and agenda.now == 9s
}
