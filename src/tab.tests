import ./agenda { Agenda }
import ./protocol { Status }
import ./receipt { Place }

const issued = Receipt { student: 4, place: Place { group: :senior, arrival: 9 } }

fn check_in_at(server: ServerId, shown: Receipt?) -> Envelope {
  :to_server(server, :check_in(CheckIn { tab: 0, student: 4, receipt: shown }))
}

test "a tab shows its receipt to other servers too, after three unanswered check-ins" {
  var tab = Tab(0, 4, opens: 0s), rng = random.new(1)
  expect tab.check_in(fallback: 1, 0s, edit rng) == [check_in_at(1, none)]
  tab.receive(Notice { receipt: issued, status: :waiting(1, none) }, 0s)
  for now in [5s, 6s, 7s] {
    expect tab.due == now
    expect tab.check_in(fallback: 2, now, edit rng) == [check_in_at(1, issued)]
  }

  expect tab.check_in(fallback: 2, 8s, edit rng) == [check_in_at(1, issued), check_in_at(2, issued)]
  expect tab.check_in(fallback: 1, 9s, edit rng) == [check_in_at(1, issued)]
  expect tab.check_in(fallback: 3, 10s, edit rng)
    == [check_in_at(1, issued), check_in_at(3, issued)]

  // It settles on the one that turns out to hold the student.
  tab.receive(Notice { receipt: issued, status: :waiting(2, none) }, 10.5s)
  expect tab.due == 15s
  expect tab.check_in(fallback: 3, 15s, edit rng) == [check_in_at(2, issued)]
}

test "a tab follows a redirect at once, but not its repeats" {
  var tab = Tab(0, 4, opens: 0s), rng = random.new(1)
  tab.receive(Notice { receipt: issued, status: :assigned(3) }, 10s)
  expect tab.due == 10s
  expect tab.check_in(fallback: 1, 10s, edit rng) == [check_in_at(3, issued)]
  tab.receive(Notice { receipt: issued, status: :assigned(3) }, 10.1s)
  expect tab.due == 11s
}

test "a tab keeps trying while no server is up" {
  var tab = Tab(0, 4, opens: 0s), rng = random.new(1)
  expect tab.check_in(fallback: none, 0s, edit rng).is_empty()
  expect tab.check_in(fallback: 2, tab.due, edit rng) == [check_in_at(2, none)]
}

test "a late notice doesn't undo an admission" {
  var tab = Tab(0, 4, opens: 0s)
  tab.receive(Notice { receipt: issued, status: :admitted(7) }, 1s)
  tab.receive(Notice { receipt: issued, status: :waiting(1, none) }, 2s)
  expect tab.turn == 7
}

type Lag = Int where 0 <= it <= 30

// The load balancer's pick for one check-in, and how many seconds an answer takes, if one comes.
data Attempt { fallback: Int where 1 <= it <= 3, lag: Lag? }

// Server 1 holds the student throughout, and the others say so.
fn answer_from(server: ServerId) -> Status {
  if server == 1 { :waiting(1, none) } else { :assigned(1) }
}

test "a tab tries its own server at least every 5 seconds, whichever answers are lost or late" (
  attempts: [Attempt],
) {
  var tab = Tab(0, 4, opens: 0s)
  var rng = random.new(1)
  var answers = Agenda.new<Status>()
  var tried_own = 0s
  tab.receive(Notice { receipt: issued, status: :assigned(1) }, 0s)
  for attempt in attempts {
    while answers.next(deadline: tab.due) is some(status) {
      tab.receive(Notice { receipt: issued, status }, answers.now)
    }

    now = tab.due
    expect now - tried_own <= 5s
    for envelope in tab.check_in(attempt.fallback, now, edit rng) {
      :to_server(server, _) = envelope else panic("a tab talks only to servers")
      if server == 1 { tried_own = now }
      if attempt.lag is some(lag) { answers.add(now + lag * 1s, answer_from(server)) }
    }
  }
}

test "a tab that can't reach its server tries once in each second, and soon at any moment of it" (
  is_told_to_stay: Bool,
  seed: u8,
) {
  var tab = Tab(0, 4, opens: 0s), rng = random.new(seed), tenths = Set<Int>()
  tab.receive(Notice { receipt: issued, status: :assigned(1) }, 0s)
  for second in 0..300 {
    now = tab.due
    expect now / 1s == second
    tenths.add(now % 1s / 100ms)
    expect tab.check_in(fallback: 2, now, edit rng).has(check_in_at(1, issued))
    if is_told_to_stay {
      tab.receive(Notice { receipt: issued, status: :assigned(1) }, now)
    }
  }

  expect tenths.size == 10
}
