const ann = Receipt { student: 11, place: Place { group: :junior, arrival: 1 } }
const ben = Receipt { student: 12, place: Place { group: :senior, arrival: 2 } }
const cho = Receipt { student: 13, place: Place { group: :junior, arrival: 3 } }

fn Server.replies(edit self, message: ToServer, now: Duration = 0s) -> List<Envelope> {
  var out = List<Envelope>()
  @receive(message, now, edit out)
  out
}

// Its offers have room for two students.
fn server_after(take orders: List<Order>) -> Server {
  var server = Server(1, 6s)
  _ = server.replies(:orders(0, orders))
  server
}

fn check_in(tab: TabId, receipt: Receipt) -> ToServer {
  :check_in(CheckIn { tab, student: receipt.student, receipt })
}

test "an offer has the first connected students, and says where it stops" {
  server = server_after([:welcome(ann, 1), :welcome(ben, 2), :welcome(cho, 3)])
  expect server.offer(0s) == Offer { applied: 3, ready: [ben.place, ann.place], cutoff: cho.place }
}

test "an adopted student is offered from when they reconnect until they fall silent" {
  var server = server_after([:adopt(ann)])
  expect server.offer(0s) == Offer { applied: 1, ready: [] }
  expect server.replies(check_in(5, ann), 1s)
    == [:to_tab(5, Notice { receipt: ann, status: :waiting(1, none) })]
  expect server.offer(20s).ready == [ann.place]
  expect server.offer(21s).ready.is_empty()
}

test "repeated and early orders are ignored" {
  var server = server_after([:welcome(ann, 1), :admit(ann.place, 1)])
  expect server.replies(:orders(0, [:welcome(ann, 1)])).is_empty()
  expect server.replies(:orders(3, [:welcome(cho, 3)])).is_empty()
  expect server.replies(:orders(1, [:admit(ann.place, 1), :welcome(ben, 2)])).is_empty()
  expect server.offer(0s) == Offer { applied: 3, ready: [ben.place] }
}

test "two tabs share one seat, and both are told what happens to it" {
  var server = server_after([:welcome(ann, 1)])
  _ = server.replies(check_in(2, ann))
  expect server.offer(0s).ready == [ann.place]

  (order, status) = each(
    (Order.admit(ann.place, 9), Status.admitted(9)),
    (Order.release(ann.place, 4), Status.assigned(4)),
  )
  notice = Notice { receipt: ann, status }
  expect server.replies(:orders(1, [order])) == [:to_tab(1, notice), :to_tab(2, notice)]
  expect server.offer(0s).ready.is_empty()
}

test "a missing, borrowed, altered or unknown receipt is looked up, and connects nobody" {
  var server = server_after([:adopt(ben)])
  receipt: Receipt? = each(none, ben, Receipt { ..ben, student: ann.student }, ann)
  request = CheckIn { tab: 1, student: ann.student, receipt }
  expect server.replies(:check_in(request)) == [:to_registrar(:lookup(1, request))]
  expect server.offer(0s).ready.is_empty()
}

fn snapshot_of(at: Duration, interval: Duration = 6s) -> ToServer {
  snapshot = Snapshot {
    at,
    issued: 0,
    line: [],
    interval,
    until_next_slot: 0s,
    opens: receipt.all_open,
    paused_until: 0s,
    inflows: [],
    window: 0s,
  }

  :snapshot(Frozen.of(snapshot))
}

test "a newcomer is sent their receipt with each snapshot, until they show it or fall silent" {
  var server = server_after([:welcome(ann, 1), :welcome(ben, 2), :adopt(cho)])
  _ = server.replies(check_in(2, ben))
  for now in [1s, 19s] {
    expect server.replies(snapshot_of(now), now)
      == [:to_tab(1, Notice { receipt: ann, status: :assigned(1) })]
  }

  expect server.replies(snapshot_of(20s), 20s).is_empty()
}

test "a retiring server asks to leave, and runs until it's told to stop" {
  var server = server_after([:welcome(ann, 1)])
  server.retire()
  expect server.report(0s) is :to_registrar(:report(report)) and report.is_leaving
  expect server.phase == :leaving
  _ = server.replies(:orders(1, [:release(ann.place, 2), :stop]))
  expect server.phase == :stopped
}

test "the size of an offer follows the interval on the newest snapshot" {
  var server = server_after([:welcome(ann, 1), :welcome(ben, 2), :welcome(cho, 3)])
  _ = server.replies(snapshot_of(2s, interval: 3s))
  _ = server.replies(snapshot_of(1s, interval: 10s))
  expect server.offer(2s).ready.size == 3
  _ = server.replies(snapshot_of(3s, interval: 10s))
  expect server.offer(3s).ready.size == 1
}
