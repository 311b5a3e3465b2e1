// A waiting room server. It holds part of the line, knows which of those students are connected,
// and offers the first of them to the registrar. It saves nothing, so a crash loses it all.

import sorted { SortedMap }
import ./forecast { Snapshot }
import ./offer { Offer, ServerId }
import ./protocol { CheckIn, Envelope, Notice, Order, Report, Status, TabId, ToServer }
import ./receipt { Place, Receipt }

// All of a student's tabs share one seat.
type Seat {
  receipt: Receipt,
  tabs: List<TabId> = [],
  heard: Duration? = none,
  has_shown_receipt: Bool = false,
}

fn Seat.is_connected(self, now: Duration) -> Bool {
  @heard is some(heard) and now - heard < protocol.student_timeout
}

pub type Phase = running | leaving | stopped

pub type Server {
  pub readonly id: ServerId,
  pub readonly phase: Phase = :running,
  offer_size: Size,
  queue: SortedMap<(Int, Int), Seat> = SortedMap.new(),
  snapshot: Frozen<Snapshot>? = none,
  applied: Size = 0,
  round: Size = 0,
}
  claim @offer_size > 0 and @queue.is_valid()
  claim every entry in @queue.entries() { entry.key == entry.value.receipt.place.key() }
  claim every pub method except [receive] {
    identical(@queue, old @queue) and @applied == old @applied
  }

spec fn Server.seat_at(self, place: Place) -> Seat? { @queue.value_of(place.key()) }

spec fn Server.holds(self, receipt: Receipt) -> Bool {
  @seat_at(receipt.place) is some(seat) and seat.receipt == receipt
}

// NOTES.md's rule for who counts as connected.
spec fn was_heard_lately(seat: Seat, now: Duration) -> Bool {
  seat.heard is some(heard) and now - heard < 20s
}

spec fn Server.is_true_offer(self, offer: Offer, now: Duration) -> Bool {
  // An offer that stopped short of the first connected student would hold up the line for good.
  says_enough = offer.cutoff is none or offer.ready.size > 0
  offer.applied == @applied
    and says_enough
    and @hides_nobody(offer, now)
    and @are_connected(offer.ready, now)
}

spec fn Server.hides_nobody(self, offer: Offer, now: Duration) -> Bool {
  every entry in @queue.entries() {
    if was_heard_lately(entry.value, now) { not offer.calls_absent(entry.value.receipt.place) }
  }
}

spec fn Server.are_connected(self, places: [Place], now: Duration) -> Bool {
  every place in places {
    any entry in @queue.entries() {
      entry.value.receipt.place == place and was_heard_lately(entry.value, now)
    }
  }
}

// The server goes by this interval until a snapshot tells it of another.
pub fn Server.new(id: ServerId, admission_interval: Duration) -> Server {
  Server { id, offer_size: offer_size_for(admission_interval) }
}

// An offer starts with students who have gone in since the server last heard, so it has to last for
// a round trip to the registrar. It lasts two seconds more, in case a few messages are lost.
fn offer_size_for(admission_interval: Duration) -> Size {
  require admission_interval > 0s

  (protocol.tolerated_delay * 2 + 2s) / admission_interval + 1
}

// The server goes on serving its students until the registrar has moved them.
pub fn Server.retire(edit self) {
  if @phase == :running { @phase = :leaving }
}

spec fn mentions(orders: [Order], from: Int, to: Int, place: Place) -> Bool {
  any at, order in orders { from <= at < to and order.is_about(place) }
}

spec fn Server.is_news_of(self, message: ToServer, place: Place) -> Bool {
  match message {
    :check_in(check_in) => check_in.receipt is some(shown)
      and shown.place == place
      and shown.student == check_in.student
      and @holds(shown)
    :orders(first, orders) => mentions(orders, @applied - first, orders.size, place)
    :snapshot(_) | :relay(_, _) => false
  }
}

pub fn Server.receive(edit self, message: ToServer, now: Duration, edit out: List<Envelope>) {
  // A student who checks in with their own receipt, at the server that holds it, is heard.
  claim if message is :check_in(CheckIn { student, receipt: some(shown), .. })
      and shown.student == student
      and (old self).holds(shown) {
    @seat_at(shown.place) is some(seat) and seat.receipt == shown and seat.heard == now
  }

  // It acknowledges the orders that it has been sent, and never skips one.
  claim @applied
    == if message is :orders(first, orders) and first <= old @applied {
      max(old @applied, first + orders.size)
    } else {
      old @applied
    }

  // Once it acknowledges an order to hold a student, it does, until a later one says otherwise.
  claim if message is :orders(first, orders) and first <= old @applied {
    every at in (old @applied - first)..orders.size {
      every receipt: Receipt {
        if orders[at].seats(receipt) and not mentions(orders, at + 1, orders.size, receipt.place) {
          @holds(receipt)
        }
      }
    }
  }

  // Nobody loses their seat or their check-in through another student's message, or a repeat.
  claim every place: Place {
    (old self).is_news_of(message, place) or @seat_at(place) == (old self).seat_at(place)
  }

  match message {
    :check_in(check_in) => out.push(@check_in(check_in, now))
    :snapshot(snapshot) => if @snapshot is not some(held) or held.at < snapshot.at {
      @snapshot = snapshot
      @offer_size = offer_size_for(snapshot.interval)
      @remind_newcomers(now, edit out)
    }
    :relay(tab, notice) => out.push(:to_tab(tab, notice))
    :orders(first, orders) => for at, order in orders {
      invariant @applied
        == if first <= old @applied { max(old @applied, first + at) } else { old @applied }

      invariant if first <= old @applied {
        every done in (old @applied - first)..at {
          every receipt: Receipt {
            if orders[done].seats(receipt) and not mentions(orders, done + 1, at, receipt.place) {
              @holds(receipt)
            }
          }
        }
      }

      if first + at == @applied {
        @apply(order, now, edit out)
        @applied += 1
      }
    }
  }
}

// A receipt counts only if it's the one that the registrar gave this server. Anyone else is looked
// up, so a tab can't choose its own place.
fn Server.check_in(edit self, check_in: CheckIn, now: Duration) -> Envelope {
  if check_in.receipt is some(receipt)
      and receipt.student == check_in.student
      and edit @queue.get(receipt.place.key()) is some(seat)
      and seat.receipt == receipt {
    seat.heard = now
    seat.has_shown_receipt = true
    seat.tabs.push_unique(check_in.tab)
    outlook = if @snapshot is some(snapshot) { snapshot.outlook(receipt.place) } else { none }
    return :to_tab(check_in.tab, Notice { receipt, status: :waiting(@id, outlook) })
  }

  :to_registrar(:lookup(@id, check_in))
}

// A newcomer whose receipt was lost can't check in, and would soon be passed. Their lookups need
// four messages in a row to get through, so the server also sends it with each new snapshot.
fn Server.remind_newcomers(self, now: Duration, edit out: List<Envelope>) {
  for (_, seat) in @queue.pairs() {
    if not seat.has_shown_receipt and seat.is_connected(now) { seat.tell(:assigned(@id), edit out) }
  }
}

fn Server.apply(edit self, order: Order, now: Duration, edit out: List<Envelope>) {
  claim every receipt: Receipt {
    if order.seats(receipt) { @holds(receipt) }
  }

  claim if order is :release(place, _) | :admit(place, _) { @seat_at(place) is none }
  claim if order is :welcome(receipt, _) { @seat_at(receipt.place)?.heard == now }
  claim if order is :adopt(receipt) { @seat_at(receipt.place)?.heard is none }
  claim every place: Place {
    order.is_about(place) or @seat_at(place) == (old self).seat_at(place)
  }

  match order {
    :welcome(receipt, tab) => @seat(Seat { receipt, tabs: [tab], heard: now })
    :adopt(receipt) => @seat(Seat { receipt })
    :release(place, some(to)) => @unseat(place).tell(:assigned(to), edit out)
    :release(place, none) => _ = @unseat(place)
    :admit(place, turn) => @unseat(place).tell(:admitted(turn), edit out)
    :stop => @phase = :stopped
  }
}

fn Server.seat(edit self, take seat: Seat) {
  key = seat.receipt.place.key()
  if @queue.put(key, seat) is not none { panic("a server was told to hold a student twice") }
}

fn Server.unseat(edit self, place: Place) -> Seat {
  @queue.remove(place.key()) else panic("a server was told to let go of a student it doesn't hold")
}

// This only saves time. A tab that misses it finds out by a lookup, at its next check-in.
fn Seat.tell(self, status: Status, edit out: List<Envelope>) {
  for tab in @tabs { out.push(:to_tab(tab, Notice { receipt: @receipt, status })) }
}

// Call this once in each `report_period`. A report also shows that the server is alive, and
// acknowledges its orders.
pub fn Server.report(edit self, now: Duration) -> Envelope {
  claim result is :to_registrar(:report(report))
    and report.server == @id
    and report.round == @round
    and @is_true_offer(report.offer, now)
  claim @round > old @round and identical(@queue, old @queue)

  @round += 1
  is_leaving = @phase != :running
  :to_registrar(:report(Report { server: @id, round: @round, offer: @offer(now), is_leaving }))
}

fn Server.offer(self, now: Duration) -> Offer {
  claim @is_true_offer(result, now)

  var offer = Offer { applied: @applied, ready: [] }
  proof @queue.is_ascending_when_valid()
  for at, (_, seat) in @queue.pairs() {
    invariant at <= @queue.entries().size
    invariant identical(
      _rest.remaining(),
      @queue.entries()[at..].map(entry => (entry.key, entry.value)),
    )
    invariant offer.applied == @applied and offer.cutoff is none
    invariant @are_connected(offer.ready, now)
    invariant every entry in @queue.entries()[..at] {
      if was_heard_lately(entry.value, now) { offer.ready.has(entry.value.receipt.place) }
    }

    if offer.ready.size == @offer_size {
      offer.cutoff = seat.receipt.place
      break
    }

    if seat.is_connected(now) { offer.ready.push(seat.receipt.place) }
  }

  offer
}
