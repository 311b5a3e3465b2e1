// What the nodes say to each other, and how long they wait. A tab talks only to servers, and a
// server to tabs and the registrar. Any message may be lost, repeated, delayed or overtaken.

import ./forecast { Outlook, Snapshot }
import ./line { Turn }
import ./offer { Offer, ServerId }
import ./receipt { Place, Receipt, Student }

pub const report_period = 250ms  // between a server's reports
pub const snapshot_period = 1s   // between snapshots of the line
pub const server_timeout = 3s    // a server that's silent for this long is lost
pub const student_timeout = 20s  // a student who's silent for this long isn't connected
pub const poll_period = 5s       // between a tab's check-ins, while they're answered
pub const retry_period = 1s      // and while they aren't
pub const tolerated_delay = 2s   // the line keeps its pace if no message takes longer than this

// A tab tries other servers too after this many check-ins that no server answered.
pub const tries_before_fallback = 3

// It retries at random moments after this many that its own server didn't answer.
pub const tries_before_scatter = 3

// A server that has been lost this often has to stay up for so many grace periods before it
// rejoins.
pub const unsteady_losses = 2
pub const keep_out_graces = 4

pub type TabId = Size

pub type Envelope =
  | to_registrar(ToRegistrar)
  | to_server(ServerId, ToServer)
  | to_tab(TabId, Notice)

pub type ToRegistrar =
  | report(Report)
  | lookup(ServerId, CheckIn)  // a check-in from a student that this server doesn't hold

pub type ToServer =
  | check_in(CheckIn)
  | orders(first: Size, List<Order>)  // all that it hasn't acknowledged, numbered from `first`
  | snapshot(Frozen<Snapshot>)
  | relay(TabId, Notice)  // the answer to a lookup

pub data CheckIn { tab: TabId, student: Student, receipt: Receipt? }

pub data Report {
  server: ServerId,
  round: Size,  // counts up, so that the registrar can tell a stale report
  offer: Offer,
  is_leaving: Bool = false,
}

// A change to a server's queue. Each is carried out once, and in order.
pub type Order =
  | welcome(Receipt, TabId)  // hold a newcomer, who knocked here
  | adopt(Receipt)           // hold a student who was moved, and has yet to reconnect
  | release(Place, to: ServerId?)
  | admit(Place, Turn)
  | stop  // its queue has been handed over, as it asked

pub spec fn Order.seats(self, receipt: Receipt) -> Bool {
  match self {
    :welcome(held, _) | :adopt(held) => held == receipt
    :release(_, _) | :admit(_, _) | :stop => false
  }
}

pub spec fn Order.is_about(self, place: Place) -> Bool {
  match self {
    :welcome(held, _) | :adopt(held) => held.place == place
    :release(named, _) | :admit(named, _) => named == place
    :stop => false
  }
}

pub data Notice { receipt: Receipt, status: Status }

pub type Status =
  | waiting(ServerId, Outlook?)  // the check-in reached this server, which holds the student
  | assigned(ServerId)           // check in there
  | admitted(Turn)
