// A student's browser tab. It carries the receipt, checks in with its server, and finds another
// when that one stops answering. A student's tabs know nothing of each other.

import ./line { Turn }
import ./offer { ServerId }
import ./protocol { CheckIn, Envelope, Notice, TabId }
import ./receipt { Receipt, Student }

pub type Tab {
  id: TabId,
  pub readonly student: Student,
  pub readonly due: Duration,  // when to check in next
  pub readonly receipt: Receipt? = none,
  pub readonly turn: Turn? = none,
  server: ServerId? = none,
  unanswered: Size = 0,
}

pub fn Tab.new(id: TabId, student: Student, opens: Duration) -> Tab {
  Tab { id, student, due: opens }
}

// Call this when it's due. `fallback` is the server that the load balancer would pick, if any is
// up.
pub fn Tab.check_in(edit self, fallback: ServerId?, now: Duration) -> Envelope? {
  if @server is none or @unanswered >= protocol.max_tries {
    @server = fallback
    @unanswered = 0
  }

  @unanswered += 1
  @due = now + protocol.retry_period
  :to_server(try @server, :check_in(CheckIn { tab: @id, student: @student, receipt: @receipt }))
}

pub fn Tab.receive(edit self, notice: Notice, now: Duration) {
  if @turn is not none { return }

  @receipt = notice.receipt
  @unanswered = 0
  match notice.status {
    :waiting(_) => @due = now + protocol.poll_period
    :admitted(turn) => @turn = turn

    // Only news makes it check in at once, or repeated notices would multiply its messages.
    :assigned(server) => if @server != server {
      @server = server
      @due = now
    }
  }
}
