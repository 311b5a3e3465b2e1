// A student's browser tab. It carries the receipt, checks in with its server, and finds another
// when that one stops answering. A student's tabs know nothing of each other.

import random
import ./chance { between }
import ./line { Turn }
import ./offer { ServerId }
import ./protocol { CheckIn, Envelope, Notice, TabId }
import ./receipt { Receipt, Student }

pub type Tab {
  id: TabId,
  pub readonly student: Student,
  pub readonly due: Duration,  // when to check in next
  pub readonly receipt: Receipt? = none,
  pub readonly turn: Turn? = none,
  server: ServerId? = none,  // the one that holds the student, as far as the tab has heard
  checked_in: Duration = 0s,
  unanswered: Size = 0,  // check-ins since any server answered
  unreached: Size = 0,   // check-ins since its own did, or since it was sent to a new one
}

pub fn Tab.new(id: TabId, student: Student, opens: Duration) -> Tab {
  Tab { id, student, due: opens }
}

// Call this when it's due. `fallback` is the server that the load balancer would pick, if any is
// up. A silent server may only be losing messages, so the tab tries the fallback as well, and not
// instead: the student would be passed if their own server stopped hearing from them.
pub fn Tab.check_in(
  edit self,
  fallback: ServerId?,
  now: Duration,
  edit rng: random.Rng,
) -> List<Envelope> {
  var servers = List<ServerId>()
  if @server is some(own) { servers.push(own) }
  if (@server is none or @unanswered >= protocol.tries_before_fallback)
      and fallback is some(other) {
    servers.push_unique(other)
  }

  @unanswered += 1
  @unreached += 1
  @checked_in = now
  @due = if @unreached <= protocol.tries_before_scatter {
    now + protocol.retry_period
  } else {
    scattered_retry(now, edit rng)
  }

  request = CheckIn { tab: @id, student: @student, receipt: @receipt }
  servers.map(server => :to_server(server, :check_in(request)))
}

// A random moment in the next retry period. Tries at any steady rhythm could all fall in the gaps
// of a server that keeps dropping out, too briefly to be given up. These come no more often.
fn scattered_retry(now: Duration, edit rng: random.Rng) -> Duration {
  period = protocol.retry_period
  now - now % period + period + between(edit rng, 0s, period - 1ms)
}

pub fn Tab.receive(edit self, notice: Notice, now: Duration) {
  if @turn is not none { return }

  @receipt = notice.receipt
  @unanswered = 0
  match notice.status {
    :admitted(turn) => @turn = turn

    // The period counts from the check-in, or a trickle of late answers could keep the tab quiet.
    :waiting(server, _) => {
      @server = server
      @unreached = 0
      @due = max(@checked_in + protocol.poll_period, now)
    }

    // Only news makes it check in at once, or repeated notices would multiply its messages.
    :assigned(server) => if @server != server {
      @server = server
      @unreached = 0
      @due = now
    }
  }
}
