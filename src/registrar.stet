// The registrar. It numbers the students, tells each server whom to hold, and admits from what the
// servers offer. It only ever replies to a server, so it sends nothing to one that has crashed.

import ./forecast { Inflow, Snapshot }
import ./line { Entry, Home, Line }
import ./offer { Offers, ServerId }
import ./protocol { CheckIn, Envelope, Notice, Order, Report, ToRegistrar }
import ./receipt { Arrival, Group, Openings, Place, Receipt, Student, is_earlier }

part snapshots, handovers

// An idle server is new, or was given up as lost. Its next new report puts it to use, unless it's
// kept out.
type Duty = serving | idle | retired

// What the registrar knows of a server.
type Member {
  duty: Duty,
  heard: Duration = 0s,
  up_since: Duration = 0s,  // when it was first heard from after its latest silence
  losses: Size = 0,
  has_snapshot: Bool = false,
  round: Size = 0,            // of its latest report
  acknowledged: Size = 0,     // how many orders it has carried out
  pending: List<Order> = [],  // the orders after those
}

// The order with this number seats the student, and no later one that's pending names them.
spec fn Member.is_told_to_hold(self, receipt: Receipt, number: Int) -> Bool {
  number < @acknowledged + @pending.size and every at, order in @pending {
    if @acknowledged + at == number {
      order.seats(receipt)
    } else {
      @acknowledged + at < number or not order.is_about(receipt.place)
    }
  }
}

pub type Registrar {
  pub readonly line: Line,
  pub readonly roster: Map<Student, Group>,
  pub readonly decisions: List<Decision> = [],
  pub readonly next_slot: Duration = 0s,
  members: Map<ServerId, Member>,
  offers: Offers = Map(),
  last_slot: Duration = 0s,
  snapshot: Frozen<Snapshot>? = none,
  marks: Deque<Mark> = Deque(),
}
  // A student's priority comes from the roster, and never from a message.
  claim every entry in @line.entries {
    @roster.get(entry.receipt.student) == entry.receipt.place.group
  }
  claim every method { identical(@roster, old @roster) }

  // So that a server which acknowledges a student's order really does hold them.
  claim every entry in @line.entries {
    if entry.turn is none and entry.home is some(home) {
      @members.get(home.server) is some(member)
        and member.is_told_to_hold(entry.receipt, home.order)
    }
  }

  // A lost or retired server's word no longer counts.
  claim every server, _ in @offers { @members.get(server)?.duty == :serving }

  // The ledger is never swapped for another, whatever happens to the servers.
  claim every method { line.keeps_receipts(old @line.entries, @line.entries) }
  claim every method {
    line.keeps_admissions(old @line.admissions, @line.admissions)
  }
  claim every method { line.keeps_grace(old @line.entries, @line.entries) }
  claim every method {
    @line.grace == old @line.grace and @line.opens == old @line.opens
  }
  claim every method except [set_interval] { @line.interval == old @line.interval }
  claim every method except [pause] { @line.paused_until == old @line.paused_until }

  // Nothing else shifts the slots.
  claim every method except [admit, set_interval] { @next_slot == old @next_slot }
  claim every method except [admit] { @last_slot == old @last_slot }

  // Nobody is ever left waiting on a server that's lost or retired. This isn't a claim on every
  // value, since it doesn't hold partway through a handover.
  claim every pub method {
    if (old self).strands_nobody() { @strands_nobody() }
  }

  // Only these two move a student, and each claims that the grace period counts from its `now`.
  claim every pub method except [receive, watch] {
    line.keeps_homes(old @line.entries, @line.entries)
  }

  // Only those two put a server in service or take it out, and only `watch` counts a loss.
  claim every pub method except [receive, watch] { @has_servers_of(old self) }
  claim every method except [watch] {
    every server: ServerId { @losses_of(server) == (old self).losses_of(server) }
  }

  // Nobody goes in by another way than `admit`, whose claim says who may be passed.
  claim every method except [admit] { @line.admissions == old @line.admissions }

  // Only a message gives a server a new offer, or counts as a sign of its life.
  claim every method except [receive, hear, note_life] {
    every server: ServerId { @has_no_news_of(server, old self) }
  }

spec fn Registrar.has_no_news_of(self, server: ServerId, before: Registrar) -> Bool {
  @members.get(server)?.heard == before.members.get(server)?.heard
    and @members.get(server)?.up_since == before.members.get(server)?.up_since
    and @members.get(server)?.round == before.members.get(server)?.round
    and (@offers.get(server) == before.offers.get(server) or not @is_serving(server))
}

pub fn Registrar.new(
  take roster: Map<Student, Group>,
  servers: [ServerId],
  interval: Duration,
  grace: Duration,
  opens: Openings = receipt.all_open,
) -> Registrar {
  claim result.line.interval == interval and result.line.grace == grace
  claim result.line.opens == opens
  claim result.strands_nobody()
  claim result.roster == old roster

  Registrar {
    line: Line(interval, grace, opens),
    roster,
    members: Map.of(servers, id => (id, Member { duty: :serving })),
  }
}

spec fn Registrar.is_news(self, report: Report) -> Bool {
  report.round > (@members.get(report.server)?.round else 0)
}

spec fn Registrar.is_retiring(self, report: Report) -> Bool {
  report.is_leaving and @is_news(report) and @is_serving(report.server)
}

// The offer that's held for a server is the one from its latest report, however they were delayed.
spec fn Registrar.has_heard(self, report: Report, before: Registrar, now: Duration) -> Bool {
  server = report.server
  @members.get(server) is some(member)
    and member.heard == now
    and if before.is_news(report) {
      member.round == report.round
        and (@offers.get(server) == report.offer or not @is_serving(server))
    } else {
      member.round == (before.members.get(server)?.round else 0)
        and @offers.get(server) == before.offers.get(server)
    }
}

spec fn Registrar.losses_of(self, server: ServerId) -> Size { @members.get(server)?.losses else 0 }

// When a server that's heard from now came up. Any 3 seconds of silence start its count afresh.
spec fn Member.count_starts(self, now: Duration) -> Duration {
  if now - @heard >= 3s { now } else { @up_since }
}

// NOTES.md's rule for a server that has been lost twice, and is heard from now.
spec fn Registrar.must_wait(self, server: ServerId, now: Duration) -> Bool {
  @members.get(server) is some(member)
    and member.losses >= 2
    and now - member.count_starts(now) < @line.grace * 4
    and not @can_hold(none)
}

spec fn Registrar.may_serve(self, server: ServerId, now: Duration) -> Bool {
  @is_serving(server) or (@members.get(server)?.duty != :retired and not @must_wait(server, now))
}

// Only a new report brings its server into service, or takes it out.
spec fn Registrar.has_judged(self, report: Report, before: Registrar, now: Duration) -> Bool {
  @is_serving(report.server)
    == if before.is_news(report) {
      not report.is_leaving and before.may_serve(report.server, now)
    } else {
      before.is_serving(report.server)
    }
}

spec fn Registrar.has_timed(self, server: ServerId, before: Registrar, now: Duration) -> Bool {
  if before.members.get(server) is some(was) {
    @members.get(server)?.up_since == was.count_starts(now)
  }
}

// Orders go out under the numbers that the registrar has for them.
spec fn Registrar.has_numbered(self, sent: [Envelope]) -> Bool {
  every envelope in sent {
    if envelope is :to_server(server, :orders(first, orders)) {
      @members.get(server) is some(member)
        and first == member.acknowledged
        and orders == member.pending
    }
  }
}

pub fn Registrar.receive(edit self, message: ToRegistrar, now: Duration, edit out: List<Envelope>) {
  claim @protects_moved(old @line.entries, now)

  // A server that asks to retire is let go, and everyone who waits on it gets a grace period.
  claim if message is :report(report) and (old self).is_retiring(report) {
    not @is_serving(report.server) and @has_cleared(report.server, old @line.entries, now)
  }

  claim out.size >= (old out).size and @has_numbered(out[(old out).size..])
  claim if message is :report(report) { @has_heard(report, old self, now) }

  // Only its own report brings a server in, and only by the rule for those that were lost twice.
  claim if message is :report(report) {
    @has_judged(report, old self, now) and @has_timed(report.server, old self, now)
  }

  claim every server: ServerId {
    (message is :report(report) and report.server == server)
      or @is_serving(server) == (old self).is_serving(server)
  }

  // A lookup is answered only to the tab that asked, and with its student's own receipt.
  claim if message is :lookup(server, check_in) {
    every envelope in out[(old out).size..] {
      envelope is :to_server(to, :relay(tab, notice))
        and to == server
        and tab == check_in.tab
        and notice.receipt.student == check_in.student
        and @line.entries.any(entry => entry.receipt == notice.receipt)
    }
  }

  claim every server: ServerId {
    (message is :report(report) and report.server == server) or @has_no_news_of(server, old self)
  }

  match message {
    :report(report) => @hear(report, now, edit out)
    :lookup(server, check_in) => if @look_up(server, check_in) is some(notice) {
      out.push(:to_server(server, :relay(check_in.tab, notice)))
    }
  }
}

fn Registrar.hear(edit self, report: Report, now: Duration, edit out: List<Envelope>) {
  claim if (old self).strands_nobody() { @strands_nobody() }
  claim @protects_moved(old @line.entries, now)
  claim if (old self).is_retiring(report) {
    not @is_serving(report.server) and @has_cleared(report.server, old @line.entries, now)
  }

  claim out.size >= (old out).size and @has_numbered(out[(old out).size..])
  claim @has_heard(report, old self, now)
  claim every other: ServerId { other == report.server or @has_no_news_of(other, old self) }
  claim @has_judged(report, old self, now) and @has_timed(report.server, old self, now)
  claim every other: ServerId {
    other == report.server or @is_serving(other) == (old self).is_serving(other)
  }

  server = report.server
  @note_life(report, now)
  edit member = @members[server]
  if report.round <= member.round { return }

  member.round = report.round
  member.pending.remove_range(0, report.offer.applied - member.acknowledged)
  member.acknowledged = report.offer.applied
  prove @has_servers_of(old self)
  prove @may_serve(server, now) == (old self).may_serve(server, now)
  @review_duty(server, report.is_leaving, now)
  if @is_serving(server) { @offers[server] = report.offer }

  @share_snapshot(server, edit out)
  pending = @members[server].pending
  if not pending.is_empty() {
    out.push(:to_server(server, :orders(report.offer.applied, pending)))
  }
}

// A report that was overtaken is still a sign of life. On a slow network most are, and without them
// servers would be given up so often that grace periods would never end.
fn Registrar.note_life(edit self, report: Report, now: Duration) {
  claim @has_servers_of(old self) and @has_timed(report.server, old self, now)
  claim every other: ServerId { other == report.server or @has_no_news_of(other, old self) }
  claim identical(@line, old @line) and identical(@offers, old @offers)
  claim @members.get(report.server) is some(member)
    and member.heard == now
    and member.round == ((old @members).get(report.server)?.round else 0)
    and member.duty == ((old @members).get(report.server)?.duty else :idle)

  server = report.server
  edit member = @members.get_or_insert(server, Member { duty: :idle })
  silence = now - replace(edit member.heard, now)
  if silence < protocol.server_timeout { return }

  member.up_since = now
  if @is_kept_out(server, now) and not report.is_leaving {
    @decisions.push(Decision { at: now, server, kind: :kept_out(@keep_out_time()), moved: 0 })
  }
}

// Takes a server out of service or brings it in, as its new report calls for.
fn Registrar.review_duty(edit self, server: ServerId, is_leaving: Bool, now: Duration) {
  proved require @members.get(server)?.heard == now
  claim if (old self).strands_nobody() { @strands_nobody() }
  claim @protects_moved(old @line.entries, now)
  claim if is_leaving and (old self).is_serving(server) {
    @has_cleared(server, old @line.entries, now)
  }

  claim @is_serving(server) == (not is_leaving and (old self).may_serve(server, now))
  claim every other: ServerId {
    other == server or @is_serving(other) == (old self).is_serving(other)
  }

  match @members[server].duty {
    :retired => {}
    :serving | :idle if is_leaving => @retire(server, now)
    :idle => if not @is_kept_out(server, now) { @enlist(server, now) }
    :serving => {}
  }
}

pub fn Registrar.is_serving(self, server: ServerId) -> Bool {
  @members.get(server)?.duty == :serving
}

// A student who has a place is told of it, whichever tab asks and whatever receipt it shows. A
// newcomer gets a place on the server that asked. With no answer, the tab tries another server.
fn Registrar.look_up(edit self, server: ServerId, check_in: CheckIn) -> Notice? {
  claim if result is some(notice) {
    notice.receipt.student == check_in.student
      and @line.entries.any(entry => entry.receipt == notice.receipt)
  }

  if @line.find(check_in.student) is some(entry) { return notice_for(entry) }
  if not @is_serving(server) { return none }

  group = try @roster.get(check_in.student)
  receipt = @line.join(check_in.student, group, @members[server].next_home(server))
  @members[server].send(:welcome(receipt, check_in.tab))
  Notice { receipt, status: :assigned(server) }
}

fn notice_for(entry: Entry) -> Notice? {
  if entry.turn is some(turn) {
    return Notice { receipt: entry.receipt, status: :admitted(turn) }
  }

  home = try entry.home
  Notice { receipt: entry.receipt, status: :assigned(home.server) }
}

// The slots go on during a pause, and are lost.
pub fn Registrar.pause(edit self, lasts: Duration, now: Duration) {
  claim @line.paused_until == max(old @line.paused_until, now + lasts)

  @line.pause(now + lasts)
}

pub fn Registrar.set_interval(edit self, interval: Duration, now: Duration) {
  claim @line.interval == interval and @next_slot == max(@last_slot + interval, now)

  @line.set_interval(interval)
  @next_slot = max(@last_slot + interval, now)
}

// Call this at each `next_slot`. A slot that nobody can use is lost.
pub fn Registrar.admit(edit self, now: Duration) {
  // Nobody is passed in their grace period, or unless their own server's offer calls them absent.
  claim every admission in @line.admissions[(old @line.admissions).size..] {
    admission.at == now
      and admission.interval == @line.interval
      and every entry in old @line.entries {
        if entry.turn is none and is_earlier(entry.receipt.place, admission.receipt.place) {
          line.is_reported_absent(entry, old @offers) and not line.is_in_grace(entry, now)
        }
      }
  }

  // Nobody goes in during a pause.
  claim if now < old @line.paused_until { @line.admissions == old @line.admissions }

  claim @last_slot == now and @next_slot == now + @line.interval

  @last_slot = now
  @next_slot = now + @line.interval
  receipt = @line.admit(@offers, now) else return
  home =
    @line.entries[receipt.place.arrival - 1].home else panic("a student went in from no server")
  @members[home.server].send(:admit(receipt.place, @line.admissions.size))
}

// The home of a student whom this server's next order tells it to hold.
fn Member.next_home(self, server: ServerId) -> Home {
  Home { server, order: @acknowledged + @pending.size }
}

// The order goes out in reply to each of the server's reports, until one acknowledges it.
fn Member.send(edit self, take order: Order) { @pending.push(order) }
