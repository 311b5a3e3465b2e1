// The registrar's ledger of who holds which place. Only this module can change it, so its claims
// hold whatever the other nodes send, and in whatever order their messages arrive.
//
// Here and in every node, a time is the Duration since the doors opened.

import ./offer { Offers, ServerId }
import ./receipt { Arrival, Group, Openings, Place, Receipt, Student, is_earlier }

// The server that holds a student, and the number of the order that told it to, counted from 0. An
// offer from before that order can't speak for the student, even if they were there once before.
pub data Home { server: ServerId, order: Size }

pub data Entry {
  receipt: Receipt,
  home: Home?,                   // none while no server is left to hold the student
  grace_ends: Duration? = none,  // none until the student is first moved
  turn: Turn? = none,
}

// A student's number in the order of admission.
pub type Turn = Int where it >= 1

pub data Admission {
  receipt: Receipt,
  at: Duration,
  interval: Duration,  // the one that was in force
}

pub type Line {
  pub readonly interval: Duration,  // the least time from the last admission to the next
  pub readonly grace: Duration,
  pub readonly opens: Openings,
  pub readonly paused_until: Duration = 0s,
  pub readonly admissions: List<Admission> = [],
  pub readonly entries: List<Entry> = [],  // in order of arrival
  pub readonly arrivals: Map<Student, Arrival> = Map(),
}
  claim every at, entry in @entries {
    entry.receipt.place.arrival == at + 1 and @arrivals.get(entry.receipt.student) == at + 1
  }
  claim every student, arrival in @arrivals {
    arrival <= @entries.size and @entries[arrival - 1].receipt.student == student
  }

  claim every at, admission in @admissions {
    admission.receipt.place.arrival <= @entries.size
      and @entries[admission.receipt.place.arrival - 1].receipt == admission.receipt
      and @entries[admission.receipt.place.arrival - 1].turn == at + 1
  }

  // A student stops waiting only by being admitted.
  claim every entry in @entries {
    if entry.turn is some(turn) {
      turn <= @admissions.size and @admissions[turn - 1].receipt == entry.receipt
    }
  }

  // No student holds two places.
  claim every i in 0..@entries.size {
    every j in 0..i { @entries[i].receipt.student != @entries[j].receipt.student }
  }

  // No student is admitted twice.
  claim every i in 0..@admissions.size {
    every j in 0..i {
      @admissions[i].receipt.student != @admissions[j].receipt.student
    }
  }

  // Two admissions are never closer than the interval in force at the later one.
  claim every at in 1..@admissions.size {
    @admissions[at].at - @admissions[at - 1].at >= @admissions[at].interval
  }

  // Nobody goes in before their group opens.
  claim every admission in @admissions {
    admission.at >= @opens[admission.receipt.place.group.rank]
  }

  claim every method { @grace == old @grace and @opens == old @opens }
  claim every method except [set_interval] { @interval == old @interval }
  claim every method except [pause] { @paused_until == old @paused_until }

  // No receipt or admission is ever changed or withdrawn.
  claim every method { keeps_receipts(old @entries, @entries) }
  claim every method { keeps_admissions(old @admissions, @admissions) }

  // Only `move`, which gives a grace period, changes a student's server.
  claim every method except [move] { keeps_homes(old @entries, @entries) }

  // No grace period is ever cut short, even if the student reconnects and then leaves again.
  claim every method { keeps_grace(old @entries, @entries) }

pub spec fn keeps_receipts(before: [Entry], after: [Entry]) -> Bool {
  before.size <= after.size
    and every at in 0..before.size { after[at].receipt == before[at].receipt }
}

pub spec fn keeps_admissions(before: [Admission], after: [Admission]) -> Bool {
  before.size <= after.size and every at in 0..before.size { after[at] == before[at] }
}

pub spec fn keeps_homes(before: [Entry], after: [Entry]) -> Bool {
  before.size <= after.size and every at in 0..before.size { after[at].home == before[at].home }
}

pub spec fn keeps_grace(before: [Entry], after: [Entry]) -> Bool {
  before.size <= after.size and every at in 0..before.size {
    if before[at].grace_ends is some(was) { after[at].grace_ends is some(ends) and ends >= was }
  }
}

pub spec fn is_in_grace(entry: Entry, now: Duration) -> Bool {
  entry.grace_ends is some(ends) and now < ends
}

// The student's own server knows that it holds them, and says that they aren't connected.
pub spec fn is_reported_absent(entry: Entry, offers: Offers) -> Bool {
  entry.home is some(home)
    and offers.get(home.server) is some(offer)
    and offer.applied > home.order
    and offer.calls_absent(entry.receipt.place)
}

// The student's server offers them, or they've only just knocked at it.
spec fn is_present(entry: Entry, offers: Offers) -> Bool {
  entry.home is some(home)
    and offers.get(home.server) is some(offer)
    and if offer.applied > home.order {
      offer.ready.has(entry.receipt.place)
    } else {
      entry.grace_ends is none
    }
}

fn Entry.is_ready(self, offers: Offers) -> Bool {
  claim result == is_present(self, offers)

  home = @home else return false
  offer = offers.get(home.server) else return false

  // A newcomer's request shows that they're connected. If the line waited for their server to say
  // so too, a steady flow of high-priority arrivals would keep it from moving for anyone else.
  if offer.applied <= home.order { @grace_ends is none } else { offer.ready.has(@receipt.place) }
}

pub fn Entry.may_be_passed(self, offers: Offers, now: Duration) -> Bool {
  claim result == (is_reported_absent(self, offers) and not is_in_grace(self, now))

  home = @home else return false
  offer = offers.get(home.server) else return false
  if offer.applied <= home.order { return false }
  if @grace_ends is some(ends) and now < ends { return false }

  // Each snapshot asks this of the whole line, and the cutoff spares most of it the search.
  if offer.cutoff is some(cutoff) and not @receipt.place.is_before(cutoff) { return false }
  not offer.ready.has(@receipt.place)
}

pub fn Line.new(interval: Duration, grace: Duration, opens: Openings = receipt.all_open) -> Line {
  claim result.interval == interval and result.grace == grace and result.opens == opens
  claim result.entries.is_empty() and result.admissions.is_empty()

  Line { interval, grace, opens }
}

pub fn Line.find(self, student: Student) -> Entry? {
  claim (result is not none) == @entries.any(entry => entry.receipt.student == student)
  claim if result is some(entry) { entry.receipt.student == student and @entries.has(entry) }

  arrival = try @arrivals.get(student)
  @entries[arrival - 1]
}

pub fn Line.server_of(self, issued: Receipt) -> ServerId? {
  @entries[issued.place.arrival - 1].home?.server
}

pub fn Line.is_in(self, issued: Receipt) -> Bool {
  @entries[issued.place.arrival - 1].turn is not none
}

// Gives a student who has no place yet the next arrival number.
pub fn Line.join(edit self, student: Student, group: Group, home: Home) -> Receipt {
  proved require not @arrivals.has(student)
  claim result.student == student and result.place.group == group
  claim result.place.arrival == (old @entries).size + 1
  claim @entries == old @entries + [Entry { receipt: result, home }]

  receipt = Receipt { student, place: Place { group, arrival: @entries.size + 1 } }
  @entries.push(Entry { receipt, home })
  @arrivals[student] = receipt.place.arrival
  receipt
}

// Gives a student another server, or none, and a whole grace period from now.
pub fn Line.move(edit self, arrival: Arrival, home: Home?, now: Duration) {
  require arrival <= @entries.size
  claim @entries[arrival - 1].home == home
  claim @entries[arrival - 1].grace_ends is some(ends) and ends >= now + @grace
  claim @entries[arrival - 1].turn == (old @entries)[arrival - 1].turn
  claim @entries.size == (old @entries).size and @admissions == old @admissions
  claim every at in 0..@entries.size { at == arrival - 1 or @entries[at] == (old @entries)[at] }

  edit entry = @entries[arrival - 1]
  entry.home = home
  entry.grace_ends = max(now + @grace, entry.grace_ends else now)
}

// Nobody goes in until this time. It doesn't cut short a longer pause.
pub fn Line.pause(edit self, until: Duration) {
  claim @paused_until == max(old @paused_until, until)

  @paused_until = max(@paused_until, until)
}

pub fn Line.set_interval(edit self, interval: Duration) {
  claim @interval == interval

  @interval = interval
}

spec fn keeps_turn(entry: Entry, offers: Offers, now: Duration) -> Bool {
  entry.turn is none and (is_in_grace(entry, now) or not is_reported_absent(entry, offers))
}

spec fn is_next(entries: [Entry], next: Entry, offers: Offers, now: Duration) -> Bool {
  keeps_turn(next, offers, now) and every other in entries {
    if is_earlier(other.receipt.place, next.receipt.place) { not keeps_turn(other, offers, now) }
  }
}

// Merges the servers' queues, and returns the index of the first student who can't be passed.
fn find_next(entries: [Entry], offers: Offers, now: Duration) -> Size? {
  claim if result is some(next) {
    next < entries.size and is_next(entries, entries[next], offers, now)
  }

  claim if result is none {
    every entry in entries { not keeps_turn(entry, offers, now) }
  }

  var best: Size? = none
  for at, entry in entries {
    invariant if best is some(next) {
      next < at and is_next(entries[..at], entries[next], offers, now)
    }

    invariant if best is none {
      every other in entries[..at] { not keeps_turn(other, offers, now) }
    }

    if entry.turn is not none { continue }
    if best is some(next) and not entry.receipt.place.is_before(entries[next].receipt.place) {
      continue
    }

    if not entry.may_be_passed(offers, now) { best = at }
  }

  best
}

// Admits the next student, if it's time and they're there. Otherwise the whole line waits.
pub fn Line.admit(edit self, offers: Offers, now: Duration) -> Receipt? {
  // Nobody is passed during their grace period, whatever the servers say.
  claim if result is some(admitted) {
    every entry in old @entries {
      if entry.turn is none and entry.grace_ends is some(ends) and now < ends {
        not is_earlier(entry.receipt.place, admitted.place)
      }
    }
  }

  // Nobody is passed unless their own server says that they aren't connected.
  claim if result is some(admitted) {
    every entry in old @entries {
      if entry.turn is none and is_earlier(entry.receipt.place, admitted.place) {
        is_reported_absent(entry, offers)
      }
    }
  }

  // Nobody goes in during a pause.
  claim result is none or now >= old @paused_until

  // No slot is spent on a student who isn't there.
  claim if result is some(admitted) {
    any entry in old @entries { entry.receipt == admitted and is_present(entry, offers) }
  }

  // When an admission is due, and the next student is there and their group is open, they do go in.
  claim every entry in old @entries {
    if ((old @admissions).last() is not some(last) or now - last.at >= @interval)
        and now >= @paused_until
        and now >= @opens[entry.receipt.place.group.rank]
        and is_next(old @entries, entry, offers, now)
        and is_present(entry, offers) {
      result == entry.receipt
    }
  }

  claim if result is some(receipt) {
    @admissions == old @admissions + [Admission { receipt, at: now, interval: @interval }]
  }

  claim if result is none { identical(self, old self) }

  if now < @paused_until { return none }
  if @admissions.last() is some(last) and now - last.at < @interval { return none }
  next = try find_next(@entries, offers, now)
  if not @entries[next].is_ready(offers) { return none }

  receipt = @entries[next].receipt
  if now < @opens[receipt.place.group.rank] { return none }

  @admissions.push(Admission { receipt, at: now, interval: @interval })
  @entries[next].turn = @admissions.size
  receipt
}
