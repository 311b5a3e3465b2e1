// Checks a run against the rules, from what happened and what the tabs were told. It keeps its own
// books, and uses neither the ledger's deadlines nor its way of comparing places.

import sorted { SortedSet }
import ./forecast { Outlook }
import ./protocol { Notice }
import ./receipt { Group, Receipt, Student }

pub table Rule | broken: Str {
  same_receipt | "was shown a group or an arrival number that isn't theirs"
  one_place    | "got a second place"
  one_turn     | "was admitted twice, or shown a turn that isn't theirs"
  grace        | "was passed during a grace period"
  rate         | "went in too soon after the one before"
}

pub data Breach { at: Duration, student: Student, rule: Rule }

// What became of a student who got a place.
pub data History {
  receipt: Receipt,
  first_estimate: Estimate? = none,
  last_estimate: Estimate? = none,
  moves: Size = 0,
  was_passed: Bool = false,
  turn: Int? = none,
}

pub data Estimate { shown: Duration, outlook: Outlook }

// A group's position in its table, an arrival number, and whose they are.
type Position = (Int, Int, Student)

fn position(held: Receipt) -> Position { (Int(held.place.group), held.place.arrival, held.student) }

pub type Audit {
  interval: Duration,
  grace: Duration,
  pub readonly histories: Map<Student, History> = Map(),
  pub readonly breaches: List<Breach> = [],
  pub readonly admitted: Size = 0,
  last_admission: Duration? = none,
  last_moves: Map<Student, Duration> = Map(),
  never_passed: SortedSet<Position> = SortedSet.new(),  // of the students who are waiting
  passed: SortedSet<Position> = SortedSet.new(),        // the rest of them
}

pub fn Audit.new(interval: Duration, grace: Duration) -> Audit { Audit { interval, grace } }

pub fn Audit.joined(edit self, issued: Receipt, true_group: Group, now: Duration) {
  student = issued.student
  if @histories.has(student) { return @breach(:one_place, student, now) }
  if issued.place.group != true_group or issued.place.arrival != @histories.size + 1 {
    @breach(:same_receipt, student, now)
  }

  @histories[student] = History { receipt: issued }
  _ = @never_passed.add(position(issued))
}

pub fn Audit.moved(edit self, student: Student, now: Duration) {
  @histories[student].moves += 1
  @last_moves[student] = now
}

pub fn Audit.went_in(edit self, shown: Receipt, now: Duration) {
  student = shown.student
  if @histories[student].receipt != shown { @breach(:same_receipt, student, now) }
  if @histories[student].turn is not none { @breach(:one_turn, student, now) }
  if @last_admission is some(last) and now - last < @interval { @breach(:rate, student, now) }

  @admitted += 1
  @last_admission = now
  @histories[student].turn = @admitted
  @note_passing(position(@histories[student].receipt), now)
}

fn Audit.note_passing(edit self, front: Position, now: Duration) {
  _ = @never_passed.remove(front)
  _ = @passed.remove(front)
  while @never_passed.first() is some(first) and first < front {
    behind = @never_passed.pop_first() else panic("the set has a first member")
    @histories[behind.2].was_passed = true
    _ = @passed.add(behind)
  }

  for (_, _, student) in @passed.iter().less_than(front) {
    if @last_moves.get(student) is some(moved) and now < moved + @grace {
      @breaches.push(Breach { at: now, student, rule: :grace })
    }
  }
}

// A notice reached one of this student's tabs.
pub fn Audit.told(edit self, student: Student, notice: Notice, now: Duration) {
  history = @histories.get(student) else return @breach(:same_receipt, student, now)
  if notice.receipt != history.receipt { @breach(:same_receipt, student, now) }
  if notice.status is :admitted(turn) and history.turn != turn { @breach(:one_turn, student, now) }
  if notice.status is :waiting(some(outlook)) {
    @histories[student].show(Estimate { shown: now, outlook })
  }
}

fn History.show(edit self, estimate: Estimate) {
  @first_estimate = @first_estimate else estimate
  @last_estimate = estimate
}

fn Audit.breach(edit self, rule: Rule, student: Student, now: Duration) {
  @breaches.push(Breach { at: now, student, rule })
}
