// Checks a run against the rules, from what happened and what the tabs were told. It keeps its own
// books, and uses none of the registrar's deadlines, its list of decisions or its way of comparing
// places. It only asks the ledger which server a student was given.

import sorted { SortedSet }
import ./fleet { Fleet }
import ./offer { ServerId }
import ./protocol { Notice, Report, ToServer }
import ./receipt { Group, Place, Receipt, Student }
import ./timetable { Timetable }

part stay

pub table Rule | broken: Str {
  same_receipt | "was shown a group or an arrival number that isn't theirs"
  one_place    | "got a second place"
  one_turn     | "was admitted twice, or shown a turn that isn't theirs"
  grace        | "was passed during a grace period"
  stranded     | "wasn't moved to a server that's in service"
  stray_move   | "was passed after a move that no server change called for"
  unreported   | "was passed though their server hadn't said that they were absent"
  misreported  | "was passed while connected, on their server's false word"
  rate         | "went in too soon after the one before"
  unopened     | "went in before their group opened"
  paused       | "went in during a pause"
}

pub data Breach { at: Duration, student: Student, rule: Rule }

// What became of a student who got a place.
pub data History { receipt: Receipt, moves: Size = 0, was_passed: Bool = false, turn: Int? = none }

// The audit's own order of places: by the group's position in its table, and then by arrival. It
// repeats `Place.key` on purpose, so that a slip there is found.
fn place_order(place: Place) -> (Int, Int) { (Int(place.group), place.arrival) }

// A place's order, and whose it is.
type Position = ((Int, Int), Student)

fn position(held: Receipt) -> Position { (place_order(held.place), held.student) }

pub type Audit {
  first_interval: Duration,
  grace: Duration,
  timetable: Timetable,
  pub readonly histories: Map<Student, History> = Map(),
  pub readonly breaches: List<Breach> = [],
  pub readonly admitted: Size = 0,
  last_admission: Duration? = none,
  fleet: Fleet,
  stays: List<Stay?> = [],  // by student, while they wait. A Map would slow each check-in
  never_passed: SortedSet<Position> = SortedSet.new(),  // of the students who are waiting
  passed: SortedSet<Position> = SortedSet.new(),  // the rest of them
}

pub fn Audit.new(
  servers: [ServerId],
  interval: Duration,
  grace: Duration,
  timetable: Timetable = Timetable {},
) -> Audit {
  Audit { first_interval: interval, grace, timetable, fleet: Fleet(servers, grace) }
}

pub fn Audit.joined(
  edit self,
  issued: Receipt,
  true_group: Group,
  server: ServerId?,
  now: Duration,
) {
  student = issued.student
  if @histories.has(student) { return @breach(:one_place, student, now) }
  if issued.place.group != true_group or issued.place.arrival != @histories.size + 1 {
    @breach(:same_receipt, student, now)
  }

  @histories[student] = History { receipt: issued }
  @stays.grow_to(student + 1, none)
  @stays[student] = Stay { receipt: issued, server }
  _ = @never_passed.add(position(issued))
}

// A server made a report, which may never arrive.
pub fn Audit.reported(edit self, server: ServerId) { @fleet.count_report(server) }

// A message reached a server that's up.
pub fn Audit.delivered(edit self, server: ServerId, message: ToServer, now: Duration) {
  match message {
    :check_in(check_in) => if check_in.receipt is some(shown)
        and shown.student == check_in.student {
      @hear(shown, server, now)
    }
    :orders(first, orders) => {
      repeats = @fleet.count_repeats(server, first, orders.size)
      for order in orders[repeats..] {
        if order is :welcome(held, _) | :adopt(held) { @seat(held, server) }
        if order is :welcome(held, _) { @hear(held, server, now) }
      }
    }
    :snapshot(_) | :relay(_, _) => {}
  }
}

// This is false if the student has since gone in, or been given another server.
fn Audit.is_on(self, server: ServerId, held: Receipt) -> Bool {
  held.student < @stays.size
    and @stays[held.student] is some(stay)
    and stay.server == server
    and stay.receipt == held
}

fn Audit.seat(edit self, held: Receipt, server: ServerId) {
  if @is_on(server, held) and edit @stays[held.student] is some(stay) {
    stay.seat(@fleet.reports_made(server))
  }
}

fn Audit.hear(edit self, shown: Receipt, server: ServerId, now: Duration) {
  if @is_on(server, shown) and edit @stays[shown.student] is some(stay) {
    stay.hear(@fleet.reports_made(server), now)
  }
}

// The registrar has just dealt with this report.
pub fn Audit.heard(edit self, report: Report, now: Duration, server_of: fn(Receipt) -> ServerId?) {
  if @fleet.hear(report, now) { @call_roll(now, server_of) }
}

// The registrar has just looked for servers that are silent.
pub fn Audit.watched(edit self, now: Duration, server_of: fn(Receipt) -> ServerId?) {
  if @fleet.drop_silent(now) { @call_roll(now, server_of) }
}

// A student whose server is gone is owed a grace period, whether or not the registrar moved them.
fn Audit.call_roll(edit self, now: Duration, server_of: fn(Receipt) -> ServerId?) {
  for edit slot in @stays {
    edit stay = slot else continue
    student = stay.receipt.student
    server = server_of(stay.receipt)
    is_stranded = not @fleet.can_hold(server)
    if server == stay.server and is_stranded == stay.is_stranded { continue }

    stay = Stay { receipt: stay.receipt, server, moved: now, is_stranded }
    @histories[student].moves += 1
    if is_stranded { @breaches.push(Breach { at: now, student, rule: :stranded }) }
  }
}

pub fn Audit.went_in(
  edit self,
  shown: Receipt,
  now: Duration,
  server_of: fn(Receipt) -> ServerId?,
) {
  student = shown.student
  if @histories[student].receipt != shown { @breach(:same_receipt, student, now) }
  if @histories[student].turn is not none { @breach(:one_turn, student, now) }
  interval = @timetable.interval_at(now) else @first_interval
  if @last_admission is some(last) and now - last < interval { @breach(:rate, student, now) }
  if @is_unopened(@histories[student].receipt.place.group, now) { @breach(:unopened, student, now) }
  if @is_paused(now) { @breach(:paused, student, now) }

  @admitted += 1
  @last_admission = now
  @histories[student].turn = @admitted
  @stays[student] = none
  @note_passing(position(@histories[student].receipt), now, server_of)
}

fn Audit.is_unopened(self, group: Group, now: Duration) -> Bool {
  @timetable.steps.any(
    step => step.measure is :open(named) and Int(named) <= Int(group) and now < step.at
  )
}

fn Audit.is_paused(self, now: Duration) -> Bool {
  @timetable.steps.any(step => step.measure is :pause(lasts) and step.at <= now < step.at + lasts)
}

fn Audit.note_passing(
  edit self,
  front: Position,
  now: Duration,
  server_of: fn(Receipt) -> ServerId?,
) {
  _ = @never_passed.remove(front)
  _ = @passed.remove(front)
  while @never_passed.first() is some(first) and first < front {
    behind = @never_passed.pop_first() else panic("the set has a first member")
    @histories[behind.1].was_passed = true
    _ = @passed.add(behind)
  }

  for (_, student) in @passed.iter().less_than(front) {
    stay = @stays[student] else panic("a student who was passed isn't waiting")
    if @rule_against_passing(stay, server_of(stay.receipt), now) is some(rule) {
      @breaches.push(Breach { at: now, student, rule })
    }
  }
}

fn Audit.rule_against_passing(self, stay: Stay, in_ledger: ServerId?, now: Duration) -> Rule? {
  if in_ledger != stay.server { return :stray_move }
  if stay.moved is some(moved) and now < moved + @grace { return :grace }

  server = stay.server else return :unreported
  report = @fleet.word_of(server) else return :unreported
  if not stay.is_absent_in(report) { return :unreported }
  if stay.is_connected_since(report, now) { :misreported } else { none }
}

// A notice reached one of this student's tabs.
pub fn Audit.told(edit self, student: Student, notice: Notice, now: Duration) {
  history = @histories.get(student) else return @breach(:same_receipt, student, now)
  if notice.receipt != history.receipt { @breach(:same_receipt, student, now) }
  if notice.status is :admitted(turn) and history.turn != turn { @breach(:one_turn, student, now) }
}

fn Audit.breach(edit self, rule: Rule, student: Student, now: Duration) {
  @breaches.push(Breach { at: now, student, rule })
}
