// Runs the registrar, the servers and the tabs on one simulated clock and network.

import random
import ./agenda { Agenda }
import ./audit { Audit }
import ./chance
import ./changes
import ./crowd { Absence, Person }
import ./estimates { Estimate, Estimates }
import ./forecast { Outlook }
import ./network { Faults, Network }
import ./offer { ServerId }
import ./options { Options }
import ./patience { Patience }
import ./protocol { Envelope, Notice, TabId }
import ./receipt { Group, Student }
import ./registrar { Registrar }
import ./server { Server }
import ./server_change { Action, ServerChange }
import ./tab { Tab }
import ./timetable { Measure, Step, Timetable }

const default_churn = 5

type Event =
  | deliver(Envelope)
  | admit
  | watch
  | publish
  | report(ServerId)
  | wake(TabId)
  | server_change(Action)
  | step(Measure)

pub type Ending =
  | everyone_done
  | out_of_time
  | tabs_untold  // it was given up, but everyone who stayed is in
  | stalled      // it was given up, and someone who stayed isn't in

pub data ServerChangeMade { at: Duration, action: Action, server: ServerId }

pub type Simulation {
  pub readonly options: Options,
  pub readonly crowd: List<Person>,
  pub readonly timetable: Timetable,
  pub readonly registrar: Registrar,
  pub readonly servers: Map<ServerId, Server> = Map(),  // those that are up
  pub readonly tabs: List<Tab> = [],
  pub readonly network: Network,
  pub readonly agenda: Agenda<Event> = Agenda.new(),
  pub readonly server_changes_made: List<ServerChangeMade> = [],
  pub readonly steps_taken: List<Step> = [],
  pub readonly estimates: Estimates,
  pub readonly audit: Audit,
  audited_places: Size = 0,
  servers_started: Size = 0,
  cut_until: Map<ServerId, Duration> = Map(),  // when each server's latest cut ends
  balancer: random.Rng,
  retries: random.Rng,
  open_tabs: Set<TabId> = Set(),  // those that are still waiting, or have yet to be opened
  patience: Patience = Patience.new(),
}

pub fn Simulation.new(options: Options) -> Simulation {
  var crowd_rng = chance.stream(options.seed, :crowd)
  var churn_rng = chance.stream(options.seed, :churn)
  given = changes.parse_all(options.changes, options.servers, has_churn: options.churn is not none)
  plan = if given.to_servers.is_empty() {
    count = options.churn else default_churn
    server_change.generate(count, options.servers, options.expected_length(), edit churn_rng)
  } else {
    given.to_servers
  }

  Simulation.of(options, crowd.generate(options, edit crowd_rng), plan, given.timetable)
}

fn Simulation.of(
  options: Options,
  people: [Person],
  plan: [ServerChange],
  timetable: Timetable = Timetable {},
) -> Simulation {
  var roster = Map<Student, Group>()
  for at, person in people { roster[at + 1] = person.group }

  first_servers: List<ServerId> = List.filled_by(options.servers, at => at + 1)
  faults = Faults { loss: options.loss, repeats: options.repeats, max_delay: options.delay }
  var simulation = Simulation {
    options,
    crowd: people,
    timetable,
    registrar: Registrar(
      roster,
      first_servers,
      options.interval,
      options.grace,
      timetable.openings(),
    ),
    network: Network(faults, chance.stream(options.seed, :network)),
    estimates: Estimates(people.size),
    audit: Audit(first_servers, options.interval, options.grace, timetable),
    balancer: chance.stream(options.seed, :balancer),
    retries: chance.stream(options.seed, :retries),
  }

  // The steps are added first, so that each comes before anything else at its time.
  for step in timetable.steps { simulation.plan(step.at, :step(step.measure)) }
  for timer in [Event.admit, Event.watch, Event.publish] { simulation.agenda.add(0s, timer) }
  for _ in first_servers { _ = simulation.start_server() }
  for change in plan { simulation.plan(change.at, :server_change(change.action)) }
  for at, person in people {
    for opens in [person.arrives] + person.extra_tabs { simulation.plan_tab(at + 1, opens) }
  }

  simulation
}

fn Simulation.start_server(edit self) -> ServerId {
  @servers_started += 1
  id = @servers_started
  @servers[id] = Server(id, @options.interval)
  @agenda.add(@agenda.now, :report(id))
  id
}

fn Simulation.plan_tab(edit self, student: Student, opens: Duration) {
  @plan(opens, :wake(@tabs.size))
  @open_tabs.add(@tabs.size)
  @tabs.push(Tab(@tabs.size, student, opens))
}

fn Simulation.plan(edit self, at: Duration, take event: Event) {
  @agenda.add(at, event)
  @patience.note_planned(at)
}

// Some student hasn't been admitted, and hasn't left for good.
spec fn Simulation.owes_a_turn(self) -> Bool {
  any at, person in @crowd {
    not @registrar.line.admissions.any(admission => admission.receipt.student == at + 1)
      and not (person.absence is some(left) and left.back is none and left.from <= @agenda.now)
  }
}

pub fn Simulation.run(edit self) -> Ending {
  claim if result == :stalled { @owes_a_turn() }
  claim if result == :tabs_untold { not @owes_a_turn() }

  while not @open_tabs.is_empty() {
    give_up = @patience.deadline(@registrar.line)
    deadline = min(give_up, @options.until else give_up)
    event = @agenda.next(deadline) else {
      ending: Ending = if deadline == give_up { @ending_if_given_up() } else { :out_of_time }
      if ending == :stalled and @patience.extend(@registrar.line, @agenda.now) { continue }
      return ending
    }

    @handle(event, @agenda.now)
    @audit_ledger(@agenda.now)
  }

  :everyone_done
}

fn Simulation.ending_if_given_up(self) -> Ending {
  for at, person in @crowd {
    is_in = @registrar.line.find(at + 1)?.turn is not none
    has_quit = person.absence_at(@agenda.now) is some(absence) and absence.back is none
    if not is_in and not has_quit { return :stalled }
  }

  :tabs_untold
}

// Tells the audit of the places and admissions that the last event added to the ledger.
fn Simulation.audit_ledger(edit self, now: Duration) {
  ledger = @registrar.line
  for entry in ledger.entries[@audited_places..] {
    @audit.joined(entry.receipt, @crowd[entry.receipt.student - 1].group, entry.home?.server, now)
    @audited_places += 1
  }

  for admission in ledger.admissions[@audit.admitted..] {
    @audit.went_in(admission.receipt, now, held => ledger.server_of(held))
  }
}

fn Simulation.handle(edit self, take event: Event, now: Duration) {
  match event {
    :deliver(envelope) => @deliver(envelope, now)
    :wake(id) => @wake(id, now)
    :server_change(action) => if @change_server(action, now) is some(id) {
      @server_changes_made.push(ServerChangeMade { at: now, action, server: id })
    }
    :step(measure) => @take_step(measure, now)
    // A slot's timer isn't canceled when the interval changes, so it may be out of date.
    :admit => if now == @registrar.next_slot {
      @registrar.admit(now)
      @agenda.add(@registrar.next_slot, :admit)
    }
    :watch => {
      @registrar.watch(now)
      @audit.watched(now, held => @registrar.line.server_of(held))
      @agenda.add(now + protocol.report_period, :watch)
    }
    :publish => {
      @registrar.publish(now)
      @agenda.add(now + protocol.snapshot_period, :publish)
    }
    :report(id) => if edit @servers.get(id) is some(node) {
      report = node.report(now)
      @audit.reported(id)
      if not @is_cut_off(id) { @send(report) }
      @agenda.add(now + protocol.report_period, :report(id))
    }
  }
}

fn Simulation.take_step(edit self, measure: Measure, now: Duration) {
  match measure {
    :open(_) => {}  // The registrar has known of it from the start.
    :pause(lasts) => {
      @registrar.pause(lasts, now)
      @patience.note_planned(now + lasts)
    }
    :interval(length, _) => {
      @registrar.set_interval(length, now)
      @agenda.add(@registrar.next_slot, :admit)
    }
  }

  @steps_taken.push(Step { at: now, measure })
}

// Returns the server that was changed, or none if it's already down. Nobody tells the registrar.
fn Simulation.change_server(edit self, action: Action, now: Duration) -> ServerId? {
  match action {
    :add => @start_server()
    :crash(id) => @servers.swap_remove(id)?.id
    :retire(id) => {
      edit node = @servers.get(id) else return none
      node.retire()
      id
    }
    :cut(id, lasts) => {
      if not @servers.has(id) { return none }
      @cut_until[id] = max(now + lasts, @cut_until.get(id) else now)
      @patience.note_cut(id, ends: @cut_until[id])
      id
    }
  }
}

fn Simulation.is_cut_off(self, id: ServerId) -> Bool {
  @cut_until.get(id) is some(until) and @agenda.now < until
}

fn Simulation.send(edit self, envelope: Envelope) {
  @network.carry(delay => @agenda.add(@agenda.now + delay, :deliver(envelope)))
}

fn Simulation.deliver(edit self, envelope: Envelope, now: Duration) {
  var replies = List<Envelope>()
  match envelope {
    :to_registrar(message) => {
      @registrar.receive(message, now, edit replies)
      if message is :report(report) {
        @audit.heard(report, now, held => @registrar.line.server_of(held))
        @patience.note_report(report.server, @registrar, now)
      }
    }
    :to_server(id, message) => if not @is_cut_off(id) and edit @servers.get(id) is some(node) {
      node.receive(message, now, edit replies)
      @audit.delivered(id, message, now)
      if node.phase == :stopped { _ = @servers.swap_remove(id) }
    }
    :to_tab(id, notice) => @notify(id, notice, now)
  }

  for reply in replies { @send(reply) }
}

fn Simulation.notify(edit self, id: TabId, notice: Notice, now: Duration) {
  require now >= 0s

  // With --round, a student is only shown whole multiples, and none ends before their group opens.
  claim before Estimates.record(_, _, estimate) {
    if (old @options).round is some(step) {
      estimate.outlook.wait.micros() % step.micros() == 0
        and estimate.shown + estimate.outlook.wait
          >= (old @registrar).line.opens[notice.receipt.place.group.rank]
    }
  }

  @audit.told(@tabs[id].student, notice, now)
  if @tabs[id].turn is not none or @absence_of(id, now) is not none { return }

  // An estimate that was overtaken by the student's turn is about no wait.
  if notice.status is :waiting(_, some(exact))
      and not @registrar.line.is_in(notice.receipt)
      and @as_shown(exact, notice.receipt.place.group, now) is some(outlook) {
    @estimates.record(@tabs[id].student, Estimate { shown: now, outlook })
  }

  edit node = @tabs[id]
  was_due = node.due
  node.receive(notice, now)
  if node.turn is not none {
    _ = @open_tabs.swap_remove(id)
  } else if node.due != was_due {
    @agenda.add(node.due, :wake(id))
  }
}

// What a student sees of the estimate that reaches their tab. No node acts on it.
fn Simulation.as_shown(self, exact: Outlook, group: Group, now: Duration) -> Outlook? {
  step = @options.round else return exact
  exact.rounded(step, opens_in: @registrar.line.opens[group.rank] - now)
}

// A wake-up isn't canceled when a tab's timer is set again, so it may be out of date.
fn Simulation.wake(edit self, id: TabId, now: Duration) {
  if @tabs[id].turn is not none or now < @tabs[id].due { return }
  if @absence_of(id, now) is some(absence) {
    if absence.back is some(back) { @plan(back, :wake(id)) } else { _ = @open_tabs.swap_remove(id) }
    return
  }

  fallback = @pick_server()
  for envelope in @tabs[id].check_in(fallback, now, edit @retries) { @send(envelope) }
  @agenda.add(@tabs[id].due, :wake(id))
}

fn Simulation.absence_of(self, id: TabId, now: Duration) -> Absence? {
  @crowd[@tabs[id].student - 1].absence_at(now)
}

// The load balancer knows which servers are up, but not which of them are cut off.
fn Simulation.pick_server(edit self) -> ServerId? { @balancer.choice(@servers.keys()) }
