// Runs the registrar, the servers and the tabs on one simulated clock and network.

import random
import ./agenda { Agenda }
import ./crowd { Person }
import ./network { Faults, Network }
import ./offer { ServerId }
import ./options { Options }
import ./protocol { Envelope, Notice, TabId }
import ./receipt { Group, Student }
import ./registrar { Registrar }
import ./server { Server }
import ./tab { Tab }

// A run is given up once nobody has gone in for this long, beyond all that it could be waiting for.
const patience = 10m

type Event = deliver(Envelope) | admit | watch | report(ServerId) | wake(TabId)

pub type Ending = everyone_done | out_of_time | stalled

pub type Simulation {
  pub readonly options: Options,
  pub readonly crowd: List<Person>,
  pub readonly registrar: Registrar,
  pub readonly servers: Map<ServerId, Server> = Map(),  // those that are up
  pub readonly tabs: List<Tab> = [],
  pub readonly network: Network,
  pub readonly agenda: Agenda<Event> = Agenda.new(),
  balancer: random.Rng,
  open_tabs: Size = 0,          // those that are still waiting, or have yet to be opened
  last_planned: Duration = 0s,  // when the last thing that's planned from outside happens
}

// Each use of chance has its own stream, so that other faults don't make a different crowd.
pub fn Simulation.new(options: Options) -> Simulation {
  var rng = random.stream(options.seed, 0)
  Simulation.of(options, crowd.generate(options, edit rng))
}

pub fn Simulation.of(options: Options, people: [Person]) -> Simulation {
  var roster = Map<Student, Group>()
  for at, person in people { roster[at + 1] = person.group }

  first_servers: List<ServerId> = List.filled_by(options.servers, at => at + 1)
  faults = Faults { loss: options.loss, repeats: options.repeats, max_delay: options.delay }
  var simulation = Simulation {
    options,
    crowd: people,
    registrar: Registrar(roster, first_servers, options.interval, options.grace),
    network: Network(faults, random.stream(options.seed, 1)),
    balancer: random.stream(options.seed, 2),
  }

  simulation.agenda.add(0s, :admit)
  simulation.agenda.add(0s, :watch)
  for id in first_servers { simulation.start_server(id) }
  for at, person in people {
    for opens in [person.arrives] + person.extra_tabs { simulation.plan_tab(at + 1, opens) }
  }

  simulation
}

fn Simulation.start_server(edit self, id: ServerId) {
  @servers[id] = Server(id, @options.interval)
  @agenda.add(@agenda.now, :report(id))
}

fn Simulation.plan_tab(edit self, student: Student, opens: Duration) {
  @plan(opens, :wake(@tabs.size))
  @tabs.push(Tab(@tabs.size, student, opens))
  @open_tabs += 1
}

fn Simulation.plan(edit self, at: Duration, take event: Event) {
  @agenda.add(at, event)
  @last_planned = max(@last_planned, at)
}

pub fn Simulation.run(edit self) -> Ending {
  while @open_tabs > 0 {
    last_admission = @registrar.line.admissions.last()?.at else 0s
    give_up = max(last_admission, @last_planned) + @options.grace + @options.interval + patience
    deadline = min(give_up, @options.until else give_up)
    event = @agenda.next(deadline)
      else return if deadline == give_up { :stalled } else { :out_of_time }
    @handle(event, @agenda.now)
  }

  :everyone_done
}

fn Simulation.handle(edit self, take event: Event, now: Duration) {
  match event {
    :deliver(envelope) => @deliver(envelope, now)
    :wake(id) => @wake(id, now)
    :admit => {
      @registrar.admit(now)
      @agenda.add(now + @options.interval, :admit)
    }
    :watch => {
      @registrar.watch(now)
      @agenda.add(now + protocol.report_period, :watch)
    }
    :report(id) => if edit @servers.get(id) is some(node) {
      @send(node.report(now))
      @agenda.add(now + protocol.report_period, :report(id))
    }
  }
}

fn Simulation.send(edit self, envelope: Envelope) {
  @network.carry(delay => @agenda.add(@agenda.now + delay, :deliver(envelope)))
}

fn Simulation.deliver(edit self, envelope: Envelope, now: Duration) {
  var replies = List<Envelope>()
  match envelope {
    :to_registrar(message) => @registrar.receive(message, now, edit replies)
    :to_server(id, message) => if edit @servers.get(id) is some(node) {
      node.receive(message, now, edit replies)
    }
    :to_tab(id, notice) => @notify(id, notice, now)
  }

  for reply in replies { @send(reply) }
}

fn Simulation.notify(edit self, id: TabId, notice: Notice, now: Duration) {
  edit node = @tabs[id]
  if node.turn is not none { return }

  was_due = node.due
  node.receive(notice, now)
  if node.turn is not none {
    @open_tabs -= 1
  } else if node.due != was_due {
    @agenda.add(node.due, :wake(id))
  }
}

// A wake-up isn't canceled when a tab's timer is set again, so it may be out of date.
fn Simulation.wake(edit self, id: TabId, now: Duration) {
  if @tabs[id].turn is not none or now < @tabs[id].due { return }

  fallback = @pick_server()
  if @tabs[id].check_in(fallback, now) is some(envelope) { @send(envelope) }
  @agenda.add(@tabs[id].due, :wake(id))
}

fn Simulation.pick_server(edit self) -> ServerId? { @balancer.choice(@servers.keys()) }
