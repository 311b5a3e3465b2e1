// How the registrar splits, merges and shares out queues as servers come and go.

part of registrar

pub data Handover { at: Duration, server: ServerId, kind: HandoverKind, moved: Size }

pub type HandoverKind =
  | split(from: ServerId)   // the server joined, and took half of the longest queue
  | restart                 // it joined when there was no other, and took the whole line
  | merge(into: ServerId?)  // it retired
  | loss(heirs: Size)       // it fell silent

// Gives up on the servers that have fallen silent. Call this once in each `report_period`.
pub fn Registrar.watch(edit self, now: Duration) {
  silent = @members.filter_map((server, member) => {
    if member.duty == :serving and now - member.heard >= protocol.server_timeout {
      server
    } else {
      none
    }
  })

  // All of them are dismissed first, so that none inherits from another.
  for server in silent { @dismiss(server, :idle) }
  for server in silent { @share_out(server, now) }
}

fn Registrar.share_out(edit self, lost: ServerId, now: Duration) {
  students = @waiting_on(lost)
  var queues = @queues()
  for arrival in students {
    if queues.find_min_by(queue => queue.size) is some(shortest) {
      queues[shortest].size += 1
      @move(arrival, queues[shortest].server, now)
    } else {
      @move(arrival, none, now)
    }
  }

  @handovers.push(Handover {
    at: now,
    server: lost,
    kind: :loss(queues.size),
    moved: students.size,
  })
}

fn Registrar.enlist(edit self, server: ServerId, now: Duration) {
  longest = @queues().max_by(queue => queue.size)?.server
  @members[server].duty = :serving

  var students = @waiting_on(longest), kind = HandoverKind.restart
  if longest is some(donor) {
    students = every_second(students)
    kind = :split(donor)
  }

  for arrival in students { @move(arrival, server, now) }
  @handovers.push(Handover { at: now, server, kind, moved: students.size })
}

// Splitting a queue this way, and not in the middle, leaves both servers a like mix of places.
fn every_second(students: [Arrival]) -> List<Arrival> {
  List.filled_by(students.size / 2, at => students[2 * at + 1])
}

fn Registrar.retire(edit self, server: ServerId, now: Duration) {
  @dismiss(server, :retired)
  heir = @queues().min_by(queue => queue.size)?.server
  students = @waiting_on(server)
  for arrival in students { @move(arrival, heir, now) }
  @send(server, :stop)
  @handovers.push(Handover { at: now, server, kind: :merge(heir), moved: students.size })
}

fn Registrar.dismiss(edit self, server: ServerId, duty: Duty) {
  @members[server].duty = duty
  _ = @offers.swap_remove(server)
}

// A lost server is told to let go too, since it may only be cut off.
fn Registrar.move(edit self, arrival: Arrival, to: ServerId?, now: Duration) {
  entry = @line.entries[arrival - 1]
  if entry.home is some(home) { @send(home.server, :release(entry.receipt.place, to)) }

  @line.move(arrival, to.map(server => @next_home(server)), now)
  if to is some(server) { @send(server, :adopt(entry.receipt)) }
}

// The students who are waiting on this server, or who have none.
fn Registrar.waiting_on(self, server: ServerId?) -> List<Arrival> {
  @line.entries.filter_map(entry => {
    if entry.turn is none and entry.home?.server == server {
      entry.receipt.place.arrival
    } else {
      none
    }
  })
}

type Queue { server: ServerId, size: Size }

fn Registrar.queues(self) -> List<Queue> {
  serving = @members.keys().filter(server => @is_serving(server))
  serving.map(server => Queue { server, size: @waiting_on(server).size })
}
