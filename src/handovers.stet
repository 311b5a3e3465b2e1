// How the registrar splits, merges and shares out queues as servers come and go.

part of registrar

// What the registrar did about a server, and how many students that moved.
pub data Decision { at: Duration, server: ServerId, kind: DecisionKind, moved: Size }

pub type DecisionKind =
  | split(from: ServerId)   // the server joined, and took half of the longest queue
  | restart                 // it joined when there was no other, and took the whole line
  | merge(into: ServerId?)  // it retired
  | loss(heirs: Size)       // it fell silent
  | kept_out(Duration)      // it came back, but has to stay up for this long first

// The student is waiting on this server, or has none if that's none.
spec fn waits_on(entry: Entry, server: ServerId?) -> Bool {
  entry.turn is none and entry.home?.server == server
}

// A student may only be without a server while no server is in service.
spec fn Registrar.can_hold(self, server: ServerId?) -> Bool {
  if server is some(id) {
    @is_serving(id)
  } else {
    every id: ServerId { not @is_serving(id) }
  }
}

pub spec fn Registrar.strands_nobody(self) -> Bool {
  every entry in @line.entries { entry.turn is not none or @can_hold(entry.home?.server) }
}

spec fn Registrar.has_whole_grace(self, entry: Entry, now: Duration) -> Bool {
  entry.grace_ends is some(ends) and ends >= now + @line.grace
}

// Everyone whose server has changed has a whole grace period from now.
spec fn Registrar.protects_moved(self, before: [Entry], now: Duration) -> Bool {
  before.size <= @line.entries.size and every at in 0..before.size {
    @line.entries[at].home == before[at].home or @has_whole_grace(@line.entries[at], now)
  }
}

// The student has a server that's in service, if any is, and a whole grace period from now.
spec fn Registrar.has_rehoused(self, entry: Entry, now: Duration) -> Bool {
  @can_hold(entry.home?.server) and @has_whole_grace(entry, now)
}

// Everyone who was waiting on this server has been moved, and nobody else has been touched.
spec fn Registrar.has_cleared(self, server: ServerId?, before: [Entry], now: Duration) -> Bool {
  before.size == @line.entries.size and every at in 0..before.size {
    if waits_on(before[at], server) {
      @has_rehoused(@line.entries[at], now)
    } else {
      @line.entries[at] == before[at]
    }
  }
}

// The same, of a list of students.
spec fn Registrar.has_moved(self, students: [Arrival], before: [Entry], now: Duration) -> Bool {
  before.size == @line.entries.size and every at in 0..before.size {
    if students.has(at + 1) {
      @has_rehoused(@line.entries[at], now)
    } else {
      @line.entries[at] == before[at]
    }
  }
}

spec fn Registrar.is_silent(self, server: ServerId, now: Duration) -> Bool {
  @members.get(server) is some(member) and member.duty == :serving and now - member.heard >= 3s
}

spec fn Registrar.has_servers_of(self, before: Registrar) -> Bool {
  every server: ServerId { @is_serving(server) == before.is_serving(server) }
}

// Gives up on the servers that have fallen silent. Call this once in each `report_period`.
pub fn Registrar.watch(edit self, now: Duration) {
  // A server is given up exactly when it has been silent for 3 seconds.
  claim every server: ServerId {
    @is_serving(server) == ((old self).is_serving(server) and not (old self).is_silent(server, now))
  }

  // Each time counts as one loss.
  claim every server: ServerId {
    @losses_of(server)
      == (old self).losses_of(server) + if (old self).is_silent(server, now) { 1 } else { 0 }
  }

  // Everyone who waits on one is moved, with a grace period that counts from now. Nobody else is.
  claim @line.entries.size == (old @line.entries).size
  claim every at, was in old @line.entries {
    if was.turn is none and was.home is some(home) and (old self).is_silent(home.server, now) {
      @has_rehoused(@line.entries[at], now)
    } else {
      @line.entries[at] == was
    }
  }

  silent = @members.filter_map((server, member) => {
    if member.duty == :serving and now - member.heard >= protocol.server_timeout {
      server
    } else {
      none
    }
  })

  // All of them are dismissed first, so that none inherits from another.
  prove every server: ServerId { silent.has(server) == @is_silent(server, now) }
  prove every at, server in silent { not silent[..at].has(server) }
  for done, server in silent {
    invariant every other: ServerId {
      @is_serving(other) == ((old self).is_serving(other) and not silent[..done].has(other))
    }

    invariant every other: ServerId {
      @losses_of(other)
        == (old self).losses_of(other) + if silent[..done].has(other) { 1 } else { 0 }
    }

    @dismiss(server, :idle)
    @members[server].losses += 1
  }

  for done, server in silent {
    invariant every at, was in old @line.entries {
      if was.turn is none and was.home is some(home) and silent[..done].has(home.server) {
        @has_rehoused(@line.entries[at], now)
      } else {
        @line.entries[at] == was
      }
    }

    @share_out(server, now)
  }
}

fn Registrar.share_out(edit self, lost: ServerId, now: Duration) {
  claim @has_cleared(lost, old @line.entries, now) and @has_servers_of(old self)

  students = @waiting_on(lost)
  var queues = @queues()
  for done, arrival in students {
    invariant @has_servers_of(old self)
    invariant @has_moved(students[..done], old @line.entries, now)

    if queues.find_min_by(queue => queue.size) is some(shortest) {
      queues[shortest].size += 1
      @move(arrival, queues[shortest].server, now)
    } else {
      @move(arrival, none, now)
    }
  }

  @decisions.push(Decision {
    at: now,
    server: lost,
    kind: :loss(queues.size),
    moved: students.size,
  })
}

pub fn Registrar.is_unsteady(self, server: ServerId) -> Bool {
  @members[server].losses >= protocol.unsteady_losses
}

// Each loss and each return may hold up the whole line for a grace period. So a server that keeps
// dropping out has to show that it can stay up, unless there's no other.
fn Registrar.is_kept_out(self, server: ServerId, now: Duration) -> Bool {
  member = @members[server]
  member.duty == :idle
    and @is_unsteady(server)
    and now - member.up_since < @keep_out_time()
    and @members.any((_, other) => other.duty == :serving)
}

fn Registrar.keep_out_time(self) -> Duration { @line.grace * protocol.keep_out_graces }

fn Registrar.enlist(edit self, server: ServerId, now: Duration) {
  claim if (old self).strands_nobody() { @strands_nobody() }
  claim @protects_moved(old @line.entries, now)
  claim every other: ServerId {
    @is_serving(other) == (other == server or (old self).is_serving(other))
  }

  longest = @queues().max_by(queue => queue.size)?.server
  @members[server].duty = :serving

  var students = @waiting_on(longest), kind = DecisionKind.restart
  if longest is some(donor) {
    students = every_second(students)
    kind = :split(donor)
  }

  @move_all(students, server, now)
  @decisions.push(Decision { at: now, server, kind, moved: students.size })
}

// Splitting a queue this way, and not in the middle, leaves both servers a like mix of places.
fn every_second(students: [Arrival]) -> List<Arrival> {
  List.filled_by(students.size / 2, at => students[2 * at + 1])
}

fn Registrar.retire(edit self, server: ServerId, now: Duration) {
  claim if (old self).strands_nobody() { @strands_nobody() }
  claim @has_cleared(server, old @line.entries, now)
  claim every other: ServerId {
    @is_serving(other) == (other != server and (old self).is_serving(other))
  }

  @dismiss(server, :retired)
  heir = @queues().min_by(queue => queue.size)?.server
  students = @waiting_on(server)
  @move_all(students, heir, now)
  @members[server].send(:stop)
  @decisions.push(Decision { at: now, server, kind: :merge(heir), moved: students.size })
}

fn Registrar.dismiss(edit self, server: ServerId, duty: Duty) {
  proved require duty != :serving

  @members[server].duty = duty
  _ = @offers.swap_remove(server)
}

fn Registrar.move_all(edit self, students: [Arrival], to: ServerId?, now: Duration) {
  proved require @can_hold(to)
  claim @has_moved(students, old @line.entries, now) and @has_servers_of(old self)

  for arrival in students { @move(arrival, to, now) }
}

// A lost server is told to let go too, since it may only be cut off.
fn Registrar.move(edit self, arrival: Arrival, to: ServerId?, now: Duration) {
  proved require @can_hold(to)
  claim @has_moved([arrival], old @line.entries, now) and @has_servers_of(old self)

  entry = @line.entries[arrival - 1]
  if entry.home is some(home) {
    @members[home.server].send(:release(entry.receipt.place, to))
  }

  @line.move(arrival, to.map(server => @members[server].next_home(server)), now)
  if to is some(server) { @members[server].send(:adopt(entry.receipt)) }
}

// The students who are waiting on this server, or who have none.
fn Registrar.waiting_on(self, server: ServerId?) -> List<Arrival> {
  claim every at, entry in @line.entries { result.has(at + 1) == waits_on(entry, server) }

  @line.entries.filter_map(entry => {
    if entry.turn is none and entry.home?.server == server {
      entry.receipt.place.arrival
    } else {
      none
    }
  })
}

type Queue { server: ServerId, size: Size }

spec fn Registrar.are_in_service(self, queues: [Queue]) -> Bool {
  (queues.size > 0 or @can_hold(none)) and every queue in queues { @is_serving(queue.server) }
}

fn Registrar.queues(self) -> List<Queue> {
  claim @are_in_service(result)

  serving = @members.keys().filter(server => @is_serving(server))
  serving.map(server => Queue { server, size: @waiting_on(server).size })
}
