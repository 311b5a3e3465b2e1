// The audit's own record of the servers: which are in service, and what each has said and been
// told. It's worked out from the messages, and not from what the registrar makes of them.

import ./offer { ServerId }
import ./protocol { Report }

type Record {
  is_in_service: Bool = false,
  heard: Duration = 0s,
  times_dropped: Size = 0,
  steady_from: Duration = 0s,  // when it will have been up for long enough, if it stays up
  latest: Report? = none,      // of those that have reached the registrar
  reports_made: Size = 0,
  orders_received: Size = 0,
}

pub type Fleet { grace: Duration, records: Map<ServerId, Record> }

pub fn Fleet.new(servers: [ServerId], grace: Duration) -> Fleet {
  Fleet { grace, records: Map.of(servers, server => (server, Record { is_in_service: true })) }
}

// Returns true if the report brings its server into service, or takes it out.
pub fn Fleet.hear(edit self, report: Report, now: Duration) -> Bool {
  is_needed = @can_hold(none)
  edit record = @records.get_or_insert(report.server, Record {})
  if record.heard + protocol.server_timeout <= now {
    record.steady_from = now + @grace * protocol.keep_out_graces
  }

  record.heard = now
  if record.latest is some(latest) and latest.round >= report.round { return false }

  record.latest = report
  is_steady = record.times_dropped < protocol.unsteady_losses or record.steady_from <= now
  was_in_service = record.is_in_service
  record.is_in_service = not report.is_leaving and (was_in_service or is_steady or is_needed)
  was_in_service != record.is_in_service
}

// Returns true if any server was dropped.
pub fn Fleet.drop_silent(edit self, now: Duration) -> Bool {
  var has_dropped = false
  for _, edit record in @records {
    if record.is_in_service and record.heard + protocol.server_timeout <= now {
      record.is_in_service = false
      record.times_dropped += 1
      has_dropped = true
    }
  }

  has_dropped
}

// A student may only be without a server while no server is in service.
pub fn Fleet.can_hold(self, server: ServerId?) -> Bool {
  id = server else return not @records.any((_, record) => record.is_in_service)
  @records.get(id) is some(record) and record.is_in_service
}

// The report that speaks for a server. One that's out of service has none.
pub fn Fleet.word_of(self, server: ServerId) -> read Report? {
  record = try @records.get(server)
  if record.is_in_service and record.latest is some(latest) { latest } else { none }
}

pub fn Fleet.count_report(edit self, server: ServerId) {
  @records.get_or_insert(server, Record {}).reports_made += 1
}

pub fn Fleet.reports_made(self, server: ServerId) -> Size {
  @records.get(server)?.reports_made else 0
}

// Notes that a server got `count` orders numbered from `first`, and returns how many it already
// had.
pub fn Fleet.count_repeats(edit self, server: ServerId, first: Size, count: Size) -> Size {
  edit record = @records.get_or_insert(server, Record {})
  repeats = (record.orders_received - first).clamp(0, count)
  record.orders_received = max(record.orders_received, first + count)
  repeats
}
