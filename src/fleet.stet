// The audit's own record of which servers are in service. It's worked out from the reports that
// reach the registrar, and not from what the registrar makes of them.

import ./offer { ServerId }
import ./protocol { Report }

type Record { is_in_service: Bool, heard: Duration = 0s, latest: Report? = none }

pub type Fleet { records: Map<ServerId, Record> }

pub fn Fleet.new(servers: [ServerId]) -> Fleet {
  Fleet { records: Map.of(servers, server => (server, Record { is_in_service: true })) }
}

// Returns true if the report brings its server into service, or takes it out.
pub fn Fleet.hear(edit self, report: Report, now: Duration) -> Bool {
  edit record = @records.get_or_insert(report.server, Record { is_in_service: false })
  record.heard = now
  if record.latest is some(latest) and latest.round >= report.round { return false }

  record.latest = report
  was_in_service = replace(edit record.is_in_service, not report.is_leaving)
  was_in_service != record.is_in_service
}

pub fn Fleet.drop_silent(edit self, now: Duration) {
  for _, edit record in @records {
    if record.heard + protocol.server_timeout <= now { record.is_in_service = false }
  }
}

// A student may only be without a server while no server is in service.
pub fn Fleet.can_hold(self, server: ServerId?) -> Bool {
  id = server else return not @records.any((_, record) => record.is_in_service)
  @records.get(id) is some(record) and record.is_in_service
}
