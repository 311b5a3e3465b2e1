// The audit's own record of a student's wait on one server. It's worked out from the orders and
// check-ins that reach that server, and not from its queue or the registrar's order numbers.

part of audit

data Stay {
  receipt: Receipt,
  server: ServerId?,
  moved: Duration? = none,  // none on the student's first server
  is_stranded: Bool = false,
  heard: Duration? = none,
  // How many reports the server had made when it was told to hold the student, and when they last
  // became connected. Only its later ones could know.
  seated_after: Size? = none,
  connected_after: Size = 0,
}

fn Stay.seat(edit self, reports_made: Size) {
  @seated_after = reports_made
  @heard = none
}

fn Stay.hear(edit self, reports_made: Size, now: Duration) {
  if not @is_connected(now) { @connected_after = reports_made }
  @heard = now
}

fn Stay.is_connected(self, now: Duration) -> Bool {
  @heard is some(heard) and now < heard + protocol.student_timeout
}

// Whether this report from the student's server says that they aren't connected.
fn Stay.is_absent_in(self, report: Report) -> Bool {
  knows_of_them = @seated_after is some(made) and report.round > made
  reaches_them =
    report.offer.cutoff is not some(cutoff) or place_order(@receipt.place) < place_order(cutoff)
  knows_of_them and reaches_them and not report.offer.ready.has(@receipt.place)
}

// Whether the student has been connected ever since before this report was made.
fn Stay.is_connected_since(self, report: Report, now: Duration) -> Bool {
  @is_connected(now) and report.round > @connected_after
}
