// The rule for when a run gives up on a line that has stopped moving. The simulation notes here
// what the line may be waiting for, and asks for the deadline before each event.

import ./line { Line }
import ./offer { ServerId }
import ./registrar { Registrar }

// A run is given up once nobody has gone in for this long, beyond all that it could be waiting for.
const longest_quiet = 10m

pub type Patience {
  last_planned: Duration = 0s,    // when the last thing that's planned from outside happens
  last_return: Duration = 0s,     // when an unsteady server last rejoined after a cut
  last_extension: Duration = 0s,  // when the run was last given more time instead of being stuck
  // The servers that have been cut off and have yet to be seen in service, and when each cut ends.
  awaited: Map<ServerId, Duration> = Map(),
}

pub fn Patience.new() -> Patience { Patience {} }

// When to give up if nothing more happens. Whatever happened last may have started a grace period,
// and the next slot may be a whole interval after that.
pub fn Patience.deadline(self, ledger: Line) -> Duration {
  quiet_from = max(max(last_admission(ledger), @last_planned), @last_extension)
  max(quiet_from + longest_quiet, @last_return) + ledger.grace + ledger.interval
}

// Something is planned for this time: a tab opens, a student comes back, a change is made, or a
// pause or a cut ends.
pub fn Patience.note_planned(edit self, at: Duration) { @last_planned = max(@last_planned, at) }

pub fn Patience.note_cut(edit self, server: ServerId, ends: Duration) {
  @note_planned(ends)
  @awaited[server] = ends
}

// Call this once the registrar has dealt with a server's report. An unsteady server may rejoin long
// after its cut, and the line may then wait for those that it takes. That counts only once for each
// cut, or a bad network could keep a run going for good.
pub fn Patience.note_report(edit self, server: ServerId, registrar: Registrar, now: Duration) {
  cut_ends = @awaited.get(server) else return
  if now < cut_ends or not registrar.is_serving(server) { return }

  _ = @awaited.swap_remove(server)
  if registrar.is_unsteady(server) { @last_return = now }
}

// Call this if the line would be stuck at the deadline. It returns true if the run gets more time,
// since the line may only be waiting out a recent move. That's allowed once until someone next goes
// in, or a bad network could keep a run going for good.
pub fn Patience.extend(edit self, ledger: Line, now: Duration) -> Bool {
  if @last_extension > last_admission(ledger) or not has_recent_move(ledger, now) { return false }

  @last_extension = now
  true
}

// Whether a waiting student was moved to their server so lately that no slot need have come since
// their grace period.
fn has_recent_move(ledger: Line, now: Duration) -> Bool {
  ledger.entries.any(entry => {
    entry.turn is none
      and entry.home is not none
      and entry.grace_ends is some(ends)
      and now < ends + ledger.interval
  })
}

fn last_admission(ledger: Line) -> Duration { ledger.admissions.last()?.at else 0s }
