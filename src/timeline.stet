// The story of a run: the timetable's steps, what was done to the servers, and what the registrar
// did about it.

import ./registrar { Decision }
import ./simulation { ServerChangeMade, Simulation }
import ./timetable { Measure }
import ./wording { clock, counted }

// A gap between admissions is worth a line if it's this much longer than every interval in force
// during it.
const notable_gap = 2s

pub fn lines(morning: Simulation) -> List<Text> {
  var events: List<(Duration, Text)> =
    morning.steps_taken.map(step => (step.at, describe_measure(step.measure)))
  for made in morning.server_changes_made { events.push((made.at, describe_server_change(made))) }
  for decision in morning.registrar.decisions {
    events.push((decision.at, describe_decision(decision)))
  }

  admissions = morning.registrar.line.admissions
  for turn in 1..admissions.size {
    gap = admissions[turn].at - admissions[turn - 1].at
    longest = longest_interval(morning, admissions[turn - 1].at, admissions[turn].at)
    if gap >= longest + notable_gap {
      events.push((admissions[turn].at, "admission resumes after {clock(gap)}"))
    }
  }

  events.sort_by(event => event.0)
  events.map(((at, what)) => "{clock(at).pad_start(8)}  {what}")
}

fn longest_interval(morning: Simulation, from: Duration, to: Duration) -> Duration {
  var longest = morning.timetable.interval_at(from) else morning.options.interval
  for step in morning.timetable.steps {
    if from < step.at <= to and morning.timetable.interval_at(step.at) is some(interval) {
      longest = max(longest, interval)
    }
  }

  longest
}

fn describe_measure(measure: Measure) -> Text {
  match measure {
    :open(group) => "admission opens to {group.title} students"
    :pause(lasts) => "admission is paused for {clock(lasts)}"
    :interval(_, written) => "the interval is now {written}"
  }
}

fn describe_server_change(made: ServerChangeMade) -> Text {
  match made.action {
    :add => "server {made.server} starts"
    :retire(_) => "server {made.server} is asked to retire"
    :crash(_) => "server {made.server} crashes"
    :cut(_, lasts) => "server {made.server} is cut off for {clock(lasts)}"
  }
}

fn describe_decision(decision: Decision) -> Text {
  server = "server {decision.server}"
  moved = counted(decision.moved, "student")
  match decision.kind {
    :split(donor) => "split: {server} takes {moved} from server {donor}"
    :restart => "inherit: {server}, the only one, takes {moved}"
    :merge(some(heir)) => "merge: {server} hands {moved} to server {heir}"
    :merge(none) => "{server} retires, and leaves {moved} with no server"
    :loss(0) => "{server} is silent, and leaves {moved} with no server"
    :loss(heirs) => "inherit: {server} is silent, and leaves {moved} to {counted(heirs, "server")}"
    :kept_out(wait) => "{server} is back, but must stay up for {clock(wait)} first"
  }
}
