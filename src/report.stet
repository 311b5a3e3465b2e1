// What the command prints about a finished run.

import unicode
import ./audit { History }
import ./line { Admission }
import ./receipt { Group, Receipt, Student }
import ./simulation { Ending, Simulation }
import ./timeline
import ./wording { clock, counted }

const sample_size = 15

pub fn write(morning: Simulation, ending: Ending) -> Text {
  sections = [
    summary(morning, ending),
    section("Timeline", timeline.lines(morning).map(event => event + "\n").join("")),
    admission_order(morning),
    still_waiting(morning),
    waits_by_group(morning),
    verdict(morning),
  ]

  sections.filter(text => not text.is_empty()).join("\n")
}

fn section(title: Str, body: Str) -> Text {
  if body.is_empty() { "" } else { "{title}\n{body}" }
}

table describe_ending(ending: Ending) -> Str {
  :everyone_done => "everyone who stayed knows that they're in"
  :out_of_time   => "time is up"
  :tabs_untold   => "everyone who stayed is in, but not every tab was told"
  :stalled       => "the line is stuck"
}

fn summary(morning: Simulation, ending: Ending) -> Text {
  students = morning.crowd.size
  placed = morning.registrar.line.entries.size
  admitted = morning.registrar.line.admissions.size
  traffic = morning.network.traffic
  lines = [
    "At {clock(morning.agenda.now)}, {describe_ending(ending)}.",
    "{counted(students, "student")} in {counted(morning.tabs.size, "tab")}: "
      + "{admitted.with_commas()} admitted, {(placed - admitted).with_commas()} still in line, "
      + "{(students - placed).with_commas()} without a place.",
    "{counted(traffic.sent, "message")}: {traffic.lost.with_commas()} lost, "
      + "{traffic.repeated.with_commas()} repeated.",
  ]

  lines.join("\n") + "\n"
}

// A section with a row for each item, or for a sample of them.
fn listing<T>(
  title: Str,
  headings: [Str],
  items: [T],
  is_whole: Bool,
  row: fn(T) -> List<Text>,
) -> Text {
  if items.is_empty() { return "" }

  if is_whole or items.size <= sample_size {
    return section(title, format(headings, items.map(row)))
  }

  // The sample is evenly spaced, and has the first item and the last.
  rows =
    List.filled_by(sample_size, step => row(items[step * (items.size - 1) / (sample_size - 1)]))
  note = "{sample_size} of {items.size.with_commas()}, and --all lists the rest"
  section("{title} ({note})", format(headings, rows))
}

fn format(headings: [Str], rows: [List<Text>]) -> Text {
  alignments: List<unicode.Align> =
    headings.map(heading => if heading is "group" | "notes" { :left } else { :right })
  header: List<Text> = headings.map(heading => "{heading}")
  unicode.format_table([header] + rows, alignments)
}

fn admission_order(morning: Simulation) -> Text {
  headings = ["turn", "at", "student", "group", "arrival", "estimate", "waited", "notes"]
  listing(
    "Admission order",
    headings,
    morning.registrar.line.admissions,
    morning.options.all,
    admission => {
      student = admission.receipt.student
      history = morning.audit.histories[student]
      turn = history.turn else panic("the audit missed an admission")
      start: List<Text> = ["{turn}", clock(admission.at)]
      start + receipt_cells(admission.receipt) + [
        clock_or_dash(first_estimate(morning, student)),
        clock(waited(morning, admission)),
        notes(morning, history),
      ]
    },
  )
}

fn still_waiting(morning: Simulation) -> Text {
  var waiting = morning.audit.histories.values().filter(history => history.turn is none)
  waiting.sort_by(history => history.receipt.place.key())

  headings = ["student", "group", "arrival", "last told", "ahead", "to wait", "notes"]
  listing("Still in line", headings, waiting, morning.options.all, history => {
    told: List<Text> = match morning.estimates.last(history.receipt.student) {
      some(last) => [clock(last.shown), "{last.outlook.ahead}", clock(last.outlook.wait)]
      none => ["-", "-", "-"]
    }

    receipt_cells(history.receipt) + told + [notes(morning, history)]
  })
}

fn receipt_cells(held: Receipt) -> List<Text> {
  ["{held.student}", "{held.place.group.title}", "{held.place.arrival}"]
}

fn notes(morning: Simulation, history: History) -> Text {
  person = morning.crowd[history.receipt.student - 1]
  var found = List<Text>()
  if not person.extra_tabs.is_empty() { found.push(counted(person.extra_tabs.size + 1, "tab")) }
  if history.moves > 0 { found.push(counted(history.moves, "move")) }
  if history.was_passed { found.push("passed") }
  if history.turn is none and person.absence_at(morning.agenda.now) is some(absence) {
    found.push(if absence.back is none { "gave up" } else { "away" })
  }

  found.join(", ")
}

// A wait and its estimate both count from when the student opened their first tab.
fn waited(morning: Simulation, admission: Admission) -> Duration {
  admission.at - morning.crowd[admission.receipt.student - 1].arrives
}

fn first_estimate(morning: Simulation, student: Student) -> Duration? {
  first = try morning.estimates.first(student)
  first.shown + first.outlook.wait - morning.crowd[student - 1].arrives
}

fn waits_by_group(morning: Simulation) -> Text {
  admissions = morning.registrar.line.admissions
  placed = morning.audit.histories.values()
  groups = Group.all.filter(group => placed.any(history => history.receipt.place.group == group))
  var headings: List<Str> = [
    "group", "admitted", "median estimate", "median wait", "longest wait", "moved", "passed",
  ]
  has_openings = morning.timetable.steps.any(step => step.measure is :open(_))
  if has_openings { headings.extend(["opens", "last in"]) }

  listing("Waits", headings, groups, true, group => {
    histories = placed.filter(history => history.receipt.place.group == group)
    admitted = admissions.filter(admission => admission.receipt.place.group == group)
    waits = admitted.map(admission => waited(morning, admission))
    estimates = admitted.filter_map(admission => first_estimate(morning, admission.receipt.student))
    var cells: List<Text> = [
      "{group.title}",
      admitted.size.with_commas(),
      clock_or_dash(median(estimates)),
      clock_or_dash(median(waits)),
      clock_or_dash(waits.max()),
      histories.count(history => history.moves > 0).with_commas(),
      histories.count(history => history.was_passed).with_commas(),
    ]

    if has_openings {
      cells.push(clock(morning.registrar.line.opens[group.rank]))
      cells.push(clock_or_dash(admitted.last()?.at))
    }

    cells
  })
}

fn median(times: [Duration]) -> Duration? {
  ordered = times.sorted()
  ordered.get(ordered.size / 2)
}

fn clock_or_dash(time: Duration?) -> Text {
  if time is some(known) { clock(known) } else { "-" }
}

fn verdict(morning: Simulation) -> Text {
  if morning.audit.breaches.is_empty() {
    return """
      Audit: no receipt changed, nobody held two places or went in twice, nobody was left on a
      server that had gone, nobody was passed during a grace period or unless their server had found
      them absent, and admission kept to its rate.

      """
  }

  breaches = morning.audit.breaches.map(
    found => "{clock(found.at)}  student {found.student} {found.rule.broken}\n"
  )
  section("Audit: RULES WERE BROKEN", breaches.join(""))
}
