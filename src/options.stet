import cli
import ./units { Percent, Period }

pub type Count = Int where it >= 0, "can't be negative"
pub type Span = Duration where it >= 0s, "can't be negative"

// Simulates a waiting room on registration morning.
pub data Options {
  // add@TIME, retire:SERVER@TIME, crash:SERVER@TIME or cut:SERVER@TIME+LENGTH for a server
  // open:GROUP@TIME keeps that group, and those below it, from going in before TIME
  // (the groups are priority, senior, junior, sophomore and first-year)
  // pause@TIME+LENGTH stops admission from TIME, for LENGTH
  // interval:LENGTH@TIME makes LENGTH the time between admissions, from TIME on
  changes: List<Text> = [],
  // how many random changes to make if no CHANGE is to a server (5 by default)
  churn: Count? = none,
  students: Count = 5000,    // how many students come
  servers: Count = 4,        // how many servers there are at first, numbered from 1
  rush: Span = 1m,           // how long students keep arriving
  interval: Period = 100ms,  // the time between admissions
  grace: Span = 30s,         // how long a moved student has to reconnect
  extra_tabs: Percent = 20,  // how many students open duplicate tabs
  away: Percent = 4,         // how many students step away for up to 3 minutes
  quit: Percent = 1,         // how many students leave for good if they're kept waiting
  loss: Percent = 5,         // how many messages are lost
  repeats: Percent = 5,      // how many messages arrive twice
  delay: Period = 300ms,     // the longest that a message takes
  // show students their wait to the nearest multiple of TIME, with exactly half rounding up
  // (it also rounds up if the nearest would end before their group opens)
  round: Period? = none,
  until: Span? = none,  // stop the clock at this time
  seed: Int = 1,        // the same seed gives the same morning
  all: Bool = false,    // list every student, and not a sample
}

pub Options is cli.Cli {
  changes as "CHANGE",
  rush as "--rush TIME",
  interval as "--interval TIME",
  grace as "--grace TIME",
  extra_tabs as "--extra-tabs PERCENT",
  away as "--away PERCENT",
  quit as "--quit PERCENT",
  loss as "--loss PERCENT",
  repeats as "--repeats PERCENT",
  delay as "--delay TIME",
  round as "--round TIME",
  until as "--until TIME"
}

// About how long the morning takes if nothing holds it up.
pub fn Options.expected_length(self) -> Duration { max(@rush, @interval * @students) }
