// The inputs that Stet generates for the tests of several subjects, and the mornings that they
// make.

import ../options { Options }
import ../receipt { Group }
import ../server_change { Action, ServerChange }
import ../units { Percent }

// Times are short and crowds are small, so that events overlap and each run is quick.
pub type Seconds = Int where 0 <= it <= 40
pub type Millis = Int where 1 <= it <= 30_000
pub type ServerCount = Int where 1 <= it <= 4

// The groups of a few students who arrive together.
pub type Bunch = List<Group> where 1 <= it.size <= 4

// The delays at which README.md says that the line keeps its pace.
pub type ToleratedDelayMillis = Int where 1 <= it <= 2000

// The network's faults. The delay is in milliseconds.
pub data Weather {
  loss: Int where 0 <= it <= 50,
  repeats: Percent,
  delay: Int where 1 <= it <= 4000,
}

// A short morning in this weather, on which many students step away or quit.
pub fn rough_morning(weather: Weather, seed: Int) -> Options {
  Options {
    students: 15,
    servers: 2,
    rush: 20s,
    interval: 2s,
    grace: 10s,
    away: 30,
    quit: 15,
    loss: weather.loss,
    repeats: weather.repeats,
    delay: weather.delay * 1ms,
    seed,
  }
}

pub type ServerNumber = Int where 1 <= it <= 4
pub type Mishap = add | retire(ServerNumber) | crash(ServerNumber) | cut(ServerNumber, Seconds)

// A server is added last, so that the line always has somewhere to go.
pub fn plan_of(mishaps: [(Seconds, Mishap)]) -> List<ServerChange> {
  plan = mishaps.map(((at, mishap)) => {
    action: Action = match mishap {
      :add => :add
      :retire(id) => :retire(id)
      :crash(id) => :crash(id)
      :cut(id, lasts) => :cut(id, lasts * 1s)
    }

    ServerChange { at: at * 1s, action }
  })

  plan + [ServerChange { at: 41s, action: :add }]
}

pub type Tenths = Int where 1 <= it <= 50
pub type Ruling = pause(Seconds) | interval(Tenths)

// A timetable's words. A group that has a delay opens so long after the last one that has.
pub fn words_of(delays: [Seconds?], rulings: [(Seconds, Ruling)]) -> List<Text> {
  var words = rulings.map(((at, ruling)) => match ruling {
    :pause(lasts) => "pause@{at}s+{lasts}s"
    :interval(tenths) => "interval:{tenths}00ms@{at}s"
  })

  var opens = 0
  for rank, group in Group.all {
    opens += delays[rank] else continue
    words.push("open:{group.title}@{opens}s")
  }

  words
}

// When a group opens under those words, worked out without the timetable's help.
pub fn opening_of(rank: Int, delays: [Seconds?]) -> Duration {
  delays[..rank + 1].sum(delay => delay else 0) * 1s
}
