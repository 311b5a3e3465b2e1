// Server changes

test "changes are read, and put in order of time" {
  expect parse_all(["cut:3@4m+20s", "crash:1@2m", "add@1m30s", "retire:2@0s"], 2).to_servers == [
    ServerChange { at: 0s, action: :retire(2) },
    ServerChange { at: 90s, action: :add },
    ServerChange { at: 2m, action: :crash(1) },
    ServerChange { at: 4m, action: :cut(3, 20s) },
  ]
}

test "a change that makes no sense is refused" {
  word = each(
    "",
    "add",
    "add@",
    "add:1@1s",
    "add@-1s",
    "add@1s+1s",
    "crash@1s",
    "crash:0@1s",
    "crash:1@1s+1s",
    "cut:1@1s",
    "cut:1@1s+-1s",
    "boom:1@1s",
  )
  expect parse_all([word], 4) fails :malformed_server_change(_)
}

test "a change can't name a server that hasn't started" {
  expect parse_all(["add@2m", "crash:3@1m"], 2) fails :no_such_server(3, _)
}

test "a server can be added to the most that the command line can ask for" {
  expect parse_all(["add@1s"], Int.max_value()).to_servers
    == [ServerChange { at: 1s, action: :add }]
}

// Steps of the timetable

test "a step that makes no sense is refused" {
  word = each(
    "open",
    "open:junior",
    "open@1m",
    "open:junior@",
    "open:junior@-1s",
    "open:junior@1m+1s",
    "pause@1m",
    "pause@-1s+5s",
    "pause@1s+-5s",
    "pause:junior@1s+5s",
    "interval@1m",
    "interval:-1s@1m",
    "interval:1s@-1m",
    "interval:1s@1m+1s",
  )
  expect parse_all([word], 4) fails :malformed_step(_)
}

test "a group has to be named as the report names it" {
  word = each("open:@1m", "open:first_year@1m", "open:Junior@1m")
  expect parse_all([word], 4) fails :no_such_group(_)
}

test "a group can't open twice, or before a higher one" {
  expect parse_all(["open:junior@1m", "open:junior@60s"], 4) fails :opened_twice(
    "open:junior@60s",
    "open:junior@1m",
  )

  words: List<Text> =
    each(["open:priority@2m", "open:junior@1m"], ["open:junior@1m", "open:priority@2m"])
  expect parse_all(words, 4) fails :opens_early("open:junior@1m", :priority)
}

test "an interval is at least 1ms" {
  expect parse_all(["interval:999us@1m"], 4) fails :too_fast(_)
  expect parse_all(["interval:1ms@1m"], 4).timetable.interval_at(1m) == 1ms
}
