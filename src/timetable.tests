test "a group with no opening of its own opens with the one above it" {
  expect parse_all([]).openings() == [0s, 0s, 0s, 0s, 0s]
  expect parse_all(["open:first-year@20m", "open:junior@45s"]).openings() == [0s, 0s, 45s, 45s, 20m]
  expect parse_all(["open:senior@1m", "open:priority@1m"]).openings() == [1m, 1m, 1m, 1m, 1m]
}

test "a step that makes no sense is refused" {
  word = each(
    "open",
    "open:junior",
    "open@1m",
    "open:junior@",
    "open:junior@-1s",
    "open:junior@1m+1s",
    "pause@1m",
    "pause@-1s+5s",
    "pause@1s+-5s",
    "pause:junior@1s+5s",
    "interval@1m",
    "interval:-1s@1m",
    "interval:1s@-1m",
    "interval:1s@1m+1s",
  )
  expect is_step(word)
  expect parse_all([word]) fails :malformed(_)
}

test "a group has to be named as the report names it" {
  word = each("open:@1m", "open:first_year@1m", "open:Junior@1m")
  expect parse_all([word]) fails :no_such_group(_)
}

test "a group can't open twice, or before a higher one" {
  expect parse_all(["open:junior@1m", "open:junior@60s"]) fails :opened_twice(
    "open:junior@60s",
    "open:junior@1m",
  )

  words: List<Text> =
    each(["open:priority@2m", "open:junior@1m"], ["open:junior@1m", "open:priority@2m"])
  expect parse_all(words) fails :opens_early("open:junior@1m", :priority)
}

test "an interval is at least 1ms" {
  expect parse_all(["interval:999us@1m"]) fails :too_fast(_)
  expect parse_all(["interval:1ms@1m"]).interval_at(1m) == 1ms
}
