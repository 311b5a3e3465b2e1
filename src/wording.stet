// How counts and times are written throughout the report.

pub fn counted(count: Int, noun: Str) -> Text {
  "{count.with_commas()} {noun}{if count == 1 { "" } else { "s" }}"
}

// Minutes, seconds and tenths.
pub fn clock(time: Duration) -> Text {
  require time >= 0s

  "{time / 1m}:{(time % 1m / 1s).zero_pad(2)}.{time % 1s / 100ms}"
}

expect clock(0s) == "0:00.0" and clock(59.99s) == "0:59.9" and clock(2h + 5.2s) == "120:05.2"
expect counted(1, "tab") == "1 tab" and counted(1200, "tab") == "1,200 tabs"
