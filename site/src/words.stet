// How the page puts things.
pub fn percent(share: F64) -> Text { "{(100.0 * share).round().to_int_clamped()}%" }

// It's rounded up, so that it only says 0:00 once the time is really over.
pub fn countdown(ms: Int) -> Text {
  seconds = ms.ceil_div(1000)
  "{seconds / 60}:{(seconds % 60).zero_pad(2)}"
}

expect [0.0, 0.426, 1.0].map(percent) == ["0%", "43%", "100%"]
expect [0, 1, 59_001, 125_000].map(countdown) == ["0:00", "0:01", "1:00", "2:05"]
