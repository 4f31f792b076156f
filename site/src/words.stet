// How the page puts things.
pub fn percent(share: F64) -> Text { "{(100.0 * share).round().to_int_clamped()}%" }

// It's rounded up, so that it only says 0:00 once the time is really over.
pub fn countdown(ms: Int) -> Text {
  seconds = ms.ceil_div(1000)
  "{seconds / 60}:{(seconds % 60).zero_pad(2)}"
}

// Both are shares of the whole bench.
pub fn verdict(covered: F64, true_to_color: F64) -> Str {
  if covered < 0.15 { return "Caught shedding its skin" }
  if true_to_color < covered / 2.0 { return "A glorious harlequin" }
  if true_to_color >= 0.65 { return "Gaudí tips his hat" }
  if true_to_color >= 0.4 { "The pride of the park" } else { "A fine place to sit" }
}

expect verdict(0.0, 0.0) == "Caught shedding its skin"
expect verdict(0.9, 0.42) == "A glorious harlequin"
expect verdict(0.7, 0.65) == "Gaudí tips his hat"
expect verdict(0.7, 0.6) == "The pride of the park"
expect verdict(0.45, 0.3) == "A fine place to sit"
expect [0.0, 0.426, 1.0].map(percent) == ["0%", "43%", "100%"]
expect [0, 1, 59_001, 125_000].map(countdown) == ["0:00", "0:01", "1:00", "2:05"]
