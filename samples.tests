// Made-up records for the tests.

import time

pub const header = "time,rate_mm_h\n"

pub fn time_of(minute: Int) -> Text {
  time.format(Moment.from_seconds(1_700_000_040 + 60 * minute))
}

pub fn row(minute: Int, rate: Str) -> Text { "{time_of(minute)},{rate}\n" }

// Returns a file that starts with these rates, and is dry for the rest of its minutes. In 10,000
// minutes, the reference rate is the second highest.
pub fn file_of(wet: [Str], minutes: Int = 10_000) -> Text {
  var text = Text(header)
  for minute in 0..minutes { text.add(row(minute, wet.get(minute) else "0")) }
  text
}
