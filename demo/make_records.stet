// Writes a year of made-up records for two sites, since real ones can't be shipped.

import io
import random
import time

const minutes_per_year = 365 * 24 * 60

fn main() -> u8 {
  [folder] = Env.args() else {
    Log.line("usage: make_records FOLDER")
    return 2
  }

  io.make_folders("{folder}")
  io.save("{folder}/harbor.csv", year_of_showers(1, 2.5))
  io.save("{folder}/rainforest.csv", year_of_showers(2, 7.0))
  0
}

fn year_of_showers(seed: Int, typical_mm_h: F64) -> Text {
  var rng = random.new(seed), text = "time,rate_mm_h\n", is_raining = false
  start = time.Date { year: 2025, month: 1, day: 1 }.start_of_day()
  for minute in 0..minutes_per_year {
    if rng.chance(if is_raining { 0.02 } else { 0.001 }) { is_raining = not is_raining }
    rate_mm_h = if is_raining { typical_mm_h * (0.9 * rng.normal()).exp() } else { 0.0 }
    text.add("{time.format(start + 1m * minute)},{rate_mm_h.to_fixed(1)}\n")
  }

  text
}
