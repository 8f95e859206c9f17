// Made-up records, links and answers for the tests.

import time
import ./availability { Availability }
import ./fade { Covered }
import ./link { Link }

pub const link_a = Link { length_km: 8.0, frequency_ghz: 18.0, polarization: :vertical }
pub const link_b = Link { length_km: 3.0, frequency_ghz: 23.0, polarization: :horizontal }
pub const link_c = Link { length_km: 20.0, frequency_ghz: 7.0, polarization: :vertical }

pub fn at_least(percents: [Covered]) -> List<Availability> {
  percents.map(percent => Availability.at_least(percent))
}

pub const header = "time,rate_mm_h\n"

// Minutes are counted from the start of 2025.
pub fn moment_of(minute: Int) -> Moment { Moment.from_seconds(1_735_689_600 + 60 * minute) }
pub fn time_of(minute: Int) -> Text { time.format(moment_of(minute)) }

pub const minutes_per_day = 24 * 60
pub const minutes_per_year = 365 * minutes_per_day

pub fn row(minute: Int, rate: Str) -> Text { "{time_of(minute)},{rate}\n" }

// Returns a file that starts with these rates, and is dry for the rest of its minutes.
pub fn file_of(wet: [Str], minutes: Int = 10_000) -> Text {
  var text = Text(header)
  for minute in 0..minutes { text.add(row(minute, wet.get(minute) else "0")) }
  text
}

// Returns a file for all of 2025, whose reference rate is the second highest of `wet`. A year's
// heaviest 52 minutes are left out, so it adds 51 of those, and one of light rain.
pub fn year_of(wet: [Str]) -> Text {
  var rates: List<Str> = ["0.1"]
  rates.grow_by(51, "2500")
  rates.extend(wet)
  file_of(rates, minutes_per_year)
}

// The first minute of a month of 2025.
pub fn start_of(month: time.Month) -> Int {
  (time.Date { year: 2025, month, day: 1 }.day_of_year() - 1) * minutes_per_day
}

// Returns a file for 2025 that has light rain in its first minute and a storm in the first hour of
// July.
pub fn stormy_year(light: Str, storm: Str, minutes: Int = minutes_per_year) -> Text {
  july = start_of(7)
  var text = Text(header)
  for minute in 0..minutes {
    rate = if minute == 0 { light } else if july <= minute < july + 60 { storm } else { "0" }
    text.add(row(minute, rate))
  }

  text
}

// Returns the file with this rate in place of its own, for each minute that `is_changed` picks.
pub fn with_rate(text: Str, rate: Str, is_changed: fn(Int) -> Bool) -> Text {
  var changed = Text(header)
  for minute, line in text.lines()[1..] {
    changed.add(if is_changed(minute) { row(minute, rate) } else { "{line}\n" })
  }

  changed
}
