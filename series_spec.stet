// The terms that the claims about a site's minutes are written in. None of this is run. It goes by
// the whole list of minutes, and repeats the limits on purpose, so that it checks series.stet.

part of series

// A minute that wasn't measured isn't a dry one, so it isn't counted.
pub spec fn rates_of(minutes: [Minute]) -> [Rate] { minutes.filter_map(minute => minute.rate) }

spec fn is_whole_minutes_after(later: Moment, earlier: Moment) -> Bool {
  later > earlier and (later.micros() - earlier.micros()) % 60_000_000 == 0
}

pub spec fn is_in_order(minutes: [Minute]) -> Bool {
  every i in 1..minutes.size { is_whole_minutes_after(minutes[i].time, minutes[i - 1].time) }
}

pub spec fn can_follow(minutes: [Minute], time: Moment) -> Bool {
  minutes.size == 0 or is_whole_minutes_after(time, minutes[minutes.size - 1].time)
}

spec fn measured(minutes: [Minute]) -> [Minute] {
  minutes.filter(minute => minute.rate is not none)
}

// Whether the row after this one comes more than a minute later.
spec fn is_long_step(rows: [Minute], at: Int) -> Bool {
  0 <= at < rows.size - 1 and rows[at + 1].time.micros() - rows[at].time.micros() > 60_000_000
}

spec fn long_step_count(rows: [Minute]) -> Int {
  if rows.size < 2 { return 0 }
  last = rows.size - 1
  long_step_count(rows[..last]) + if is_long_step(rows, last - 1) { 1 } else { 0 }
}

// Whether more than half of the steps from one measured minute to the next are long.
pub spec fn is_mostly_long_steps(minutes: [Minute]) -> Bool {
  rows = measured(minutes)
  rows.size > 1 and 2 * long_step_count(rows) > rows.size - 1
}

spec fn starts_long_stretch(rows: [Minute], start: Int) -> Bool {
  every at in start..start + 60 { is_long_step(rows, at) }
}

// Whether 60 steps in a row, from one measured minute to the next, are long.
pub spec fn has_long_stretch(minutes: [Minute]) -> Bool {
  rows = measured(minutes)
  any start in 0..rows.size { starts_long_stretch(rows, start) }
}

// The line of the measured row where the first such stretch begins.
pub spec fn first_stretch_line(minutes: [Minute]) -> Int? {
  opaque

  claim (result is not none) == has_long_stretch(minutes)

  rows = measured(minutes)
  rows[try first_stretch(rows)].line
}

spec fn first_stretch(rows: [Minute]) -> Int? {
  range_list(0, rows.size).find_where(start => starts_long_stretch(rows, start))
}

// Whether the rows end with exactly this many long steps, which begin on this line.
spec fn ends_with_stretch(rows: [Minute], steps: Size, line: Int) -> Bool {
  if rows.size == 0 { return steps == 0 }
  start = rows.size - 1 - steps
  start >= 0
    and rows[start].line == line
    and not is_long_step(rows, start - 1)
    and every at in start..rows.size - 1 { is_long_step(rows, at) }
}

// How many minutes were measured in this month of any year, by UTC.
spec fn measured_in(minutes: [Minute], month: Int) -> Int {
  minutes.count(minute => minute.rate is not none and time.date(minute.time).month == month)
}

spec fn has_month(minutes: [Minute], month: Int) -> Bool { measured_in(minutes, month) >= 28_800 }

spec fn has_every_month(minutes: [Minute]) -> Bool {
  every month in 1..=12 { has_month(minutes, month) }
}

pub spec fn is_first_short_month(minutes: [Minute], month: Month) -> Bool {
  not has_month(minutes, month) and every earlier in 1..month { has_month(minutes, earlier) }
}

pub spec fn is_usable(minutes: [Minute]) -> Bool {
  is_in_order(minutes)
    and not is_mostly_long_steps(minutes)
    and not has_long_stretch(minutes)
    and has_every_month(minutes)
}

pub proof fn no_minute_is_counted_twice(series: Series, first: Size, second: Size) {
  require first < second < series.minutes.size

  claim series.minutes[second].time - series.minutes[first].time >= 1m
}
