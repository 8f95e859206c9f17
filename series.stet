// Follows a site's minutes as they're read, and keeps only the counts that its checks and its
// climate need.
//
// A step is the time from one measured minute to the next, and a long step is one of over a minute.
// A stretch is some long steps in a row.

import time { Month }
import ./bands { Climate, Tally }
import ./rain_rate { Rate }

part series_spec, proofs/series

// One row of a site's records. It has no rate if that minute wasn't measured.
pub data Minute { line: Int, time: Moment, rate: Rate? }

// Twenty days. Rain is seasonal, so records that lack a month could lack all of a site's storms.
pub const min_minutes_per_month = 28_800

// A stretch of this many steps is a long one.
const long_stretch_steps = 60

pub type Series {
  last_time: Moment? = none,
  steps: Steps = Steps {},
  stretch: Stretch = Stretch {},
  months: Months = Months {},
  tally: Tally,
  pub readonly minutes: ProofOnly<List<Minute>> = proof_only([]),
}
  // Each measured minute is tallied, and nothing else is.
  claim @tally.rates == rates_of(@minutes)
  claim is_in_order(@minutes)
  claim @last_time == if @minutes.size == 0 { none } else { some(@minutes[@minutes.size - 1].time) }
  claim @steps.last_measured == measured(@minutes).last()?.time
  claim @steps.long == long_step_count(measured(@minutes))
  claim @steps.one_minute + @steps.long == max(measured(@minutes).size - 1, 0)
  claim ends_with_stretch(measured(@minutes), @stretch.steps, @stretch.line)
  claim @stretch.first_long_line == first_stretch_line(@minutes)
  claim every month in 1..=12 { @months.minutes[month - 1] == measured_in(@minutes, month) }

pub fn Series.new() -> Series {
  claim result.minutes.size == 0

  Series { tally: Tally.new() }
}

// Keeping the rows in order is what stops a minute from being counted twice.
pub fn Series.is_in_step(self, time: Moment) -> Bool {
  claim result == can_follow(@minutes, time)

  last = @last_time else return true
  step = time - last
  step >= 1m and step.micros() % 60_000_000 == 0
}

pub fn Series.add(edit self, minute: Minute) {
  proved require can_follow(@minutes, minute.time)
  claim @minutes == old @minutes + [minute]

  // A row with no rate does what no row would, so it can't make poor records pass for good ones.
  claim if minute.rate is none {
    @has_mostly_long_steps() == (old self).has_mostly_long_steps()
      and @long_stretch_line() == (old self).long_stretch_line()
      and @months.minutes == old @months.minutes
      and @tally.rates == old @tally.rates
  }

  if minute.rate is some(rate) {
    was_long = @steps.add(minute.time)
    if was_long { @stretch.extend() } else { @stretch.restart(minute.line) }
    proof stretch_after(@minutes, minute, @stretch.steps, @stretch.line)
    @months.add(minute.time)
    @tally.add(rate)
  } else {
    proof blank_changes_no_stretch(@minutes, minute)
  }

  @last_time = minute.time
  @minutes = proof_only(@minutes + [minute])
}

// Averages over longer times flatten a storm's peak, and would give too small a margin.
pub fn Series.has_mostly_long_steps(self) -> Bool {
  claim result == is_mostly_long_steps(@minutes)

  @steps.long > @steps.one_minute
}

// Returns the line where the first long stretch begins, if there's been one.
pub fn Series.long_stretch_line(self) -> Int? {
  claim result == first_stretch_line(@minutes)

  @stretch.first_long_line
}

pub fn Series.first_short_month(self) -> Month? {
  claim (result is none) == has_every_month(@minutes)
  claim if result is some(month) { is_first_short_month(@minutes, month) }

  index = try @months.minutes.find_where(minutes => minutes < min_minutes_per_month)
  index + 1
}

// Returns none if there's no light rain.
pub fn Series.climate(self) -> Climate? {
  claim (result is not none) == bands.has_rain_up_to(rates_of(@minutes), 16)
  claim if result is some(climate) { bands.is_climate_of(climate, rates_of(@minutes)) }

  @tally.climate()
}

type Steps { last_measured: Moment? = none, one_minute: Size = 0, long: Size = 0 }

// Counts the step up to a measured minute, if it isn't the first, and returns whether it was long.
fn Steps.add(edit self, time: Moment) -> Bool {
  last = replace(edit @last_measured, time) else return false
  is_long = time - last > 1m
  if is_long { @long += 1 } else { @one_minute += 1 }
  is_long
}

// The stretch that leads up to the last measured minute. It has no steps after one of a minute.
type Stretch {
  steps: Size = 0,
  // The line where it begins, and the line where the first long stretch did.
  line: Int = 0,
  first_long_line: Int? = none,
}

fn Stretch.extend(edit self) {
  @steps += 1
  if @steps >= long_stretch_steps and @first_long_line is none { @first_long_line = @line }
}

fn Stretch.restart(edit self, line: Int) {
  @steps = 0
  @line = line
}

// The measured minutes in each month of the year.
type Months {
  minutes: [Size; 12] = [0; 12],
  // The latest one's day and month, since finding every minute's month would slow loading by a
  // tenth.
  day: Moment = Moment.epoch(),
  month: Month = 1,
}
  claim @month == time.date(@day).month

fn Months.add(edit self, moment: Moment) {
  day = start_of_day(moment)
  if day != @day {
    @day = day
    @month = time.date(day).month
  }

  @minutes[@month - 1] += 1
}

fn start_of_day(moment: Moment) -> Moment {
  claim time.date(result) == time.date(moment)

  moment.round_down(24h)
}
