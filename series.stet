// Follows a site's minutes as they're read, and keeps only the counts that its checks and its
// climate need.

import time { Month }
import ./bands { Climate, Rate, Tally }

// One row of a site's records. It has no rate if that minute wasn't measured.
pub data Minute { line: Int, time: Moment, rate: Rate? }

// Twenty days. Rain is seasonal, so records that lack a month could lack all of a site's storms.
pub const min_minutes_per_month = 28_800

// This many steps in a row that are each longer than a minute make a long stretch.
const long_stretch_steps = 60

pub type Series {
  last_time: Moment? = none,
  last_measured: Moment? = none,
  one_minute_steps: Size = 0,
  longer_steps: Size = 0,
  // The longer steps in a row that lead up to `last_measured`, and the line where they begin.
  run_steps: Size = 0,
  run_line: Int = 0,
  // Where the first long stretch begins, if there's been one.
  pub readonly long_stretch_line: Int? = none,
  // The month of `last_measured`, since finding every minute's would slow loading by a tenth.
  last_month: Month = 1,
  minutes_by_month: [Size; 12] = [0; 12],
  tally: Tally,
  pub readonly minutes: ProofOnly<List<Minute>> = proof_only([]),
}
  // Each measured minute is tallied, and nothing else is.
  claim @tally.rates == rates_of(@minutes)
  claim is_in_order(@minutes)
  claim @last_time == if @minutes.size == 0 { none } else { some(@minutes[@minutes.size - 1].time) }
  claim @last_measured == measured(@minutes).last()?.time
  claim @longer_steps == gap_count(measured(@minutes))
  claim @one_minute_steps + @longer_steps == max(measured(@minutes).size - 1, 0)
  claim ends_with_run(measured(@minutes), @run_steps, @run_line)
  claim @long_stretch_line == first_stretch_line(@minutes)
  claim if @last_measured is some(last) { @last_month == time.date(last).month }
  claim every month in 1..=12 { @minutes_by_month[month - 1] == measured_in(@minutes, month) }

// A minute that wasn't measured isn't a dry one, so it isn't counted.
pub spec fn rates_of(minutes: [Minute]) -> [Rate] { minutes.filter_map(minute => minute.rate) }

spec fn is_whole_minutes_after(later: Moment, earlier: Moment) -> Bool {
  later > earlier and (later.micros() - earlier.micros()) % 60_000_000 == 0
}

pub spec fn is_in_order(minutes: [Minute]) -> Bool {
  every i in 1..minutes.size { is_whole_minutes_after(minutes[i].time, minutes[i - 1].time) }
}

pub spec fn can_follow(minutes: [Minute], time: Moment) -> Bool {
  minutes.size == 0 or is_whole_minutes_after(time, minutes[minutes.size - 1].time)
}

spec fn measured(minutes: [Minute]) -> [Minute] {
  minutes.filter(minute => minute.rate is not none)
}

// Whether the row after this one comes more than a minute later.
spec fn is_long_step(rows: [Minute], at: Int) -> Bool {
  0 <= at < rows.size - 1 and rows[at + 1].time.micros() - rows[at].time.micros() > 60_000_000
}

spec fn gap_count(rows: [Minute]) -> Int {
  if rows.size < 2 { return 0 }
  last = rows.size - 1
  gap_count(rows[..last]) + if is_long_step(rows, last - 1) { 1 } else { 0 }
}

// Whether more than half of the steps from one measured minute to the next are longer than a
// minute.
pub spec fn is_mostly_gaps(minutes: [Minute]) -> Bool {
  rows = measured(minutes)
  rows.size > 1 and 2 * gap_count(rows) > rows.size - 1
}

spec fn starts_long_stretch(rows: [Minute], start: Int) -> Bool {
  every at in start..start + 60 { is_long_step(rows, at) }
}

// Whether 60 steps in a row, from one measured minute to the next, are each longer than a minute.
pub spec fn has_long_stretch(minutes: [Minute]) -> Bool {
  rows = measured(minutes)
  any start in 0..rows.size { starts_long_stretch(rows, start) }
}

// The line of the measured row where the first such stretch begins.
pub spec fn first_stretch_line(minutes: [Minute]) -> Int? {
  opaque

  claim (result is not none) == has_long_stretch(minutes)

  rows = measured(minutes)
  rows[try first_stretch(rows)].line
}

spec fn first_stretch(rows: [Minute]) -> Int? {
  range_list(0, rows.size).find_where(start => starts_long_stretch(rows, start))
}

// Whether the rows end with exactly this many long steps, which begin on this line.
spec fn ends_with_run(rows: [Minute], steps: Size, line: Int) -> Bool {
  if rows.size == 0 { return steps == 0 }
  start = rows.size - 1 - steps
  start >= 0
    and rows[start].line == line
    and not is_long_step(rows, start - 1)
    and every at in start..rows.size - 1 { is_long_step(rows, at) }
}

// How many minutes were measured in this month of any year, by UTC.
spec fn measured_in(minutes: [Minute], month: Int) -> Int {
  minutes.count(minute => minute.rate is not none and time.date(minute.time).month == month)
}

spec fn has_month(minutes: [Minute], month: Int) -> Bool { measured_in(minutes, month) >= 28_800 }

spec fn has_every_month(minutes: [Minute]) -> Bool {
  every month in 1..=12 { has_month(minutes, month) }
}

pub spec fn is_first_short_month(minutes: [Minute], month: Month) -> Bool {
  not has_month(minutes, month) and every earlier in 1..month { has_month(minutes, earlier) }
}

pub spec fn is_usable(minutes: [Minute]) -> Bool {
  is_in_order(minutes)
    and not is_mostly_gaps(minutes)
    and not has_long_stretch(minutes)
    and has_every_month(minutes)
}

pub fn Series.new() -> Series {
  claim result.minutes.size == 0

  Series { tally: Tally.new() }
}

// Keeping the rows in order is what stops a minute from being counted twice.
pub fn Series.is_in_step(self, time: Moment) -> Bool {
  claim result == can_follow(@minutes, time)

  last = @last_time else return true
  step = time - last
  step >= 1m and step.micros() % 60_000_000 == 0
}

pub fn Series.add(edit self, minute: Minute) {
  proved require can_follow(@minutes, minute.time)
  claim @minutes == old @minutes + [minute]

  // A row with no rate does what no row would, so it can't make poor records pass for good ones.
  claim if minute.rate is none {
    @is_too_coarse() == (old self).is_too_coarse()
      and @long_stretch_line == old @long_stretch_line
      and @minutes_by_month == old @minutes_by_month
      and @tally.rates == old @tally.rates
  }

  if minute.rate is some(rate) {
    if @last_measured is some(last) and minute.time - last > 1m {
      @longer_steps += 1
      @run_steps += 1
      if @run_steps >= long_stretch_steps and @long_stretch_line is none {
        @long_stretch_line = @run_line
      }
    } else {
      if @last_measured is not none { @one_minute_steps += 1 }
      @run_steps = 0
      @run_line = minute.line
    }

    proof stretch_after(@minutes, minute, @run_steps, @run_line)

    if not (@last_measured is some(last) and is_same_day(last, minute.time)) {
      @last_month = time.date(minute.time).month
    }

    @last_measured = minute.time
    @minutes_by_month[@last_month - 1] += 1
    @tally.add(rate)
  }

  @last_time = minute.time
  @minutes = proof_only(@minutes + [minute])
}

fn is_same_day(a: Moment, b: Moment) -> Bool {
  claim if result { time.date(a) == time.date(b) }

  a.round_down(24h) == b.round_down(24h)
}

// Averages over longer times flatten a storm's peak, and would give too small a margin.
pub fn Series.is_too_coarse(self) -> Bool {
  claim result == is_mostly_gaps(@minutes)

  @longer_steps > @one_minute_steps
}

pub fn Series.first_short_month(self) -> Month? {
  claim (result is none) == has_every_month(@minutes)
  claim if result is some(month) { is_first_short_month(@minutes, month) }

  index = try @minutes_by_month.find_where(minutes => minutes < min_minutes_per_month)
  index + 1
}

// Returns none if there's no light rain.
pub fn Series.climate(self) -> Climate? {
  claim (result is not none) == bands.has_rain_up_to(rates_of(@minutes), 16)
  claim if result is some(climate) { bands.is_climate_of(climate, rates_of(@minutes)) }

  @tally.climate()
}

pub proof fn no_minute_is_counted_twice(series: Series, first: Size, second: Size) {
  require first < second < series.minutes.size

  claim series.minutes[second].time - series.minutes[first].time >= 1m
}

// A measured minute can only complete the stretch that ends with it.
proof fn stretch_after(earlier: [Minute], minute: Minute, run_steps: Size, run_line: Int) {
  spec before = measured(earlier)
  spec after = measured(earlier + [minute])

  require minute.rate is not none, ends_with_run(after, run_steps, run_line)

  claim first_stretch_line(earlier + [minute])
    == if run_steps >= 60 and first_stretch_line(earlier) is none {
      some(run_line)
    } else {
      first_stretch_line(earlier)
    }

  prove after == before + [minute]

  // The stretches are the earlier ones, and perhaps one of the last 60 steps.
  prove every start in 0..after.size {
    starts_long_stretch(after, start)
      == (starts_long_stretch(before, start) or (start == before.size - 60 and run_steps >= 60))
  }

  if first_stretch(before) is some(start) {
    prove first_stretch(after) == start
  } else if run_steps >= 60 {
    prove starts_long_stretch(after, before.size - run_steps)
  }
}
