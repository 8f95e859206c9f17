// Follows a site's minutes as they're read, and keeps only the counts that its checks and its
// climate need.

import time { Month }
import ./bands { Climate, Rate, Tally }

// One row of a site's records. It has no rate if that minute wasn't measured.
pub data Minute { time: Moment, rate: Rate? }

// Twenty days. Rain is seasonal, so records that lack a month could lack all of a site's storms.
pub const min_minutes_per_month = 28_800

pub type Series {
  last_time: Moment? = none,
  last_measured: Moment? = none,
  one_minute_steps: Size = 0,
  longer_steps: Size = 0,
  // The month of `last_measured`, since finding every minute's would slow loading by a tenth.
  last_month: Month = 1,
  minutes_by_month: [Size; 12] = [0; 12],
  tally: Tally,
  pub readonly minutes: ProofOnly<List<Minute>> = proof_only([]),
}
  // Each measured minute is tallied, and nothing else is.
  claim @tally.rates == rates_of(@minutes)
  claim is_in_order(@minutes)
  claim @last_time == if @minutes.size == 0 { none } else { some(@minutes[@minutes.size - 1].time) }
  claim @last_measured == measured_times(@minutes).last()
  claim @longer_steps == gap_count(measured_times(@minutes))
  claim @one_minute_steps + @longer_steps == max(measured_times(@minutes).size - 1, 0)
  claim if @last_measured is some(last) { @last_month == time.date(last).month }
  claim every month in 1..=12 { @minutes_by_month[month - 1] == measured_in(@minutes, month) }

// A minute that wasn't measured isn't a dry one, so it isn't counted.
pub spec fn rates_of(minutes: [Minute]) -> [Rate] { minutes.filter_map(minute => minute.rate) }

spec fn is_whole_minutes_after(later: Moment, earlier: Moment) -> Bool {
  later > earlier and (later.micros() - earlier.micros()) % 60_000_000 == 0
}

pub spec fn is_in_order(minutes: [Minute]) -> Bool {
  every i in 1..minutes.size { is_whole_minutes_after(minutes[i].time, minutes[i - 1].time) }
}

pub spec fn can_follow(minutes: [Minute], time: Moment) -> Bool {
  minutes.size == 0 or is_whole_minutes_after(time, minutes[minutes.size - 1].time)
}

spec fn measured_times(minutes: [Minute]) -> [Moment] {
  minutes.filter_map(minute => if minute.rate is none { none } else { some(minute.time) })
}

// How many of these times come more than a minute after the one before.
spec fn gap_count(times: [Moment]) -> Int {
  if times.size < 2 { return 0 }
  last = times.size - 1
  is_gap = times[last].micros() - times[last - 1].micros() > 60_000_000
  gap_count(times[..last]) + if is_gap { 1 } else { 0 }
}

// Whether more than half of the steps from one measured minute to the next are longer than a
// minute.
pub spec fn is_mostly_gaps(minutes: [Minute]) -> Bool {
  times = measured_times(minutes)
  times.size > 1 and 2 * gap_count(times) > times.size - 1
}

spec fn measured(minutes: [Minute]) -> [Minute] {
  minutes.filter(minute => minute.rate is not none)
}

// Whether the row after this one comes more than a minute later.
spec fn is_long_step(rows: [Minute], at: Int) -> Bool {
  0 <= at < rows.size - 1 and rows[at + 1].time.micros() - rows[at].time.micros() > 60_000_000
}

spec fn starts_long_stretch(rows: [Minute], start: Int) -> Bool {
  every at in start..start + 60 { is_long_step(rows, at) }
}

// Whether 60 steps in a row, from one measured minute to the next, are each longer than a minute.
pub spec fn has_long_stretch(minutes: [Minute]) -> Bool {
  rows = measured(minutes)
  any start in 0..rows.size { starts_long_stretch(rows, start) }
}

// How many minutes were measured in this month of any year, by UTC.
spec fn measured_in(minutes: [Minute], month: Int) -> Int {
  minutes.count(minute => minute.rate is not none and time.date(minute.time).month == month)
}

spec fn has_month(minutes: [Minute], month: Int) -> Bool { measured_in(minutes, month) >= 28_800 }

spec fn has_every_month(minutes: [Minute]) -> Bool {
  every month in 1..=12 { has_month(minutes, month) }
}

pub spec fn is_first_short_month(minutes: [Minute], month: Month) -> Bool {
  not has_month(minutes, month) and every earlier in 1..month { has_month(minutes, earlier) }
}

pub spec fn is_usable(minutes: [Minute]) -> Bool {
  is_in_order(minutes)
    and not is_mostly_gaps(minutes)
    and not has_long_stretch(minutes)
    and has_every_month(minutes)
}

pub fn Series.new() -> Series {
  claim result.minutes.size == 0

  Series { tally: Tally.new() }
}

// Keeping the rows in order is what stops a minute from being counted twice.
pub fn Series.is_in_step(self, time: Moment) -> Bool {
  claim result == can_follow(@minutes, time)

  last = @last_time else return true
  step = time - last
  step >= 1m and step.micros() % 60_000_000 == 0
}

pub fn Series.add(edit self, minute: Minute) {
  proved require can_follow(@minutes, minute.time)
  claim @minutes == old @minutes + [minute]

  // A row with no rate does what no row would, so it can't make poor records pass for good ones.
  claim if minute.rate is none {
    @is_too_coarse() == (old self).is_too_coarse()
      and @minutes_by_month == old @minutes_by_month
      and @tally.rates == old @tally.rates
  }

  if minute.rate is some(rate) {
    if @last_measured is some(last) {
      if minute.time - last > 1m { @longer_steps += 1 } else { @one_minute_steps += 1 }
    }

    if not (@last_measured is some(last) and is_same_day(last, minute.time)) {
      @last_month = time.date(minute.time).month
    }

    @last_measured = minute.time
    @minutes_by_month[@last_month - 1] += 1
    @tally.add(rate)
  }

  @last_time = minute.time
  @minutes = proof_only(@minutes + [minute])
}

fn is_same_day(a: Moment, b: Moment) -> Bool {
  claim if result { time.date(a) == time.date(b) }

  a.round_down(24h) == b.round_down(24h)
}

// Averages over longer times flatten a storm's peak, and would give too small a margin.
pub fn Series.is_too_coarse(self) -> Bool {
  claim result == is_mostly_gaps(@minutes)

  @longer_steps > @one_minute_steps
}

pub fn Series.first_short_month(self) -> Month? {
  claim (result is none) == has_every_month(@minutes)
  claim if result is some(month) { is_first_short_month(@minutes, month) }

  index = try @minutes_by_month.find_where(minutes => minutes < min_minutes_per_month)
  index + 1
}

// Returns none if there's no light rain.
pub fn Series.climate(self) -> Climate? {
  claim (result is not none) == bands.has_rain_up_to(rates_of(@minutes), 16)
  claim if result is some(climate) { bands.is_climate_of(climate, rates_of(@minutes)) }

  @tally.climate()
}

pub proof fn no_minute_is_counted_twice(series: Series, first: Size, second: Size) {
  require first < second < series.minutes.size

  claim series.minutes[second].time - series.minutes[first].time >= 1m
}
