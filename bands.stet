// Reduces a site's records to the one thing that answers may depend on: the band that holds its
// reference rate, which is the rain rate that's exceeded 0.01% of the time.
//
// Rounding the answers isn't enough to hide that rate. A caller could search for the length at
// which a margin goes up a step, and invert the formula. Here, all that such a search finds is the
// band. A coarse gauge, such as a tipping bucket, can record so few rates that a band might hold
// only one, so its site gets a wide band.

import ./fade { FadeCurve }
import ./link { Link }
import ./rain_rate { Rate }

part proofs/bands

// The top of each ordinary band, in mm/h. A band starts just above the one before it, and the first
// at 0.
pub const band_tops: [Rate; band_count] = [
  5, 10, 15, 20, 25, 30, 35, 40, 45, 50, 55, 61, 68, 75, 83, 92, 102, 113, 125, 138, 152, 168, 185,
  204, 225, 248, 273, 301, 332, 366, 403, 444, 489, 538, 592, 652, 718, 790, 869, 956, 1052, 1158,
  1274, 1402, 1543, 1698, 1868, 2055, 2261, 2500,
]

// Which gauge gets which bands. A gauge's step is judged by the lightest rain that it recorded, in
// mm/h, and it's of the first kind here that allows that step.
//
// Its wide bands come first, and the ordinary ones follow from 332 up. Every wide top is an
// ordinary top too, so a wide band is made of whole ordinary ones.
pub table Gauge | max_step: Rate | wide_tops: List<Rate> {
  fine          | 2              | []
  small_step    | 12             | [25, 50, 83, 113, 138, 168, 204, 248, 301]
  large_step    | 16             | [35, 61, 92, 138, 168, 204, 248, 301]
}

const band_count = 50
type Band = Int where 0 <= it < band_count

// 0.01% of the time is one minute in this many.
const minutes_per_exceedance = 10_000

// Only this module can look inside, and even a debugging trace shows nothing.
pub sealed Licensed

// The top of a site's band. It doesn't say whether the band is a wide one.
pub type Climate = Licensed<Rate>

fn top_of(climate: Climate) -> Rate { reveal climate }

// Counts a site's minutes as they're read, and keeps no rate but the lightest.
pub type Tally {
  minutes: Size = 0,
  minutes_above: [Size; band_count] = [0; band_count],
  lightest_rain: Rate? = none,
  pub readonly rates: ProofOnly<List<Rate>> = proof_only([]),
}
  claim @minutes == @rates.size
  claim every band in 0..band_count {
    @minutes_above[band] == @rates.count(rate => rate > band_tops[band])
  }
  claim every limit: Rate {
    has_rain_up_to(@rates, limit) == (@lightest_rain is some(lightest) and lightest <= limit)
  }

pub fn Tally.new() -> Tally {
  claim result.rates.size == 0

  Tally {}
}

pub fn Tally.add(edit self, rate: Rate) {
  claim @rates == old @rates + [rate]

  @minutes += 1
  @rates = proof_only(@rates + [rate])
  if rate > 0 { @lightest_rain = min(rate, @lightest_rain else rate) }
  for band, top in band_tops {
    if rate <= top { break }
    @minutes_above[band] += 1
  }
}

// Returns none if there's no light rain, since the gauge might then be too coarse for any band.
pub fn Tally.climate(self) -> Climate? {
  claim never panics
  claim (result is not none) == has_rain_up_to(@rates, 16)
  claim if result is some(climate) { is_climate_of(climate, @rates) }

  gauge = try @gauge()
  proof wide_bands_are_whole_bands(gauge, reference_rate(@rates))
  Licensed(gauge.widen(@ordinary_top()))
}

fn Tally.gauge(self) -> Gauge? {
  claim result == if has_rain_up_to(@rates, 16) { some(gauge_for(@rates)) } else { none }

  step = try @lightest_rain
  Gauge.all.first_where(gauge => step <= gauge.max_step)
}

// Returns the top of the ordinary band that holds the reference rate.
fn Tally.ordinary_top(self) -> Rate {
  claim result == ordinary_band_top(reference_rate(@rates))

  allowed = @minutes / minutes_per_exceedance
  band = @minutes_above.find_where(minutes => minutes <= allowed)
    else panic("no rate is above the last band")

  proof first_rare_top_holds_the_rate(@rates, band)
  band_tops[band]
}

// Returns the top of this gauge's band that holds an ordinary one.
fn Gauge.widen(self, ordinary_top: Rate) -> Rate {
  claim if band_tops.has(ordinary_top) { result == band_top(self, ordinary_top) }

  @wide_tops.first_where(top => top >= ordinary_top) else ordinary_top
}

// Returns a link's fades at the worst site that's in this band or a lighter one.
pub fn fade_curve(climate: Climate, link: Link) -> FadeCurve {
  FadeCurve.up_to_rate(link, F64(top_of(climate)))
}

// The rest of this file says what's proved, in terms of all of a site's rates. It's never run, and
// it repeats the gauges' steps and the 0.01% on purpose, so that one slip can't change both.

pub spec fn is_climate_of(climate: Climate, rates: [Rate]) -> Bool {
  has_rain_up_to(rates, 16) and top_of(climate) == band_top_for(rates)
}

pub spec fn has_rain_up_to(rates: [Rate], limit: Int) -> Bool {
  rates.any(rate => 0 < rate <= limit)
}

// The top of the band that these minutes are answered for.
pub spec fn band_top_for(rates: [Rate]) -> Rate {
  claim reference_rate(rates) <= result

  band_top(gauge_for(rates), reference_rate(rates))
}

spec fn gauge_for(rates: [Rate]) -> Gauge {
  if has_rain_up_to(rates, 2) { return :fine }
  if has_rain_up_to(rates, 12) { :small_step } else { :large_step }
}

// The lowest rate that's exceeded for at most 0.01% of the minutes.
pub spec fn reference_rate(rates: [Rate]) -> Int {
  claim 0 <= result <= 2500
  claim is_rarely_exceeded(rates, result)
  claim result == 0 or not is_rarely_exceeded(rates, result - 1)

  range_list(0, 2500).find_where(limit => is_rarely_exceeded(rates, limit)) else 2500
}

// Whether it rains harder than `limit` for at most 0.01% of the minutes.
spec fn is_rarely_exceeded(rates: [Rate], limit: Int) -> Bool {
  rates.count(rate => rate > limit) * 10_000 <= rates.size
}

// The top of this gauge's band that holds a rate.
spec fn band_top(gauge: Gauge, rate: Rate) -> Rate {
  at = gauge.wide_tops.find_where(top => rate <= top) else return ordinary_band_top(rate)
  gauge.wide_tops[at]
}

spec fn ordinary_band_top(rate: Rate) -> Rate {
  band_tops[band_tops.find_where(top => rate <= top) else never]
}

// The bands are wide, so knowing one isn't knowing the rate. They're little wider than they have to
// be, since their width costs margin.
pub proof fn bands_are_wide(band: Band) {
  spec bottom = if band == 0 { 0 } else { band_tops[band - 1] }

  claim band_tops[band] - bottom >= 5
  claim (band_tops[band] - bottom) * 10 >= bottom
  claim band_tops[band] - bottom == 5 or (band_tops[band] - bottom) * 100 <= bottom * 12
}

// Rates that share an ordinary band share every gauge's band, and its top is never the lower of the
// two. A fine gauge's bands are just the ordinary ones.
pub proof fn wide_bands_are_whole_bands(gauge: Gauge, rate: Rate) {
  claim band_top(gauge, rate) == band_top(gauge, ordinary_band_top(rate))
  claim band_top(gauge, rate) >= ordinary_band_top(rate)
  claim band_top(:fine, rate) == ordinary_band_top(rate)
}

// The rate that a bucket records for this many tips in a minute. Its step is in hundredths of a
// mm/h.
spec fn tipped(step: Int, tips: Int) -> Int { (tips * step).ceil_div(100) }

// A bucket of 0.1 mm, 0.2 mm, 0.25 mm or 0.01 inch gets a wide band, and the two highest rates that
// it can record up to that band's top are both in the band and above 0. So the band doesn't give
// its rate away, even to a caller who knows that the site is a rainy one.
pub proof fn a_bucket_has_two_rates_in_its_band(rates: [Rate], step: Int) {
  require step is 600 | 1200 | 1500 | 1524
  require every rate in rates { rate == 0 or rate >= tipped(step, 1) }

  spec top = band_top_for(rates)
  spec tips = top * 100 / step
  spec gauge = gauge_for(rates)

  claim gauge is not :fine
  claim tips >= 2
  claim band_top(gauge, tipped(step, tips)) == top
  claim band_top(gauge, tipped(step, tips - 1)) == top

  proof two_tips_share_a_band(gauge, step, reference_rate(rates))
}
