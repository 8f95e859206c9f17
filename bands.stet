// Reduces a site's records to the one thing that answers may depend on: the band that holds its
// reference rate, which is the rain rate that's exceeded 0.01% of the time.
//
// Rounding the answers isn't enough to hide that rate. A caller could search for the length at
// which a margin goes up a step, and invert the formula. Here, all that such a search finds is the
// band. A coarse gauge, such as a tipping bucket, can record so few rates that a band might hold
// only one, so its site gets a wide band.

import ./fade { FadeCurve }
import ./link { Link }

// The top of each band, in mm/h. A band starts just above the one before it, and the first at 0.
pub const band_tops: [Rate; band_count] = [
  5, 10, 15, 20, 25, 30, 35, 40, 45, 50, 55, 61, 68, 75, 83, 92, 102, 113, 125, 138, 152, 168, 185,
  204, 225, 248, 273, 301, 332, 366, 403, 444, 489, 538, 592, 652, 718, 790, 869, 956, 1052, 1158,
  1274, 1402, 1543, 1698, 1868, 2055, 2261, 2500,
]

// The same for a coarse gauge. Each of these is in `band_tops`, so a wide band is made of whole
// bands.
const wide_band_tops: [Rate; 31] = [
  25, 50, 83, 113, 138, 168, 204, 248, 301, 332, 366, 403, 444, 489, 538, 592, 652, 718, 790, 869,
  956, 1052, 1158, 1274, 1402, 1543, 1698, 1868, 2055, 2261, 2500,
]

// These take the place of the wide bands up to 138 for a gauge with a large step, since the first
// of those would hold only one of its rates above 0.
const large_step_tops: [Rate; 4] = [35, 61, 92, 138]

// A gauge's step is judged by the lightest rain that it recorded, in mm/h.
const max_fine_step = 2
const max_small_step = 12
const max_coarse_step = 16

const band_count = 50
type Band = Int where 0 <= it < band_count

// A minute's rain in mm/h, rounded up, which never moves it to another band. The heaviest minute
// ever reported is about 2,300, so anything above this is a fault or a code such as 9999.
pub type Rate = Int where 0 <= it <= max_rate
pub const max_rate = 2500

// 0.01% of the time is one minute in this many.
const minutes_per_exceedance = 10_000

// Only this module can look inside, and even a debugging trace shows nothing.
pub sealed Licensed

// The top of a site's band. It doesn't say whether the band is a wide one.
pub type Climate = Licensed<Rate>

fn top_of(climate: Climate) -> Rate { reveal climate }

// Counts a site's minutes as they're read, and keeps no rate but the lightest.
pub type Tally {
  minutes: Size = 0,
  minutes_above: [Size; band_count] = [0; band_count],
  lightest_rain: Rate? = none,
  pub readonly rates: ProofOnly<List<Rate>> = proof_only([]),
}
  claim @minutes == @rates.size
  claim every band in 0..band_count {
    @minutes_above[band] == @rates.count(rate => rate > band_tops[band])
  }
  claim every limit: Rate {
    has_rain_up_to(@rates, limit) == (@lightest_rain is some(lightest) and lightest <= limit)
  }

pub fn Tally.new() -> Tally {
  claim result.rates.size == 0

  Tally {}
}

pub fn Tally.add(edit self, rate: Rate) {
  claim @rates == old @rates + [rate]

  @minutes += 1
  @rates = proof_only(@rates + [rate])
  if rate > 0 { @lightest_rain = min(rate, @lightest_rain else rate) }
  for band, top in band_tops {
    if rate <= top { break }
    @minutes_above[band] += 1
  }
}

pub spec fn has_rain_up_to(rates: [Rate], limit: Int) -> Bool {
  rates.any(rate => 0 < rate <= limit)
}

// Whether it rains harder than `limit` for at most 0.01% of the minutes.
spec fn is_rarely_exceeded(rates: [Rate], limit: Int) -> Bool {
  rates.count(rate => rate > limit) * 10_000 <= rates.size
}

// The lowest rate that's exceeded for at most 0.01% of the minutes.
pub spec fn reference_rate(rates: [Rate]) -> Int {
  claim 0 <= result <= 2500
  claim is_rarely_exceeded(rates, result)
  claim result == 0 or not is_rarely_exceeded(rates, result - 1)

  range_list(0, 2500).find_where(limit => is_rarely_exceeded(rates, limit)) else 2500
}

// The top of the band that holds a rate.
spec fn band_top(rate: Rate) -> Rate {
  band_tops[band_tops.find_where(top => rate <= top) else never]
}

// The top of the wide band that holds a rate.
spec fn wide_band_top(rate: Rate, is_large_step: Bool) -> Rate {
  if is_large_step and large_step_tops.find_where(top => rate <= top) is some(at) {
    return large_step_tops[at]
  }

  wide_band_tops[wide_band_tops.find_where(top => rate <= top) else never]
}

spec fn has_large_step(rates: [Rate]) -> Bool { not has_rain_up_to(rates, 12) }

// The top of the band that these minutes are answered for.
pub spec fn band_top_for(rates: [Rate]) -> Rate {
  claim reference_rate(rates) <= result

  rate = reference_rate(rates)
  if has_rain_up_to(rates, 2) { band_top(rate) } else { wide_band_top(rate, has_large_step(rates)) }
}

pub spec fn is_climate_of(climate: Climate, rates: [Rate]) -> Bool {
  has_rain_up_to(rates, 16) and top_of(climate) == band_top_for(rates)
}

// Returns none if there's no light rain, since the gauge might then be too coarse for any band.
pub fn Tally.climate(self) -> Climate? {
  claim never panics
  claim (result is not none) == has_rain_up_to(@rates, 16)
  claim if result is some(climate) { is_rarely_exceeded(@rates, top_of(climate)) }
  claim if result is some(climate) and has_rain_up_to(@rates, 2) {
    every band in 0..band_count {
      band_tops[band] >= top_of(climate) or not is_rarely_exceeded(@rates, band_tops[band])
    }
  }

  claim if result is some(climate) { is_climate_of(climate, @rates) }

  step = try @lightest_rain
  if step > max_coarse_step { return none }
  allowed = @minutes / minutes_per_exceedance
  band = @minutes_above.find_where(minutes => minutes <= allowed)
    else panic("no rate is above the last band")

  // The first top that's rarely exceeded is the first that's at or above the reference rate.
  prove every top in band_tops {
    is_rarely_exceeded(@rates, top) == (reference_rate(@rates) <= top)
  } by {
    limit_covers_rate(@rates, top)
  }

  // So this band holds the reference rate, and the wide band that holds its top does too.
  prove every other in band..band_count { band_tops[other] >= band_tops[band] }
  prove every lower in 0..band { band_tops[lower] < reference_rate(@rates) }
  prove reference_rate(@rates) <= band_tops[band]
  prove band_tops[band] == band_top(reference_rate(@rates))
  proof wide_bands_are_whole_bands(reference_rate(@rates), has_large_step(@rates))

  if step <= max_fine_step { return Licensed(band_tops[band]) }
  Licensed(widened(band_tops[band], step > max_small_step))
}

// Returns the top of the wide band that holds this band.
fn widened(narrow_top: Rate, is_large_step: Bool) -> Rate {
  claim result == wide_band_top(narrow_top, is_large_step)

  if is_large_step and large_step_tops.first_where(top => top >= narrow_top) is some(top) {
    return top
  }

  wide_band_tops.first_where(top => top >= narrow_top)
    else panic("the last bands have the same top")
}

// Returns a link's fades at the worst site that's in this band or a lighter one.
pub fn fade_curve(climate: Climate, link: Link) -> FadeCurve {
  FadeCurve.up_to_rate(link, F64(top_of(climate)))
}

// The bands are wide, so knowing one isn't knowing the rate. They're little wider than they have to
// be, since their width costs margin.
pub proof fn bands_are_wide(band: Band) {
  spec bottom = if band == 0 { 0 } else { band_tops[band - 1] }

  claim band_tops[band] - bottom >= 5
  claim (band_tops[band] - bottom) * 10 >= bottom
  claim band_tops[band] - bottom == 5 or (band_tops[band] - bottom) * 100 <= bottom * 12
}

// Rates that share a band share a wide band too, and its top is never the lower of the two.
pub proof fn wide_bands_are_whole_bands(rate: Rate, is_large_step: Bool) {
  claim wide_band_top(rate, is_large_step) == wide_band_top(band_top(rate), is_large_step)
  claim wide_band_top(rate, is_large_step) >= band_top(rate)
}

// The rate that a bucket records for this many tips in a minute. Its step is in hundredths of a
// mm/h.
spec fn tipped(step: Int, tips: Int) -> Int { (tips * step).ceil_div(100) }

// A bucket of 0.1 mm, 0.2 mm, 0.25 mm or 0.01 inch gets a wide band, and the two highest rates that
// it can record up to that band's top are both in the band and above 0. So the band doesn't give
// its rate away, even to a caller who knows that the site is a rainy one.
pub proof fn a_bucket_has_two_rates_in_its_band(rates: [Rate], step: Int) {
  require step is 600 | 1200 | 1500 | 1524
  require every rate in rates { rate == 0 or rate >= tipped(step, 1) }

  spec top = band_top_for(rates)
  spec tips = top * 100 / step
  spec is_large_step = has_large_step(rates)

  claim top == wide_band_top(reference_rate(rates), is_large_step)
  claim tips >= 2
  claim wide_band_top(tipped(step, tips), is_large_step) == top
  claim wide_band_top(tipped(step, tips - 1), is_large_step) == top
}

// Two sites whose bands have the same top have the same fades on every link, however else their
// records or their gauges differ. So no series of questions can tell them apart.
pub proof fn only_the_band_shows(a: Tally, b: Tally, link: Link) {
  require band_top_for(a.rates) == band_top_for(b.rates)

  claim if a.climate() is some(first) and b.climate() is some(second) {
    identical(fade_curve(first, link), fade_curve(second, link))
  }
}

proof fn limit_covers_rate(rates: [Rate], limit: Int) {
  require limit >= 0

  claim is_rarely_exceeded(rates, limit) == (reference_rate(rates) <= limit)
}
