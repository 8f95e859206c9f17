// Reduces a site's records to the one thing that answers may depend on: the band that holds its
// reference rate, which is the rain rate that's exceeded 0.01% of the time.
//
// Rounding the answers isn't enough to hide that rate. A caller could search for the length at
// which a margin goes up a step, and invert the formula. Here, all that such a search finds is the
// band.

import ./fade { FadeCurve }
import ./link { Link }

// The top of each band, in mm/h. A band starts just above the one before it, and the first at 0.
pub const band_tops: [Int; band_count] = [
  5, 10, 15, 20, 25, 30, 35, 40, 45, 50, 55, 61, 68, 75, 83, 92, 102, 113, 125, 138, 152, 168, 185,
  204, 225, 248, 273, 301, 332, 366, 403, 444, 489, 538, 592, 652, 718, 790, 869, 956, 1052, 1158,
  1274, 1402, 1543, 1698, 1868, 2055, 2261, 2500,
]

const band_count = 50
pub type Band = Int where 0 <= it < band_count

// A minute's rain in mm/h, rounded up, which never moves it to another band. The heaviest minute
// ever reported is about 2,300, so anything above this is a fault or a code such as 9999.
pub type Rate = Int where 0 <= it <= 2500

// 0.01% of the time is one minute in this many.
const minutes_per_exceedance = 10_000

// Only this module can look inside, and even a debugging trace shows nothing.
pub sealed Licensed
pub type Climate = Licensed<Band>

fn band_of(climate: Climate) -> Band { reveal climate }

// Counts a site's minutes as they're read, so that no rate is kept.
pub type Tally {
  minutes: Size = 0,
  minutes_above: [Size; band_count] = [0; band_count],
  pub readonly rates: ProofOnly<List<Rate>> = proof_only([]),
}
  claim @minutes == @rates.size
  claim every band in 0..band_count {
    @minutes_above[band] == @rates.count(rate => rate > band_tops[band])
  }

pub fn Tally.new() -> Tally {
  claim result.rates.size == 0

  Tally {}
}

pub fn Tally.add(edit self, rate: Rate) {
  claim @rates == old @rates + [rate]

  @minutes += 1
  @rates = proof_only(@rates + [rate])
  for band, top in band_tops {
    if rate <= top { break }
    @minutes_above[band] += 1
  }
}

// Whether it rains harder than `limit` for at most 0.01% of the minutes.
spec fn is_rarely_exceeded(rates: [Rate], limit: Int) -> Bool {
  rates.count(rate => rate > limit) * 10_000 <= rates.size
}

// The lowest rate that's exceeded for at most 0.01% of the minutes.
pub spec fn reference_rate(rates: [Rate]) -> Int {
  claim 0 <= result <= 2500
  claim is_rarely_exceeded(rates, result)
  claim result == 0 or not is_rarely_exceeded(rates, result - 1)

  range_list(0, 2500).find_where(limit => is_rarely_exceeded(rates, limit)) else 2500
}

// The band that holds the reference rate of these minutes.
pub spec fn band_for(rates: [Rate]) -> Band {
  claim reference_rate(rates) <= band_tops[result]
  claim result == 0 or reference_rate(rates) > band_tops[result - 1]

  band_tops.find_where(top => reference_rate(rates) <= top) else never
}

pub spec fn is_climate_of(climate: Climate, rates: [Rate]) -> Bool {
  band_of(climate) == band_for(rates)
}

pub fn Tally.climate(self) -> Climate {
  claim never panics
  claim is_rarely_exceeded(@rates, band_tops[band_of(result)])
  claim every band in 0..band_of(result) { not is_rarely_exceeded(@rates, band_tops[band]) }
  claim is_climate_of(result, @rates)

  allowed = @minutes / minutes_per_exceedance
  band = @minutes_above.find_where(minutes => minutes <= allowed)
    else panic("no rate is above the last band")

  // The first top that's rarely exceeded is the first that's at or above the reference rate.
  prove every top in band_tops {
    is_rarely_exceeded(@rates, top) == (reference_rate(@rates) <= top)
  } by {
    limit_covers_rate(@rates, top)
  }

  Licensed(band)
}

// Returns a link's fades at the worst site that's in this band or a lighter one.
pub fn fade_curve(climate: Climate, link: Link) -> FadeCurve {
  FadeCurve.up_to_rate(link, F64(band_tops[band_of(climate)]))
}

// The bands are wide, so knowing one isn't knowing the rate. They're little wider than they have to
// be, since their width costs margin.
pub proof fn bands_are_wide(band: Band) {
  spec bottom = if band == 0 { 0 } else { band_tops[band - 1] }

  claim band_tops[band] - bottom >= 5
  claim (band_tops[band] - bottom) * 10 >= bottom
  claim band_tops[band] - bottom == 5 or (band_tops[band] - bottom) * 100 <= bottom * 12
}

// Two sites whose reference rates share a band have the same fades on every link, however else
// their records differ. So no series of questions can tell them apart.
pub proof fn only_the_band_shows(a: Tally, b: Tally, link: Link) {
  require band_for(a.rates) == band_for(b.rates)

  claim identical(fade_curve(a.climate(), link), fade_curve(b.climate(), link))
}

proof fn limit_covers_rate(rates: [Rate], limit: Int) {
  require limit >= 0

  claim is_rarely_exceeded(rates, limit) == (reference_rate(rates) <= limit)
}
