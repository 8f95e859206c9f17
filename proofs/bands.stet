// Why the tally's counts are enough to find the band that holds the reference rate.

part of bands

// The first top that's rarely exceeded is the first that's at or above the reference rate.
proof fn first_rare_top_holds_the_rate(rates: [Rate], band: Band) {
  require is_rarely_exceeded(rates, band_tops[band])
  require every lower in 0..band { not is_rarely_exceeded(rates, band_tops[lower]) }

  claim band_tops[band] == ordinary_band_top(reference_rate(rates))

  prove every top in band_tops {
    is_rarely_exceeded(rates, top) == (reference_rate(rates) <= top)
  } by {
    limit_covers_rate(rates, top)
  }
}

proof fn limit_covers_rate(rates: [Rate], limit: Int) {
  require limit >= 0

  claim is_rarely_exceeded(rates, limit) == (reference_rate(rates) <= limit)
}

// This leaves out the site's minutes, so that the prover only has the bands to go through.
proof fn two_tips_share_a_band(gauge: Gauge, step: Int, rate: Rate) {
  require step is 600 | 1200 | 1500 | 1524
  require gauge is :large_step or (gauge is :small_step and step <= 1200)

  spec top = band_top(gauge, rate)
  spec tips = top * 100 / step

  claim tips >= 2
  claim band_top(gauge, tipped(step, tips)) == top
  claim band_top(gauge, tipped(step, tips - 1)) == top
}
