// The hops that a caller asks about, and what their ceilings mean.
//
// A ceiling is the most margin that a hop's radios can give, and both questions respect it:
// - `route_availability` cuts each margin that it's given down to the ceiling, by `counted_db`.
// - `plan_route` only tries margins up to `most_db`, so nothing is cut from a plan's.
// - `at_ceilings` joins the two. It gives each hop its `most_db` as a margin, so that
//   `route_availability` can check a plan's hops, and find the best that they can do.

part of rainvault

// A hop that's still to be planned. Its ceiling is the most margin that its radios can give.
pub data Hop { site: Site, link: Link, ceiling_db: F64? = none }

// Its margin counts only up to its ceiling.
pub data HopWithMargin { site: Site, link: Link, margin_db: F64, ceiling_db: F64? = none }

pub fn Hop.with_margin(self, margin_db: F64) -> HopWithMargin {
  HopWithMargin { site: @site, link: @link, margin_db, ceiling_db: @ceiling_db }
}

// The margin that counts. If the margin or the ceiling isn't a number, neither is this.
fn HopWithMargin.counted_db(self) -> F64 {
  claim result.is_nan() == @has_bad_margin()
  claim if @ceiling_db is some(ceiling_db) and @margin_db > ceiling_db {
    identical(result, ceiling_db)
  } else if not @has_bad_margin() {
    identical(result, @margin_db)
  }

  ceiling_db = @ceiling_db else return @margin_db
  if ceiling_db < @margin_db or ceiling_db.is_nan() { ceiling_db } else { @margin_db }
}

// The most margin that a plan may give this hop.
fn Hop.most_db(self) -> F64 { @ceiling_db else F64.infinity() }

fn at_ceilings(hops: [Hop]) -> List<HopWithMargin> {
  claim result.size == hops.size
  claim every at, hop in hops {
    has_margin(result[at], hop, hop.ceiling_db else F64.infinity())
  }

  hops.map(hop => hop.with_margin(hop.most_db()))
}

fn with_margins(hops: [Hop], margins: [Margin]) -> List<HopWithMargin> {
  require margins.size == hops.size

  claim result.size == hops.size
  claim every at, hop in hops {
    has_margin(result[at], hop, decibels_in(margins[at].half_decibel_steps))
  }

  List.filled_by(hops.size, at => hops[at].with_margin(margins[at].decibels()))
}

fn Hop.curve(self) -> fade.FadeCurve { bands.fade_curve(@site.climate, @link) }

// Why a route is refused for this hop, if it is.
spec fn HopWithMargin.fault(self) -> Refusal? {
  if not is_supported_length(@link) { return :bad_length }
  if not is_supported(@link) { return :unsupported_frequency }
  if @has_bad_margin() { :bad_margin } else { none }
}

spec fn HopWithMargin.has_bad_margin(self) -> Bool {
  @margin_db.is_nan() or (@ceiling_db is some(ceiling_db) and ceiling_db.is_nan())
}

spec fn has_margin(given: HopWithMargin, hop: Hop, margin_db: F64) -> Bool {
  identical(given, HopWithMargin {
    site: hop.site,
    link: hop.link,
    margin_db,
    ceiling_db: hop.ceiling_db,
  })
}

pub spec fn are_within_ceilings(hops: [Hop], margins: [Margin]) -> Bool {
  margins.size == hops.size and every at, hop in hops {
    if hop.ceiling_db is some(ceiling_db) {
      decibels_in(margins[at].half_decibel_steps) <= ceiling_db
    }
  }
}
