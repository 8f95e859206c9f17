// The questions about a route, which is a list of links at sites that are already loaded.

part of rainvault

pub type HopNumber = route.HopNumber
pub type Plan = route.Plan
pub type RouteAvailability = route.RouteAvailability
pub type RouteRefusal = route.RouteRefusal

// A hop that's still to be planned. Its ceiling is the most margin that its radios can give.
pub data Hop { site: Site, link: Link, ceiling_db: F64? = none }

// Its margin counts only up to its ceiling.
pub data HopWithMargin { site: Site, link: Link, margin_db: F64, ceiling_db: F64? = none }

pub fn Hop.with_margin(self, margin_db: F64) -> HopWithMargin {
  HopWithMargin { site: @site, link: @link, margin_db, ceiling_db: @ceiling_db }
}

// The margin that counts. If the margin or the ceiling isn't a number, neither is this.
fn HopWithMargin.counted_db(self) -> F64 {
  claim result.is_nan() == @has_bad_margin()
  claim if @ceiling_db is some(ceiling_db) and @margin_db > ceiling_db {
    identical(result, ceiling_db)
  } else if not @has_bad_margin() {
    identical(result, @margin_db)
  }

  ceiling_db = @ceiling_db else return @margin_db
  if ceiling_db < @margin_db or ceiling_db.is_nan() { ceiling_db } else { @margin_db }
}

spec fn HopWithMargin.has_bad_margin(self) -> Bool {
  @margin_db.is_nan() or (@ceiling_db is some(ceiling_db) and ceiling_db.is_nan())
}

fn Hop.most_db(self) -> F64 { @ceiling_db else F64.infinity() }

// Returns the availability that a route has with these margins, from end to end and for each hop.
pub fn route_availability(hops: [HopWithMargin]) -> RouteAvailability fails RouteRefusal
    uses nothing {
  claim never panics except ["deep recursion"]
  claim if hops.size < 1 or hops.size > 50 {
    fails :bad_hop_count
  } else if hops.find_where(hop => hop.fault() is not none) is some(at) {
    fails :bad_hop(number, reason) and number == at + 1 and hops[at].fault() == reason
  } else {
    succeeds
  }

  // Each hop has just what its site answers for a single link.
  claim if succeeds { result.hops.size == hops.size }
  claim if succeeds {
    every at, hop in hops {
      result.hops[at] == hop.site.availability(hop.link, hop.counted_db())
    }
  }

  if not (1 <= hops.size <= route.max_hops) { fail :bad_hop_count }

  var answers = List<Availability>()
  for at, hop in hops {
    invariant answers.size == at
    invariant every done in 0..at { hops[done].fault() is none }

    answer = hop.site.availability(hop.link, hop.counted_db()) catch reason {
      fail :bad_hop(at + 1, reason)
    }

    answers.push(answer)
  }

  route.add_up(answers)
}

spec fn HopWithMargin.fault(self) -> Refusal? {
  if not is_supported_length(@link) { return :bad_length }
  if not is_supported(@link) { return :unsupported_frequency }
  if @has_bad_margin() { :bad_margin } else { none }
}

// Returns the margins with the least total that make a route available `target` percent of the
// time. A tie goes to the higher availability, and then to the smaller margin on the earlier hop.
pub fn plan_route(hops: [Hop], target: Percent) -> Plan fails RouteRefusal uses nothing {
  claim never panics except ["deep recursion"]

  // A ceiling is refused just as a margin would be, and that comes before anything about the
  // target.
  claim if route_availability(at_ceilings(hops)) fails reason { fails reason }
  claim if route_availability(at_ceilings(hops)) returns best {
    if target < 99 or target > 99.999 {
      fails :unsupported_target
    } else if best.end_to_end.reaches(target) {
      succeeds
    } else {
      fails :out_of_reach(given) and given == best.end_to_end
    }
  }

  claim if succeeds { are_within_ceilings(hops, result.margins) }
  claim if succeeds {
    result.availability == route_availability(with_margins(hops, result.margins))
  }

  claim if succeeds { result.availability.end_to_end.reaches(target) }

  best = route_availability(at_ceilings(hops))
  if not (fade.min_percent <= target <= fade.max_percent) { fail :unsupported_target }

  menus = menus_for(hops)
  proof ceilings_are_a_rival(hops, menus, best, target)
  choices =
    planner.best_plan(menus, route.outage_at(target)) else fail :out_of_reach(best.end_to_end)
  margins = choices.map(choice => choice.margin)
  proof choices_are_true(hops, menus, choices, margins)
  proof within_ceilings_is_no_better(hops, margins)
  Plan { margins, availability: route_availability(with_margins(hops, margins)) }
}

fn menus_for(hops: [Hop]) -> List<List<planner.Choice>> {
  claim are_menus_for(hops, result)

  hops.map(hop => planner.menu_for(hop.curve(), hop.most_db()))
}

fn Hop.curve(self) -> fade.FadeCurve { bands.fade_curve(@site.climate, @link) }

fn at_ceilings(hops: [Hop]) -> List<HopWithMargin> {
  claim result.size == hops.size
  claim every at, hop in hops {
    has_margin(result[at], hop, hop.ceiling_db else F64.infinity())
  }

  hops.map(hop => hop.with_margin(hop.most_db()))
}

fn with_margins(hops: [Hop], margins: [Margin]) -> List<HopWithMargin> {
  require margins.size == hops.size

  claim result.size == hops.size
  claim every at, hop in hops {
    has_margin(result[at], hop, decibels_in(margins[at].half_decibel_steps))
  }

  List.filled_by(hops.size, at => hops[at].with_margin(margins[at].decibels()))
}

spec fn has_margin(given: HopWithMargin, hop: Hop, margin_db: F64) -> Bool {
  identical(given, HopWithMargin {
    site: hop.site,
    link: hop.link,
    margin_db,
    ceiling_db: hop.ceiling_db,
  })
}

pub spec fn are_within_ceilings(hops: [Hop], margins: [Margin]) -> Bool {
  margins.size == hops.size and every at, hop in hops {
    if hop.ceiling_db is some(ceiling_db) {
      decibels_in(margins[at].half_decibel_steps) <= ceiling_db
    }
  }
}
