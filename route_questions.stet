// The questions about a route, which is a list of links at sites that are already loaded.

part of rainvault

pub type HopNumber = route.HopNumber
pub type Plan = route.Plan
pub type RouteAvailability = route.RouteAvailability
pub type RouteRefusal = route.RouteRefusal

// A hop that's still to be planned. Its ceiling is the most margin that its radios can give.
pub data Hop { site: Site, link: Link, ceiling_db: F64? = none }

pub data HopWithMargin { site: Site, link: Link, margin_db: F64 }

pub fn Hop.with_margin(self, margin_db: F64) -> HopWithMargin {
  HopWithMargin { site: @site, link: @link, margin_db }
}

fn Hop.most_db(self) -> F64 { @ceiling_db else F64.infinity() }

// Returns the availability that a route has with these margins, from end to end and for each hop.
pub fn route_availability(hops: [HopWithMargin]) -> RouteAvailability fails RouteRefusal
    uses nothing {
  claim never panics except ["deep recursion"]
  claim if hops.size < 1 or hops.size > 50 {
    fails :bad_hop_count
  } else if hops.find_where(hop => hop.fault() is not none) is some(at) {
    fails :bad_hop(number, reason) and number == at + 1 and hops[at].fault() == reason
  } else {
    succeeds
  }

  // Each hop has just what its site answers for a single link.
  claim if succeeds { result.hops.size == hops.size }
  claim if succeeds {
    every at, hop in hops {
      result.hops[at] == hop.site.availability(hop.link, hop.margin_db)
    }
  }

  if not (1 <= hops.size <= route.max_hops) { fail :bad_hop_count }

  var answers = List<Availability>()
  for at, hop in hops {
    invariant answers.size == at
    invariant every done in 0..at { hops[done].fault() is none }
    invariant every done in 0..at {
      answers[done] == hops[done].site.availability(hops[done].link, hops[done].margin_db)
    }

    answer = hop.site.availability(hop.link, hop.margin_db) catch reason {
      fail :bad_hop(at + 1, reason)
    }

    answers.push(answer)
  }

  route.add_up(answers)
}

spec fn HopWithMargin.fault(self) -> Refusal? {
  if not is_supported_length(@link) { return :bad_length }
  if not is_supported(@link) { return :unsupported_frequency }
  if @margin_db.is_nan() { :bad_margin } else { none }
}

// Raising the margins of any of a route's hops never lowers its availability.
pub proof fn route_availability_never_decreases(before: [HopWithMargin], after: [HopWithMargin]) {
  require before.size == after.size
  require every at, hop in before {
    identical(after[at], HopWithMargin { ..hop, margin_db: after[at].margin_db })
      and hop.margin_db <= after[at].margin_db
  }

  claim if route_availability(before) returns low and low.end_to_end is :at_least(percent) {
    route_availability(after).end_to_end.reaches(percent)
  }

  if route_availability(before) returns low {
    high = route_availability(after)
    prove every at in 0..before.size {
      route.outage_of(high.hops[at]) <= route.outage_of(low.hops[at])
    } by {
      availability_never_decreases(
        before[at].site,
        before[at].link,
        before[at].margin_db,
        after[at].margin_db,
      )
    }

    prove route.total_outage(high.hops) <= route.total_outage(low.hops)
  }
}

// Returns the margins with the least total that make a route available `target` percent of the
// time. A tie goes to the higher availability, and then to the smaller margin on the earlier hop.
pub fn plan_route(hops: [Hop], target: Percent) -> Plan fails RouteRefusal uses nothing {
  best = route_availability(hops.map(hop => hop.with_margin(hop.most_db()))).end_to_end
  if not (fade.min_percent <= target <= fade.max_percent) { fail :unsupported_target }

  menus = hops.map(hop => {
    planner.menu_for(bands.fade_curve(hop.site.climate, hop.link), hop.most_db())
  })

  choices = planner.best_plan(menus, route.outage_at(target)) else fail :out_of_reach(best)
  margins = choices.map(choice => choice.margin)
  planned = List.filled_by(hops.size, at => hops[at].with_margin(margins[at].decibels()))
  Plan { margins, availability: route_availability(planned) }
}
