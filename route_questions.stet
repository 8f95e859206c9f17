// The questions about a route, which is a list of links at sites that are already loaded.

part of rainvault

pub type HopNumber = route.HopNumber
pub type Plan = route.Plan
pub type RouteAvailability = route.RouteAvailability
pub type RouteRefusal = route.RouteRefusal

// Returns the availability that a route has with these margins, from end to end and for each hop.
pub fn route_availability(hops: [HopWithMargin]) -> RouteAvailability fails RouteRefusal
    uses nothing {
  claim never panics except ["deep recursion"]
  claim if hops.size < 1 or hops.size > 50 {
    fails :bad_hop_count
  } else if hops.find_where(hop => hop.fault() is not none) is some(at) {
    fails :bad_hop(number, reason) and number == at + 1 and hops[at].fault() == reason
  } else {
    succeeds
  }

  // Each hop has just what its site answers for a single link.
  claim if succeeds { result.hops.size == hops.size }
  claim if succeeds {
    every at, hop in hops {
      result.hops[at] == hop.site.availability(hop.link, hop.counted_db())
    }
  }

  if not (1 <= hops.size <= route.max_hops) { fail :bad_hop_count }

  var answers = List<Availability>()
  for at, hop in hops {
    invariant answers.size == at
    invariant every done in 0..at { hops[done].fault() is none }

    answer = hop.site.availability(hop.link, hop.counted_db()) catch reason {
      fail :bad_hop(at + 1, reason)
    }

    answers.push(answer)
  }

  route.add_up(answers)
}

// Returns the margins with the least total that make a route available `target` percent of the
// time. A tie goes to the higher availability, and then to the smaller margin on the earlier hop.
pub fn plan_route(hops: [Hop], target: Percent) -> Plan fails RouteRefusal uses nothing {
  claim never panics except ["deep recursion"]

  // A ceiling is refused just as a margin would be, and that comes before anything about the
  // target.
  claim if route_availability(at_ceilings(hops)) fails reason { fails reason }
  claim if route_availability(at_ceilings(hops)) returns best {
    if target < 99 or target > 99.999 {
      fails :unsupported_target
    } else if best.end_to_end.reaches(target) {
      succeeds
    } else {
      fails :out_of_reach(given) and given == best.end_to_end
    }
  }

  claim if succeeds { are_within_ceilings(hops, result.margins) }
  claim if succeeds {
    result.availability == route_availability(with_margins(hops, result.margins))
  }

  claim if succeeds { result.availability.end_to_end.reaches(target) }

  best = route_availability(at_ceilings(hops))
  if not (fade.min_percent <= target <= fade.max_percent) { fail :unsupported_target }

  menus = menus_for(hops)
  proof ceilings_are_a_rival(hops, menus, best, target)
  choices =
    planner.best_plan(menus, route.outage_at(target)) else fail :out_of_reach(best.end_to_end)
  margins = choices.map(choice => choice.margin)
  proof choices_are_true(hops, menus, choices, margins)
  proof within_ceilings_is_no_better(hops, margins)
  Plan { margins, availability: route_availability(with_margins(hops, margins)) }
}

fn menus_for(hops: [Hop]) -> List<List<planner.Choice>> {
  claim are_menus_for(hops, result)

  hops.map(hop => planner.menu_for(hop.curve(), hop.most_db()))
}
