// What's proved about several questions on a route, and why. The public claims come first. The
// lemmas after them tie the planner's menus and choices to the answers that a route's sites give.
//
// A few steps here and in proofs/planner.stet could be pruned, but a caller's release has to find
// these proofs again by itself. Run slow/cold_releases.sh after removing any.

part of rainvault

// Whatever margin a hop is given, its ceiling is enough for all that it's promised, and so for all
// that its route is.
pub proof fn no_answer_counts_more_than_a_ceiling(
  hops: [HopWithMargin],
  at: Size,
  hop: Hop,
  margin_db: F64,
) {
  require at < hops.size, identical(hops[at], hop.with_margin(margin_db))

  claim if hop.ceiling_db is some(ceiling_db)
      and route_availability(hops) returns answer
      and answer.hops[at] is :at_least(percent) {
    hop.site.is_enough(hop.link, ceiling_db, percent)
  }
}

// Raising the margins of any of a route's hops never lowers its availability.
pub proof fn route_availability_never_decreases(before: [HopWithMargin], after: [HopWithMargin]) {
  require before.size == after.size
  require every at, hop in before {
    identical(after[at], HopWithMargin { ..hop, margin_db: after[at].margin_db })
      and hop.margin_db <= after[at].margin_db
  }

  claim if route_availability(before) returns low and low.end_to_end is :at_least(percent) {
    route_availability(after).end_to_end.reaches(percent)
  }

  if route_availability(before) returns low {
    high = route_availability(after)
    prove every at in 0..before.size {
      route.outage_of(high.hops[at]) <= route.outage_of(low.hops[at])
    } by {
      availability_never_decreases(
        before[at].site,
        before[at].link,
        before[at].counted_db(),
        after[at].counted_db(),
      )
    }

    prove route.total_outage(high.hops) <= route.total_outage(low.hops)
  }
}

// If any margins within the ceilings reach the target, there's a plan, and it's at least as good:
// by its total, then by its availability, and then by the first hop where they differ.
pub proof fn no_margins_beat_the_plan(
  hops: [Hop],
  target: Covered,
  others: [Margin],
  theirs: RouteAvailability,
) {
  require are_within_ceilings(hops, others)
  require route_availability(with_margins(hops, others)) returns answer and answer == theirs
  require theirs.end_to_end.reaches(target)

  claim plan_route(hops, target) returns plan and is_as_good(plan, others, theirs)

  prove every at in 0..hops.size { at_ceilings(hops)[at].fault() is none }

  within_ceilings_is_no_better(hops, others)
  menus = menus_for(hops)
  rival = choices_of(theirs.hops, others.map(each => each.half_decibel_steps))
  margins_are_a_rival(hops, menus, target, others, theirs, rival)
  choices = planner.best_plan(menus, route.outage_at(target)) else never
  prove planner.is_as_good(choices, rival)
  margins = choices.map(choice => choice.margin)
  choices_are_true(hops, menus, choices, margins)
  plan = plan_route(hops, target)
  prove plan.margins == margins
  prove total_steps(margins) == planner.total_steps(choices)
  prove total_steps(others) == planner.total_steps(rival)
  prove route.total_outage(plan.availability.hops) == planner.total_outage(choices)
  if planner.starts_no_higher(choices, rival) {
    prove every at in 0..others.size {
      if margins[..at] == others[..at] {
        margins[at].half_decibel_steps <= others[at].half_decibel_steps
      }
    } by {
      planner.first_difference(choices, rival, at)
    }
  }
}

spec fn is_as_good(plan: Plan, others: [Margin], theirs: RouteAvailability) -> Bool {
  if total_steps(plan.margins) != total_steps(others) {
    return total_steps(plan.margins) < total_steps(others)
  }

  if plan.availability.end_to_end != theirs.end_to_end {
    return theirs.end_to_end is :at_least(percent) and plan.availability.end_to_end.reaches(percent)
  }

  plan.margins.size == others.size and every at in 0..others.size {
    if plan.margins[..at] == others[..at] {
      plan.margins[at].half_decibel_steps <= others[at].half_decibel_steps
    }
  }
}

spec fn total_steps(margins: [Margin]) -> Int { margins.sum(each => each.half_decibel_steps) }

// Swapping any of a route's sites for others with the same band tops changes no answer or refusal.
pub proof fn only_the_bands_show_in_an_answer(a: [HopWithMargin], b: [HopWithMargin]) {
  require a.size == b.size
  require every at, hop in a {
    identical(b[at], HopWithMargin { ..hop, site: b[at].site })
      and b[at].site.band_top() == hop.site.band_top()
  }

  claim if route_availability(a) returns answer { route_availability(b) == answer }
  claim if route_availability(a) fails reason { route_availability(b) fails reason }

  prove every at in 0..a.size { identical(a[at].site.climate, b[at].site.climate) }

  if route_availability(a) returns first {
    second = route_availability(b)
    prove every at in 0..a.size { first.hops[at] == second.hops[at] }
    prove first.weakest_hop == second.weakest_hop
  }
}

pub proof fn only_the_bands_show_in_a_plan(a: [Hop], b: [Hop], target: Percent) {
  require a.size == b.size
  require every at, hop in a {
    identical(b[at], Hop { ..hop, site: b[at].site })
      and b[at].site.band_top() == hop.site.band_top()
  }

  claim if plan_route(a, target) returns plan { plan_route(b, target) == plan }
  claim if plan_route(a, target) fails reason { plan_route(b, target) fails reason }

  only_the_bands_show_in_an_answer(at_ceilings(a), at_ceilings(b))
  prove every at in 0..a.size { identical(a[at].site.climate, b[at].site.climate) }
  prove every at in 0..a.size { menus_for(a)[at] == menus_for(b)[at] }
  prove menus_for(a) == menus_for(b)
  if plan_route(a, target) returns plan {
    only_the_bands_show_in_an_answer(with_margins(a, plan.margins), with_margins(b, plan.margins))
  }
}

spec fn are_menus_for(hops: [Hop], menus: [List<planner.Choice>]) -> Bool {
  menus.size == hops.size and every at in 0..hops.size {
    planner.is_menu_for(hops[at].curve(), hops[at].most_db(), menus[at])
  }
}

// A route's answer as the planner would see it. A spec function needs a value for every input, but
// no proof reaches either fallback: each gives steps for every hop, and only asks about a route
// that reaches its target, so that no hop's outage is over 1%.
spec fn choices_of(hops: [Availability], steps: [Size]) -> [planner.Choice] {
  range_list(0, hops.size).map(at => planner.Choice {
    margin: Margin { half_decibel_steps: steps.get(at) else 0 },
    outage: route.Outage.of(route.outage_of(hops[at])) else 10_000,
  })
}

proof fn ceilings_are_a_rival(
  hops: [Hop],
  menus: [List<planner.Choice>],
  best: RouteAvailability,
  target: Covered,
) {
  require are_menus_for(hops, menus)
  require route_availability(at_ceilings(hops)) returns answer and answer == best

  claim if best.end_to_end.reaches(target) {
    any rival: List<planner.Choice> { planner.is_rival(menus, route.outage_at(target), rival) }
  }

  if best.end_to_end.reaches(target) {
    // A ceiling may be infinite, so the most steps that any fade needs stand in for it.
    rival = choices_of(best.hops, best.hops.map(_ => Size(margin.max_steps)))

    prove planner.total_outage(rival) == route.total_outage(best.hops)
  }
}

proof fn choices_are_true(
  hops: [Hop],
  menus: [List<planner.Choice>],
  choices: [planner.Choice],
  margins: [Margin],
) {
  require are_menus_for(hops, menus), planner.is_from(menus, choices)
  require route_availability(at_ceilings(hops)) returns _
  require margins == choices.map(choice => choice.margin)

  claim are_within_ceilings(hops, margins)
  claim route_availability(with_margins(hops, margins)) returns answer
    and route.total_outage(answer.hops) == planner.total_outage(choices)

  prove every at in 0..hops.size {
    margins[at].decibels() <= hops[at].most_db()
      and choices[at].outage
        == planner.outage_with(hops[at].curve(), margins[at].half_decibel_steps)
  }

  answer = route_availability(with_margins(hops, margins))
  prove every at in 0..hops.size { route.outage_of(answer.hops[at]) == choices[at].outage }
}

proof fn within_ceilings_is_no_better(hops: [Hop], margins: [Margin]) {
  require are_within_ceilings(hops, margins)

  claim if route_availability(at_ceilings(hops)) returns best
      and route_availability(with_margins(hops, margins)) returns answer
      and answer.end_to_end is :at_least(percent) {
    best.end_to_end.reaches(percent)
  }

  if route_availability(at_ceilings(hops)) returns _ {
    prove every at in 0..hops.size { at_ceilings(hops)[at].fault() is none }
    route_availability_never_decreases(with_margins(hops, margins), at_ceilings(hops))
  }
}

proof fn margins_are_a_rival(
  hops: [Hop],
  menus: [List<planner.Choice>],
  target: Covered,
  others: [Margin],
  theirs: RouteAvailability,
  rival: [planner.Choice],
) {
  require are_menus_for(hops, menus), are_within_ceilings(hops, others)
  require route_availability(with_margins(hops, others)) returns answer and answer == theirs
  require theirs.end_to_end.reaches(target)
  require rival == choices_of(theirs.hops, others.map(each => each.half_decibel_steps))

  claim planner.is_rival(menus, route.outage_at(target), rival)
  claim planner.total_outage(rival) == route.total_outage(theirs.hops)
  claim every at in 0..hops.size { rival[at].margin == others[at] }

  prove rival.size == hops.size
  prove every at in 0..hops.size { rival[at].margin == others[at] }
  prove every at in 0..hops.size {
    theirs.hops[at] == availability.given_by(hops[at].curve(), others[at].decibels())
  }

  prove every at in 0..hops.size { rival[at].outage == route.outage_of(theirs.hops[at]) }
  prove every at in 0..hops.size {
    rival[at].outage == planner.outage_with(hops[at].curve(), others[at].half_decibel_steps)
  }

  prove planner.total_outage(rival) == route.total_outage(theirs.hops)
}
