// Ties the planner's menus and choices to the answers that a route's sites give.

part of rainvault

spec fn are_menus_for(hops: [Hop], menus: [List<planner.Choice>]) -> Bool {
  menus.size == hops.size and every at in 0..hops.size {
    planner.is_menu_for(hops[at].curve(), hops[at].most_db(), menus[at])
  }
}

spec fn choices_of(hops: [Availability], steps: [Size]) -> [planner.Choice] {
  range_list(0, hops.size).map(at => planner.Choice {
    margin: Margin { half_decibel_steps: steps.get(at) else 0 },
    outage: route.Outage.of(route.outage_of(hops[at])) else 10_000,
  })
}

proof fn ceilings_are_a_rival(
  hops: [Hop],
  menus: [List<planner.Choice>],
  best: RouteAvailability,
  target: Covered,
) {
  require are_menus_for(hops, menus)
  require route_availability(at_ceilings(hops)) returns answer and answer == best

  claim if best.end_to_end.reaches(target) {
    any rival: List<planner.Choice> { planner.is_rival(menus, route.outage_at(target), rival) }
  }

  if best.end_to_end.reaches(target) {
    rival = choices_of(best.hops, best.hops.map(_ => Size(margin.max_steps)))

    prove planner.total_outage(rival) == route.total_outage(best.hops)
  }
}

proof fn choices_are_true(
  hops: [Hop],
  menus: [List<planner.Choice>],
  choices: [planner.Choice],
  margins: [Margin],
) {
  require are_menus_for(hops, menus), planner.is_from(menus, choices)
  require route_availability(at_ceilings(hops)) returns _
  require margins == choices.map(choice => choice.margin)

  claim are_within_ceilings(hops, margins)
  claim route_availability(with_margins(hops, margins)) returns answer
    and route.total_outage(answer.hops) == planner.total_outage(choices)

  prove every at in 0..hops.size {
    margins[at].decibels() <= hops[at].most_db()
      and choices[at].outage
        == planner.outage_with(hops[at].curve(), margins[at].half_decibel_steps)
  }

  answer = route_availability(with_margins(hops, margins))
  prove every at in 0..hops.size { route.outage_of(answer.hops[at]) == choices[at].outage }
}

proof fn within_ceilings_is_no_better(hops: [Hop], margins: [Margin]) {
  require are_within_ceilings(hops, margins)

  claim if route_availability(at_ceilings(hops)) returns best
      and route_availability(with_margins(hops, margins)) returns answer
      and answer.end_to_end is :at_least(percent) {
    best.end_to_end.reaches(percent)
  }

  if route_availability(at_ceilings(hops)) returns _ {
    prove every at in 0..hops.size { at_ceilings(hops)[at].fault() is none }
    route_availability_never_decreases(with_margins(hops, margins), at_ceilings(hops))
  }
}

proof fn margins_are_a_rival(
  hops: [Hop],
  menus: [List<planner.Choice>],
  target: Covered,
  others: [Margin],
  theirs: RouteAvailability,
  rival: [planner.Choice],
) {
  require are_menus_for(hops, menus), are_within_ceilings(hops, others)
  require route_availability(with_margins(hops, others)) returns answer and answer == theirs
  require theirs.end_to_end.reaches(target)
  require rival == choices_of(theirs.hops, others.map(each => each.half_decibel_steps))

  claim planner.is_rival(menus, route.outage_at(target), rival)
  claim planner.total_outage(rival) == route.total_outage(theirs.hops)
  claim every at in 0..hops.size { rival[at].margin == others[at] }

  prove rival.size == hops.size
  prove every at in 0..hops.size { rival[at].margin == others[at] }
  prove every at in 0..hops.size {
    theirs.hops[at] == availability.given_by(hops[at].curve(), others[at].decibels())
  }

  prove every at in 0..hops.size { rival[at].outage == route.outage_of(theirs.hops[at]) }
  prove every at in 0..hops.size {
    rival[at].outage == planner.outage_with(hops[at].curve(), others[at].half_decibel_steps)
  }

  prove planner.total_outage(rival) == route.total_outage(theirs.hops)
}
