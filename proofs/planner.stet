// Why the planner's menus leave out nothing useful, and why no plan beats the one that it finds.

part of planner

proof fn never_worse(curve: FadeCurve, steps: Size, ceiling_db: F64) {
  require decibels_in(steps) <= ceiling_db

  claim outage_with(curve, steps) >= route.outage_of(availability.given_by(curve, ceiling_db))

  availability.never_decreases(curve, decibels_in(steps), ceiling_db)
}

spec fn is_best(menus: [List<Choice>], budget: Int, tail: Tail?) -> Bool {
  (if tail is some(found) {
    is_from(menus, found.choices) and found.cost.outage <= budget
  })
    and every rival: List<Choice> {
      if is_rival(menus, budget, rival) { tail is some(found) and is_as_good(found.choices, rival) }
    }
}

spec fn rest_after(first: Choice, later: [Tail?], budget: Int) -> Tail? {
  if 0 <= budget - first.outage < later.size { later[budget - first.outage] } else { none }
}

spec fn ranks_no_worse(cost: Cost, first: Choice, other: Choice, rest: Tail) -> Bool {
  steps = other.margin.half_decibel_steps + rest.cost.steps
  outage = other.outage + rest.cost.outage
  if cost.steps != steps { return cost.steps < steps }
  if cost.outage != outage { return cost.outage < outage }
  if first.margin != other.margin {
    return first.margin.half_decibel_steps < other.margin.half_decibel_steps
  }

  first.outage <= other.outage
}

// Whether a tail is the best that can be made from a choice on the menu and a tail in `later`.
spec fn is_best_step(menu: [Choice], later: [Tail?], budget: Int, tail: Tail?) -> Bool {
  (if tail is some(found) {
    found.choices.size > 0
      and menu.has(found.choices[0])
      and rest_after(found.choices[0], later, budget) is some(rest)
      and found.choices[1..] == rest.choices
  })
    and every other in menu {
      if rest_after(other, later, budget) is some(rest) {
        tail is some(found) and ranks_no_worse(found.cost, found.choices[0], other, rest)
      }
    }
}

proof fn stays_best(menus: [List<Choice>], later: [Tail?], budget: Int, tail: Tail?) {
  require 0 < menus.size <= max_hops, 0 <= budget < later.size
  require every left in 0..later.size { is_best(menus[1..], left, later[left]) }
  require is_best_step(menus[0], later, budget, tail)

  claim is_best(menus, budget, tail)

  prove every rival: List<Choice> {
    if is_rival(menus, budget, rival) { tail is some(found) and is_as_good(found.choices, rival) }
  } by {
    if is_rival(menus, budget, rival) { beats_rival(menus, later, budget, tail, rival) }
  }
}

// This applies `is_best` to one rival, which the prover is slow to do by itself.
proof fn beats_one(menus: [List<Choice>], budget: Int, tail: Tail?, rival: List<Choice>) {
  // A lemma's lists can have any size, but `is_best` is only about those that code can hold.
  require menus.size <= max_hops
  require is_best(menus, budget, tail), is_rival(menus, budget, rival)

  claim tail is some(found) and is_as_good(found.choices, rival)
}

// The menu has a stand-in for the rival's first choice, and `later` has a tail to follow it that's
// as good as the rest of the rival.
proof fn beats_rival(
  menus: [List<Choice>],
  later: [Tail?],
  budget: Int,
  tail: Tail?,
  rival: [Choice],
) {
  require 0 < menus.size <= max_hops, 0 <= budget < later.size
  require every left in 0..later.size { is_best(menus[1..], left, later[left]) }
  require is_best_step(menus[0], later, budget, tail)
  require is_rival(menus, budget, rival)

  claim tail is some(found) and is_as_good(found.choices, rival)

  prove has_match(menus[0], rival[0].margin.half_decibel_steps, rival[0].outage)

  stand_in = menus[0].first_where(
    choice => choice.margin.half_decibel_steps <= rival[0].margin.half_decibel_steps
      and choice.outage <= rival[0].outage
  ) else never
  prove total_outage(rival) == rival[0].outage + total_outage(rival[1..])
  prove total_steps(rival) == rival[0].margin.half_decibel_steps + total_steps(rival[1..])
  prove is_rival(menus[1..], budget - stand_in.outage, rival[1..])
  beats_one(menus[1..], budget - stand_in.outage, later[budget - stand_in.outage], rival[1..])
  prove rest_after(stand_in, later, budget) is some(rest) and is_as_good(rest.choices, rival[1..])
  found = tail else never
  first = found.choices[0]
  if first.outage <= rival[0].outage {
    prove is_rival(menus[1..], budget - first.outage, rival[1..])
    beats_one(menus[1..], budget - first.outage, later[budget - first.outage], rival[1..])
  }

  prove total_outage(found.choices) == first.outage + total_outage(found.choices[1..])
  prove total_steps(found.choices)
    == first.margin.half_decibel_steps + total_steps(found.choices[1..])
}

pub proof fn first_difference(a: [Choice], b: [Choice], at: Int) {
  require starts_no_higher(a, b), 0 <= at < a.size, at < b.size
  require every before in 0..at { a[before].margin == b[before].margin }

  claim a[at].margin.half_decibel_steps <= b[at].margin.half_decibel_steps
  decreases at

  if at > 0 { first_difference(a[1..], b[1..], at - 1) }
}
