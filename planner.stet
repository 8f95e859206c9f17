// Shares out the outage that a route is allowed among its hops, for the least total margin.
//
// Margins come in steps, so giving each next step to the hop that gains most can miss the best
// plan. This works back from the last hop instead, and keeps the best plan so far for every outage.

import ./availability
import ./fade { FadeCurve }
import ./margin { Margin, decibels_in, max_steps }
import ./route { Outage, max_hops }

part proofs/planner

// A margin that a hop could have, and the outage that it would leave.
pub data Choice { margin: Margin, outage: Outage }

Choice is Ordered

// Returns each margin up to the ceiling that leaves a hop less outage than the step before it.
pub fn menu_for(curve: FadeCurve, ceiling_db: F64) -> List<Choice> {
  claim terminates
  claim is_menu_for(curve, ceiling_db, result)

  :at_least(most) = availability.given_by(curve, ceiling_db) else {
    prove every steps: Size {
      if decibels_in(steps) <= ceiling_db { outage_with(curve, steps) > 10_000 }
    } by {
      never_worse(curve, steps, ceiling_db)
    }

    return []
  }

  var menu = List<Choice>(), steps = 0
  loop {
    invariant 0 <= steps <= max_steps and decibels_in(steps) <= ceiling_db
    invariant every choice in menu {
      choice.margin.half_decibel_steps < steps
        and decibels_in(choice.margin.half_decibel_steps) <= ceiling_db
        and choice.outage == outage_with(curve, choice.margin.half_decibel_steps)
    }

    invariant every done in 0..steps { has_match(menu, done, outage_with(curve, done)) }
    decreases max_steps - steps

    step = Margin { half_decibel_steps: steps }
    given = availability.given_by(curve, step.decibels())
    if given is :at_least(percent) {
      outage = route.outage_at(percent)
      if menu.last()?.outage != outage { menu.push(Choice { margin: step, outage }) }
    }

    if given == :at_least(most) { return menu }

    // The ceiling gives more than this step does, so the next one is within it too.
    proof availability.only_whole_steps_count(curve, step, ceiling_db)
    steps += 1
  }
}

pub spec fn outage_with(curve: FadeCurve, steps: Size) -> Int {
  opaque
  route.outage_of(availability.given_by(curve, decibels_in(steps)))
}

// Whether a menu has a choice with at most this margin and this outage, unless that's over 1%.
pub spec fn has_match(menu: [Choice], steps: Int, outage: Int) -> Bool {
  outage > 10_000
    or menu.any(choice => choice.margin.half_decibel_steps <= steps and choice.outage <= outage)
}

// Each choice is within the ceiling and has its true outage, and no margin within the ceiling does
// better than all of them.
pub spec fn is_menu_for(curve: FadeCurve, ceiling_db: F64, menu: [Choice]) -> Bool {
  (every choice in menu {
    decibels_in(choice.margin.half_decibel_steps) <= ceiling_db
      and choice.outage == outage_with(curve, choice.margin.half_decibel_steps)
  })
    and (every steps: Size {
      if decibels_in(steps) <= ceiling_db { has_match(menu, steps, outage_with(curve, steps)) }
    })
    and has_match(menu, max_steps, route.outage_of(availability.given_by(curve, ceiling_db)))
}

// What a plan is judged by: its steps of margin, and then its outage.
type Cost { steps: Int, outage: Int }

Cost is Ordered

// A choice for each of a route's last few hops.
type Tail { choices: List<Choice>, cost: Cost }
  claim @cost.steps == total_steps(@choices) and @cost.outage == total_outage(@choices)
  // This keeps a route's total from overflowing.
  claim @cost.steps <= @choices.size * (1 << 56)

pub spec fn total_steps(plan: [Choice]) -> Int {
  plan.sum(choice => choice.margin.half_decibel_steps)
}

pub spec fn total_outage(plan: [Choice]) -> Int { plan.sum(choice => choice.outage) }

// Whether `a` has the smaller margin at the first hop where they differ, if there is one.
pub spec fn starts_no_higher(a: [Choice], b: [Choice]) -> Bool {
  if a.is_empty() or b.is_empty() { return true }
  a[0].margin.half_decibel_steps < b[0].margin.half_decibel_steps
    or (a[0].margin == b[0].margin and starts_no_higher(a[1..], b[1..]))
}

pub spec fn is_as_good(a: [Choice], b: [Choice]) -> Bool {
  if total_steps(a) != total_steps(b) { return total_steps(a) < total_steps(b) }
  if total_outage(a) != total_outage(b) { return total_outage(a) < total_outage(b) }
  starts_no_higher(a, b)
}

pub spec fn is_from(menus: [List<Choice>], plan: [Choice]) -> Bool {
  plan.size == menus.size and every at in 0..menus.size { menus[at].has(plan[at]) }
}

// Whether a plan is within the budget, and no better on any hop than something on its menu.
pub spec fn is_rival(menus: [List<Choice>], budget: Int, rival: [Choice]) -> Bool {
  rival.size == menus.size and total_outage(rival) <= budget and every at in 0..menus.size {
    has_match(menus[at], rival[at].margin.half_decibel_steps, rival[at].outage)
  }
}

// Takes one choice from each hop's menu, with at most this outage in all, or returns none if that
// can't be done. Of the plans with the least cost, it returns the one with the smallest margin on
// the first hop, then on the second, and so on.
pub fn best_plan(menus: [List<Choice>], allowed: Outage) -> List<Choice>? {
  require menus.size <= max_hops

  claim if result is some(plan) { is_from(menus, plan) and total_outage(plan) <= allowed }
  claim every rival: List<Choice> {
    if is_rival(menus, allowed, rival) { result is some(plan) and is_as_good(plan, rival) }
  }

  no_hops: Tail? = Tail { choices: [], cost: Cost { steps: 0, outage: 0 } }
  var tails = List.filled(allowed + 1, no_hops)
  for at, menu in reverse menus {
    invariant tails.size == allowed + 1

    // Each budget has the best plan for the hops that are done.
    invariant every budget in 0..=allowed { is_best(menus[at..], budget, tails[budget]) }

    longer = List.filled_by(allowed + 1, budget => best_tail(menu, tails, budget))
    prove every budget in 0..=allowed { is_best(menus[at..], budget, longer[budget]) } by {
      stays_best(menus[at..], tails, budget, longer[budget])
    }

    tails = longer
  }

  tails[allowed]?.choices
}

// Returns the best tail within `budget` that's one hop longer than those in `later`, which has the
// best of those for each budget.
fn best_tail(menu: [Choice], later: [Tail?], budget: Size) -> Tail? {
  proved require budget < later.size
  proved require every tail in later {
    if tail is some(rest) { rest.choices.size < max_hops }
  }

  claim is_best_step(menu, later, budget, result)

  var best: (Cost, Choice)? = none
  for at, choice in menu {
    invariant if best is some((cost, first)) {
      menu.has(first)
        and rest_after(first, later, budget) is some(rest)
        and cost.steps == first.margin.half_decibel_steps + rest.cost.steps
        and cost.outage == first.outage + rest.cost.outage
    }

    // No choice so far ranks ahead of `best`.
    invariant every other in menu[..at] {
      if rest_after(other, later, budget) is some(rest) {
        best is some((cost, first)) and ranks_no_worse(cost, first, other, rest)
      }
    }

    if choice.outage > budget { continue }
    rest = later[budget - choice.outage] else continue
    cost = Cost {
      steps: choice.margin.half_decibel_steps + rest.cost.steps,
      outage: choice.outage + rest.cost.outage,
    }

    if best is some(so_far) and so_far <= (cost, choice) { continue }
    best = (cost, choice)
  }

  (cost, first) = try best
  rest = later[budget - first.outage] else panic("the best choice had a tail after it")
  Tail { choices: [first] + rest.choices, cost }
}
