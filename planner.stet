// Shares out the outage that a route is allowed among its hops, for the least total margin.
//
// Margins come in steps, so giving each next step to the hop that gains most can miss the best
// plan. This works back from the last hop instead, and keeps the best plan so far for every outage.

import ./availability
import ./fade { FadeCurve }
import ./margin { Margin }
import ./route { Outage, max_hops }

// No fade needs more than this, which is `margin.max_fade_db` in steps.
const max_steps = 2_000_000_000_000

// A margin that a hop could have, and the outage that it would leave.
pub data Choice { margin: Margin, outage: Outage }

// Returns each margin up to the ceiling that leaves a hop less outage than the step before it.
pub fn menu_for(curve: FadeCurve, ceiling_db: F64) -> List<Choice> {
  at_ceiling = availability.given_by(curve, ceiling_db)
  var menu = List<Choice>()
  for steps in 0..=max_steps {
    margin = Margin { half_decibel_steps: steps }
    if not (margin.decibels() <= ceiling_db) { break }
    given = availability.given_by(curve, margin.decibels())
    if given is :at_least(percent) {
      outage = route.outage_at(percent)
      if menu.last()?.outage != outage { menu.push(Choice { margin, outage }) }
    }

    if given == at_ceiling { break }
  }

  menu
}

// What a plan is judged by: its steps of margin, and then its outage.
type Cost { steps: Int, outage: Int }

Cost is Ordered

// A choice for each of a route's last few hops.
type Tail { choices: List<Choice>, cost: Cost }

// Takes one choice from each hop's menu, with at most this outage in all, or returns none if that
// can't be done. Of the plans with the least cost, it returns the one with the smallest margin on
// the first hop, then on the second, and so on.
pub fn best_plan(menus: [List<Choice>], allowed: Outage) -> List<Choice>? {
  require menus.size <= max_hops

  no_hops: Tail? = Tail { choices: [], cost: Cost { steps: 0, outage: 0 } }
  var tails = List.filled(allowed + 1, no_hops)
  for menu in reverse menus {
    tails = List.filled_by(allowed + 1, budget => best_tail(menu, tails, budget))
  }

  tails[allowed]?.choices
}

// Returns the best tail within `budget` that's one hop longer than those in `later`, which has the
// best of those for each budget.
fn best_tail(menu: [Choice], later: [Tail?], budget: Size) -> Tail? {
  var best: (Cost, Margin, Size)? = none
  for at, choice in menu {
    if choice.outage > budget { continue }
    rest = later[budget - choice.outage] else continue
    cost = Cost {
      steps: choice.margin.half_decibel_steps + rest.cost.steps,
      outage: choice.outage + rest.cost.outage,
    }

    if best is some(other) and (other.0, other.1) <= (cost, choice.margin) { continue }
    best = (cost, choice.margin, at)
  }

  (cost, _, at) = try best
  rest = try later[budget - menu[at].outage]
  Tail { choices: [menu[at]] + rest.choices, cost }
}
