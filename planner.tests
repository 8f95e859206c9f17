fn choice(steps: Size, outage: Outage) -> Choice {
  Choice { margin: Margin { half_decibel_steps: steps }, outage }
}

fn steps_in(plan: [Choice]) -> List<Int> { plan.map(each => Int(each.margin.half_decibel_steps)) }

fn best_steps(menus: [List<Choice>], allowed: Outage) -> List<Int>? {
  steps_in(try best_plan(menus, allowed))
}

test "the best plan may pass over the step that gains most" {
  menus: List<List<Choice>> = [[choice(0, 100), choice(1, 70)], [choice(0, 100), choice(2, 50)]]
  expect best_steps(menus, 200) == [0, 0]
  expect best_steps(menus, 199) == [1, 0]
  expect best_steps(menus, 150) == [0, 2]
  expect best_steps(menus, 120) == [1, 2]
  expect best_steps(menus, 119) is none
}

test "a tie goes to the least outage, and then to the smallest margin on the earliest hop" {
  steep: List<Choice> = [choice(0, 100), choice(1, 60)]
  gentle: List<Choice> = [choice(0, 100), choice(1, 70)]
  expect best_steps([steep, gentle], 190) == [1, 0]
  expect best_steps([gentle, steep], 190) == [0, 1]
  expect best_steps([steep, steep, steep], 290) == [0, 0, 1]
}

test "a hop with no choices leaves no plan" {
  expect best_plan([[choice(0, 10)], []], 10_000) is none
}

// These are small, so that plans often tie.
type FewSteps = Int where 0 <= it <= 3
type SmallOutage = Int where 10 <= it <= 14
type SmallMenu = List<(FewSteps, SmallOutage)> where 1 <= it.size <= 4
type SmallRoute = List<SmallMenu> where 1 <= it.size <= 4

fn every_plan(menus: [List<Choice>]) -> List<List<Choice>> {
  var plans: List<List<Choice>> = [[]]
  for menu in menus {
    plans = plans.flat_map(plan => menu.map(next => plan + [next]))
  }

  plans
}

test "the plan is the one that trying them all finds" (drawn: SmallRoute) {
  menus = drawn.map(menu => menu.map(((steps, outage)) => choice(steps, outage)))
  plans = every_plan(menus)
  for allowed in 10..=14 * menus.size {
    ranks = plans
      .map(plan => (steps_in(plan).sum(), plan.sum(each => each.outage), steps_in(plan)))
      .filter(rank => rank.1 <= allowed)
    found = best_plan(menus, allowed)
    expect found.map(plan => (steps_in(plan).sum(), plan.sum(each => each.outage), steps_in(plan)))
      == ranks.sorted().first()
  }
}
