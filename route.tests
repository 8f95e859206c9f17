import ./samples { at_least }

test "outages of exactly 1% still give 99%, and any more doesn't" {
  enough = add_up(at_least([99.6, 99.4]))
  expect enough.end_to_end == :at_least(99) and enough.outage_minutes_per_year == 5260

  short = add_up(at_least([99.6, 99.3999]))
  expect short.end_to_end == :below_99 and short.outage_minutes_per_year is none
  expect short.weakest_hop == 2
}

test "the minutes are rounded up, from a year of 525,960" {
  (percent, minutes) = each((Covered(99.999), 6), (99.9981, 10), (99.998, 11), (99.5, 2630))
  expect add_up(at_least([percent])).outage_minutes_per_year == minutes
}

test "the weakest hop is the first of the lowest, and all hops below 99% tie" {
  expect add_up(at_least([99.99, 99.9, 99.95, 99.9])).weakest_hop == 2
  expect add_up([:at_least(99), :below_99, :below_99]).weakest_hop == 2
}

test "one hop below 99% puts its route there" {
  expect add_up([:below_99]).end_to_end == :below_99
  expect add_up([:at_least(99.999), :below_99]).end_to_end == :below_99
}

test "a route's answer is shown with a line for each hop" {
  expect "{add_up(at_least([99.9, 99.75]))}" == """
    route: at least 99.65%, with an outage of at most 1,841 minutes a year
    hop 1: at least 99.9%
    hop 2: at least 99.75% (weakest)
    """
  expect "{add_up([:below_99, :at_least(99.991)])}"
    == "route: below 99%\nhop 1: below 99% (weakest)\nhop 2: at least 99.991%"
}

test "a refusal is shown with its reason" {
  expect "{RouteRefusal.bad_hop_count}" == "a route has to have from 1 to 50 hops"
  expect "{RouteRefusal.bad_hop(2, :bad_margin)}" == "hop 2: the margin isn't a number"
  expect "{RouteRefusal.unsupported_target}"
    == "the target availability has to be from 99% to 99.999%"
  expect "{RouteRefusal.out_of_reach(:at_least(99.989))}"
    == "the target is out of reach, and the route's best is at least 99.989%"
}
