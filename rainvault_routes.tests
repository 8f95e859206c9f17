// Asks about routes as a caller would, at sites that are loaded from files.

import random
import system { FakeDisk }
import ./rainvault {
  Covered, Hop, HopWithMargin, Link, Percent, Plan, Polarization, Site, plan_route,
  route_availability,
}
import ./samples { at_least, link_a, link_b, link_c, stormy_year }
import ./sites { site_from }

with Fs, Disk, FileInfo, FileControl = FakeDisk.new()

fn harbor() -> Site { site_from(stormy_year("2", "36"), "harbor") }
fn ridge() -> Site { site_from(stormy_year("12", "60"), "ridge") }

const not_a_number = 0.0 / 0.0

// The hops A, B and C.
fn usual_route() -> List<Hop> {
  site = harbor()
  [Hop { site, link: link_a }, Hop { site: ridge(), link: link_b }, Hop { site, link: link_c }]
}

fn with_margins(hops: [Hop], margins_db: [F64]) -> List<HopWithMargin> {
  List.filled_by(hops.size, at => hops[at].with_margin(margins_db[at]))
}

test "a route's outage is the sum of its hops'" {
  hops = usual_route()
  even = route_availability(with_margins(hops, [17.0, 29.0, 3.5]))
  expect even.hops == at_least([99.9902, 99.9901, 99.9913])
  expect even.end_to_end == :at_least(99.9716)
  expect even.outage_minutes_per_year == 150 and even.weakest_hop == 2

  between_steps = route_availability(with_margins(hops, [25.4, 30.4, 10.4]))
  expect between_steps.hops == at_least([99.997, 99.991, 99.999])
  expect between_steps.end_to_end == :at_least(99.987)
  expect between_steps.outage_minutes_per_year == 69 and between_steps.weakest_hop == 2

  ample = route_availability(with_margins(hops, [100.0, 100.0, 100.0]))
  expect ample.end_to_end == :at_least(99.997)
  expect ample.outage_minutes_per_year == 16 and ample.weakest_hop == 1
}

test "a route's report marks its weakest hop" {
  expect "{route_availability(with_margins(usual_route(), [25.0, 35.0, 2.0]))}" == """
    route: at least 99.9552%, with an outage of at most 236 minutes a year
    hop 1: at least 99.997%
    hop 2: at least 99.9943%
    hop 3: at least 99.9639% (weakest)
    """
}

test "a route is below 99% if a hop is, or if its outages are over 1%" {
  hops = usual_route()
  weak_hops = route_availability(with_margins(hops, [1.0, 30.0, -1.0]))
  expect weak_hops.hops == [:below_99, :at_least(99.991), :below_99]
  expect weak_hops.end_to_end == :below_99
  expect weak_hops.outage_minutes_per_year is none and weak_hops.weakest_hop == 1

  weak_sum = route_availability(with_margins([hops[0], hops[0]], [2.0, 2.0]))
  expect weak_sum.hops == at_least([99.1492, 99.1492])
  expect weak_sum.end_to_end == :below_99 and weak_sum.outage_minutes_per_year is none
}

test "a route has 1 to 50 hops, which is checked before any hop is" {
  hop = HopWithMargin { site: harbor(), link: link_a, margin_db: 28.0 }
  expect route_availability([hop]).end_to_end == :at_least(99.998)
  expect route_availability(List.filled(50, hop)).end_to_end == :at_least(99.9)
  expect route_availability([]) fails :bad_hop_count
  expect route_availability(List.filled(51, hop)) fails :bad_hop_count

  bad_hop = HopWithMargin { ..hop, margin_db: not_a_number }
  expect route_availability(List.filled(51, bad_hop)) fails :bad_hop_count
  expect route_availability(List.filled(49, hop) + [bad_hop]) fails :bad_hop(50, :bad_margin)
}

test "the first bad hop is refused, for its length, then its frequency, then its margin" {
  var hops = with_margins(usual_route(), [30.0, 30.0, 30.0])
  hops[2].link.frequency_ghz = 0.5
  hops[2].margin_db = not_a_number
  expect route_availability(hops) fails :bad_hop(3, :unsupported_frequency)
  hops[2].link.length_km = 0.0
  expect route_availability(hops) fails :bad_hop(3, :bad_length)

  hops[2] = HopWithMargin { ..hops[0], link: Link { ..link_c, frequency_ghz: 0.5 } }
  hops[1].link.length_km = 61.0
  expect route_availability(hops) fails :bad_hop(2, :bad_length)
  hops[0].margin_db = not_a_number
  expect route_availability(hops) fails :bad_hop(1, :bad_margin)
}

test "a hop's margin counts only up to its ceiling" {
  site = site_from(stormy_year("1", "36"), "harbor")
  cases: List<(F64?, F64, Covered, Int)> = [
    (17.0, 25.0, 99.9902, 52),
    (17.4, 25.0, 99.9902, 52),
    (17.0, F64.infinity(), 99.9902, 52),
    (17.0, 15.0, 99.9863, 73),
    (17.4, 15.0, 99.9863, 73),
    (none, 25.0, 99.997, 16),
  ]

  for (ceiling_db, margin_db, percent, minutes) in cases {
    answer = route_availability([Hop { site, link: link_a, ceiling_db }.with_margin(margin_db)])
    expect answer.end_to_end == :at_least(percent) and answer.outage_minutes_per_year == minutes
  }

  hop = Hop { site, link: link_a, ceiling_db: -1.0 }
  expect route_availability([hop.with_margin(25.0)]).end_to_end == :below_99
}

test "a hop keeps its ceiling when its margin is changed" {
  var given = Hop { site: harbor(), link: link_a, ceiling_db: 17.0 }.with_margin(15.0)
  given.margin_db = 25.0
  expect route_availability([given]).end_to_end == :at_least(99.9902)
}

test "a hop is refused for a bad margin if its margin or its ceiling isn't a number" {
  site = site_from(stormy_year("1", "36"), "harbor")
  for (ceiling_db, margin_db) in [(not_a_number, 25.0), (17.0, not_a_number)] {
    hop = Hop { site, link: link_a, ceiling_db }
    expect route_availability([hop.with_margin(margin_db)]) fails :bad_hop(1, :bad_margin)
  }
}

fn margins_db_in(plan: Plan) -> List<F64> { plan.margins.map(margin => margin.decibels()) }

fn with_ceiling(take hops: List<Hop>, number: Int, ceiling_db: F64) -> List<Hop> {
  hops[number - 1].ceiling_db = ceiling_db
  hops
}

test "each hop of a route is held to its own ceiling" {
  hops = with_ceiling(with_ceiling(usual_route(), 1, 17.0), 3, 6.9)
  answer = route_availability(with_margins(hops, [30.0, 30.0, 30.0]))
  expect answer.hops == at_least([99.9902, 99.991, 99.9988])
  expect answer.end_to_end == :at_least(99.98)
  expect answer.outage_minutes_per_year == 106 and answer.weakest_hop == 1
}

test "a plan has the least total margin that reaches the target" {
  hops = usual_route()
  four_nines = plan_route(hops, 99.99)
  expect margins_db_in(four_nines) == [24.5, 35.5, 6.5]
  expect four_nines.availability.end_to_end == :at_least(99.9902)
  expect four_nines.availability.outage_minutes_per_year == 52
  expect four_nines.availability.weakest_hop == 2
  expect four_nines.availability == route_availability(with_margins(hops, [24.5, 35.5, 6.5]))

  three_nines = plan_route(hops, 99.9)
  expect margins_db_in(three_nines) == [10.0, 15.0, 3.5]
  expect three_nines.availability.end_to_end == :at_least(99.9033)
  expect three_nines.availability.outage_minutes_per_year == 509
}

test "a plan for one hop is the single link's margin" {
  hops = usual_route()
  expect margins_db_in(plan_route([hops[0]], 99.99)) == [17.0]

  targets: List<Covered> = [99, 99.0001, 99.5, 99.9, 99.99, 99.9989, 99.999]
  for hop in hops {
    for target in targets {
      expect plan_route([hop], target).margins == [hop.site.margin(hop.link, target)]
    }
  }
}

test "a plan stays within the whole steps of its ceilings" {
  hops = usual_route()
  plan = plan_route(with_ceiling(hops, 1, 22.4), 99.99)
  expect margins_db_in(plan) == [22.0, 38.0, 7.0]
  expect plan.availability.end_to_end == :at_least(99.99)
  expect plan.availability.outage_minutes_per_year == 53 and plan.availability.weakest_hop == 1

  expect plan_route(with_ceiling(hops, 1, 22.0), 99.99) == plan
  for ceiling_db in [24.5, 1e300, F64.infinity()] {
    expect plan_route(with_ceiling(hops, 1, ceiling_db), 99.99) == plan_route(hops, 99.99)
  }
}

test "a target that's out of reach is refused with the route's best" {
  hops = usual_route()
  expect plan_route(with_ceiling(hops, 2, 30.4), 99.99) fails :out_of_reach(:at_least(99.989))
  for ceiling_db in [1.0, 0.0, -0.1, -F64.infinity()] {
    expect plan_route(with_ceiling(hops, 1, ceiling_db), 99.99) fails :out_of_reach(:below_99)
  }

  expect margins_db_in(plan_route(hops, 99.997)) == [33.5, 56.5, 7.0]
  expect plan_route(hops, 99.9971) fails :out_of_reach(:at_least(99.997))

  weak_hop = Hop { ..hops[0], ceiling_db: 2.0 }
  expect plan_route([weak_hop, weak_hop], 99) fails :out_of_reach(:below_99)
}

test "a hop that never fades needs no margin, but a negative ceiling still puts it below 99%" {
  hop = Hop { site: harbor(), link: Link { ..link_c, length_km: 5e-324 } }
  expect margins_db_in(plan_route([hop], 99.999)) == [0.0]
  expect margins_db_in(plan_route([Hop { ..hop, ceiling_db: -0.0 }], 99.999)) == [0.0]
  expect plan_route([Hop { ..hop, ceiling_db: -0.1 }], 99) fails :out_of_reach(:below_99)
}

test "of equal plans, the one with the smaller margins first is given" {
  hop = Hop { site: harbor(), link: link_a }
  two_hops = plan_route([hop, hop], 99.98)
  expect margins_db_in(two_hops) == [16.5, 17.5]
  expect two_hops.availability.end_to_end == :at_least(99.9804)
  expect margins_db_in(plan_route([hop, hop, hop], 99.9)) == [10.5, 10.5, 11.0]
}

test "a plan is for 1 to 50 hops" {
  hop = Hop { site: harbor(), link: link_a }
  plan = plan_route(List.filled(50, hop), 99.9)
  expect margins_db_in(plan) == List.filled(50, 28.0)
  expect plan.availability.end_to_end == :at_least(99.9)
  expect plan.availability.outage_minutes_per_year == 526

  expect plan_route([], 99.9) fails :bad_hop_count
  expect plan_route(List.filled(51, hop), 99.9) fails :bad_hop_count
  expect plan_route(
    List.filled(51, Hop { ..hop, ceiling_db: not_a_number }),
    98,
  ) fails :bad_hop_count
}

test "a plan is refused for a bad hop, then for its target's range, and only then as out of reach" {
  var hops = usual_route()
  expect plan_route(hops, 98) fails :unsupported_target
  expect plan_route(hops, 99.9991) fails :unsupported_target
  expect plan_route(with_ceiling(hops, 1, -1.0), 98.9999) fails :unsupported_target

  hops[2].link.frequency_ghz = 0.5
  expect plan_route(with_ceiling(hops, 1, -1.0), 99.9) fails :bad_hop(3, :unsupported_frequency)
  hops[1].link.length_km = 61.0
  expect plan_route(hops, 99.9) fails :bad_hop(2, :bad_length)
  expect plan_route(hops, 98) fails :bad_hop(2, :bad_length)
  expect plan_route(with_ceiling(hops, 1, not_a_number), 98) fails :bad_hop(1, :bad_margin)
}

test "a plan is shown with its answer" {
  hops = usual_route()
  expect "{plan_route(hops, 99.99)}" == """
    margins: 24.5 dB, 35.5 dB, 6.5 dB
    route: at least 99.9902%, with an outage of at most 52 minutes a year
    hop 1: {hops[0].site.availability(link_a, 24.5)}
    hop 2: {hops[1].site.availability(link_b, 35.5)} (weakest)
    hop 3: {hops[2].site.availability(link_c, 6.5)}
    """
}

test "a route may have all three kinds of gauge" {
  var hops = usual_route()
  bucket = site_from(stormy_year("15.24", "30.48"), "bucket")
  hops[2] = Hop { site: bucket, link: link_a, ceiling_db: 12.4 }
  expect "{plan_route(hops, 99.95)}" == """
    margins: 15.5 dB, 23.0 dB, 12.0 dB
    route: at least 99.9508%, with an outage of at most 259 minutes a year
    hop 1: at least 99.9874%
    hop 2: at least 99.9817% (weakest)
    hop 3: at least 99.9817%
    """
}

// Each whole step up to the hop's ceiling, or up to the margin for 99.999%, with its outage in
// steps of 0.0001%. This and plain_plan use only the answers for single links.
fn plain_outages(hop: Hop) -> List<(Int, Int)> {
  var all = List<(Int, Int)>()
  for steps in 0..=hop.site.margin(hop.link, 99.999).half_decibel_steps {
    if hop.ceiling_db is some(ceiling_db) and F64(steps) / 2.0 > ceiling_db { break }
    if hop.site.availability(hop.link, F64(steps) / 2.0) is :at_least(percent) {
      all.push((steps, 1_000_000 - percent.units))
    }
  }

  all
}

// Tries every plan for three hops, and returns the best one's steps.
fn plain_plan(hops: [Hop], target: Covered) -> List<Int>? {
  outages = hops.map(hop => plain_outages(hop))
  var best: (Int, Int, Int, Int, Int)? = none
  for (a, outage_a) in outages[0] {
    for (b, outage_b) in outages[1] {
      for (c, outage_c) in outages[2] {
        rank = (a + b + c, outage_a + outage_b + outage_c, a, b, c)
        if 1_000_000 - rank.1 >= target.units and rank <= (best else rank) { best = rank }
      }
    }
  }

  (_, _, a, b, c) = try best
  [a, b, c]
}

fn random_hop(edit rng: random.Rng, sites: [Site]) -> Hop {
  link = Link {
    length_km: 0.5 + 4.0 * rng.float(),
    frequency_ghz: 5.0 + 13.0 * rng.float(),
    polarization: Polarization.all[rng.below(3)],
  }

  ceiling_db = if rng.below(3) == 0 { some(20.0 * rng.float()) } else { none }
  Hop { site: sites[rng.below(sites.size)], link, ceiling_db }
}

// Three hops, of which two are often alike, so that plans tie.
fn random_route(edit rng: random.Rng, sites: [Site]) -> List<Hop> {
  pool = List.filled_by(3, _ => random_hop(edit rng, sites))
  List.filled_by(3, _ => pool[rng.below(3)])
}

// The outages are spread over the whole range, with as many under 0.01% as over 0.1%.
fn random_target(edit rng: random.Rng) -> Covered {
  Percent.units(1_000_000 - F64.pow(10.0, 1.0 + 3.0 * rng.float()).to_int_clamped(10, 10_000))
}

test "a plan is the one that trying every margin on every hop finds" {
  sites = [harbor(), ridge()]
  var rng = random.new(1)
  for _ in 0..300 {
    hops = random_route(edit rng, sites)
    target = random_target(edit rng)
    if plain_plan(hops, target) is some(steps) {
      expect margins_db_in(plan_route(hops, target)) == steps.map(count => F64(count) / 2.0)
    } else {
      at_ceilings = route_availability(hops.map(hop => hop.with_margin(hop.ceiling_db else 1e6)))
      expect plan_route(hops, target) fails :out_of_reach(at_ceilings.end_to_end)
      expect not at_ceilings.end_to_end.reaches(target)
    }
  }
}

fn at_site(hops: [Hop], site: Site) -> List<Hop> { hops.map(hop => Hop { ..hop, site }) }

fn printed_plan(hops: [Hop], target: Percent) -> Text {
  "{plan_route(hops, target) catch reason { return "{reason}" }}"
}

test "sites with the same band top get the same report, whatever their names or gauges" {
  fine = site_from(stormy_year("2", "48"), "fine")
  coarse = site_from(stormy_year("12", "36"), "coarse")
  var rng = random.new(2)
  for _ in 0..50 {
    hops = random_route(edit rng, [fine])
    target = random_target(edit rng)
    expect printed_plan(at_site(hops, coarse), target) == printed_plan(hops, target)
  }
}

fn total_db(plan: Plan) -> F64 {
  F64(plan.margins.sum(margin => margin.half_decibel_steps)) / 2.0
}

test "a wide band never gives a plan less margin in all than the ordinary band would" {
  fine = site_from(stormy_year("2", "45"), "fine")
  coarse = site_from(stormy_year(each("12", "15"), "45"), "coarse")
  var rng = random.new(3)
  for _ in 0..100 {
    hops = random_route(edit rng, [fine])
    target = random_target(edit rng)
    wide = plan_route(at_site(hops, coarse), target) catch :out_of_reach(_) { continue }
    expect total_db(wide) >= total_db(plan_route(hops, target))
  }
}

test "a wide band can move a step of a plan from one hop to another" {
  var hops = usual_route()
  expect margins_db_in(plan_route(hops, 99.982)) == [20.0, 28.5, 6.0]
  hops[2].site = site_from(stormy_year("12", "36"), "coarse")
  expect margins_db_in(plan_route(hops, 99.982)) == [19.5, 29.5, 7.5]
}
