// Asks about routes as a caller would, at sites that are loaded from files.

import grants
import system { FakeDisk }
import ./rainvault { Availability, Covered, HopWithMargin, Link, Site, route_availability }
import ./samples

with Fs, Disk, FileInfo, FileControl = FakeDisk.new()

// The file is gone once the site is loaded, so no question can read it.
fn load(name: Str, light: Str, storm: Str) -> Site {
  Fs.files["{name}.csv"] = samples.stormy_year(light, storm).into_bytes()
  site = rainvault.load_site(grants.fake_folder().readable, name)
  Fs.files.clear()
  site
}

fn harbor() -> Site { load("harbor", "2", "36") }
fn ridge() -> Site { load("ridge", "12", "60") }

const link_a = Link { length_km: 8.0, frequency_ghz: 18.0, polarization: :vertical }
const link_b = Link { length_km: 3.0, frequency_ghz: 23.0, polarization: :horizontal }
const link_c = Link { length_km: 20.0, frequency_ghz: 7.0, polarization: :vertical }

const not_a_number = 0.0 / 0.0

// The hops A, B and C.
fn usual_route() -> List<HopWithMargin> {
  site = harbor()
  [
    HopWithMargin { site, link: link_a, margin_db: 30.0 },
    HopWithMargin { site: ridge(), link: link_b, margin_db: 30.0 },
    HopWithMargin { site, link: link_c, margin_db: 30.0 },
  ]
}

fn with_margins(hops: [HopWithMargin], margins_db: [F64]) -> List<HopWithMargin> {
  List.filled_by(hops.size, at => HopWithMargin { ..hops[at], margin_db: margins_db[at] })
}

fn at_least(percents: [Covered]) -> List<Availability> {
  percents.map(percent => Availability.at_least(percent))
}

test "a route's outage is the sum of its hops'" {
  hops = usual_route()
  even = route_availability(with_margins(hops, [17.0, 29.0, 3.5]))
  expect even.hops == at_least([99.9902, 99.9901, 99.9913])
  expect even.end_to_end == :at_least(99.9716)
  expect even.outage_minutes_per_year == 150 and even.weakest_hop == 2

  between_steps = route_availability(with_margins(hops, [25.4, 30.4, 10.4]))
  expect between_steps.hops == at_least([99.997, 99.991, 99.999])
  expect between_steps.end_to_end == :at_least(99.987)
  expect between_steps.outage_minutes_per_year == 69 and between_steps.weakest_hop == 2

  ample = route_availability(with_margins(hops, [100.0, 100.0, 100.0]))
  expect ample.end_to_end == :at_least(99.997)
  expect ample.outage_minutes_per_year == 16 and ample.weakest_hop == 1
}

test "a route is below 99% if a hop is, or if its outages are over 1%" {
  hops = usual_route()
  weak_hops = route_availability(with_margins(hops, [1.0, 30.0, -1.0]))
  expect weak_hops.hops == [:below_99, :at_least(99.991), :below_99]
  expect weak_hops.end_to_end == :below_99
  expect weak_hops.outage_minutes_per_year is none and weak_hops.weakest_hop == 1

  weak_sum = route_availability(with_margins([hops[0], hops[0]], [2.0, 2.0]))
  expect weak_sum.hops == at_least([99.1492, 99.1492])
  expect weak_sum.end_to_end == :below_99 and weak_sum.outage_minutes_per_year is none
}

test "a route has 1 to 50 hops, which is checked before any hop is" {
  hop = HopWithMargin { site: harbor(), link: link_a, margin_db: 28.0 }
  expect route_availability([hop]).end_to_end == :at_least(99.998)
  expect route_availability(List.filled(50, hop)).end_to_end == :at_least(99.9)
  expect route_availability([]) fails :bad_hop_count
  expect route_availability(List.filled(51, hop)) fails :bad_hop_count

  bad_hop = HopWithMargin { ..hop, margin_db: not_a_number }
  expect route_availability(List.filled(51, bad_hop)) fails :bad_hop_count
  expect route_availability(List.filled(49, hop) + [bad_hop]) fails :bad_hop(50, :bad_margin)
}

test "the first bad hop is refused, for its length, then its frequency, then its margin" {
  var hops = usual_route()
  hops[2].link.frequency_ghz = 0.5
  hops[2].margin_db = not_a_number
  expect route_availability(hops) fails :bad_hop(3, :unsupported_frequency)
  hops[2].link.length_km = 0.0
  expect route_availability(hops) fails :bad_hop(3, :bad_length)

  hops[2] = HopWithMargin { ..hops[0], link: Link { ..link_c, frequency_ghz: 0.5 } }
  hops[1].link.length_km = 61.0
  expect route_availability(hops) fails :bad_hop(2, :bad_length)
  hops[0].margin_db = not_a_number
  expect route_availability(hops) fails :bad_hop(1, :bad_margin)
}
