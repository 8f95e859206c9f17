// A site's answers for a single link, against worked examples and the plain method.

import system { FakeDisk }
import ./fade { FadeCurve }
import ./method
import ./samples { link_a, stormy_year, year_of }
import ./sites { site_from }

with Fs, Disk, FileInfo, FileControl = FakeDisk.new()

fn site_with(wet: [Str]) -> Site { site_from(year_of(wet)) }

fn link_of(length_km: F64, frequency_ghz: F64 = 20.0) -> Link {
  Link { length_km, frequency_ghz, polarization: :horizontal }
}

// At the band's top of 45 mm/h, the exact fades are 29.8 dB at 99.99%, 40.1 dB at 99.9959% and 58.6
// dB at 99.999%.
test "a site answers both kinds of question" {
  site = site_with(["99", "42.1"])
  expect site.margin(link_of(10.0), 99.99).decibels() == 30.0
  expect site.margin(link_of(10.0), 99.999).decibels() == 59.0
  expect site.availability(link_of(10.0), 40.0) == :at_least(99.9958)
  expect site.availability(link_of(10.0), 2.0) == :below_99
}

// The exact fades are 2.66 dB at 99% when vertical, and when circular 2.91 dB at 99%, 41.8 dB at
// 99.9974% and 42.3 dB at 99.9975%.
test "vertical and circular links get their own answers, small ones included" {
  site = site_with(["99", "42.1"])
  vertical = Link { ..link_of(10.0), polarization: :vertical }
  circular = Link { ..link_of(10.0), polarization: :circular }
  expect site.margin(vertical, 99).decibels() == 3.0
  expect site.margin(Link { ..vertical, length_km: 0.01 }, 99).decibels() == 0.5
  expect site.availability(circular, 42.4) == :at_least(99.9974)
  expect site.availability(circular, 3.0).reaches(99)
  expect site.availability(circular, 2.99) == :below_99
}

test "a bad question is refused with its reason" {
  site = site_with([])
  expect site.margin(link_of(0.0), 99.99) fails :bad_length
  expect site.availability(link_of(-1.0), 30.0) fails :bad_length
  expect site.margin(link_of(10.0, 0.9), 99.99) fails :unsupported_frequency
  expect site.availability(link_of(10.0, 101.0), 30.0) fails :unsupported_frequency
  expect site.margin(link_of(10.0), each(0.9999, 98.9999, 99.9991, 100)) fails :unsupported_target
  expect site.availability(link_of(10.0), 0.0 / 0.0) fails :bad_margin
  expect site.margin(link_of(F64.max_value()), 99.99) fails :bad_length
}

test "a path over 60 km is refused" {
  light_site = site_with(["20", "20"])
  expect light_site.margin(link_of(60.0, 18.0), 99.999).decibels() == 62.5
  site = site_from(stormy_year("2", "36"))
  expect site.margin(Link { ..link_a, length_km: 60.0 }, 99.99).decibels() == 49.0

  for length_km in [60.001, 100.0, 8000.0] {
    expect light_site.margin(link_of(length_km, 18.0), 99.999) fails :bad_length
    expect site.margin(Link { ..link_a, length_km }, 99.99) fails :bad_length
    expect site.availability(Link { ..link_a, length_km }, 25.0) fails :bad_length
  }
}

// The method itself dips a little before 60 km, most of all in light rain.
test "no path gets a much smaller margin than a shorter one" {
  rate = each("5", "20", "45", "150", "2500")
  site = site_with([rate, rate])
  for polarization in Polarization.all {
    for frequency_ghz in [1.0, 3.0, 8.0, 11.0, 15.0, 18.0, 23.0, 38.0, 100.0] {
      var most_db = 0.0
      for length_km in 1..=300 {
        path = Link { length_km: F64(length_km), frequency_ghz, polarization }
        margin_db = site.margin(path, 99.999).decibels() catch :bad_length { continue }
        expect margin_db >= most_db - 1.5
        most_db = max(most_db, margin_db)
      }
    }
  }
}

test "every link from the shortest to the longest has a margin" {
  site = site_with(each(["0", "0"], ["2500", "2500"]))
  for length_km in [5e-324, 1e-9, 1.0, 60.0] {
    for frequency_ghz in 1..=100 {
      expect site.margin(link_of(length_km, F64(frequency_ghz)), 99.999) succeeds
    }
  }
}

test "no answer is more hopeful than the site's own rate allows" {
  rate_mm_h = each(0.0, 0.4, 5.1, 31.7, 45.0, 62.5, 76.0, 143.9)
  site = site_with(["200", "{rate_mm_h}"])
  targets: List<Covered> = [99, 99.9, 99.99, 99.995, 99.999]
  polarization = each(Polarization.all)
  for length_km in [0.05, 3.0, 17.0, 45.0, 60.0] {
    for frequency_ghz in [1.0, 2.0, 4.0, 6.0, 11.0, 23.0, 80.0] {
      path = Link { length_km, frequency_ghz, polarization }
      true_curve = FadeCurve.at_rate(path, rate_mm_h)
      for target in targets {
        margin_db = site.margin(path, target).decibels()
        expect margin_db >= true_curve.exact_db(target)
        :at_least(percent) = site.availability(path, margin_db) else panic("that margin is enough")
        expect percent >= target and margin_db >= true_curve.exact_db(percent)
      }
    }
  }
}

// Each band's bottom and top, by README.md's rule and not from the package's list. That list
// mustn't change once answers have gone out.
fn documented_bands() -> List<(Int, Int)> {
  var all = List<(Int, Int)>(), bottom = 0
  while bottom < 2261 {
    top = bottom + max(5, bottom.ceil_div(10))
    all.push((bottom, top))
    bottom = top
  }

  all + [(2261, 2500)]
}

// On these links heavier rain always fades more, so the worst site in a band is at its top.
test "both ends of every band get the plain method's answers for its top" {
  (bottom, top) = each(documented_bands())
  site = site_with(["2500", each("{bottom}.01", "{top}")])
  targets: List<Covered> = [99, 99.9, 99.99, 99.999]
  for polarization in Polarization.all {
    for (length_km, frequency_ghz) in [(25.0, 7.0), (15.0, 11.0), (9.0, 13.0), (0.7, 80.0)] {
      path = Link { length_km, frequency_ghz, polarization }
      for target in targets {
        needed_db = (method.fade_db(path, F64(top), F64(target)) * 2.0).ceil() / 2.0
        expect site.margin(path, target).decibels() == needed_db
        expect site.availability(path, needed_db).reaches(target)
        expect not site.availability(path, needed_db - 0.01).reaches(target)
        expect site.availability(path, needed_db + 0.49) == site.availability(path, needed_db)
      }
    }
  }
}

// The attack that rounding alone allows: find the length at which the margin passes 20 dB, and then
// the rain rate that gives exactly that fade.
fn estimate_rate(site: Site) -> F64 {
  var short_km = 0.1, long_km = 20.0, low = 0.0, high = 200.0
  for _ in 0..60 {
    length_km = (short_km + long_km) / 2.0
    is_over = site.margin(link_of(length_km), 99.99).decibels() > 20.0
    if is_over { long_km = length_km } else { short_km = length_km }
  }

  for _ in 0..60 {
    rate_mm_h = (low + high) / 2.0
    is_over = FadeCurve.at_rate(link_of(short_km), rate_mm_h).exact_db(99.99) > 20.0
    if is_over { high = rate_mm_h } else { low = rate_mm_h }
  }

  low
}

test "searching over lengths finds only the top of the band" {
  site = site_with(each(["40.1", "40.1"], ["180", "42.7"], ["44.9", "60"]))
  expect (estimate_rate(site) - 45.0).abs() < 1e-9
}
