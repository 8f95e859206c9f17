import ./bands { band_tops }
import ./link { Polarization }
import ./method

fn matches(link: Link, rate_mm_h: F64, availability: Covered, expected_db: F64) -> Bool {
  (FadeCurve.at_rate(link, rate_mm_h).exact_db(availability) / expected_db - 1.0).abs() < 0.001
}

fn link_of(length_km: F64, frequency_ghz: F64, polarization: Polarization) -> Link {
  Link { length_km, frequency_ghz, polarization }
}

// These were worked out separately, from the rounded k and alpha in P.838's table.
test "fades match worked examples" {
  expect matches(link_of(10.0, 20.0, :horizontal), 45.0, 99.99, 29.785)
  expect matches(link_of(10.0, 20.0, :horizontal), 45.0, 99.999, 58.614)
  expect matches(link_of(10.0, 20.0, :vertical), 45.0, 99, 2.6624)
  expect matches(link_of(25.0, 15.0, :vertical), 60.0, 99.995, 51.689)
  expect matches(link_of(40.0, 6.0, :horizontal), 98.0, 99.999, 21.476)
}

test "circular links match worked examples" {
  expect matches(link_of(10.0, 20.0, :circular), 45.0, 99.99, 27.153)
  expect matches(link_of(30.0, 7.0, :circular), 75.0, 99.995, 13.051)
  expect matches(link_of(2.0, 80.0, :circular), 30.0, 99.9, 9.5410)
}

// C0 makes no difference at 99.99%, and the most at the two ends.
test "C0 starts to grow at 10 GHz" {
  expect matches(link_of(20.0, 8.0, :vertical), 60.0, 99, 1.0181)
  expect matches(link_of(20.0, 11.0, :horizontal), 60.0, 99, 2.7146)
  expect matches(link_of(20.0, 11.0, :vertical), 60.0, 99.999, 40.744)
  expect matches(link_of(15.0, 13.0, :horizontal), 60.0, 99, 2.9865)
  expect matches(link_of(15.0, 13.0, :circular), 60.0, 99.999, 50.239)
}

test "fades agree with the plain method, at every tenth of a gigahertz" {
  (length_km, polarization) = (each(0.05, 1.0, 12.0, 60.0, 150.0), each(Polarization.all))
  targets: List<Covered> = [99, 99.7, 99.99, 99.999]
  for tenths in 10..=1000 {
    path = link_of(length_km, F64(tenths) / 10.0, polarization)
    for rate_mm_h in [0.5, 45.0, 2500.0] {
      curve = FadeCurve.at_rate(path, rate_mm_h)
      for target in targets {
        plain_db = method.fade_db(path, rate_mm_h, F64(target))
        expect (curve.exact_db(target) / plain_db - 1.0).abs() < 1e-9
      }
    }
  }
}

test "a short path's distance factor is capped" {
  expect matches(link_of(0.2, 80.0, :vertical), 30.0, 99.9, 2.3802)
}

test "a higher availability always means a deeper fade" {
  curve = FadeCurve.at_rate(link_of(10.0, each(1.0, 10.0, 38.0, 100.0), :vertical), 45.0)
  for units in min_percent.units..max_percent.units {
    expect curve.exact_db(Percent.units(units)) < curve.exact_db(Percent.units(units + 1))
  }
}

test "the method itself can give lighter rain a deeper fade" {
  long = link_of(60.0, 1.0, :horizontal)
  lighter = FadeCurve.at_rate(long, 60.0).exact_db(99.99)
  expect lighter > FadeCurve.at_rate(long, 90.0).exact_db(99.99)
  expect lighter <= FadeCurve.up_to_rate(long, 90.0).exact_db(99.99)
}

test "a curve up to a rate covers every lighter rate, and is no deeper than that takes" {
  length_km = each(0.1, 5.0, 30.0, 45.0, 60.0, 100.0, 300.0)
  path = link_of(length_km, each(1.0, 2.0, 4.0, 6.0, 11.0, 38.0, 100.0), each(Polarization.all))
  var deepest = 0.0
  for tenths in 0..=1000 {
    rate_mm_h = F64(tenths) / 10.0
    deepest = max(deepest, FadeCurve.at_rate(path, rate_mm_h).exact_db(99.99))
    if tenths > 0 and tenths % 50 == 0 {
      expect deepest <= FadeCurve.up_to_rate(path, rate_mm_h).exact_db(99.99) <= deepest * 1.05
    }
  }
}

test "the curve for each band's top covers every lighter rate, up to the heaviest rain" {
  length_km = each(0.1, 30.0, 45.0, 60.0, 80.0, 120.0, 300.0)
  path = link_of(length_km, each(1.0, 1.5, 2.0, 3.0, 5.0, 8.0, 100.0), each(Polarization.all))
  var deepest = 0.0
  for rate_mm_h in 0..=2500 {
    deepest = max(deepest, method.fade_db(path, F64(rate_mm_h), 99.99))
    if band_tops.has(rate_mm_h) {
      expect deepest <= FadeCurve.up_to_rate(path, F64(rate_mm_h)).exact_db(99.99) * (1.0 + 1e-9)
    }
  }
}
