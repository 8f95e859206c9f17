import ./link { Link }

// Its exact fade is 3.0 dB at 99%, 29.8 dB at 99.99% and 58.6 dB at 99.999%.
fn sample_curve() -> FadeCurve {
  FadeCurve.at_rate(Link { length_km: 10.0, frequency_ghz: 20.0, polarization: :horizontal }, 45.0)
}

// Tries every availability from the top, on the whole steps of the margin.
fn plain_availability(curve: FadeCurve, margin_db: F64) -> Availability {
  for units in reverse 990_000..=999_990 {
    percent = Percent.units(units)
    if curve.exact_db(percent) <= (margin_db * 2.0).floor() / 2.0 { return :at_least(percent) }
  }

  :below_99
}

test "a margin too small for 99% says so" {
  expect given_by(sample_curve(), each(-F64.infinity(), -5.0, 0.0, 2.99)) == :below_99
}

test "no margin is promised more than 99.999%" {
  expect given_by(sample_curve(), each(59.0, 500.0, F64.infinity())) == :at_least(99.999)
}

test "the search agrees with trying every availability" {
  for quarters in 0..=240 {
    margin_db = F64(quarters) / 4.0
    expect given_by(sample_curve(), margin_db) == plain_availability(sample_curve(), margin_db)
  }
}

test "the margin for a target gives that target back" {
  curve = sample_curve()
  for units in 990_000..=999_990 {
    target = Percent.units(units)
    needed = margin.covering(curve.exact_db(target)) else panic("the fade is in range")
    expect given_by(curve, needed.decibels()).reaches(target)
    expect not given_by(curve, needed.decibels() - 0.5).reaches(target)
  }
}

test "an availability is shown as a bound" {
  expect "{Availability.below_99}" == "below 99%"
  expect "{Availability.at_least(99)}" == "at least 99%"
  expect "{Availability.at_least(99.9959)}" == "at least 99.9959%"
  expect "{Availability.at_least(99.995)}" == "at least 99.995%"
}
