// The values in the recommendation's table are rounded to three or four digits.
fn is_close(law: PowerLaw, k: F64, alpha: F64) -> Bool {
  (law.k - k).abs() <= max(k * 0.0005, 5e-8) and (law.alpha - alpha).abs() <= 0.0001
}

test "the fits give the values in table 5 of P.838-3" {
  (frequency_ghz, k_h, alpha_h, k_v, alpha_v) = each(
    (1.0, 0.0000259, 0.9691, 0.0000308, 0.8592),
    (2.0, 0.0000847, 1.0664, 0.0000998, 0.9490),
    (4.0, 0.0001071, 1.6009, 0.0002461, 1.2476),
    (5.0, 0.0002162, 1.6969, 0.0002428, 1.5317),
    (6.0, 0.0007056, 1.5900, 0.0004878, 1.5728),
    (7.0, 0.001915, 1.4810, 0.001425, 1.4745),
    (8.0, 0.004115, 1.3905, 0.003450, 1.3797),
    (10.0, 0.01217, 1.2571, 0.01129, 1.2156),
    (11.0, 0.01772, 1.2140, 0.01731, 1.1617),
    (13.0, 0.03041, 1.1586, 0.03266, 1.0901),
    (15.0, 0.04481, 1.1233, 0.05008, 1.0440),
    (20.0, 0.09164, 1.0568, 0.09611, 0.9847),
    (30.0, 0.2403, 0.9485, 0.2291, 0.9129),
    (40.0, 0.4431, 0.8673, 0.4274, 0.8421),
    (60.0, 0.8606, 0.7656, 0.8515, 0.7486),
    (80.0, 1.1704, 0.7115, 1.1668, 0.7021),
    (100.0, 1.3671, 0.6815, 1.3680, 0.6765),
  )
  expect is_close(power_law(frequency_ghz, :horizontal), k_h, alpha_h)
  expect is_close(power_law(frequency_ghz, :vertical), k_v, alpha_v)
}

// These were worked out separately, from table 5 and equations 4 and 5 with a tilt of 45 degrees.
test "a circular wave matches worked examples" {
  (frequency_ghz, k, alpha) = each(
    (7.0, 0.001670, 1.47823),
    (13.0, 0.031535, 1.12313),
    (20.0, 0.093875, 1.01989),
    (38.0, 0.39225, 0.86866),
    (80.0, 1.1686, 0.70681),
  )
  expect is_close(power_law(frequency_ghz, :circular), k, alpha)
}

test "a circular wave is an even mix of the other two, at every frequency" {
  for tenths in 10..=1000 {
    frequency_ghz = F64(tenths) / 10.0
    (h, v) = (power_law(frequency_ghz, :horizontal), power_law(frequency_ghz, :vertical))
    circular = power_law(frequency_ghz, :circular)
    expect (circular.k / ((h.k + v.k) / 2.0) - 1.0).abs() < 1e-12
    expect (circular.alpha - (h.k * h.alpha + v.k * v.alpha) / (h.k + v.k)).abs() < 1e-12
  }
}

test "heavy rain weakens a horizontal wave most, and a vertical one least" {
  frequency_ghz = each(7.0, 23.0, 80.0)
  horizontal = power_law(frequency_ghz, :horizontal).db_per_km(50.0)
  circular = power_law(frequency_ghz, :circular).db_per_km(50.0)
  vertical = power_law(frequency_ghz, :vertical).db_per_km(50.0)
  expect horizontal > circular > vertical
}
