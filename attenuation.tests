// The values in the recommendation's table are rounded to three or four digits.
fn is_close(law: PowerLaw, k: F64, alpha: F64) -> Bool {
  (law.k - k).abs() <= max(k * 0.0005, 5e-8) and (law.alpha - alpha).abs() <= 0.0001
}

test "the fits give the values in table 5 of P.838-3" {
  (frequency_ghz, k_h, alpha_h, k_v, alpha_v) = each(
    (1.0, 0.0000259, 0.9691, 0.0000308, 0.8592),
    (6.0, 0.0007056, 1.5900, 0.0004878, 1.5728),
    (10.0, 0.01217, 1.2571, 0.01129, 1.2156),
    (15.0, 0.04481, 1.1233, 0.05008, 1.0440),
    (20.0, 0.09164, 1.0568, 0.09611, 0.9847),
    (30.0, 0.2403, 0.9485, 0.2291, 0.9129),
    (40.0, 0.4431, 0.8673, 0.4274, 0.8421),
    (80.0, 1.1704, 0.7115, 1.1668, 0.7021),
    (100.0, 1.3671, 0.6815, 1.3680, 0.6765),
  )
  expect is_close(power_law(frequency_ghz, :horizontal), k_h, alpha_h)
  expect is_close(power_law(frequency_ghz, :vertical), k_v, alpha_v)
}

test "heavy rain weakens a horizontal wave most, and a vertical one least" {
  frequency_ghz = each(7.0, 23.0, 80.0)
  horizontal = power_law(frequency_ghz, :horizontal).db_per_km(50.0)
  circular = power_law(frequency_ghz, :circular).db_per_km(50.0)
  vertical = power_law(frequency_ghz, :vertical).db_per_km(50.0)
  expect horizontal > circular > vertical
}
