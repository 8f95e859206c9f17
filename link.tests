fn refusal_of(length_km: F64, frequency_ghz: F64) -> Refusal? {
  Link { length_km, frequency_ghz, polarization: :vertical }.refusal()
}

test "any positive length up to 60 km is accepted, up to both edges of the band" {
  expect refusal_of(each(5e-324, 12.0, 60.0), each(1.0, 23.0, 100.0)) is none
}

test "a length that isn't a positive number is refused" {
  expect refusal_of(each(0.0, -0.0, -3.0, 0.0 / 0.0, F64.infinity()), 23.0) == :bad_length
}

test "a length over 60 km is refused" {
  expect refusal_of(each(60.00000000000001, 8000.0, F64.max_value()), 23.0) == :bad_length
}

test "a frequency outside the band is refused" {
  frequency_ghz = each(-23.0, 0.0, 0.999, 100.001, 0.0 / 0.0, F64.infinity())
  expect refusal_of(12.0, frequency_ghz) == :unsupported_frequency
}

test "a refusal says what's allowed" {
  expect Refusal.all.map(reason => "{reason}") == [
    "a link's length has to be above 0 km and at most 60 km",
    "the frequency has to be from 1 to 100 GHz",
    "the target availability has to be from 99% to 99.999%",
    "the margin isn't a number",
    "the link is too long for its margin to be counted in steps",
  ]
}
