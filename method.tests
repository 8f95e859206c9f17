// A plain version of section 2.4.1 of P.530-17, step by step, for the tests to compare against. It
// shares only P.838's k and alpha with the package, which attenuation.tests checks against a table.

import ./attenuation
import ./link { Link }

pub fn fade_db(link: Link, rate_mm_h: F64, availability_percent: F64) -> F64 {
  (d, f, p) = (link.length_km, link.frequency_ghz, 100.0 - availability_percent)

  // Step 2 is the attenuation of each kilometer.
  law = attenuation.power_law(f, link.polarization)
  gamma = law.k * rate_mm_h.pow(law.alpha)

  // Step 3 is the distance factor.
  denominator = 0.477 * d.pow(0.633) * rate_mm_h.pow(0.073 * law.alpha) * f.pow(0.123)
    - 10.579 * (1.0 - (-0.024 * d).exp())
  r = if denominator < 0.4 { 2.5 } else { 1.0 / denominator }

  // Step 4 is the fade at 0.01%, and step 5 scales it to other percentages.
  c0 = if f < 10.0 { 0.12 } else { 0.12 + 0.32 * (f.log10() - 1.0) }
  c1 = 0.12 * F64.pow(0.07 / 0.12, c0)
  c2 = 0.546 + 0.309 * c0
  c3 = 0.043 + 0.096 * c0
  gamma * d * r * c1 / p.pow(c2 + c3 * p.log10())
}
