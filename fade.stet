// How deeply rain fades a whole link, and how often, by section 2.4.1 of ITU-R P.530-17. All that
// the method needs of a site is its reference rate, the rain rate that's exceeded 0.01% of the
// time.

import ./attenuation { PowerLaw }
import ./link { Link }

// A percentage of the time.
pub type Percent = Decimal(4)

// The availabilities that the method covers.
pub const min_percent: Percent = 99
pub const max_percent: Percent = 99.999
pub type Covered = Percent where min_percent <= it <= max_percent

// One link's fade at each availability. The names c1 to c3 are the recommendation's.
pub type FadeCurve { reference_db: F64, c1: F64, c2: F64, c3: F64 }

// Returns the curve for a site whose reference rate is known exactly.
pub fn FadeCurve.at_rate(link: Link, rate_mm_h: F64) -> FadeCurve {
  c0 = 0.12
    + if link.frequency_ghz >= 10.0 {
      0.4 * (link.frequency_ghz / 10.0).pow(0.8).log10()
    } else {
      0.0
    }

  FadeCurve {
    reference_db: RainyPath.of(link).fade_db(rate_mm_h),
    c1: F64.pow(0.07, c0) * F64.pow(0.12, 1.0 - c0),
    c2: 0.855 * c0 + 0.546 * (1.0 - c0),
    c3: 0.139 * c0 + 0.043 * (1.0 - c0),
  }
}

// Returns the deepest curve of any site whose reference rate is at most `max_rate_mm_h`.
//
// That isn't always the curve of the highest rate. On a long path at a low frequency, the method's
// fade peaks where the cap on the distance factor stops applying, and dips before it rises again.
pub fn FadeCurve.up_to_rate(link: Link, max_rate_mm_h: F64) -> FadeCurve {
  at_top = FadeCurve.at_rate(link, max_rate_mm_h)
  at_peak = FadeCurve.at_rate(link, min(RainyPath.of(link).last_capped_rate(), max_rate_mm_h))
  if at_peak.reference_db > at_top.reference_db { at_peak } else { at_top }
}

// Returns the fade that the link stays within for this much of the time.
pub fn FadeCurve.exact_db(self, availability: Covered) -> F64 {
  outage_percent = F64(Percent(100) - availability)
  @reference_db * @c1 * outage_percent.pow(-(@c2 + @c3 * outage_percent.log10()))
}

// Rain doesn't fall evenly on a path, so the method scales the length by a distance factor, which
// is 1 / (scale * R^exponent - offset) at the rate R, up to a cap.
type RainyPath { length_km: F64, law: PowerLaw, scale: F64, exponent: F64, offset: F64 }

const max_distance_factor = 2.5

fn RainyPath.of(link: Link) -> RainyPath {
  law = attenuation.power_law(link.frequency_ghz, link.polarization)
  RainyPath {
    length_km: link.length_km,
    law,
    scale: 0.477 * link.length_km.pow(0.633) * link.frequency_ghz.pow(0.123),
    exponent: 0.073 * law.alpha,
    offset: 10.579 * (1.0 - (-0.024 * link.length_km).exp()),
  }
}

fn RainyPath.fade_db(self, rate_mm_h: F64) -> F64 {
  // The cap goes on the divisor, since that can be zero or negative.
  divisor = max(@scale * rate_mm_h.pow(@exponent) - @offset, 1.0 / max_distance_factor)
  @law.db_per_km(rate_mm_h) / divisor * @length_km
}

// Returns the highest rate at which the distance factor is at its cap.
fn RainyPath.last_capped_rate(self) -> F64 {
  ((1.0 / max_distance_factor + @offset) / @scale).pow(1.0 / @exponent)
}
