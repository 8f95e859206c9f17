// Describes a microwave link, and why a question about one may be refused.

pub table Polarization | cos_twice_tilt: F64 {
  horizontal           | 1.0
  vertical             | -1.0
  circular             | 0.0
}

// A link as the caller describes it, which nothing has checked yet.
pub data Link { length_km: F64, frequency_ghz: F64, polarization: Polarization }

// The ITU vouches for P.530's rain method up to this length. Beyond it, a longer path can get a
// much smaller fade.
pub const max_length_km = 60.0

// P.838 starts at 1 GHz, and P.530's rain method ends at 100 GHz.
pub const min_frequency_ghz = 1.0
pub const max_frequency_ghz = 100.0

// A refusal holds no values, so it can't give any away.
pub type Refusal =
  | bad_length
  | unsupported_frequency
  | unsupported_target
  | bad_margin
  // No link of up to 60 km gets this. It's from when longer ones were allowed, and it stays because
  // callers may match it, and because it's only tested that every fade is small enough to count.
  | fade_too_large

Refusal is Shown {
  fn text(self) -> Text {
    match self {
      :bad_length => "a link's length has to be above 0 km and at most {max_length_km} km"
      :unsupported_frequency =>
        "the frequency has to be from {min_frequency_ghz} to {max_frequency_ghz} GHz"
      :unsupported_target => "the target availability has to be from 99% to 99.999%"
      :bad_margin => "the margin isn't a number"
      :fade_too_large => "the link is too long for its margin to be counted in steps"
    }
  }
}

// Returns why the package can't answer for this link, or none if it can.
pub fn Link.refusal(self) -> Refusal? {
  // These say what's allowed, and not what's refused, so that NaN fails them.
  if not (0.0 < @length_km <= max_length_km) { return :bad_length }
  if not (min_frequency_ghz <= @frequency_ghz <= max_frequency_ghz) {
    return :unsupported_frequency
  }

  none
}
