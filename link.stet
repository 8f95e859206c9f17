// Describes a microwave link, and decides which links the package can answer for.

pub table Polarization | cos_twice_tilt: F64 {
  horizontal           | 1.0
  vertical             | -1.0
  circular             | 0.0
}

// A link as the caller describes it, which nothing has checked yet.
pub data Link { length_km: F64, frequency_ghz: F64, polarization: Polarization }

// P.838 starts at 1 GHz, and P.530's rain method ends at 100 GHz.
pub const min_frequency_ghz = 1.0
pub const max_frequency_ghz = 100.0

pub type Refusal = bad_length | unsupported_frequency

Refusal is Shown {
  fn text(self) -> Text {
    match self {
      :bad_length => "a link's length has to be a finite number above 0 km"
      :unsupported_frequency =>
        "the frequency has to be from {min_frequency_ghz} to {max_frequency_ghz} GHz"
    }
  }
}

// Returns why the package can't answer for this link, or none if it can.
pub fn Link.refusal(self) -> Refusal? {
  // These say what's allowed, and not what's refused, so that NaN fails them.
  if not (@length_km > 0.0 and @length_km.is_finite()) { return :bad_length }
  if not (min_frequency_ghz <= @frequency_ghz <= max_frequency_ghz) {
    return :unsupported_frequency
  }

  none
}
