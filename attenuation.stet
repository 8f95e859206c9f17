// How much each kilometer of rain weakens a signal, by ITU-R P.838-3.

import ./link { Polarization }

// Rain that falls at R mm/h takes k * R^alpha dB from each kilometer.
pub data PowerLaw { k: F64, alpha: F64 }

pub fn PowerLaw.db_per_km(self, rate_mm_h: F64) -> F64 { @k * rate_mm_h.pow(@alpha) }

// Equations 4 and 5, for a level path.
pub fn power_law(frequency_ghz: F64, polarization: Polarization) -> PowerLaw {
  log_frequency = frequency_ghz.log10()
  k_h = F64.pow(10.0, horizontal_log_k.at(log_frequency))
  k_v = F64.pow(10.0, vertical_log_k.at(log_frequency))
  weighted_h = k_h * horizontal_alpha.at(log_frequency)
  weighted_v = k_v * vertical_alpha.at(log_frequency)

  tilt = polarization.cos_twice_tilt
  k = (k_h + k_v + (k_h - k_v) * tilt) / 2.0
  PowerLaw { k, alpha: (weighted_h + weighted_v + (weighted_h - weighted_v) * tilt) / (2.0 * k) }
}

// A line plus some bell curves, each given as the recommendation's (a, b, c).
type Fit { bells: List<(F64, F64, F64)>, slope: F64, intercept: F64 }

// Equations 2 and 3.
fn Fit.at(self, log_frequency: F64) -> F64 {
  var total = @slope * log_frequency + @intercept
  for (height, center, width) in @bells {
    distance = (log_frequency - center) / width
    total += height * (-distance * distance).exp()
  }

  total
}

// Tables 1 to 4.
const horizontal_log_k = Fit {
  bells: [
    (-5.33980, -0.10008, 1.13098),
    (-0.35351, 1.26970, 0.45400),
    (-0.23789, 0.86036, 0.15354),
    (-0.94158, 0.64552, 0.16817),
  ],
  slope: -0.18961,
  intercept: 0.71147,
}

const vertical_log_k = Fit {
  bells: [
    (-3.80595, 0.56934, 0.81061),
    (-3.44965, -0.22911, 0.51059),
    (-0.39902, 0.73042, 0.11899),
    (0.50167, 1.07319, 0.27195),
  ],
  slope: -0.16398,
  intercept: 0.63297,
}

const horizontal_alpha = Fit {
  bells: [
    (-0.14318, 1.82442, -0.55187),
    (0.29591, 0.77564, 0.19822),
    (0.32177, 0.63773, 0.13164),
    (-5.37610, -0.96230, 1.47828),
    (16.1721, -3.29980, 3.43990),
  ],
  slope: 0.67849,
  intercept: -1.95537,
}

const vertical_alpha = Fit {
  bells: [
    (-0.07771, 2.33840, -0.76284),
    (0.56727, 0.95545, 0.54039),
    (-0.20238, 1.14520, 0.26809),
    (-48.2991, 0.791669, 0.116226),
    (48.5833, 0.791459, 0.116479),
  ],
  slope: -0.053739,
  intercept: 0.83433,
}
