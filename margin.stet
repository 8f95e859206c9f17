// Fade margins, which come only in half-decibel steps.

// This keeps each step exact as a float. No link of up to 60 km comes near it, but that's only
// tested, so the proofs need a limit of their own.
pub const max_fade_db = 1e12

// The margin for that fade.
pub const max_steps = 2_000_000_000_000

pub data Margin { half_decibel_steps: Size }

Margin is Ordered

Margin is Shown {
  fn text(self) -> Text { "{@decibels().to_fixed(1)} dB" }
}

pub fn Margin.decibels(self) -> F64 { F64(@half_decibel_steps) / 2.0 }

// What the claims take some steps to be worth. It's apart from `decibels`, which they check.
pub spec fn decibels_in(half_decibel_steps: Size) -> F64 { F64(half_decibel_steps) / 2.0 }

// Returns the smallest margin that covers a fade, or none if the fade is out of range.
pub fn covering(exact_db: F64) -> Margin? {
  claim (result is not none) == (0.0 <= exact_db <= max_fade_db)
  claim if result is some(margin) { exact_db <= margin.decibels() }
  claim if result is some(margin) and margin.half_decibel_steps > 0 {
    Margin { half_decibel_steps: margin.half_decibel_steps - 1 }.decibels() < exact_db
  }

  if not (0.0 <= exact_db <= max_fade_db) { return none }
  steps = (exact_db * 2.0).round().to_int() else panic("a fade in range has a nearest step")
  nearest = Margin { half_decibel_steps: steps }
  if exact_db <= nearest.decibels() { nearest } else { Margin { half_decibel_steps: steps + 1 } }
}
