// Finds the availability that a margin gives.

import ./fade { Covered, FadeCurve, Percent, max_percent, min_percent }
import ./margin { Margin }

// The method says nothing below 99% or above 99.999%, so an answer is a lower bound.
pub type Availability = below_99 | at_least(Covered)

Availability is Shown {
  fn text(self) -> Text {
    match self {
      :below_99 => "below 99%"
      :at_least(percent) => "at least {percent.text().without_trailing_zeros()}%"
    }
  }
}

pub fn Availability.reaches(self, target: Percent) -> Bool {
  self is :at_least(percent) and percent >= target
}

// Returns the highest availability whose rounded margin is at most `margin_db`.
//
// This searches the rounded margins, and doesn't invert the exact curve, so the two kinds of answer
// agree, and the part of `margin_db` between two steps makes no difference.
pub fn given_by(curve: FadeCurve, margin_db: F64) -> Availability {
  claim (result is :at_least(_)) == is_enough(curve, margin_db, min_percent)
  claim if result is :at_least(percent) { is_enough(curve, margin_db, percent) }
  claim if result is :at_least(percent) and percent < max_percent {
    not is_enough(curve, margin_db, percent + 0.0001)
  }

  if not is_enough(curve, margin_db, min_percent) { return :below_99 }
  :at_least(search(curve, margin_db, min_percent, max_percent))
}

pub fn is_enough(curve: FadeCurve, margin_db: F64, target: Covered) -> Bool {
  margin.covering(curve.exact_db(target)) is some(needed) and needed.decibels() <= margin_db
}

// A binary search. The margin is enough for `low`.
fn search(curve: FadeCurve, margin_db: F64, low: Covered, high: Covered) -> Covered {
  require low <= high

  claim low <= result <= high
  claim result == low or is_enough(curve, margin_db, result)
  claim result == high or not is_enough(curve, margin_db, result + 0.0001)
  decreases high.units - low.units

  if low == high { return low }
  middle = midpoint(low, high)
  if is_enough(curve, margin_db, middle) {
    search(curve, margin_db, middle, high)
  } else {
    search(curve, margin_db, low, middle - 0.0001)
  }
}

fn midpoint(low: Covered, high: Covered) -> Covered {
  Percent.units((low.units + high.units + 1) / 2)
}

pub proof fn never_decreases(curve: FadeCurve, smaller_db: F64, larger_db: F64) {
  require smaller_db <= larger_db

  claim if given_by(curve, smaller_db) is :at_least(before) {
    given_by(curve, larger_db) is :at_least(after) and after >= before
  }

  search_never_decreases(curve, smaller_db, larger_db, min_percent, max_percent)
}

// The two searches take the same turns until the larger margin goes up and the smaller goes down.
// So this holds for any curve, however its floats were rounded.
proof fn search_never_decreases(
  curve: FadeCurve,
  smaller_db: F64,
  larger_db: F64,
  low: Covered,
  high: Covered,
) {
  require smaller_db <= larger_db, low <= high

  claim search(curve, smaller_db, low, high) <= search(curve, larger_db, low, high)
  decreases high.units - low.units

  if low < high {
    middle = midpoint(low, high)
    search_never_decreases(curve, smaller_db, larger_db, middle, high)
    search_never_decreases(curve, smaller_db, larger_db, low, middle - 0.0001)
  }
}

// A margin gives just what its whole steps give, and steps beyond the largest fade add nothing.
pub proof fn only_whole_steps_count(curve: FadeCurve, whole: Margin, margin_db: F64) {
  require whole.half_decibel_steps <= margin.max_steps, whole.decibels() <= margin_db

  spec next = Margin { half_decibel_steps: whole.half_decibel_steps + 1 }

  claim if margin_db < next.decibels() or whole.half_decibel_steps == margin.max_steps {
    given_by(curve, margin_db) == given_by(curve, whole.decibels())
  }

  if margin_db < next.decibels() or whole.half_decibel_steps == margin.max_steps {
    prove every target: Covered {
      is_enough(curve, margin_db, target) == is_enough(curve, whole.decibels(), target)
    }

    searches_agree(curve, margin_db, whole.decibels(), min_percent, max_percent)
  }
}

proof fn searches_agree(curve: FadeCurve, a_db: F64, b_db: F64, low: Covered, high: Covered) {
  require low <= high
  require every target: Covered {
    is_enough(curve, a_db, target) == is_enough(curve, b_db, target)
  }

  claim search(curve, a_db, low, high) == search(curve, b_db, low, high)
  decreases high.units - low.units

  if low < high {
    middle = midpoint(low, high)
    searches_agree(curve, a_db, b_db, middle, high)
    searches_agree(curve, a_db, b_db, low, middle - 0.0001)
  }
}
