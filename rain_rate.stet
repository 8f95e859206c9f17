// The rain rates that a site's records can hold.

// A minute's rain in mm/h, rounded up, which never moves it to another band. The heaviest minute
// ever reported is about 2,300, so anything above this is a fault or a code such as 9999.
pub type Rate = Int where 0 <= it <= max_rate
pub const max_rate = 2500

// Returns none if the rate isn't a possible one.
pub fn round_up(rate_mm_h: F64) -> Rate? {
  claim (result is not none) == (0.0 <= rate_mm_h <= 2500.0)
  claim if result is some(rate) { F64(rate) == rate_mm_h.ceil() }

  if rate_mm_h < 0.0 { return none }
  Rate.of(try rate_mm_h.ceil().to_int())
}

// Whether a cell, in any column, is just a number that could be a rate.
pub spec fn is_possible_rate(cell: Str) -> Bool {
  cell.to_float() is some(mm_h) and 0.0 <= mm_h <= 2500.0
}
