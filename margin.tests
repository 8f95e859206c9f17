fn steps_for(exact_db: F64) -> Int? { Int((try covering(exact_db)).half_decibel_steps) }

test "a fade is rounded up to the next step, unless it's on one" {
  expect steps_for(0.0) == 0
  expect steps_for(5e-324) == 1
  expect steps_for(12.0) == 24
  expect steps_for(12.000000000000002) == 25
  expect steps_for(12.5) == 25
  expect steps_for(12.6) == 26
}

test "what isn't a countable fade has no margin" {
  expect covering(each(-1.0, 1e16, F64.infinity(), 0.0 / 0.0)) is none
}

test "a margin is shown in decibels" {
  expect "{Margin { half_decibel_steps: 25 }}" == "12.5 dB"
  expect "{Margin { half_decibel_steps: 6 }}" == "3.0 dB"
}

test "every margin is exactly its steps in decibels" (whole_db: u32) {
  expect Margin { half_decibel_steps: 2 * Int(whole_db) }.decibels() == F64(whole_db)
  expect Margin { half_decibel_steps: 2 * Int(whole_db) + 1 }.decibels() == F64(whole_db) + 0.5
}
