// Why following the latest stretch is enough to find the first long one.

part of series

// A measured minute can only complete the stretch that ends with it.
proof fn stretch_after(earlier: [Minute], minute: Minute, steps: Size, line: Int) {
  spec before = measured(earlier)
  spec after = measured(earlier + [minute])

  require minute.rate is not none, ends_with_stretch(after, steps, line)

  claim first_stretch_line(earlier + [minute])
    == if steps >= 60 and first_stretch_line(earlier) is none {
      some(line)
    } else {
      first_stretch_line(earlier)
    }

  prove after == before + [minute]

  // The stretches are the earlier ones, and perhaps one of the last 60 steps.
  prove every start in 0..after.size {
    starts_long_stretch(after, start)
      == (starts_long_stretch(before, start) or (start == before.size - 60 and steps >= 60))
  }

  if first_stretch(before) is some(start) {
    prove first_stretch(after) == start
  } else if steps >= 60 {
    prove starts_long_stretch(after, before.size - steps)
  }
}

proof fn blank_changes_no_stretch(earlier: [Minute], minute: Minute) {
  require minute.rate is none

  claim first_stretch_line(earlier + [minute]) == first_stretch_line(earlier)
}
