// Tikhonov damping. A damping d gives the signal x that minimizes |Ax - b|² + d²|Lx|², where
// Lx is x itself, its slope or its curvature.

// Returns how much of a component comes through, from 0 to 1. It's a half when the damping equals
// the singular value.
pub fn share(singular_value: F64, damping: F64) -> F64 {
  claim if singular_value.is_finite() and damping.is_finite() { 0.0 <= result <= 1.0 }

  if singular_value == 0.0 { return 0.0 }
  ratio = damping / singular_value
  1.0 / (1.0 + ratio * ratio)
}

// Returns 1 - share, without losing the digits of a small result.
pub fn withheld(singular_value: F64, damping: F64) -> F64 {
  if singular_value == 0.0 { return 1.0 }
  if damping == 0.0 { return 0.0 }
  ratio = singular_value / damping
  1.0 / (1.0 + ratio * ratio)
}

const rungs_per_decade = 10

// Returns dampings from 100 times the largest singular value, which drops every component, down to
// its rounding error, and then no damping at all.
pub fn ladder(largest_singular_value: F64) -> List<F64> {
  claim result.size >= 1 and every damping in result { damping.is_finite() and damping >= 0.0 }
  claim result[result.size - 1] == 0.0

  var dampings = List<F64>()
  for rung in reverse -16 * rungs_per_decade..=2 * rungs_per_decade {
    damping = largest_singular_value * (10.0).pow(F64(rung) / F64(rungs_per_decade))

    // For a matrix near the ends of the floats' range, some of the rungs don't exist.
    if damping > 0.0 and damping.is_finite() { dampings.push(damping) }
  }

  dampings.push(0.0)
  dampings
}

expect share(2.0, 0.0) == 1.0 and share(2.0, 2.0) == 0.5 and share(1e-200, 1e200) == 0.0
expect share(0.0, 0.0) == 0.0
expect withheld(0.0, 0.0) == 1.0 and withheld(1.0, 1e-20).is_near(1e-40, 1e-54)
expect ladder(3.0).size == 182 and ladder(3.0)[0].is_near(300.0, 1e-12)
expect ladder(3.0).reversed().is_sorted()
expect ladder(0.0) == [0.0]
