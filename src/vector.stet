// Arithmetic on lists of floats.

import math

// Returns the largest magnitude, or 0 for an empty list. It's NaN if any item is.
pub fn peak(xs: [F64]) -> F64 {
  claim result >= 0.0 or result.is_nan()

  var largest = 0.0
  for x in xs {
    if x.abs() > largest or x.is_nan() { largest = x.abs() }
  }

  largest
}

pub fn root_mean_square(xs: [F64]) -> F64 {
  scale = peak(xs)
  if scale == 0.0 { return 0.0 }

  // Plain squares would overflow above 1e154, and vanish below 1e-162.
  squares = math.sum_of(xs, x => (x / scale) * (x / scale))
  scale * (squares / F64(xs.size)).sqrt()
}

pub fn length(xs: [F64]) -> F64 {
  claim result >= 0.0 or result.is_nan()

  root_mean_square(xs) * F64(xs.size).sqrt()
}

pub fn find_not_finite(xs: [F64]) -> Int? { xs.find_where(x => not x.is_finite()) }

pub simd fn add_scaled(edit sum: [F64], factor: F64, xs: [F64]) {
  require sum.size == xs.size

  for i in 0..sum.size { sum[i] += factor * xs[i] }
}

// Returns the sum of the vectors, each times its weight.
pub fn combine(weights: [F64], vectors: [List<F64>]) -> List<F64> {
  require weights.size == vectors.size >= 1

  var sum = List.filled(vectors[0].size, 0.0)
  for i, xs in vectors { add_scaled(edit sum, weights[i], xs) }
  sum
}

expect root_mean_square([]) == 0.0
expect root_mean_square([1.0, -7.0]).is_near(5.0, 1e-14)
expect root_mean_square([1e300, -7e300]).is_near(5e300, 1e286)
expect root_mean_square([1e-300, -7e-300]).is_near(5e-300, 1e-314)
expect root_mean_square([0.0, F64.nan(), 0.0]).is_nan()
