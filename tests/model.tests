// A slow and plain version of the mathematics, which calls nothing in the package. It solves the
// normal equations by elimination, and knows nothing of singular values.

import random
import unblur { Penalty, Validation }

pub fn times(rows: [List<F64>], xs: [F64]) -> List<F64> {
  rows.map(row => {
    var sum = 0.0
    for i, x in xs { sum += row[i] * x }
    sum
  })
}

pub fn transposed(rows: [List<F64>]) -> List<List<F64>> {
  List.filled_by(rows[0].size, i => rows.map(row => row[i]))
}

// Returns L, which has a row for each term whose square is damped.
pub fn terms(penalty: Penalty, wraps: Bool, size: Size) -> List<List<F64>> {
  stencil: List<F64> = match penalty {
    :size => [1.0]
    :slope => [-1.0, 1.0]
    :curvature => [1.0, -2.0, 1.0]
  }

  List.filled_by(if wraps { size } else { max(size + 1 - stencil.size, 0) }, first => {
    var row = List.filled(size, 0.0)
    for i, weight in stencil { row[(first + i) % size] += weight }
    row
  })
}

// Returns (A'A + damping² L'L)⁻¹ A', which turns measurements into the damped signal. What's
// inverted is positive definite, so it needs no pivoting.
pub fn damped_inverse(
  rows: [List<F64>],
  damping: F64,
  penalty: Penalty = :size,
  wraps: Bool = false,
) -> List<List<F64>> {
  columns = transposed(rows)
  var system = columns.map(column => times(columns, column) + column)
  for term in terms(penalty, wraps, columns.size) {
    for i, a in term {
      for j, b in term { system[i][j] += damping * damping * a * b }
    }
  }

  for i in 0..columns.size {
    pivot_row = system[i].map(x => x / system[i][i])
    system = system.map(row => List.filled_by(row.size, j => row[j] - row[i] * pivot_row[j]))
    system[i] = pivot_row
  }

  system.map(row => copy row[columns.size..])
}

// Returns the matrix that turns measurements into what the damped signal misses them by.
pub fn residual_maker(
  rows: [List<F64>],
  damping: F64,
  penalty: Penalty = :size,
  wraps: Bool = false,
) -> List<List<F64>> {
  var maker = transposed(damped_inverse(rows, damping, penalty, wraps))
    .map(column => times(rows, column).map(x => -x))
  for i in 0..maker.size { maker[i][i] += 1.0 }
  maker
}

// Returns a damping's cross-validation score and noise estimate, given its residual maker.
pub fn validation(maker: [List<F64>], measurements: [F64]) -> Validation {
  misfit = sum_of_squares(times(maker, measurements)).sqrt()
  trace = List.filled_by(maker.size, i => maker[i][i]).sum()
  squares = maker.sum(row => sum_of_squares(row))
  fourths = maker.sum(row => sum_of_squares(times(maker, row)))
  Validation {
    score: misfit * F64(maker.size).sqrt() / trace * ((2.0 * fourths).sqrt() / squares).exp(),
    noise: misfit / squares.sqrt(),
  }
}

pub fn baseline_count(penalty: Penalty, wraps: Bool, size: Size) -> Size {
  match penalty {
    :size => 0
    :slope => 1
    :curvature => if wraps { 1 } else { min(2, size) }
  }
}

// Returns the matrix that measures a constant, and for a second baseline a ramp.
pub fn measured_baselines(rows: [List<F64>], count: Size) -> List<List<F64>> {
  shapes = List.filled_by(count, power => List.filled_by(rows[0].size, i => F64(i).powi(power)))
  rows.map(row => times(shapes, row))
}

// Returns how far the closest sum of that many baselines misses the measurements.
pub fn baseline_residual(rows: [List<F64>], measurements: [F64], count: Size) -> F64 {
  misses = if count == 0 {
    copy measurements
  } else {
    times(residual_maker(measured_baselines(rows, count), 0.0), measurements)
  }

  (sum_of_squares(misses) / F64(rows.size)).sqrt()
}

// Returns the width of a point that's this mix of the true ones, or none if it isn't seen.
pub fn width(weights: [F64], point: Int) -> F64? {
  own = weights[point]
  if own <= 0.0 { return none }
  points = min(sum_of_squares(weights) / (own * own), F64(weights.size))
  if own * points > 0.01 { points } else { none }
}

pub fn is_same_width(found: F64?, expected: F64?, tolerance: F64) -> Bool {
  points = expected else return found is none
  found is some(reported) and reported.is_near(points, tolerance)
}

pub fn raised_to(floor: F64, xs: [F64]) -> List<F64> { xs.map(x => max(x, floor)) }

pub fn sum_of_squares(xs: [F64]) -> F64 { times([copy xs], xs)[0] }

// Returns the root mean square of the differences.
pub fn distance(a: [F64], b: [F64]) -> F64 {
  expect a.size == b.size
  var squares = 0.0
  for i, x in a { squares += (x - b[i]) * (x - b[i]) }
  (squares / F64(a.size)).sqrt()
}

pub fn with_noise(xs: [F64], deviation: F64, seed: Int) -> List<F64> {
  var rng = random.new(seed)
  xs.map(x => x + deviation * rng.normal())
}

pub fn noise(size: Size, seed: Int) -> List<F64> { with_noise(List.filled(size, 0.0), 1.0, seed) }

// A smooth signal, and a blur whose plain inverse would ruin it.
pub fn two_hills(size: Size) -> List<F64> {
  List.filled_by(
    size,
    i => bell(F64(i) / F64(size) - 0.3, 0.07) + 0.6 * bell(F64(i) / F64(size) - 0.65, 0.1),
  )
}

pub fn gaussian_blur(size: Size, deviation: F64) -> List<List<F64>> {
  List.filled_by(
    size,
    i => List.filled_by(size, j => bell(F64(i - j), deviation) / (2.5 * deviation)),
  )
}

fn bell(x: F64, deviation: F64) -> F64 { (-x * x / (2.0 * deviation * deviation)).exp() }
