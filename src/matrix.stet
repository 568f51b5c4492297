// A dense matrix of finite numbers, with a row for each measurement and a column for each point of
// the signal.

import math
import ./problem { Problem }
import ./vector

pub type Matrix {
  pub readonly rows: List<List<F64>>,
  pub readonly width: Size,
  // Whether each row is all zeros, which is kept because every recovery needs it.
  is_blank: List<Bool>,
} where rows.size >= 1 and width >= 1 and every row in rows { row.size == width }
  claim @is_blank.size == @rows.size
  claim every i, row in @rows {
    @is_blank[i] == every weight in row { weight == 0.0 }
  }

pub spec fn is_finite_rectangle(rows: [List<F64>]) -> Bool {
  rows.size >= 1 and rows[0].size >= 1 and every row in rows {
    row.size == rows[0].size and every entry in row { entry.is_finite() }
  }
}

pub fn Matrix.new(take rows: List<List<F64>>) -> Matrix fails Problem {
  claim succeeds == is_finite_rectangle(old rows)
  claim if succeeds { identical(result.rows, old rows) }

  first = rows.first() else fail :empty(:matrix)
  width = first.size
  if rows.find_where(row => row.size != width) is some(at) { fail :ragged_row(at) }
  if width == 0 { fail :empty(:matrix) }
  if rows.find_where(row => vector.find_not_finite(row) is not none) is some(at) {
    fail :not_finite(:matrix, at)
  }

  is_blank = rows.map(row => row.all(weight => weight == 0.0))
  Matrix { rows, width, is_blank }
}

pub fn Matrix.height(self) -> Size { @rows.size }

// Counts the rows that aren't all zeros, whose measurements can't be masked.
pub fn Matrix.nonblank_row_count(self) -> Size { @is_blank.count(is_blank => not is_blank) }

// Returns the rows over a power of two that brings the largest entry near 1, and its exponent.
// That's exact, and keeps their squares in range.
pub fn Matrix.scaled_rows(self) -> (List<List<F64>>, Int) {
  (_, exponent) = vector.peak(@rows.map(row => vector.peak(row))).frexp()
  (@rows.map(row => row.map(x => x.ldexp(-exponent))), exponent)
}

pub fn Matrix.times(self, signal: [F64]) -> List<F64> {
  require signal.size == @width

  @rows.map(row => math.dot(row, signal))
}

spec fn Matrix.is_masked(self, measurements: [F64], at: Int) -> Bool {
  measurements[at] == 0.0 and every weight in @rows[at] { weight == 0.0 }
}

// Returns the positions of the measurements that count. One is masked if it and its whole row are
// 0. Every signal predicts it perfectly, so counting it would flatter any fit. If all are masked,
// they all count, which leaves cross-validation undecided.
pub fn Matrix.unmasked(self, measurements: [F64]) -> List<Int> {
  require measurements.size == @height()

  spec are_all_masked = every at in 0..@height() { @is_masked(measurements, at) }
  claim every at in result { 0 <= at < @height() }
  claim every i in 1..result.size { result[i - 1] < result[i] }
  claim every at in 0..@height() {
    result.has(at) == (are_all_masked or not @is_masked(measurements, at))
  }

  var kept = List<Int>()
  for at, value in measurements {
    if value != 0.0 or not @is_blank[at] { kept.push(at) }
  }

  if kept.is_empty() { List.filled_by(@height(), at => at) } else { kept }
}

// The root mean square by which the signal misses the measurements that aren't masked.
pub spec fn Matrix.residual(self, signal: [F64], measurements: [F64]) -> F64 {
  @residual_at(@unmasked(measurements), signal, measurements)
}

pub fn Matrix.residual_at(self, positions: [Int], signal: [F64], measurements: [F64]) -> F64 {
  require signal.size == @width, measurements.size == @height()

  vector.root_mean_square(positions.map(at => math.dot(@rows[at], signal) - measurements[at]))
}

// The residual of a signal of zeros, which misses each measurement by all of it.
pub spec fn Matrix.residual_of_zeros(self, measurements: [F64]) -> F64 {
  vector.root_mean_square(@unmasked(measurements).map(at => measurements[at]))
}
