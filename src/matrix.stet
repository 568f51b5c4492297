// A dense matrix of finite numbers, with a row for each measurement and a column for each point of
// the signal.

import math
import ./problem { Problem }
import ./vector

pub type Matrix { pub readonly rows: List<List<F64>>, pub readonly width: Size }
  where rows.size >= 1 and width >= 1 and every row in rows { row.size == width }

pub spec fn is_finite_rectangle(rows: [List<F64>]) -> Bool {
  rows.size >= 1 and rows[0].size >= 1 and every row in rows {
    row.size == rows[0].size and every entry in row { entry.is_finite() }
  }
}

pub fn Matrix.new(take rows: List<List<F64>>) -> Matrix fails Problem {
  claim succeeds == is_finite_rectangle(old rows)
  claim if succeeds { identical(result.rows, old rows) }

  first = rows.first() else fail :empty(:matrix)
  width = first.size
  if rows.find_where(row => row.size != width) is some(at) { fail :ragged_row(at) }
  if width == 0 { fail :empty(:matrix) }
  if rows.find_where(row => vector.find_not_finite(row) is not none) is some(at) {
    fail :not_finite(:matrix, at)
  }

  Matrix { rows, width }
}

pub fn Matrix.height(self) -> Size { @rows.size }

pub fn Matrix.times(self, signal: [F64]) -> List<F64> {
  require signal.size == @width

  @rows.map(row => math.dot(row, signal))
}

// Returns the root mean square by which the signal misses the measurements.
pub fn Matrix.residual(self, signal: [F64], measurements: [F64]) -> F64 {
  require signal.size == @width, measurements.size == @height()

  predicted = @times(signal)
  vector.root_mean_square(List.filled_by(@height(), i => predicted[i] - measurements[i]))
}
