// Makes a matrix ready for the generalized decomposition, and undoes that in the modes.

import math
import ./kernel { KernelMagnitude }
import ./matrix { Matrix }
import ./problem { Problem, check_no_overflow }
import ./svd { Mode }
import ./vector

pub type Prepared {
  // The matrix's rows over 2^exponent, with the largest first. The next two are in their unit.
  pub readonly rows: List<List<F64>>,
  // What each row would measure for a signal of ones, if none of its weights cancelled.
  pub readonly magnitudes: List<F64>,
  // A unit pattern's measurements are rounding error if they're at most this long.
  pub readonly cutoff: F64,
  exponent: Int,
  // Where each row was in the matrix.
  positions: List<Int>,
}

// A mode goes through two decompositions, a projection and running sums, and each of them rounds.
pub const roundings = 4.0

pub fn Prepared.new(matrix: Matrix, kernel_magnitude: KernelMagnitude) -> Prepared fails Problem {
  (scaled_rows, exponent) = matrix.scaled_rows()
  (rows, positions) = largest_first(scaled_rows)
  bound = singular_value_bound(rows)

  // A matrix that overflows when size is damped is refused for that, and not for its baselines.
  if not bound.ldexp(exponent).is_finite() {
    check_no_overflow(svd.decompose(matrix).map(mode => mode.singular_value))
  }

  scaled_kernel_magnitude = kernel_magnitude.scaled(exponent)
  magnitudes = rows.map(row => max(math.sum_of(row, x => x.abs()), scaled_kernel_magnitude))
  largest = max(bound, scaled_kernel_magnitude)
  cutoff = roundings * svd.rounding_error(largest, matrix.nonblank_row_count(), matrix.width)
  Prepared { rows, magnitudes, cutoff, exponent, positions }
}

// Returns a value in the unit of the matrix's own entries.
pub fn Prepared.unscaled(self, value: F64) -> F64 { value.ldexp(@exponent) }

// Undoes the scaling and the sorting of the rows, and returns the modes strongest first.
pub fn Prepared.restored(self, take modes: List<Mode>) -> List<Mode> {
  claim result.size == (old modes).size
  claim if every mode in result { mode.singular_value.is_finite() } {
    svd.is_strongest_first(result)
  }

  claim if every mode in old modes { not mode.is_baseline } {
    every mode in result { not mode.is_baseline }
  }

  claim if every mode in old modes { mode.is_baseline and @unscaled(mode.singular_value) != 0.0 } {
    every mode in result { mode.is_baseline and mode.singular_value != 0.0 }
  }

  for edit mode in modes {
    mode.singular_value = @unscaled(mode.singular_value)
    mode.response = put_back(mode.response, @positions)
  }

  svd.strongest_first(modes)
}

// Decomposes rows that were worked out from prepared ones, as if size were damped.
pub fn plain_modes(take rows: List<List<F64>>) -> List<Mode> {
  claim result.size == min((old rows).size, (old rows)[0].size)

  svd.decompose(Matrix.new(rows) catch _ { panic("sums of scaled entries can't overflow") })
}

// Returns the rows sorted, and where each came from. A reflection leaves the largest row's rounding
// error in the first, where it would swamp a light row, or give weight to a masked one.
fn largest_first(take rows: List<List<F64>>) -> (List<List<F64>>, List<Int>) {
  claim result.0.size == (old rows).size
  claim every row in result.0 {
    any given in old rows { row.size == given.size }
  }

  peaks = rows.map(row => vector.peak(row))
  positions = List.filled_by(rows.size, at => at).sorted_by(at => -peaks[at])
  (positions.map(at => rows[at]), positions)
}

fn put_back(sorted: [F64], positions: [Int]) -> List<F64> {
  var xs = List.filled(sorted.size, 0.0)
  for i, at in positions { xs[at] = sorted[i] }
  xs
}

// Returns a bound on the largest singular value, which is close for a kernel's matrix.
fn singular_value_bound(rows: [List<F64>]) -> F64 {
  var largest_row_sum = 0.0, column_sums = List.filled(rows[0].size, 0.0)
  for row in rows {
    magnitudes = row.map(x => x.abs())
    largest_row_sum = max(largest_row_sum, math.sum(magnitudes))
    vector.add_scaled(edit column_sums, 1.0, magnitudes)
  }

  (largest_row_sum * vector.peak(column_sums)).sqrt()
}
