// Turns a kernel, which smears every point alike, into a matrix.

import ./matrix { Matrix }
import ./problem { Entries, Problem, check_no_overflow, check_numbers }

// What lies past the ends of the signal. The pictures are of a signal `a b c`.
pub type Edges =
  | zero    // 0 0 | a b c | 0 0
  | repeat  // a a | a b c | c c
  | mirror  // b a | a b c | c b
  | wrap    // b c | a b c | a b
  // Zeros too, but the measurements go on for as far as the smear reaches. So there are
  // kernel.size - 1 more of them than there are points.
  | full

// Returns the point whose value the signal has at a position, or none if it's zero there.
fn point_at(position: Int, size: Size, edges: Edges) -> Int? {
  require size >= 1

  claim if 0 <= position < size { result == position }
  claim if result is some(point) { 0 <= point < size }

  match edges {
    :zero | :full => if 0 <= position < size { position } else { none }
    :repeat => position.clamp(0, size - 1)
    :wrap => position.floor_mod(size)
    :mirror => {
      phase = position.floor_mod(2 * size)
      if phase < size { phase } else { 2 * size - 1 - phase }
    }
  }
}

// A matrix for this many points would take two petabytes.
const max_points = 1 << 24

pub spec fn is_valid(kernel: [F64], signal_size: Int) -> Bool {
  kernel.size >= 1
    and (every weight in kernel { weight.is_finite() })
    and 1 <= signal_size <= 1 << 24
}

pub spec fn entries(kernel: [F64], signal_size: Int, edges: Edges) -> Int {
  (signal_size + if edges == :full { kernel.size - 1 } else { 0 }) * signal_size
}

pub fn to_matrix(kernel: [F64], signal_size: Int, edges: Edges, max_entries: Int) -> Matrix
    fails Problem {
  claim if not is_valid(kernel, signal_size) {
    fails
  } else if entries(kernel, signal_size, edges) <= max_entries {
    succeeds or fails :overflow
  } else {
    fails :too_many_entries(_)
  }

  claim before fill(_, rows, columns, _) { rows * columns <= max_entries }

  if kernel.is_empty() { fail :empty(:kernel) }
  if signal_size < 1 { fail :empty(:signal) }
  if signal_size > max_points { fail :too_many_points(signal_size) }
  check_numbers(:kernel, kernel, kernel.size)

  height = if edges == :full { signal_size + kernel.size - 1 } else { signal_size }
  needed = height * signal_size
  if needed > max_entries {
    fail :too_many_entries(Entries { needed, limit: max_entries })
  }

  fill(kernel, height, signal_size, edges)
}

// The sum of the magnitudes of a kernel's weights, if its edges can fold several into one entry.
// They can cancel there, and then the matrix doesn't show how large they were.
pub type KernelMagnitude { shrunk: F64 }

// The plain sum can overflow though no entry does, so it's kept at this power of two of its size.
const shrinkage = F64.epsilon()

pub fn KernelMagnitude.new(kernel: [F64], edges: Edges) -> KernelMagnitude {
  match edges {
    :zero | :full => KernelMagnitude.zero()
    :repeat | :mirror | :wrap => KernelMagnitude { shrunk: kernel.sum(x => shrinkage * x.abs()) }
  }
}

// This is for a matrix in which nothing was folded.
pub fn KernelMagnitude.zero() -> KernelMagnitude { KernelMagnitude { shrunk: 0.0 } }

// Returns the magnitude in the unit of `Matrix.scaled_rows`, given the exponent of those.
pub fn KernelMagnitude.scaled(self, exponent: Int) -> F64 { @shrunk.ldexp(-exponent) / shrinkage }

fn fill(kernel: [F64], height: Size, signal_size: Size, edges: Edges) -> Matrix fails Problem {
  require height >= 1, signal_size >= 1

  claim succeeds or fails :overflow
  claim if succeeds { result.rows.size == height and result.width == signal_size }

  center = if edges == :full { 0 } else { (kernel.size - 1) / 2 }
  var rows = List<List<F64>>()
  for measurement in 0..height {
    var row = List.filled(signal_size, 0.0)

    // With :full, a long kernel has many rows, and most of its taps miss the signal in each.
    (first_tap, end_tap) = if edges == :full {
      (max(measurement + 1 - signal_size, 0), min(measurement + 1, kernel.size))
    } else {
      (0, kernel.size)
    }

    for tap in first_tap..end_tap {
      if point_at(measurement + center - tap, signal_size, edges) is some(point) {
        row[point] += kernel[tap]
      }
    }

    check_no_overflow(row)
    rows.push(row)
  }

  Matrix.new(rows)
}
