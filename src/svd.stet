// The singular value decomposition, by the method of Golub, Kahan and Reinsch.

import ./bidiagonal { Bidiagonal }
import ./damping { share }
import ./matrix { Matrix }
import ./vector

// The matrix turns `stretch` times `pattern` into `singular_value` times `response`. The pattern
// and the response are unit vectors. The defaults are for a plain decomposition, which damps size.
pub data Mode {
  singular_value: F64,
  pattern: List<F64>,
  response: List<F64>,
  // A baseline has no roughness, so it's never damped.
  is_baseline: Bool = false,
  // This multiple of the pattern has a roughness of 1, unless it's a baseline.
  stretch: F64 = 1.0,
  // This is none if the patterns are orthonormal, since each is then its own probe.
  probe: Probe? = none,
}

// A signal's points, times these weights, add up to how much of a mode's pattern is in it.
pub data Probe {
  weights: List<F64>,
  // The weights in a frame that spans all of the probes, less any zeros at the end.
  coordinates: List<F64>,
}

// Returns how much of the mode comes through, from 0 to 1.
pub fn Mode.share(self, damping: F64) -> F64 {
  if @is_baseline { 1.0 } else { share(@singular_value, damping) }
}

pub spec fn is_strongest_first(modes: [Mode]) -> Bool {
  every i in 1..modes.size { modes[i - 1].singular_value >= modes[i].singular_value }
}

// The first `count` modes are baselines that the matrix sees, and each kind is strongest first.
pub spec fn is_in_order(modes: [Mode], count: Int) -> Bool {
  0 <= count <= modes.size
    and (every i, mode in modes { mode.is_baseline == (i < count) })
    and (every i in 0..count { modes[i].singular_value != 0.0 })
    and every i in 1..modes.size {
      i == count or modes[i - 1].singular_value >= modes[i].singular_value
    }
}

// Returns as many modes as the matrix has rows or columns, whichever is fewer, with the largest
// singular value first. One that can't be told from rounding error is returned as exactly 0, and
// one that's too large for a float as infinity. Rows of zeros may turn out to be masked, so they
// don't count toward that error here, and truncation.stet allows for those that aren't.
pub fn decompose(matrix: Matrix) -> List<Mode> {
  claim result.size == min(matrix.height(), matrix.width)
  claim if every mode in result { mode.singular_value.is_finite() } { is_strongest_first(result) }

  (rows, exponent) = matrix.scaled_rows()

  // A wide matrix is decomposed as its transpose, whose columns are its rows.
  is_wide = matrix.width > matrix.height()
  long_side = max(matrix.width, matrix.height())
  columns = if is_wide { rows } else { List.filled_by(matrix.width, i => rows.map(row => row[i])) }
  var form = bidiagonal.reduce(columns, long_side)
  diagonalize(edit form)

  cutoff = rounding_error(vector.peak(form.diagonal), matrix.nonblank_row_count(), matrix.width)
  modes = List.filled_by(form.diagonal.size, i => {
    value = form.diagonal[i]
    left = form.left[i].map(x => if value < 0.0 { -x } else { x })
    Mode {
      singular_value: if value.abs() > cutoff { value.abs().ldexp(exponent) } else { 0.0 },
      pattern: if is_wide { left } else { form.right[i] },
      response: if is_wide { form.right[i] } else { left },
    }
  })

  strongest_first(modes)
}

pub fn rounding_error(largest: F64, height: Size, width: Size) -> F64 {
  F64.epsilon() * F64(max(height, width)) * largest.abs()
}

pub fn strongest_first(take modes: List<Mode>) -> List<Mode> {
  claim result.size == (old modes).size
  claim if every mode in result { mode.singular_value.is_finite() } { is_strongest_first(result) }

  modes.sort_by(mode => -mode.singular_value)
  modes
}

// Rotates until nothing but rounding error is left above the diagonal.
fn diagonalize(edit form: Bidiagonal) {
  tolerance = F64.epsilon() * max(vector.peak(form.diagonal), vector.peak(form.above))

  // A singular value usually takes two or three sweeps. But the shift is lost in rounding if a
  // block ends some 1e8 times smaller than it starts, and then it can take a sweep for each row to
  // split.
  max_sweeps = 100 + 10 * form.diagonal.size
  for last in reverse 1..form.diagonal.size {
    var sweeps = 0
    while is_coupled(form, last - 1, tolerance) {
      decreases max_sweeps - sweeps

      if sweeps == max_sweeps { panic("the singular values didn't converge") }
      sweeps += 1

      // Nothing outside first..=last is coupled to it.
      var first = last - 1
      while first > 0 and is_coupled(form, first - 1, tolerance) { first -= 1 }
      if first > 0 { form.above[first - 1] = 0.0 }

      // A sweep can't get past a zero on the diagonal, so the block is split at the last one.
      match form.diagonal[first..last].find_last_where(x => x.abs() <= tolerance) {
        some(offset) => clear_row(edit form, first + offset, last)
        none => sweep(edit form, first, last)
      }
    }
  }
}

// Says whether a row is joined to the next by more than rounding error. A sweep works from the
// squares of the diagonal, so it can't be counted on to shrink an entry that's lost in their last
// few bits.
fn is_coupled(form: Bidiagonal, row: Size, tolerance: F64) -> Bool {
  neighbors = form.diagonal[row].abs() + form.diagonal[row + 1].abs()
  form.above[row].abs() > max(tolerance, 4.0 * F64.epsilon() * neighbors)
}

// Zeroes a row whose diagonal entry is negligible, by rotating its other entry into the rows below.
fn clear_row(edit form: Bidiagonal, row: Size, last: Size) {
  var stray = replace(edit form.above[row], 0.0)
  form.diagonal[row] = 0.0
  for i in row + 1..=last {
    turn = Rotation.zeroing(form.diagonal[i], stray)
    form.diagonal[i] = turn.length
    turn.mix(edit form.left, i, row)
    if i < last { (form.above[i], stray) = turn.apply(form.above[i], 0.0) }
  }
}

// One implicit QR step. The first rotation makes a bulge, and the rest chase it off the end.
fn sweep(edit form: Bidiagonal, first: Size, last: Size) {
  var lead = form.diagonal[first] * form.diagonal[first] - shift(form, first, last)
  var bulge = form.diagonal[first] * form.above[first]
  for i in first..last {
    across = Rotation.zeroing(lead, bulge)
    if i > first { form.above[i - 1] = across.length }
    (lead, form.above[i]) = across.apply(form.diagonal[i], form.above[i])
    (bulge, form.diagonal[i + 1]) = across.apply(0.0, form.diagonal[i + 1])
    across.mix(edit form.right, i, i + 1)

    down = Rotation.zeroing(lead, bulge)
    form.diagonal[i] = down.length
    (lead, form.diagonal[i + 1]) = down.apply(form.above[i], form.diagonal[i + 1])
    if i + 1 < last {
      (bulge, form.above[i + 1]) = down.apply(0.0, form.above[i + 1])
    }

    down.mix(edit form.left, i, i + 1)
  }

  form.above[last - 1] = lead
}

// Wilkinson's shift: of the two eigenvalues in the last corner of B'B, the one nearer its last
// entry.
fn shift(form: Bidiagonal, first: Size, last: Size) -> F64 {
  outer = if last - 1 > first { form.above[last - 2] } else { 0.0 }
  (upper, inner, lower) = (form.diagonal[last - 1], form.above[last - 1], form.diagonal[last])
  top = upper * upper + outer * outer
  bottom = lower * lower + inner * inner
  coupling = upper * inner
  half_gap = (top - bottom) / 2.0
  bottom - coupling * coupling / (half_gap + half_gap.hypot(coupling).copysign(half_gap))
}

type Rotation { cos: F64, sin: F64, length: F64 }

// Returns the rotation that takes (a, b) to (length, 0).
fn Rotation.zeroing(a: F64, b: F64) -> Rotation {
  length = a.hypot(b)

  // Subnormal numbers have too few digits to give a cosine and a sine whose squares add up to 1.
  if length < F64.smallest_normal() { return Rotation { cos: 1.0, sin: 0.0, length: a } }
  Rotation { cos: a / length, sin: b / length, length }
}

fn Rotation.apply(self, a: F64, b: F64) -> (F64, F64) { (@cos * a + @sin * b, @cos * b - @sin * a) }

fn Rotation.mix(self, edit vectors: [List<F64>], i: Size, j: Size) {
  vectors.edit_two(i, j, (edit a, edit b) => @apply_to_all(edit a, edit b))
}

simd fn Rotation.apply_to_all(self, edit a: [F64], edit b: [F64]) {
  require a.size == b.size

  for i in 0..a.size { (a[i], b[i]) = @apply(a[i], b[i]) }
}
