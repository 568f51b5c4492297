// The generalized singular value decomposition of a matrix and a roughness, by Eldén's method. The
// baselines are fitted first. What they leave of the measurements depends only on the signal's
// steps, and damping the size of those damps its roughness. So a plain decomposition does the rest.

import math
import ./kernel { KernelMagnitude }
import ./matrix { Matrix }
import ./problem { Problem, check_no_overflow }
import ./reflection { Frame }
import ./roughness { Roughness }
import ./svd { Mode, Probe }
import ./vector

// Returns as many modes as `svd.decompose` does, with the baselines first. Their responses are
// orthonormal, but their patterns needn't be at right angles.
pub fn decompose(
  matrix: Matrix,
  roughness: Roughness,
  kernel_magnitude: KernelMagnitude,
) -> List<Mode> fails Problem {
  proved require roughness.baseline_count() <= matrix.width

  claim succeeds or fails :overflow or fails :unseen_baseline
  claim if succeeds { result.size == min(matrix.height(), matrix.width) }
  claim if succeeds and every mode in result { mode.singular_value.is_finite() } {
    svd.is_in_order(result, roughness.baseline_count())
  }

  (scaled, exponent) = matrix.scaled_rows()
  (rows, positions) = largest_first(scaled)
  scale = scale_of(rows)

  // A matrix that overflows when size is damped is refused for that, and not for its baselines.
  if not scale.ldexp(exponent).is_finite() {
    check_no_overflow(svd.decompose(matrix).map(mode => mode.singular_value))
  }

  largest = max(scale, kernel_magnitude.scaled(exponent))
  cutoff = roundings * svd.rounding_error(largest, matrix.weighted_height(), matrix.width)
  magnitudes =
    rows.map(row => max(math.sum_of(row, x => x.abs()), kernel_magnitude.scaled(exponent)))
  var modes = baseline_modes(rows, magnitudes, roughness, cutoff)
  count = roughness.baseline_count()
  if modes.size != count or modes.any(mode => mode.singular_value.ldexp(exponent) == 0.0) {
    fail :unseen_baseline
  }

  if modes.any(mode => all_but_cancels(mode, magnitudes)) { fail :unseen_baseline }

  if count < min(matrix.height(), matrix.width) {
    modes.append(rough_modes(rows, roughness, modes, cutoff))
  }

  add_probes(edit modes, rows)
  others = modes.split_off(count)
  restored(modes, exponent, positions) + restored(others, exponent, positions)
}

// A mode goes through two decompositions, a projection and running sums, and each of them rounds.
const roundings = 4.0

// A baseline is never damped, so a row's errors reach the signal magnified by as much as its
// weights cancel, and reach a damped signal's own shares by the square of that. At this limit,
// rounding leaves those three digits.
const max_cancellation = 1e6

// Returns the rows sorted, and where each came from. A reflection leaves the largest row's rounding
// error in the first, where it would swamp a faint row, or give weight to a masked one.
fn largest_first(take rows: List<List<F64>>) -> (List<List<F64>>, List<Int>) {
  claim result.0.size == (old rows).size
  claim every row in result.0 {
    any given in old rows { row.size == given.size }
  }

  peaks = rows.map(row => vector.peak(row))
  positions = List.filled_by(rows.size, at => at).sorted_by(at => -peaks[at])
  (positions.map(at => rows[at]), positions)
}

// Undoes the scaling and the sorting of the rows, and returns the modes strongest first.
fn restored(take modes: List<Mode>, exponent: Int, positions: [Int]) -> List<Mode> {
  claim result.size == (old modes).size
  claim if every mode in result { mode.singular_value.is_finite() } {
    svd.is_strongest_first(result)
  }

  claim if every mode in old modes { not mode.is_baseline } {
    every mode in result { not mode.is_baseline }
  }

  claim if every mode in old modes {
    mode.is_baseline and mode.singular_value.ldexp(exponent) != 0.0
  } {
    every mode in result { mode.is_baseline and mode.singular_value != 0.0 }
  }

  for edit mode in modes {
    mode.singular_value = mode.singular_value.ldexp(exponent)
    mode.response = put_back(mode.response, positions)
  }

  svd.strongest_first(modes)
}

fn put_back(sorted: [F64], positions: [Int]) -> List<F64> {
  var xs = List.filled(sorted.size, 0.0)
  for i, at in positions { xs[at] = sorted[i] }
  xs
}

// Returns a bound on the largest singular value, which is close for a kernel's matrix.
fn scale_of(rows: [List<F64>]) -> F64 {
  var largest_row_sum = 0.0, column_sums = List.filled(rows[0].size, 0.0)
  for row in rows {
    magnitudes = row.map(x => x.abs())
    largest_row_sum = max(largest_row_sum, math.sum(magnitudes))
    vector.add_scaled(edit column_sums, 1.0, magnitudes)
  }

  (largest_row_sum * vector.peak(column_sums)).sqrt()
}

// Returns the modes of the matrix on baselines alone. A row's magnitude is what it would measure
// for a signal of ones, if none of its weights cancelled.
fn baseline_modes(
  rows: [List<F64>],
  magnitudes: [F64],
  roughness: Roughness,
  cutoff: F64,
) -> List<Mode> {
  claim result.size <= rows.size and every mode in result { mode.is_baseline }

  // A plain dot product would lose most of the digits of a faint baseline's measurements.
  shapes = roughness.baselines()
  measured = List.filled_by(rows.size, at => shapes.map(shape => {
    unless_rounding(math.exact_dot(rows[at], shape), magnitudes[at] * vector.peak(shape))
  }))

  plain_modes(measured).map(mode => Mode {
    singular_value: if mode.singular_value > cutoff { mode.singular_value } else { 0.0 },
    pattern: vector.combine(mode.pattern, shapes),
    response: mode.response,
    is_baseline: true,
  })
}

// Weights that cancel but for rounding measure 0. In a heavy row, what's left of them would drown a
// light row's real measurement.
fn unless_rounding(sum: F64, magnitude: F64) -> F64 {
  if sum.abs() <= roundings * F64.epsilon() * magnitude { 0.0 } else { sum }
}

// A row's cancellation is its magnitude over its measurement of the baseline, at a peak of 1. This
// averages those by each row's say in fitting the baseline, which is that measurement squared.
fn all_but_cancels(baseline: Mode, magnitudes: [F64]) -> Bool {
  gain = baseline.singular_value / vector.peak(baseline.pattern)
  measured = List.filled_by(magnitudes.size, at => {
    unless_rounding(gain * baseline.response[at].abs(), magnitudes[at])
  })

  math.dot(measured, magnitudes) >= max_cancellation * math.dot(measured, measured)
}

fn rough_modes(
  rows: [List<F64>],
  roughness: Roughness,
  baselines: [Mode],
  cutoff: F64,
) -> List<Mode> {
  claim result.size == min(rows.size - baselines.size, rows[0].size - roughness.baseline_count())
  claim every mode in result { not mode.is_baseline }

  (frame, _) = Frame.spanning(baselines.map(baseline => baseline.response))
  probes = probes_for(baselines, rows)
  plain_modes(rows_on_steps(rows, frame, roughness)).map(mode => {
    // Of the signals that have these steps, this is the one that no baseline is fitted to.
    var signal = roughness.signal_with(mode.pattern)
    for i, baseline in baselines {
      vector.add_scaled(edit signal, -math.dot(probes[i], signal), baseline.pattern)
    }

    // The plain cutoff isn't enough, since even the largest of these may be rounding error.
    stretch = vector.length(signal)
    Mode {
      singular_value: if mode.singular_value / stretch > cutoff {
        mode.singular_value
      } else {
        0.0
      },
      pattern: signal.map(x => x / stretch),
      response: frame.from_complement(mode.response),
      stretch,
    }
  })
}

// Returns the matrix that turns a signal's steps into the part of its measurements that's in the
// frame's complement.
fn rows_on_steps(rows: [List<F64>], frame: Frame, roughness: Roughness) -> List<List<F64>> {
  columns = List.filled_by(rows[0].size, point => frame.to_complement(rows.map(row => row[point])))
  List.filled_by(columns[0].size, i => roughness.step_weights(columns.map(column => column[i])))
}

// Returns the weights of each mode's probe. The baselines have to come first.
fn probes_for(modes: [Mode], rows: [List<F64>]) -> List<List<F64>> {
  baselines = modes[..modes.count(mode => mode.is_baseline)]
  modes.map(mode => {
    // Blur weights only add up to 1 if a baseline's own probe finds all of it, and the others none.
    // A faint mode's probe magnifies rounding error, so that part is taken out and set exactly.
    // Taking it out with a faint baseline's probe, and not its pattern, would magnify it again.
    var sensed = vector.combine(mode.response, rows)
    for baseline in baselines {
      vector.add_scaled(edit sensed, -math.dot(sensed, baseline.pattern), baseline.pattern)
    }

    gain = mode.singular_value / mode.stretch
    var probe = sensed.map(x => if gain == 0.0 { 0.0 } else { x / gain })
    if mode.is_baseline { vector.add_scaled(edit probe, 1.0, mode.pattern) }
    probe
  })
}

fn add_probes(edit modes: [Mode], rows: [List<F64>]) {
  claim every i, mode in modes {
    identical(mode, Mode { ..(old modes)[i], probe: mode.probe })
  }

  probes = probes_for(modes, rows)
  (_, coordinates) = Frame.spanning(probes)
  for i, weights in take probes {
    modes[i].probe = Probe { weights, coordinates: coordinates[i] }
  }
}

fn plain_modes(take rows: List<List<F64>>) -> List<Mode> {
  claim result.size == min((old rows).size, (old rows)[0].size)

  svd.decompose(Matrix.new(rows) catch _ { panic("sums of scaled entries can't overflow") })
}
