// Finds a matrix's baseline modes, and decides whether it sees them well enough.

import math
import ./preparation { Prepared, plain_modes, roundings }
import ./problem { Problem }
import ./roughness { Roughness }
import ./svd { Mode }
import ./vector

// Returns the modes of the matrix on baselines alone. This is the one place that refuses them.
pub fn baseline_modes(prepared: Prepared, roughness: Roughness) -> List<Mode> fails Problem {
  claim succeeds or fails :unseen_baseline
  claim if succeeds {
    result.size == roughness.baseline_count() <= prepared.rows.size and every mode in result {
      mode.is_baseline and prepared.unscaled(mode.singular_value) != 0.0
    }
  }

  // A plain dot product would lose most of the digits of a faint baseline's measurements.
  shapes = roughness.baselines()
  measured = List.filled_by(prepared.rows.size, at => shapes.map(shape => {
    magnitude = prepared.magnitudes[at] * vector.peak(shape)
    unless_rounding(math.exact_dot(prepared.rows[at], shape), magnitude)
  }))

  modes = plain_modes(measured).map(mode => Mode {
    singular_value: mode.singular_value,
    pattern: vector.combine(mode.pattern, shapes),
    response: mode.response,
    is_baseline: true,
  })

  // With fewer rows than baselines, some of them get no mode at all.
  if modes.size != roughness.baseline_count() or modes.any(mode => is_too_faint(mode, prepared)) {
    fail :unseen_baseline
  }

  modes
}

// A baseline is too faint if its measurements are rounding error, or too small for a float, or come
// from weights that all but cancel.
fn is_too_faint(mode: Mode, prepared: Prepared) -> Bool {
  mode.singular_value <= prepared.cutoff
    or prepared.unscaled(mode.singular_value) == 0.0
    or all_but_cancels(mode, prepared.magnitudes)
}

// A baseline is never damped, so a row's errors reach the signal magnified by as much as its
// weights cancel, and reach a damped signal's own shares by the square of that. At this limit,
// rounding leaves those three digits.
const max_cancellation = 1e6

// A row's cancellation is its magnitude over its measurement of the baseline, at a peak of 1. This
// averages those by each row's say in fitting the baseline, which is that measurement squared.
fn all_but_cancels(mode: Mode, magnitudes: [F64]) -> Bool {
  // The mode is a mix of the shapes that were measured, so a row can cancel on it afresh.
  gain = mode.singular_value / vector.peak(mode.pattern)
  measured = List.filled_by(magnitudes.size, at => {
    unless_rounding(gain * mode.response[at].abs(), magnitudes[at])
  })

  math.dot(measured, magnitudes) >= max_cancellation * math.dot(measured, measured)
}

// Weights that cancel but for rounding measure 0. In a heavy row, what's left of them would drown a
// light row's real measurement.
fn unless_rounding(sum: F64, magnitude: F64) -> F64 {
  if sum.abs() <= roundings * F64.epsilon() * magnitude { 0.0 } else { sum }
}
