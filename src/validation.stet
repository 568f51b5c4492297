// Generalized cross-validation, which judges a damping by how well each measurement would be
// predicted from the others.

import math
import ./damping { withheld }
import ./svd { Mode }
import ./vector

pub data Validation {
  // A cautious estimate of the root mean square error of those predictions. Lower is better.
  score: F64,
  // The noise level that would leave this damping's residual. Any signal that's damped away counts
  // as noise, so strong damping makes it too high.
  noise: F64,
}

// Returns the length of the part of the measurements that lies outside every mode's response.
pub fn out_of_reach(modes: [Mode], amplitudes: [F64], measurements: [F64]) -> F64 {
  require amplitudes.size == modes.size

  // What subtraction would leave here is rounding error, which would swamp a weak damping's misfit.
  if modes.size == measurements.size { return 0.0 }

  var rest = copy measurements
  for i, mode in modes { vector.add_scaled(edit rest, -amplitudes[i], mode.response) }
  vector.length(rest)
}

// If every direction in the measurements is fitted, dampings below this one all have the same
// score. Working it out for them would go wrong where some directions underflow and others don't.
fn faintest_damping(modes: [Mode], count: Size) -> F64 {
  if modes.size < count { return 0.0 }
  1e-20 * (modes.map(mode => mode.singular_value).min() else 0.0)
}

// Returns none if the damping fits any measurements exactly, which leaves nothing to judge it by.
pub fn validate(
  modes: [Mode],
  amplitudes: [F64],
  out_of_reach: F64,
  count: Size,
  damping: F64,
) -> Validation? {
  require amplitudes.size == modes.size, modes.size <= count

  // This is how much of each direction in the measurements is left in the residual.
  felt = if damping == 0.0 { 0.0 } else { max(damping, faintest_damping(modes, count)) }
  var left = modes.map(mode => withheld(mode.singular_value, felt))
  left.grow_to(count, 1.0)
  most = vector.peak(left)
  if most == 0.0 { return none }

  // Only the ratios matter, and scaling keeps the fourth powers from underflowing. If anything is
  // out of reach, `most` is 1.
  weights = left.map(weight => weight / most)
  misfit =
    vector.length(List.filled_by(modes.size, i => weights[i] * amplitudes[i])).hypot(out_of_reach)
  squares = math.dot(weights, weights)
  plain_score = misfit * (F64(count).sqrt() / math.sum(weights))

  // Weak damping leaves a residual that rests on a few random numbers. If those happen to be small,
  // the plain score picks a signal that's all noise. So each score is raised by about two standard
  // errors of its logarithm, which come from the residual's degrees of freedom.
  freedom = squares * squares / math.sum_of(weights, weight => weight.powi(4))
  Validation { score: plain_score * (2.0 / freedom).sqrt().exp(), noise: misfit / squares.sqrt() }
}
