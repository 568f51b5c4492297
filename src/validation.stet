// Generalized cross-validation, which judges a damping by how well each measurement would be
// predicted from the others.

import math
import ./damping { withheld }
import ./inversion
import ./matrix { Matrix }
import ./svd { Mode }
import ./truncation { Truncated }
import ./vector

pub data Validation {
  // A cautious estimate of the root mean square error of those predictions. Lower is better.
  score: F64,
  // The noise level that would leave this damping's residual. Any signal that's damped away counts
  // as noise, so strong damping makes it too high.
  noise: F64,
}

// What a set of measurements has to say about any damping.
pub type Evidence {
  // These two have an item for each mode that the instrument passes, strongest first. Baselines are
  // left out.
  singular_values: List<F64>,
  amplitudes: List<F64>,
  // The length of the part of the measurements that lies outside the responses of those modes
  // and the baselines.
  out_of_reach: F64,
  // How many of the measurements aren't masked.
  count: Size,
  // How many directions in those can stay in a residual. Each baseline fully fits one of the rest.
  directions: Size,
} where amplitudes.size == singular_values.size and singular_values.size <= directions

// `count` is how many of the measurements aren't masked.
pub fn Evidence.new(modes: Truncated, measurements: [F64], count: Size) -> Evidence {
  // A masked measurement adds no mode, so any past the count could only be rounding error.
  passed = modes.clear().first_items(count)
  amplitudes = inversion.amplitudes(passed, measurements)
  var rest = copy measurements
  for i, mode in passed { vector.add_scaled(edit rest, -amplitudes[i], mode.response) }

  // If the modes reach everything, the rest is rounding error, which would swamp a weak damping's
  // misfit.
  out_of_reach = if passed.size == count { 0.0 } else { vector.length(rest) }
  baselines = passed.count(mode => mode.is_baseline)
  Evidence {
    singular_values: passed[baselines..].map(mode => mode.singular_value),
    amplitudes: amplitudes[baselines..],
    out_of_reach,
    count,
    directions: count - baselines,
  }
}

// Returns the root mean square by which the closest sum of these baselines misses the measurements
// that aren't masked. With no baselines, that sum is all zeros.
pub fn baseline_residual(matrix: Matrix, baselines: [Mode], measurements: [F64]) -> F64 {
  claim if baselines.size == 0 { identical(result, matrix.residual_of_zeros(measurements)) }

  // The second pass takes out the baseline that rounding left behind in the first.
  var rest = copy measurements
  for _ in 0..2 {
    for mode in baselines {
      vector.add_scaled(edit rest, -math.dot(mode.response, rest), mode.response)
    }
  }

  unmasked = matrix.unmasked(measurements)
  residual = vector.root_mean_square(unmasked.map(at => rest[at]))
  residual_of_zeros = vector.root_mean_square(unmasked.map(at => measurements[at]))

  // A bare baseline has to be undecided, as zeros are, and a score can beat its rounding error.
  if is_rounding_error(residual, residual_of_zeros) { 0.0 } else { residual }
}

// Measuring a bare baseline and fitting it leave about one rounding error of the measurements, and
// seldom over five. This allows three times that.
const baseline_roundings = 16.0

// Says whether a fit took something out of the measurements, and left only their rounding error.
fn is_rounding_error(residual: F64, residual_of_zeros: F64) -> Bool {
  residual < residual_of_zeros
    and residual <= baseline_roundings * F64.epsilon() * residual_of_zeros
}

// If every direction in the measurements is fitted, dampings below this one all have the same
// score. Working it out for them would go wrong where some directions underflow and others don't.
fn Evidence.weakest_damping(self) -> F64 {
  if @singular_values.size < @directions { 0.0 } else { 1e-20 * @singular_values[@directions - 1] }
}

// Returns none if the damping fits any measurements exactly, which leaves nothing to judge it by.
pub fn Evidence.validate(self, damping: F64) -> Validation? {
  if @directions == 0 { return none }

  // This is how much of each direction in the measurements is left in the residual.
  felt = if damping == 0.0 { 0.0 } else { max(damping, @weakest_damping()) }
  var left = @singular_values.map(value => withheld(value, felt))
  left.grow_to(@directions, 1.0)
  most = vector.peak(left)
  if most == 0.0 { return none }

  // Only the ratios matter, and scaling keeps the fourth powers from underflowing. If anything is
  // out of reach, `most` is 1.
  weights = left.map(weight => weight / most)
  missed = List.filled_by(@amplitudes.size, i => weights[i] * @amplitudes[i])
  misfit = vector.length(missed).hypot(@out_of_reach)
  squares = math.dot(weights, weights)
  plain_score = misfit * (F64(@count).sqrt() / math.sum(weights))

  // Weak damping leaves a residual that rests on a few random numbers. If those happen to be small,
  // the plain score picks a signal that's all noise. So each score is raised by about two standard
  // errors of its logarithm, which come from the residual's degrees of freedom.
  freedom = squares * squares / math.sum_of(weights, weight => weight.powi(4))
  Validation { score: plain_score * (2.0 / freedom).sqrt().exp(), noise: misfit / squares.sqrt() }
}
