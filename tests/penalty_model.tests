// Compares damping slope and curvature with the model.

import unblur { Edges, Instrument, Penalty }
import ../src/helpers { Side, Texture, sample_rows }
import ./checks { check_bands_and_blur, check_validation, rows_of }
import ./model

// Returns half the gradient of the sum of the squares by which the rows miss their targets, or 0.
fn pull_of(rows: [List<F64>], signal: [F64], targets: [F64]?) -> List<F64> {
  var pull = signal.map(_ => 0.0)
  for i, value in model.times(rows, signal) {
    miss = if targets is some(given) { value - given[i] } else { value }
    for point, weight in rows[i] { pull[point] += weight * miss }
  }

  pull
}

fn check_against_model(
  instrument: Instrument,
  rows: [List<F64>],
  penalty: Penalty,
  wraps: Bool,
  seed: Int,
) {
  (height, width) = (rows.size, rows[0].size)
  measurements = model.with_noise(model.times(rows, model.noise(width, seed + 1)), 0.3, seed + 2)
  damping = each(0.2, 3.0)
  found = instrument.recover(measurements, 0.4, [damping]).best_effort()

  // At the minimum, the pulls of the misses and of the roughness cancel.
  pull =
    pull_of(model.terms(penalty, wraps, width), found.signal, none).map(x => -damping * damping * x)
  expect model.distance(pull_of(rows, found.signal, measurements), pull)
    < 1e-11 * max(1.0, model.sum_of_squares(found.signal).sqrt())

  // The model squares the matrix, which loses a baseline that's seen this faintly.
  if found.components.any(each => each.is_baseline and each.singular_value < 1e-6) { return }
  inverse = model.damped_inverse(rows, damping, penalty, wraps)

  // The model's rounding grows with the square of its gains, as where a baseline is barely seen.
  tolerance = 1e-10 * max(1.0, inverse.sum(gains => model.sum_of_squares(gains))).pow(1.5)
  signal = model.times(inverse, measurements)
  expect model.distance(found.signal, signal) < tolerance
  expect found.residual.is_near(model.distance(model.times(rows, signal), measurements), tolerance)
  check_bands_and_blur(instrument, rows, found, inverse, tolerance, own_share => {
    own_share < -tolerance or own_share > 1e6 * tolerance
  })

  baselines = model.baseline_count(penalty, wraps, width)
  expect (found.trials[0].validation is none) == (height == baselines)
  judged = found.trials[0].validation else return
  maker = model.residual_maker(rows, damping, penalty, wraps)
  check_validation(judged, model.validation(maker, measurements), 1e3 * tolerance)

  closest = model.baseline_residual(rows, measurements, baselines)
  if not judged.score.is_near(closest, tolerance) {
    expect (instrument.recover(measurements, none, [damping]) is :recovered(_))
      == (judged.score < closest)
  }
}

// Says whether a constant is measured as zeros, or for curvature in proportion to a ramp.
fn hides_a_baseline(rows: [List<F64>], penalty: Penalty) -> Bool {
  [constant, ramp] = model.transposed(model.measured_baselines(rows, 2)) else panic("there are two")
  if penalty == :slope or rows[0].size == 1 { return model.sum_of_squares(constant) < 1e-24 }
  for i in 0..rows.size {
    for j in 0..i {
      if (constant[i] * ramp[j] - constant[j] * ramp[i]).abs() > 1e-11 { return false }
    }
  }

  true
}

// Returns README.md's average of how far the rows' weights cancel on this baseline.
fn cancellation(rows: [List<F64>], baseline: [F64]) -> F64 {
  peak = baseline.map(x => x.abs()).max() else panic("a signal isn't empty")
  var sum = 0.0, squares = 0.0
  for i, measured in model.times(rows, baseline.map(x => x / peak)) {
    sum += measured.abs() * rows[i].sum(weight => weight.abs())
    squares += measured * measured
  }

  sum / squares
}

// The line that's seen least is close to a constant, or to a ramp less the constant that best
// imitates it. Half the limit allows for the difference.
fn barely_sees_a_line(rows: [List<F64>]) -> Bool {
  [constant, ramp] = model.transposed(model.measured_baselines(rows, 2)) else panic("there are two")
  level = model.times([constant], ramp)[0] / model.sum_of_squares(constant)
  cancellation(rows, rows[0].map(_ => 1.0)) >= 5e5
    or cancellation(rows, List.filled_by(rows[0].size, i => F64(i) - level)) >= 5e5
}

test "a matrix matches the model" (texture: Texture, height: Side, width: Side, seed: u16) {
  rows = sample_rows(texture, height, width, seed)
  penalty = each(Penalty.slope, Penalty.curvature)
  instrument = Instrument.from_matrix(rows, penalty) catch :unseen_baseline {
    expect hides_a_baseline(rows, penalty) or (penalty == :curvature and barely_sees_a_line(rows))
    return
  }

  check_against_model(instrument, rows, penalty, false, seed)
}

test "a kernel matches the model" (taps: Side, size: Side, edges: Edges, seed: u16) {
  penalty = each(Penalty.slope, Penalty.curvature)
  instrument = Instrument.from_kernel(model.noise(taps, seed), size, edges, penalty: penalty)
  check_against_model(instrument, rows_of(instrument), penalty, edges == :wrap, seed)
}

test "a baseline that's too faint for the model is still fitted" {
  (width, seed) = each((10, 3), (8, 227))
  rows = sample_rows(:graded, 3, width, seed)
  check_against_model(Instrument.from_matrix(rows, :curvature), rows, :curvature, false, seed)
}

test "no damping gives the least rough of the closest fits" (count: Side, spare: Side, seed: u16) {
  // Each row is read twice, so the closest fits are those that give the mean of each pair.
  rows = sample_rows(:dense, count + 1, count + 1 + spare, seed)
  measurements = model.noise(2 * rows.size, Int(seed) + 1)
  penalty = each(Penalty.slope, Penalty.curvature)
  signal = Instrument.from_matrix(rows + rows, penalty)
    .recover(measurements, 0.0, [0.0])
    .best_effort().signal
  means = List.filled_by(rows.size, i => (measurements[i] + measurements[rows.size + i]) / 2.0)
  tolerance = 1e-9 * model.sum_of_squares(signal).sqrt()
  expect model.distance(model.times(rows, signal), means) < tolerance

  // Any change that would make it smoother is one that the rows would notice.
  pull = pull_of(model.terms(penalty, false, signal.size), signal, none)
  unnoticed = model.times(model.residual_maker(model.transposed(rows), 0.0), pull)
  expect model.sum_of_squares(unnoticed).sqrt() < tolerance
}
