// A baseline passes through untouched, and an instrument has to see it.

import unblur { Edges, Instrument, Penalty }
import ../src/helpers { Side, sample_rows }
import ../src/vector
import ./checks { agrees }
import ./model

fn line(size: Size, penalty: Penalty, wraps: Bool) -> List<F64> {
  tilt = if penalty == :curvature and not wraps { -3.7 } else { 0.0 }
  List.filled_by(size, i => 290.1 + tilt * F64(i))
}

fn check_baseline_changes_nothing(
  instrument: Instrument,
  baseline: [F64],
  measurements: [F64],
  noise: F64?,
  dampings: [F64]?,
  floor: F64? = none,
) {
  added = instrument.measure(baseline)
  plain = instrument.recover(measurements, noise, dampings, floor)
  sums = List.filled_by(added.size, i => measurements[i] + added[i])
  moved = instrument.recover(sums, noise, dampings, floor.map(lowest => lowest + baseline[0]))
  expect (moved is :recovered(_)) == (plain is :recovered(_))

  (found, expected) = (moved.best_effort(), plain.best_effort())
  expect found.damping == expected.damping and found.blur == expected.blur
  expect found.raised == expected.raised
  expect agrees(found.residual, expected.residual) and agrees(found.noise, expected.noise)
  for point, value in expected.signal {
    expect agrees(found.signal[point], value + baseline[point])
    expect agrees(found.bands[point].deviation, expected.bands[point].deviation)
    expect agrees(found.bands[point].low, expected.bands[point].low + baseline[point])
  }

  for i, trial in expected.trials {
    // Weak damping can give a signal so large that its rounding is all of its residual.
    if not agrees(found.trials[i].residual, trial.residual) {
      signal = instrument.recover(measurements, 0.0, [trial.damping], floor).best_effort().signal
      expect found.trials[i].residual.is_near(trial.residual, F64.epsilon() * vector.peak(signal))
    }

    match trial.validation {
      none => expect found.trials[i].validation is none
      some(judged) =>
        expect found.trials[i].validation is some(other) and agrees(other.score, judged.score)
    }
  }
}

test "adding a baseline's measurements adds that baseline, and changes nothing else" (
  spare: Side,
  width: Side,
  seed: u16,
) {
  penalty = each(Penalty.slope, Penalty.curvature)
  instrument = Instrument.from_matrix(sample_rows(:dense, 2 + spare, width, seed), penalty)
  measurements = model.noise(2 + spare, Int(seed) + 1)

  // A floor can only be moved along with a constant.
  (floor, loose_level) = each((none, 0.8), (some(-0.3), 1.5), (some(0.2), 1.5))
  baseline = if floor is none { line(width, penalty, false) } else { List.filled(width, 290.1) }

  // Rounding picks among scores or closest fits that tie, so those get one damping at a time.
  for noise in [none, some(0.1), some(loose_level)] {
    for damping in [1e6, 1.0, 0.01] {
      check_baseline_changes_nothing(instrument, baseline, measurements, noise, [damping], floor)
    }
  }
}

test "a baseline doesn't change which of the default dampings is chosen" {
  (penalty, edges) = (each(Penalty.slope, Penalty.curvature), each(Edges.all))
  instrument = Instrument.from_kernel([0.1, 0.2, 0.4, 0.3], 40, edges, penalty: penalty)
  measurements = model.with_noise(instrument.measure(model.two_hills(40)), 0.02, 1)
  baseline = line(40, penalty, edges == :wrap)
  check_baseline_changes_nothing(instrument, baseline, measurements, each(some(0.025), none), none)
}

test "with no noise level, a bare baseline is undecided, as zeros are" {
  (penalty, edges, size) =
    (each(Penalty.slope, Penalty.curvature), each(Edges.all), each(3, 5, 8, 13, 30, 64))
  instrument = Instrument.from_kernel([0.25, 0.5, 0.25], size, edges, penalty: penalty)
  for factor in model.noise(5, size) + [0.0] {
    baseline = line(size, penalty, edges == :wrap).map(x => factor * x)
    expect instrument.recover(instrument.measure(baseline)) is :undecided(_)
  }
}

test "a signal is recovered from a baseline that's ten million million times as large" {
  instrument =
    Instrument.from_kernel([0.25, 0.5, 0.25], 60, :mirror, penalty: each(:slope, :curvature))
  truth = model.two_hills(60).map(x => x + 1e13)
  measurements = model.with_noise(instrument.measure(truth), 0.05, 1)
  expect instrument.recover(measurements) is :recovered(found)
    and model.distance(found.signal, truth) < 0.05
}

test "damping a temperature's curvature beats both its raw measurements and damping its size" {
  truth = model.two_hills(100).map(x => 290.0 + 5.0 * x)
  kernel = [0.1, 0.2, 0.4, 0.2, 0.1]
  by_size = Instrument.from_kernel(kernel, 100, :repeat)
  by_curvature = Instrument.from_kernel(kernel, 100, :repeat, penalty: :curvature)
  measurements = model.with_noise(by_size.measure(truth), 0.25, 1)
  noise = each(some(0.28), none)
  raw_error = model.distance(measurements, truth)
  expect model.distance(by_size.recover(measurements, noise).best_effort().signal, truth)
    > raw_error
  expect by_curvature.recover(measurements, noise) is :recovered(found)
    and model.distance(found.signal, truth) < raw_error
}

test "a kernel that adds up to 0 is refused, even if it cancels within an entry" {
  (size, edges) = (each(1, 2, 5, 200), each(Edges.repeat, Edges.mirror, Edges.wrap))
  unit = each(1.0, 1e-280, 1e280)
  kernel = [0.1, 0.2, -0.3].map(x => x * unit)
  expect Instrument.from_kernel(
    kernel,
    size,
    edges,
    penalty: each(:slope, :curvature),
  ) fails :unseen_baseline
}

test "curvature needs every straight line to be seen, and slope only a constant" {
  rows: List<List<F64>> = each(
    [[1.0, 1.0, 1.0], [0.3, 0.1, 0.3], [0.0, 2.0, 0.0]],
    [[0.1, 0.7, 0.0], [0.3, 2.1, 0.0]],
    [[1.0, 0.0, 0.0], [0.0, 0.0, 0.0]],
  )

  expect Instrument.from_matrix(rows, :curvature) fails :unseen_baseline
  expect Instrument.from_matrix(rows, :slope) succeeds
}

test "a baseline is unseen up to the cutoff, however many rows could be masked" {
  // The scale is √2 and there are 2 points, and a unit constant is measured as faint / √2.
  (faint, is_seen) = each((15.0 * F64.epsilon(), false), (17.0 * F64.epsilon(), true))
  var rows = List.filled(each(2, 100), List.filled(2, 0.0))
  rows[0] = [1.0, faint - 1.0]
  expect Instrument.from_matrix(rows, :slope) fails :unseen_baseline

  (rows[0], rows[1]) = ([1.0, -1.0], [faint, 0.0])
  if is_seen {
    expect Instrument.from_matrix(rows, :slope) succeeds
  } else {
    expect Instrument.from_matrix(rows, :slope) fails :unseen_baseline
  }
}

test "the other refusals come before that of an unseen baseline" {
  penalty = each(Penalty.slope, Penalty.curvature)
  expect Instrument.from_matrix([[0.0, 0.0], [0.0, 0.0]], penalty) fails :unseen_baseline
  expect Instrument.from_matrix([], penalty) fails :empty(:matrix)
  expect Instrument.from_matrix([[0.0, 0.0], [0.0]], penalty) fails :ragged_row(1)
  expect Instrument.from_matrix([[0.0, F64.nan()]], penalty) fails :not_finite(:matrix, 0)
  expect Instrument.from_matrix([[1e308, -1e308], [1e308, -1e308]], penalty) fails :overflow
  expect Instrument.from_kernel([1.0, -1.0], 0, :wrap, penalty: penalty) fails :empty(:signal)
  expect Instrument.from_kernel([1.0, -1.0], 5, :wrap, 24, penalty) fails :too_many_entries(_)
  expect Instrument.from_kernel([1.0, -1.0], 5, :wrap, 25, penalty) fails :unseen_baseline
}
