// Worked examples of damping slope and curvature.

import unblur { Edges, Fate, Instrument, Penalty, Recovery }
import ./checks { check_six_figures, deviations, identity, two_points_thrice }

fn singular_values(found: Recovery) -> List<F64> {
  found.components.map(each => each.singular_value)
}

fn baselines(found: Recovery) -> List<Bool> { found.components.map(each => each.is_baseline) }

test "slope leaves a constant alone" {
  instrument = identity(2, :slope)
  :recovered(found) =
    instrument.recover([289.0, 291.0], 0.7, [2.0, 1.0, 0.5, 0.0]) else panic("wrong outcome")
  check_six_figures(found.trials.map(trial => trial.residual), [0.888889, 0.666667, 0.333333, 0.0])
  expect found.damping == 1.0
  check_six_figures(found.signal, [289.667, 290.333])
  check_six_figures(deviations(found), [0.521749, 0.521749])
  check_six_figures(found.blur.map(blur => blur.own_share), [0.666667, 0.666667])
  check_six_figures(found.blur.filter_map(blur => blur.width), [1.25, 1.25])

  expect baselines(found) == [true, false]
  expect found.components.map(each => each.fate) == [Fate.kept, Fate.damped]
  check_six_figures(singular_values(found), [1.0, 0.707107])
  check_six_figures(found.components.map(each => each.share), [1.0, 0.333333])

  by_default = instrument.recover([289.0, 291.0], 0.7).best_effort()
  expect by_default.trials.size == 182
  check_six_figures([by_default.trials[0].damping, by_default.damping], [70.7107, 0.890195])
}

test "curvature leaves a straight line alone" {
  instrument = identity(3, :curvature)
  (measurements, signal) =
    each(([0.0, 7.0, 0.0], [2.0, 3.0, 2.0]), ([10.0, 27.0, 30.0], [12.0, 23.0, 32.0]))
  :recovered(found) =
    instrument.recover(measurements, 3.0, [2.0, 1.0, 0.0]) else panic("wrong outcome")
  check_six_figures(found.signal, signal)
  check_six_figures([found.damping, found.residual], [1.0, 2.82843])
  check_six_figures(deviations(found), [2.74420, 1.76705, 2.74420])
  expect baselines(found) == [true, true, false]
  check_six_figures(singular_values(found), [1.0, 1.0, 0.408248])
  check_six_figures(found.components.map(each => each.share), [1.0, 1.0, 1.0 / 7.0])
  check_six_figures(instrument.blur_weights(0, 1.0), [6.0 / 7.0, 2.0 / 7.0, -1.0 / 7.0])
}

test "slope bridges a masked gap" {
  instrument = Instrument.from_matrix([[1.0, 0.0, 0.0], [0.0, 0.0, 0.0], [0.0, 0.0, 1.0]], :slope)
  :recovered(found) =
    instrument.recover([10.0, 0.0, 14.0], 1.1, [2.0, 1.0, 0.0]) else panic("wrong outcome")
  check_six_figures(found.signal, [11.0, 12.0, 13.0])
  check_six_figures([found.damping, found.residual], [1.0, 1.0])
  check_six_figures(singular_values(found), [0.816497, 1.0, 0.0])
  check_six_figures(instrument.blur_weights(0, 1.0), [0.75, 0.0, 0.25])
  check_six_figures(instrument.blur_weights(1, 1.0), [0.5, 0.0, 0.5])
  check_six_figures([found.bands[1].deviation], [0.777817])
  expect found.blur[1].width is none
  check_six_figures(instrument.recover([10.0, 0.0, 14.0], 1.1, [0.0]).best_effort().signal, [
    10.0, 12.0, 14.0,
  ])
}

fn spike(edges: Edges, penalty: Penalty) -> Recovery {
  Instrument.from_kernel([1.0], 4, edges, penalty: penalty)
    .recover([15.0, 0.0, 0.0, 0.0], 6.0, [1.0])
    .best_effort()
}

test "roughness goes round the ends with wrapping edges alone" {
  check_six_figures(spike(:wrap, :slope).signal, [7.0, 3.0, 2.0, 3.0])
  check_six_figures(spike(each(:zero, :repeat, :mirror, :full), :slope).signal, [
    9.28571, 3.57143, 1.42857, 0.714286,
  ])

  curved = spike(:wrap, :curvature)
  check_six_figures(curved.signal, [5.47059, 3.52941, 2.47059, 3.52941])
  expect baselines(curved) == [true, false, false, false]
  check_six_figures(singular_values(curved), [1.0, 0.5, 0.5, 0.25])
}

test "it's undecided if no score beats the closest baseline" {
  :undecided(found) = identity(4, :slope).recover([101.0, 99.0, 101.0, 99.0], none, [10.0, 1.0])
    else panic("wrong outcome")
  check_six_figures(found.trials.filter_map(trial => trial.validation?.score), [3.02693, 3.99511])
  check_six_figures([found.damping, found.noise], [10.0, 1.15851])
}

test "a step is recovered with no noise level" {
  measurements = [99.0, 100.0, 101.0, 109.0, 110.0, 111.0]
  :recovered(found) = two_points_thrice(:slope).recover(measurements, none, [10.0, 1.0, 0.1])
    else panic("wrong outcome")
  check_six_figures(found.signal, [100.033, 109.967])
  check_six_figures([found.damping, found.noise], [0.1, 1.00082])
  check_six_figures(found.trials[2..].filter_map(trial => trial.validation?.score), [2.48184])
}

test "an instrument that can't see a baseline is refused, unless size is damped" {
  differences: List<List<F64>> = [[1.0, -1.0, 0.0], [0.0, 1.0, -1.0]]
  expect Instrument.from_matrix(differences, :slope) fails :unseen_baseline
  expect Instrument.from_matrix(differences, :size) succeeds
  expect Instrument.from_matrix([[1.0, 1.0, 1.0]], :curvature) fails :unseen_baseline
  expect Instrument.from_matrix([[1.0, 1.0, 1.0]], :size) succeeds
  expect Instrument.from_kernel([0.1, 0.2, -0.3], 5, :wrap, penalty: :slope) fails :unseen_baseline
  expect Instrument.from_kernel([0.1, 0.2, -0.3], 5, :wrap, penalty: :size) succeeds
}

test "a kernel that adds up to 0 still sees a constant at a zero edge" {
  expect Instrument.from_kernel([1.0, -1.0], 3, :repeat, penalty: :slope) fails :unseen_baseline

  instrument = Instrument.from_kernel([1.0, -1.0], 3, :zero, penalty: :slope)
  :recovered(found) = instrument.recover([5.0, 1.0, 2.0], 0.1, [0.0]) else panic("wrong outcome")
  check_six_figures(found.signal, [5.0, 6.0, 8.0])
  check_six_figures(deviations(found), [0.1, 0.141421, 0.173205])
}

test "a single point has one baseline, even for curvature" {
  instrument = Instrument.from_kernel([2.0], 1, :zero, penalty: :curvature)
  :recovered(found) = instrument.recover([6.0], 0.1) else panic("wrong outcome")
  check_six_figures(found.signal, [3.0])
  check_six_figures(deviations(found), [0.05])
  expect baselines(found) == [true] and found.trials.map(trial => trial.damping) == [0.0]
}

test "if only a baseline is seen, only a damping of 0 is tried" {
  instrument = Instrument.from_matrix([[1.0, 1.0, 1.0], [2.0, 2.0, 2.0]], :slope)
  :unexplained(found) = instrument.recover([6.0, 13.0], 0.1) else panic("wrong outcome")
  check_six_figures(singular_values(found), [3.87298, 0.0])
  expect found.trials.map(trial => trial.damping) == [0.0]
  check_six_figures(found.signal, [2.13333, 2.13333, 2.13333])
  check_six_figures([found.residual, found.noise], [0.316228, 0.447214])
}

test "if the baselines fit any measurements, a noise level is needed" {
  instrument = identity(2, :curvature)
  :recovered(found) = instrument.recover([1.0, 3.0], 0.1) else panic("wrong outcome")
  check_six_figures(found.signal, [1.0, 3.0])
  expect instrument.recover([1.0, 3.0], none, [1.0]) fails :noise_needed
}

test "an own share may be above 1 or below 0" {
  instrument = Instrument.from_matrix([[2.0, -1.0]], :slope)
  :recovered(found) = instrument.recover([3.0], 0.1) else panic("wrong outcome")
  check_six_figures(found.signal, [3.0, 3.0])
  check_six_figures(deviations(found), [0.1, 0.1])
  check_six_figures(instrument.blur_weights(each(0, 1), found.damping), [2.0, -1.0])
  check_six_figures(found.blur.map(blur => blur.own_share), [2.0, -1.0])
  expect found.blur[0].width is some(width) and width.is_near(1.25, 1e-12)
  expect found.blur[1].width is none
}
