import unblur { Instrument }
import ../src/helpers { Side, Texture, sample_rows }
import ./checks { check_validation }
import ./model

test "the damping is the one that the model scores best" (
  texture: Texture,
  height: Side,
  width: Side,
  seed: u16,
) {
  rows = sample_rows(texture, height, width, seed)
  measurements =
    model.with_noise(model.times(rows, model.noise(width, Int(seed) + 1)), 0.3, Int(seed) + 2)
  outcome = Instrument.from_matrix(rows).recover(measurements, dampings: [0.5, 4.0, 0.2, 1.0, 0.5])
  recovery = outcome.best_effort()

  var lowest = F64.infinity(), chosen = F64.nan()
  for trial in recovery.trials {
    expected = model.validation(model.residual_maker(rows, trial.damping), measurements)
    found = trial.validation else panic("a damped trial has no score")
    check_validation(found, expected, 1e-8)
    lowest = min(lowest, expected.score)
    if trial.damping == recovery.damping {
      chosen = expected.score
      expect recovery.noise == found.noise
    }
  }

  expect chosen.is_near(lowest, 1e-8)
  beats_zeros = lowest < (model.sum_of_squares(measurements) / F64(height)).sqrt()
  expect if beats_zeros { outcome is :recovered(_) } else { outcome is :undecided(_) }
}

test "the signal and the noise level are both found" {
  truth = model.two_hills(80)
  instrument = Instrument.from_matrix(model.gaussian_blur(80, 4.0))
  seed = each(0..5)
  measurements = model.with_noise(instrument.measure(truth), 0.01, seed)
  :recovered(recovery) = instrument.recover(measurements) else panic("undecided")
  expect recovery.noise.is_near(0.01, 0.0025)

  // The last seed has four large errors in neighboring components, which pass for signal. That
  // makes the damping too weak, and the bands have to show it.
  error = model.distance(recovery.signal, truth)
  expect if seed == 4 { 0.1 < error < 1.96 * recovery.bands[40].deviation } else { error < 0.1 }
}

// The plain score fails this, with about one run in five.
test "cross-validation seldom picks a signal that's all noise" {
  truth = model.two_hills(40)
  instrument = Instrument.from_matrix(model.gaussian_blur(40, 2.5))
  exact = instrument.measure(truth)
  dampings = List.filled_by(28, i => (0.5).powi(2 * i))
  var ruined = 0
  for seed in 0..200 {
    outcome = instrument.recover(model.with_noise(exact, 0.01, seed), none, dampings)
    if model.distance(outcome.best_effort().signal, truth) > 1.0 { ruined += 1 }
  }

  expect ruined <= 20
}

test "spare measurements that agree show that there's no noise" {
  instrument = Instrument.from_kernel([0.25, 0.5, 0.25], 4, :full)
  truth = [1.0, -2.0, 0.0, 5.0]
  :recovered(recovery) = instrument.recover(instrument.measure(truth)) else panic("undecided")
  expect model.distance(recovery.signal, truth) < 1e-12 and recovery.noise < 1e-12
}

test "it's undecided when nothing sets signal apart from noise" {
  expect Instrument.from_kernel([1.0], 30, :zero).recover(model.two_hills(30)) is :undecided(_)
  expect Instrument.from_matrix(model.gaussian_blur(30, 2.0)).recover(model.noise(30, 1))
    is :undecided(_)
  expect Instrument.from_matrix([[2.0]]).recover([3.0]) is :undecided(_)
  expect Instrument.from_matrix([[0.0]]).recover([3.0]) is :undecided(_)
}

test "a score that only equals that of zeros is undecided" {
  expect Instrument.from_matrix([[1.0], [1.0]]).recover([0.0, 0.0]) is :undecided(found)
    and found.signal == [0.0]
}

test "of several best scores, the first that was tried wins" {
  // A single measurement scores the same under any damping but 0, which has no score.
  dampings = each([0.0, 2.0, 3.0, 1.0], [0.0, 1.0, 2.0, 3.0], [0.0, 3.0, 2.0, 1.0])
  outcome = Instrument.from_matrix([[1.0]]).recover([1.0], none, dampings)
  expect outcome.best_effort().damping == dampings[1]
}

test "a vanishing damping doesn't win by underflow" {
  // With 5e-155, only the second component's part of the residual was left, so it scored 0.006.
  instrument = Instrument.from_matrix([[1.0, 0.0], [0.0, 0.5]])
  vanishing = each(1e-19, 1e-21, 1e-150, 5e-155, 1e-160, 5e-324)
  found = instrument.recover([1.0, 0.001], none, [1e-10, vanishing]).best_effort()
  [some(weak), some(weaker)] =
    found.trials.map(trial => trial.validation) else panic("a damping has no score")
  expect weaker.score.is_near(weak.score, 1e-14) and weaker.noise.is_near(weak.noise, 1e-14)
}

test "a damping that fits anything can't be cross-validated" {
  instrument = Instrument.from_matrix([[1.0, 0.5], [0.5, 1.0]])
  expect instrument.recover([1.0, 2.0], dampings: [0.0]) fails :noise_needed
  expect instrument.recover([1.0, 2.0], dampings: [0.0, 0.1]).best_effort().damping == 0.1
}
