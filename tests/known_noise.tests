import unblur { Instrument, Sizes }
import ../src/helpers { Side, Texture, sample_rows }
import ./model

type Tenths = Int where 1 <= it <= 30

test "the damping is the strongest whose residual stays within the noise" (
  texture: Texture,
  height: Side,
  width: Side,
  seed: u16,
  first: Tenths,
  others: List<Tenths>,
  level: Tenths,
) {
  rows = sample_rows(texture, height, width, seed)
  measurements = model.noise(height, Int(seed) + 1)
  dampings = ([first] + others.first_items(8)).map(tenths => F64(tenths) / 10.0)
  noise = F64(level) / 20.0
  outcome = Instrument.from_matrix(rows).recover(measurements, noise, dampings)
  recovery = outcome.best_effort()
  expect recovery.trials.map(trial => trial.damping) == dampings

  var fitting = List<F64>()
  for trial in recovery.trials {
    signal = model.times(model.damped_inverse(rows, trial.damping), measurements)
    residual = model.distance(model.times(rows, signal), measurements)
    expect trial.residual.is_near(residual, 1e-10)
    if residual <= noise { fitting.push(trial.damping) }
    if trial.damping == recovery.damping {
      expect model.distance(recovery.signal, signal) < 1e-10
      expect recovery.residual == trial.residual
    }
  }

  match outcome {
    :recovered(_) => expect recovery.damping == fitting.max()
    :unexplained(_) => {
      expect fitting.is_empty()
      expect recovery.trials.all(trial => trial.residual >= recovery.residual)
    }
    :undecided(_) => panic("a known noise level always decides")
  }
}

test "README.md's first example gives the numbers that it shows" {
  measurements = [0.01, 0.24, 1.01, 1.49, 1.02, 0.25, -0.01, 0.01]
  instrument = Instrument.from_kernel([0.25, 0.5, 0.25], measurements.size, :zero)
  :recovered(found) = instrument.recover(measurements, noise: 0.015) else panic("wrong outcome")
  expect found.signal.map(value => value.to_fixed(2)).join(" ")
    == "0.03 -0.05 1.07 1.87 1.07 0.02 -0.06 0.05"
  expect found.bands.map(band => band.deviation.to_fixed(2)).join(" ")
    == "0.04 0.05 0.04 0.04 0.04 0.04 0.05 0.04"
}

test "damping recovers what plain inversion ruins" {
  truth = model.two_hills(40)
  instrument = Instrument.from_matrix(model.gaussian_blur(40, 2.5))
  measurements = model.with_noise(instrument.measure(truth), 0.001, each(0..5))
  :recovered(damped) = instrument.recover(measurements, 0.0013) else panic("wrong outcome")
  expect model.distance(damped.signal, truth) < model.distance(measurements, truth) / 5.0

  plain = instrument.recover(measurements, 0.0013, [0.0])
  expect model.distance(plain.best_effort().signal, truth) > 1000.0
}

test "a residual that equals the noise level is within it" {
  // A damping of 1 halves the signal, which leaves a residual of exactly 2.
  instrument = Instrument.from_matrix([[1.0]])
  :recovered(at_limit) = instrument.recover([4.0], 2.0, [0.0, 1.0, 3.0]) else panic("wrong outcome")
  expect at_limit.damping == 1.0 and at_limit.signal == [2.0]
  :recovered(below) =
    instrument.recover([4.0], (2.0).nextafter(0.0), [0.0, 1.0, 3.0]) else panic("wrong outcome")
  expect below.damping == 0.0 and below.signal == [4.0]
}

test "measurements that disagree by more than the noise are unexplained" {
  twice = Instrument.from_matrix([[1.0], [1.0]])
  :unexplained(closest) = twice.recover([1.0, 3.0], 0.9) else panic("wrong outcome")
  expect closest.signal[0].is_near(2.0, 1e-6) and closest.residual.is_near(1.0, 1e-12)
  expect twice.recover([1.0, 3.0], 1.1) is :recovered(_)
}

test "of several closest fits, the first that was tried wins" {
  // No damping changes what a blind instrument recovers.
  dampings = each([2.0, 3.0, 1.0], [1.0, 2.0, 3.0], [3.0, 2.0, 1.0])
  outcome = Instrument.from_matrix([[0.0]]).recover([1.0], 0.5, dampings)
  expect outcome is :unexplained(closest) and closest.damping == dampings[0]
}

test "a fit that only exists without rounding doesn't count" {
  // This matrix has an inverse, but the signal would need some 25 digits to fit so closely.
  instrument = Instrument.from_matrix(model.gaussian_blur(40, 2.5))
  expect instrument.recover(model.noise(40, 1), 1e-12) is :unexplained(_)
}

test "a blind instrument recovers zeros" {
  blind = Instrument.from_matrix([[0.0, 0.0]])
  expect blind.recover([0.0], 0.0) is :recovered(quiet) and quiet.signal == [0.0, 0.0]
  expect blind.recover([1.0], 0.5) is :unexplained(loud) and loud.signal == [0.0, 0.0]
}

test "bad input is refused" {
  instrument = Instrument.from_matrix([[1.0], [2.0]])
  bad = each(-1.0, F64.nan(), F64.infinity())
  expect instrument.recover([1.0], 0.1) fails :wrong_size(:measurements, Sizes {
    expected: 2,
    given: 1,
  })

  expect instrument.recover([1.0, F64.nan()], 0.1) fails :not_finite(:measurements, 1)
  expect instrument.recover([1.0, 2.0], bad) fails :bad_noise
  expect instrument.recover([1.0, 2.0], 0.1, [1.0, bad]) fails :bad_damping(_)
  expect instrument.recover([1.0, 2.0], 0.1, []) fails :empty(:dampings)
}

test "an answer that no float can hold is refused" {
  expect Instrument.from_matrix([[1e-200]]).recover([1e200], 1.0) fails :overflow
  expect Instrument.from_matrix([[1e308, 1e308], [1e308, 1e308]]) fails :overflow
}

test "rounded readings are recovered with a level that covers the rounding" {
  truth = model.two_hills(40)
  instrument = Instrument.from_matrix(model.gaussian_blur(40, 2.5))
  noisy = model.with_noise(instrument.measure(truth), 0.002, each(0..20))
  level = (0.002).hypot(0.01 / (12.0).sqrt()) * (1.0 + 2.0 / (80.0).sqrt())
  expect instrument.recover(noisy.map(x => (100.0 * x).round() / 100.0), level) is :recovered(found)
    and model.distance(found.signal, truth) < 0.1
}
