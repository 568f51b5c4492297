// Bands, and how they and the blur follow the damping. width.tests has the rule for a width.

import unblur { Instrument, Recovery }
import ../src/helpers { Side, Texture, sample_rows }
import ./checks { check_bands_and_blur }
import ./model

test "bands and blur match the model" (
  texture: Texture,
  height: Side,
  width: Side,
  seed: u16,
  step: Side,
) {
  rows = sample_rows(texture, height, width, seed)
  damping = F64(step) / 8.0
  instrument = Instrument.from_matrix(rows)
  recovery = instrument.recover(model.noise(height, Int(seed) + 1), 0.7, [damping]).best_effort()
  if recovery.residual <= 0.7 {
    expect recovery.noise == 0.7
  } else {
    left = model.residual_maker(rows, damping).sum(row => model.sum_of_squares(row))
    expect recovery.noise.is_near(recovery.residual * (F64(height) / max(left, 1.0)).sqrt(), 1e-10)
  }

  check_quality(instrument, rows, recovery)
}

test "bands and blur are those of the chosen damping, wherever it is in the list" {
  rows = model.gaussian_blur(12, 1.5)
  instrument = Instrument.from_matrix(rows)
  measurements = model.with_noise(instrument.measure(model.two_hills(12)), 0.03, 1)
  dampings = each([0.05, 3.0, 1.0], [3.0, 0.05, 1.0], [3.0, 1.0, 0.05])
  outcome = instrument.recover(measurements, each(some(0.1), some(1e-6), none), dampings)
  expect outcome.best_effort().damping == 0.05
  check_quality(instrument, rows, outcome.best_effort())
}

test "the default dampings don't make a damped signal look sharp" {
  rows = model.gaussian_blur(30, 2.0)
  instrument = Instrument.from_matrix(rows)
  measurements = model.with_noise(instrument.measure(model.two_hills(30)), 0.03, 1)
  :recovered(found) =
    instrument.recover(measurements, each(some(0.04), none)) else panic("wrong outcome")
  check_quality(instrument, rows, found)

  // The two end points are narrower, since they have neighbors on one side only.
  expect found.blur[1..29].all(blur => blur.width is some(width) and width > 2.0)
}

// With size damped, the model keeps enough digits for every width to be compared.
fn check_quality(instrument: Instrument, rows: [List<F64>], found: Recovery) {
  inverse = model.damped_inverse(rows, found.damping)
  check_bands_and_blur(instrument, rows, found, inverse, 1e-10, _ => true)
}

test "the bands hold the noiseless answer 95% of the time" {
  instrument = Instrument.from_matrix(model.gaussian_blur(20, 1.5))
  exact = instrument.measure(model.two_hills(20))
  noiseless = instrument.recover(exact, 0.01, [0.01]).best_effort().signal
  var inside = 0
  for seed in 0..400 {
    outcome = instrument.recover(model.with_noise(exact, 0.01, seed), 0.01, [0.01])
    for point, band in outcome.best_effort().bands {
      if band.low <= noiseless[point] <= band.high { inside += 1 }
    }
  }

  expect (F64(inside) / 8000.0).is_near(0.95, 0.01)
}

test "stronger damping trades noise for blur" {
  instrument = Instrument.from_matrix(model.gaussian_blur(30, 2.0))
  measurements = instrument.measure(model.two_hills(30))
  weak = instrument.recover(measurements, 0.1, [0.001]).best_effort()
  strong = instrument.recover(measurements, 0.1, [0.1]).best_effort()
  for point in 0..30 {
    expect strong.bands[point].deviation < weak.bands[point].deviation
    expect strong.blur[point].width is some(wide)
      and weak.blur[point].width is some(narrow)
      and wide > narrow
  }
}

test "blur weights need a real point and a real damping" {
  instrument = Instrument.from_matrix([[1.0, 2.0]])
  expect instrument.blur_weights(each(-1, 2), 1.0) fails :no_such_point(_)
  expect instrument.blur_weights(0, F64.nan()) fails :bad_damping(_)
}

test "a band that no float can hold is refused" {
  expect Instrument.from_matrix([[1e-200]]).recover([0.0], 1e200) fails :overflow
}

test "an unexplained mean of two readings has their standard error" {
  twice = Instrument.from_matrix([[1.0], [1.0]])
  :unexplained(closest) = twice.recover([1.0, 3.0], 0.1) else panic("wrong outcome")
  expect closest.bands[0].deviation.is_near(1.0, 1e-6)
}

test "with spare measurements, unexplained bands assume the true variance on average" (
  texture: Texture,
  width: Side,
  spare: Side,
  seed: u16,
) {
  height = width + spare
  instrument = Instrument.from_matrix(sample_rows(texture, height, width, seed))
  damping = each(10.0, 0.3, 1e-4)

  // An estimate of variance is a quadratic form in the errors. So its mean, for errors of variance
  // 1, is its sum over an error of 1 in each measurement in turn. The others aren't quite 0, which
  // would mask them in a row of zeros.
  variances = List.filled_by(height, at => {
    errors = List.filled_by(height, i => if i == at { 1.0 } else { 1e-100 })
    instrument.recover(errors, 0.0, [damping]).best_effort().noise.powi(2)
  })

  expect variances.sum().is_near(1.0, 1e-9)
}

test "a fit that only misses by rounding doesn't take the signal for noise" {
  instrument = Instrument.from_kernel([0.1, 0.8, 0.1], 20, :zero)
  outcome = instrument.recover(model.noise(20, 1), 0.0, [each(1e-12, 0.0)])
  expect outcome is :unexplained(closest) and closest.residual <= closest.noise < 1e-13
}
