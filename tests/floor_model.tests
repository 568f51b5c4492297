// Compares a recovery that has a floor with the model, and with the one that has none.

import unblur { Instrument, Penalty, Recovery }
import ../src/helpers { Side, Texture, sample_rows }
import ./model

type Tenths = Int where -15 <= it <= 15
type Level = Int where 1 <= it <= 30

const dampings: List<F64> = [0.5, 3.0, 0.2, 1.0]

test "the damping is the strongest whose raised signal stays within the noise" (
  spare: Side,
  width: Side,
  seed: u16,
  level: Level,
  tenths: Tenths,
) {
  (penalty, noise, floor) = (each(Penalty.all), F64(level) / 10.0, F64(tenths) / 10.0)
  rows = sample_rows(:dense, 2 + spare, width, seed)
  measurements = model.noise(rows.size, Int(seed) + 1)
  outcome = Instrument.from_matrix(rows, penalty).recover(measurements, noise, dampings, floor)
  found = outcome.best_effort()

  var fitting = List<F64>()
  for i, damping in dampings {
    damped = model.times(model.damped_inverse(rows, damping, penalty), measurements)
    signal = model.raised_to(floor, damped)
    residual = model.distance(model.times(rows, signal), measurements)
    expect found.trials[i].residual.is_near(residual, 1e-9)
    if residual <= noise { fitting.push(damping) }
    if damping == found.damping {
      expect model.distance(found.signal, signal) < 1e-9 and found.residual.is_near(residual, 1e-9)
    }
  }

  if fitting.is_empty() {
    expect outcome is :unexplained(_) and found.noise >= found.residual
    expect found.trials.all(trial => trial.residual >= found.residual)
  } else {
    expect outcome is :recovered(_) and found.damping == fitting.max()
  }
}

test "with no noise level, a raised signal stays recovered only if it beats the closest baseline" (
  spare: Side,
  width: Side,
  seed: u16,
  tenths: Tenths,
) {
  (penalty, floor) = (each(Penalty.all), F64(tenths) / 10.0)
  rows = sample_rows(:dense, 2 + width + spare, width, seed)
  exact = model.times(rows, model.noise(width, Int(seed) + 1))
  measurements = model.with_noise(exact, 0.1, Int(seed) + 2)
  instrument = Instrument.from_matrix(rows, penalty)
  plain = instrument.recover(measurements, none, dampings)
  outcome = instrument.recover(measurements, none, dampings, floor)

  closest = model.baseline_residual(rows, measurements, model.baseline_count(penalty, false, width))
  signal = outcome.best_effort().signal
  is_spoiled = signal != plain.best_effort().signal
    and model.distance(model.times(rows, signal), measurements) >= closest
  expect if plain is :recovered(_) and not is_spoiled {
    outcome is :recovered(_)
  } else {
    outcome is :undecided(_)
  }
}

// A level this many times as high explains the measurements with no floor too, so the bands assume
// it. It's a power of two, which scales their deviations exactly.
const louder = 1_048_576.0

// `plain` has the same damping, a louder noise and no floor.
fn check_is_raised_by_hand(found: Recovery, plain: Recovery, floor: F64) {
  expect found.components == plain.components and found.blur == plain.blur
  expect found.signal == model.raised_to(floor, plain.signal)
  points = List.filled_by(plain.signal.size, point => point)
  expect found.raised == points.filter(point => found.signal[point] != plain.signal[point])
  for point, band in found.bands {
    expect louder * band.deviation == plain.bands[point].deviation
    expect band.low == max(found.signal[point] - 1.96 * band.deviation, floor)
    expect band.high == found.signal[point] + 1.96 * band.deviation
  }
}

test "a floor raises a damping's points and bands, and leaves the rest of it alone" (
  texture: Texture,
  height: Side,
  width: Side,
  seed: u16,
  tenths: Tenths,
) {
  rows = sample_rows(texture, height, width, seed)
  instrument = Instrument.from_matrix(rows, each(Penalty.all)) catch :unseen_baseline { return }
  measurements = model.noise(height, Int(seed) + 1)
  floor = F64(tenths) / 10.0
  for noise in [some(0.1), some(2.0), none] {
    plain = instrument.recover(measurements, noise, dampings) catch :noise_needed {
      expect instrument.recover(measurements, noise, dampings, floor) fails :noise_needed
      continue
    }

    outcome = instrument.recover(measurements, noise, dampings, floor)
    (found, expected) = (outcome.best_effort(), plain.best_effort())
    for i, trial in found.trials { expect trial.validation == expected.trials[i].validation }
    if noise is none {
      if found.raised.is_empty() or plain is :undecided(_) {
        expect (outcome is :recovered(_)) == (plain is :recovered(_))
      }

      expect found.damping == expected.damping and found.noise == expected.noise
    }

    :recovered(alike) = instrument.recover(measurements, louder * found.noise, [found.damping])
      else panic("wrong outcome")
    check_is_raised_by_hand(found, alike, floor)
  }
}
