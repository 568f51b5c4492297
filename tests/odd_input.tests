import unblur { Instrument, Outcome, Penalty, Problem, Recovery }
import ../src/helpers { Side, Texture, sample_rows }
import ./model

type Exponent = Int where -1074 <= it <= 1020

test "a change of units changes nothing else" (
  texture: Texture,
  height: Side,
  width: Side,
  seed: u16,
  is_known: Bool,
) {
  rows = sample_rows(texture, height, width, seed)
  measurements = model.noise(height, Int(seed) + 1)
  penalty = each(Penalty.all)
  plain = Instrument.from_matrix(rows, penalty)
      .recover(measurements, if is_known { 0.5 } else { none }) catch problem {
    expect penalty != :size and problem is :unseen_baseline | :noise_needed
    return
  }

  // Powers of two are exact, and the squares of these don't fit in a float.
  (a, b) = each((600, 700), (-700, -600))
  instrument = Instrument.from_matrix(rows.map(row => row.map(x => x.ldexp(a))), penalty)
  scaled = instrument.recover(
    measurements.map(x => x.ldexp(b)),
    if is_known { (0.5).ldexp(b) } else { none },
  )

  (before, after) = (plain.best_effort(), scaled.best_effort())
  expect (plain is :recovered(_)) == (scaled is :recovered(_))
  expect after.damping == before.damping.ldexp(a)
  expect after.signal == before.signal.map(x => x.ldexp(b - a))
  expect after.blur == before.blur
}

test "an instrument at either end of the floats' range is undone" {
  // The score is 16.5 units, so the next power of two would overflow.
  unit = (1.0).ldexp(each(-1060, -1020, 1019))
  :recovered(found) = Instrument.from_matrix([[unit]]).recover([4.0 * unit], 2.0 * unit, [unit])
    else panic("wrong outcome")
  expect found.signal == [2.0] and found.bands[0].deviation == 1.0
}

test "numbers of any size give finite answers or a reason" (
  texture: Texture,
  height: Side,
  width: Side,
  seed: u16,
  matrix_scale: Exponent,
  data_scale: Exponent,
  noise_scale: Exponent?,
) {
  rows = sample_rows(texture, height, width, seed).map(row => row.map(x => x.ldexp(matrix_scale)))
  measurements = model.noise(height, Int(seed) + 1).map(x => x.ldexp(data_scale))
  noise = noise_scale.map(exponent => (1.0).ldexp(exponent))
  penalty = each(Penalty.all)
  outcome = Instrument.from_matrix(rows, penalty).recover(measurements, noise) catch problem {
    loudest = max(data_scale, noise_scale else data_scale)
    expect match problem {
      :overflow => max(matrix_scale, loudest) > 950 or loudest - matrix_scale > 900
      :noise_needed => penalty != :size and noise is none
      else => penalty != :size and problem is :unseen_baseline
    }

    return
  }

  check_finite(outcome.best_effort())
}

fn check_finite(found: Recovery) {
  var numbers = found.signal + [found.damping, found.residual, found.noise]
  for band in found.bands { numbers.extend([band.deviation, band.low, band.high]) }
  for blur in found.blur { numbers.extend([blur.own_share, blur.width else 1.0]) }
  for component in found.components {
    numbers.extend([component.singular_value, component.amplitude, component.share])
  }

  for trial in found.trials {
    numbers.extend([trial.damping, trial.residual])
    if trial.validation is some(judged) { numbers.extend([judged.score, judged.noise]) }
  }

  expect numbers.all(x => x.is_finite())
}

test "any floats at all are refused or answered, with no panic" (
  entries: [F64; 6],
  measurements: [F64; 3],
  noise: F64?,
  damping: F64,
) {
  rows = List.filled_by(3, i => copy entries[2 * i..2 * i + 2])
  instrument = Instrument.from_matrix(rows, each(Penalty.all)) catch _ { return }
  expect instrument.pattern(each(0, 1)) is some(pattern) and pattern.all(x => x.is_finite())
  weights = instrument.blur_weights(0, damping) catch :bad_damping(..) { [] }
  expect weights.all(x => x.is_finite())

  dampings: List<F64>? = each(none, some([damping]))
  outcome = instrument.recover(measurements, noise, dampings) catch _ { return }
  check_finite(outcome.best_effort())
}

test "any floor at all is kept to, or refused with a true reason" (
  texture: Texture,
  height: Side,
  width: Side,
  seed: u16,
  floor: F64,
) {
  instrument = Instrument.from_matrix(sample_rows(texture, height, width, seed))
  measurements = model.noise(height, Int(seed) + 1)
  outcome = instrument.recover(measurements, each(some(0.5), none), floor: floor) catch problem {
    expect if floor.is_finite() {
      problem is :overflow and floor > 1e250
    } else {
      problem is :bad_floor
    }

    return
  }

  found = outcome.best_effort()
  check_finite(found)
  expect floor.is_finite() and found.signal.all(x => x >= floor)
  expect found.bands.all(band => floor <= band.low <= band.high)
}

test "one damping that overflows fails the call, though another would be chosen" {
  instrument = Instrument.from_matrix([[1.0, 0.0], [0.0, 1e-10]])
  noise = each(some(1e301), none)
  expect instrument.recover([1.0, 1e300], noise, [1e3]).best_effort().damping == 1e3
  expect instrument.recover([1.0, 1e300], noise, [1e3, 0.0]) fails :overflow
}

test "a Hadamard mask, which passes every component alike, is undone" {
  gain = 0.6740586394660348
  instrument = Instrument.from_matrix(List.filled_by(32, i => List.filled_by(32, j => {
    if u64(i & j).count_ones() % 2 == 0 { gain } else { -gain }
  })))

  truth = model.two_hills(32)
  :recovered(found) = instrument.recover(instrument.measure(truth), 1e-12) else panic("unexplained")
  expect model.distance(found.signal, truth) < 1e-12
}

test "a heavily damped component isn't lost in tiny units" {
  found = Instrument.from_matrix([[1e-300]]).recover([1e-300], 1e-300, [1e-285]).best_effort()
  expect found.signal[0].is_near(1e-30, 1e-44) and found.bands[0].deviation.is_near(1e-30, 1e-44)
}

test "a point and its band keep their digits, whatever the sizes of the numbers" (
  weight: Exponent,
  data: Exponent,
  damping: Exponent,
) {
  // This is w * b / (w² + d²), worked out on the exponents.
  exponent = weight + data - 2 * max(weight, damping)
  expected = (1.0 / (1.0 + (0.25).powi((weight - damping).abs()))).ldexp(exponent)

  measured = (1.0).ldexp(data)
  instrument = Instrument.from_matrix([[(1.0).ldexp(weight)]])
  outcome = instrument.recover([measured], measured, [(1.0).ldexp(damping)]) catch :overflow {
    expect not (2.96 * expected).is_finite()
    return
  }

  tolerance = max(1e-15 * expected, 5e-324)
  expect outcome is :recovered(found)
    and found.signal[0].is_near(expected, tolerance)
    and found.bands[0].deviation.is_near(expected, tolerance)
}
