// Recovers a signal of a realistic size under each penalty, with the noise level known and unknown,
// and with a floor.

import random
import unblur { Instrument, Outcome, Penalty }

const points = 1000

fn main() {
  for penalty in Penalty.all { check(penalty) }
}

fn check(penalty: Penalty) {
  baseline = if penalty == :size { 0.0 } else { 290.0 }
  truth = List.filled_by(points, i => baseline + (F64(i) / 25.0).sin())
  kernel = List.filled_by(41, i => (-F64((i - 20) * (i - 20)) / 50.0).exp() / 12.5)
  instrument = Instrument.from_kernel(kernel, points, :mirror, penalty: penalty)
  var rng = random.new(1)
  measurements = instrument.measure(truth).map(x => x + 0.01 * rng.normal())

  for noise in [some(0.011), none] {
    :recovered(found) = instrument.recover(measurements, noise) else panic("nothing was recovered")
    if found.components.size != points { panic("a component is missing") }
    for i, value in found.signal {
      if not value.is_near(truth[i], 0.15) { panic("point {i} is {value}, not {truth[i]}") }
    }

    for point in [0, points / 2, points - 1] {
      weights = instrument.blur_weights(point, found.damping)
      expected = weights.sum(weight => weight * weight) / (weights[point] * weights[point])
      if not (found.blur[point].width is some(width) and width.is_near(expected, 1e-9)) {
        panic("the width of point {point} isn't that of its weights, {expected}")
      }
    }
  }

  check_floor(instrument.recover(measurements, 0.011, floor: baseline), baseline)
}

// Half of the true signal is below this floor, so no raised signal can fit.
fn check_floor(outcome: Outcome, floor: F64) {
  :unexplained(found) = outcome else panic("a signal that was raised so far still fits")
  if found.signal.any(value => value < floor) { panic("a point is below the floor") }
  if found.bands.any(band => band.low < floor) { panic("a band is below the floor") }
  if found.raised.size < points / 3 { panic("only {found.raised.size} points were raised") }
  if found.residual < 0.4 { panic("a residual of {found.residual} ignores the floor") }
}
