// Recovers a signal of a realistic size under each penalty, with the noise level known and unknown.

import random
import unblur { Instrument, Penalty }

const points = 1000

fn main() {
  for penalty in Penalty.all { check(penalty) }
}

fn check(penalty: Penalty) {
  baseline = if penalty == :size { 0.0 } else { 290.0 }
  truth = List.filled_by(points, i => baseline + (F64(i) / 25.0).sin())
  kernel = List.filled_by(41, i => (-F64((i - 20) * (i - 20)) / 50.0).exp() / 12.5)
  instrument = Instrument.from_kernel(kernel, points, :mirror, penalty: penalty)
  var rng = random.new(1)
  measurements = instrument.measure(truth).map(x => x + 0.01 * rng.normal())

  for noise in [some(0.011), none] {
    :recovered(found) = instrument.recover(measurements, noise) else panic("nothing was recovered")
    if found.components.size != points { panic("a component is missing") }
    for i, value in found.signal {
      if not value.is_near(truth[i], 0.15) { panic("point {i} is {value}, not {truth[i]}") }
    }

    for point in [0, points / 2, points - 1] {
      weights = instrument.blur_weights(point, found.damping)
      expected = weights.sum(weight => weight * weight) / (weights[point] * weights[point])
      if not (found.blur[point].width is some(width) and width.is_near(expected, 1e-9)) {
        panic("the width of point {point} isn't that of its weights, {expected}")
      }
    }
  }
}
