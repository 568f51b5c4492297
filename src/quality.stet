// How far each recovered point can be trusted: how much noise is in it, and how blurred it still
// is.

import math
import ./floor { raise }
import ./inversion { undo }
import ./problem { Problem }
import ./truncation { Truncated }
import ./vector

// How far noise moves a recovered point. It doesn't cover the blur that's left, so the true value
// of a sharp peak can lie outside it.
pub data Band {
  // The standard deviation, if the measurements' errors are independent and equally large.
  deviation: F64,
  // These are 1.96 deviations to each side of the point, which covers 95% of Gaussian noise. The
  // low end stops at the floor, if there is one.
  low: F64,
  high: F64,
}

// A recovered point is a weighted sum of the true signal's points. This sums up those weights.
pub data Blur {
  // The weight of the point's own true value. It's from 0 to 1 if size is damped, and otherwise
  // may be below 0 or above 1.
  own_share: F64,
  // How many points are mixed into it: the sum of the squared weights, over own_share squared. It's
  // 1 for a sharp point, w for an average of w points, and at most the size of the signal. It's
  // none if the point isn't seen, which is when own_share times that width is at most 0.01.
  width: F64?,
}

pub spec fn is_finite(band: Band) -> Bool {
  band.deviation.is_finite() and band.low.is_finite() and band.high.is_finite()
}

// The band reaches 1.96 deviations to each side of the value, but stops at the floor.
pub spec fn surrounds(band: Band, value: F64, floor: F64?) -> Bool {
  low = value - 1.96 * band.deviation
  band.high == value + 1.96 * band.deviation
    and band.high >= value
    and band.low == if floor is some(lowest) and low < lowest { lowest } else { low }
}

// No point is sharper than sharp, and none has a width unless over 1% of its stretch of the signal
// comes through. One that has over 1% of its own value always does.
pub spec fn is_possible(blur: Blur, size: Size) -> Bool {
  blur.own_share.is_finite() and match blur.width {
    some(width) => blur.own_share * width > 0.01 and 1.0 <= width <= F64(size)
    none => blur.own_share <= 0.01
  }
}

const deviations_for_95_percent = 1.96

pub fn bands(modes: Truncated, damping: F64, noise: F64, signal: [F64], floor: F64?) -> List<Band>
    fails Problem {
  claim succeeds or fails :overflow
  claim if succeeds {
    result.size == signal.size and every band in result { is_finite(band) }
  }

  claim if succeeds {
    every point, band in result { surrounds(band, signal[point], floor) }
  }

  // The noise in different modes is uncorrelated, so its variances add.
  var by_mode = modes.clear().map(mode => undo(mode, noise, damping))
  by_mode.grow_to(modes.all.size, 0.0)
  var bands = List<Band>()
  for point, value in signal {
    parts = List.filled_by(modes.all.size, i => by_mode[i] * modes.all[i].pattern[point])
    deviation = vector.length(parts)
    reach = deviations_for_95_percent * deviation
    band = Band { deviation, low: raise(value - reach, floor), high: value + reach }
    if not (band.low.is_finite() and band.high.is_finite()) { fail :overflow }
    bands.push(band)
  }

  bands
}

// Returns the weight of each true point in one recovered point, which is a row of the resolution
// matrix.
pub fn weights(modes: Truncated, damping: F64, point: Size, size: Size) -> List<F64> {
  var sum = List.filled(size, 0.0)
  for mode in modes.clear() {
    factor = mode.share(damping) * mode.pattern[point]
    match mode.probe {
      some(probe) => vector.add_scaled(edit sum, factor, probe.weights)
      none => vector.add_scaled(edit sum, factor, mode.pattern)
    }
  }

  sum
}

pub fn blur(modes: Truncated, damping: F64, size: Size) -> List<Blur> {
  claim result.size == size and every point in result { is_possible(point, size) }
  claim if not modes.all[0].is_baseline {
    every point in result { 0.0 <= point.own_share <= 1.0 }
  }

  if modes.all[0].is_baseline {
    List.filled_by(size, point => oblique_blur(modes, damping, point, size))
  } else {
    orthonormal_blur(modes, damping, size)
  }
}

// If size is damped, the patterns are orthonormal, so this needn't work out every point's weights.
fn orthonormal_blur(modes: Truncated, damping: F64, size: Size) -> List<Blur> {
  var own_shares = List.filled(size, 0.0), squared_weights = List.filled(size, 0.0)
  for mode in modes.clear() {
    passed = mode.share(damping)
    squares = mode.pattern.map(x => x * x)
    vector.add_scaled(edit own_shares, passed, squares)
    vector.add_scaled(edit squared_weights, passed * passed, squares)
  }

  List.filled_by(
    size,
    point => sum_up(at_most_one(own_shares[point]), squared_weights[point], size),
  )
}

// Rounding can take a sharp point's share just above 1.
fn at_most_one(own_share: F64) -> F64 {
  require own_share.is_finite() and own_share >= 0.0

  min(own_share, 1.0)
}

// The weights are as long in the probes' frame, where there's one for each mode and not for each
// point. That keeps a long signal with few measurements quick.
fn oblique_blur(modes: Truncated, damping: F64, point: Size, size: Size) -> Blur {
  var own_share = 0.0, sum = List.filled(modes.all.size, 0.0)
  for mode in modes.clear() {
    probe = mode.probe else panic("beside a baseline, every mode has a probe")
    factor = mode.share(damping) * mode.pattern[point]
    own_share += factor * probe.weights[point]
    vector.add_scaled(edit sum[..probe.coordinates.size], factor, probe.coordinates)
  }

  sum_up(own_share, math.dot(sum, sum), size)
}

fn sum_up(own_share: F64, squared_weights: F64, size: Size) -> Blur {
  require size >= 1, own_share.is_finite(), squared_weights.is_finite()

  claim is_possible(result, size)

  // No width could make up for so small an own share, whose square may be too small to divide by.
  if not is_seen(own_share, F64(size)) { return Blur { own_share, width: none } }

  // Rounding can take the ratio just below 1, and it passes the signal's size when other points
  // outweigh this one.
  width = (squared_weights / (own_share * own_share)).clamp(1.0, F64(size))
  Blur { own_share, width: if is_seen(own_share, width) { width } else { none } }
}

// A width stays the same as all the weights shrink, so by that alone a dropped point would look
// sharp.
fn is_seen(own_share: F64, width: F64) -> Bool { own_share * width > 0.01 }
