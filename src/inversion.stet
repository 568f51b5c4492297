// Undoes a matrix one mode at a time, for a given damping.

import math
import ./damping { share }
import ./svd { Mode }
import ./vector

// Returns how much of each mode's response is in the measurements.
pub fn amplitudes(modes: [Mode], measurements: [F64]) -> List<F64> {
  modes.map(mode => math.dot(mode.response, measurements))
}

pub fn signal(modes: [Mode], amplitudes: [F64], damping: F64, size: Size) -> List<F64> {
  require amplitudes.size == modes.size

  claim result.size == size

  var sum = List.filled(size, 0.0)
  for i, mode in modes {
    if mode.singular_value == 0.0 { continue }
    weight = share(mode.singular_value, damping) * amplitudes[i] / mode.singular_value
    vector.add_scaled(edit sum, weight, mode.pattern)
  }

  sum
}
