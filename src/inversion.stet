// Undoes a matrix one mode at a time, for a given damping.

import math
import ./svd { Mode }
import ./truncation { Truncated }
import ./vector

// Returns how much of each mode's response is in the measurements.
pub fn amplitudes(modes: [Mode], measurements: [F64]) -> List<F64> {
  modes.map(mode => math.dot(mode.response, measurements))
}

// Returns how much of a mode's pattern goes into the signal, for this much of its response.
pub fn undo(mode: Mode, amplitude: F64, damping: F64) -> F64 {
  require mode.singular_value != 0.0

  // This is the stretch times share * amplitude / s, or s * amplitude / (s² + damping²). The
  // exponents are kept apart, since the steps can underflow or overflow where the result doesn't.
  felt = if mode.is_baseline { 0.0 } else { damping }
  larger = max(mode.singular_value, felt)
  ratio = min(mode.singular_value, felt) / larger
  (value, value_exponent) = mode.singular_value.frexp()
  (amount, amount_exponent) = amplitude.frexp()
  (scale, scale_exponent) = larger.frexp()
  fraction = (value / scale) * (amount / scale) / (1.0 + ratio * ratio) * mode.stretch
  fraction.ldexp(value_exponent + amount_exponent - 2 * scale_exponent)
}

// Returns the signal before any point is raised to a floor.
pub fn signal(modes: Truncated, amplitudes: [F64], damping: F64, size: Size) -> List<F64> {
  require amplitudes.size == modes.all.size

  claim result.size == size

  var sum = List.filled(size, 0.0)
  for i, mode in modes.clear() {
    vector.add_scaled(edit sum, undo(mode, amplitudes[i], damping), mode.pattern)
  }

  sum
}
