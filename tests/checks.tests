// Instruments and comparisons that several of these files share.

import unblur { Instrument, Penalty, Recovery, Validation }
import ./model

// Measures each point alone. A test that calls this is run with both a kernel and a matrix.
pub fn identity(size: Size, penalty: Penalty = :size) -> Instrument {
  each(
    Instrument.from_kernel([1.0], size, :zero, penalty: penalty),
    Instrument.from_matrix(List.filled_by(size, point => spike_at(point, size)), penalty),
  )
}

// Measures the first of two points three times, and then the second.
pub fn two_points_thrice(penalty: Penalty = :size) -> Instrument {
  Instrument.from_matrix(List.filled_by(6, at => spike_at(at / 3, 2)), penalty)
}

pub fn rows_of(instrument: Instrument) -> List<List<F64>> {
  size = instrument.signal_size()
  columns = List.filled_by(size, point => instrument.measure(spike_at(point, size)))
  List.filled_by(instrument.measurement_count(), at => columns.map(column => column[at]))
}

fn spike_at(point: Int, size: Size) -> List<F64> {
  List.filled_by(size, i => if i == point { 1.0 } else { 0.0 })
}

pub fn deviations(found: Recovery) -> List<F64> { found.bands.map(band => band.deviation) }

// Worked examples are given to six figures. A 0 has none, so it may be off by a rounding error.
pub fn check_six_figures(found: [F64], expected: [F64]) {
  expect found.size == expected.size
  for i, x in expected {
    expect found[i].is_near(x, if x == 0.0 { 1e-12 } else { 5e-6 * x.abs() })
  }
}

// Says whether two of the package's own answers are the same but for rounding.
pub fn agrees(found: F64, expected: F64) -> Bool {
  found.is_near(expected, 1e-9 * max(1.0, expected.abs()))
}

pub fn check_validation(found: Validation, expected: Validation, tolerance: F64) {
  expect found.score.is_near(expected.score, tolerance)
  expect found.noise.is_near(expected.noise, tolerance)
}

// `inverse` is the model's, for the recovery's damping. A width divides by the own share, so it's
// only compared where `has_digits` says that the model's own share is clear of its rounding.
pub fn check_bands_and_blur(
  instrument: Instrument,
  rows: [List<F64>],
  found: Recovery,
  inverse: [List<F64>],
  tolerance: F64,
  has_digits: fn(F64) -> Bool,
) {
  expect found.bands.size == rows[0].size and found.blur.size == rows[0].size
  for point, gains in inverse {
    band = found.bands[point]
    expect band.deviation.is_near(found.noise * model.sum_of_squares(gains).sqrt(), tolerance)
    expect band.low.is_near(found.signal[point] - 1.96 * band.deviation, 1e-12)
    expect band.high.is_near(found.signal[point] + 1.96 * band.deviation, 1e-12)

    (blur, weights) = (found.blur[point], model.times(model.transposed(rows), gains))
    expect model.distance(instrument.blur_weights(point, found.damping), weights) < tolerance
    expect blur.own_share.is_near(weights[point], tolerance)
    if rows.all(row => row[point] == 0.0) { expect blur.width is none }
    if has_digits(weights[point]) {
      expect model.is_same_width(blur.width, model.width(weights, point), 1e-5)
    }
  }
}
