// Recovers a signal from blurred or indirect linear measurements.

pub module

import ./src/matrix { Matrix }
import ./src/problem { check_no_overflow, check_numbers }

pub type Problem = problem.Problem
pub type Input = problem.Input
pub type Sizes = problem.Sizes

// Describes how a signal is smeared into measurements.
pub type Instrument { matrix: Matrix }

// Each row gives one measurement, as a weight for each point of the signal. There may be more
// measurements than points, or fewer.
pub fn Instrument.from_matrix(take rows: List<List<F64>>) -> Instrument fails Problem {
  Instrument { matrix: Matrix.new(rows) }
}

pub fn Instrument.signal_size(self) -> Size { @matrix.width }

pub fn Instrument.measurement_count(self) -> Size { @matrix.height() }

// Returns what the instrument would measure for this signal if there were no noise.
pub fn Instrument.measure(self, signal: [F64]) -> List<F64> fails Problem {
  check_numbers(:signal, signal, @signal_size())
  measurements = @matrix.times(signal)
  check_no_overflow(measurements)
  measurements
}
