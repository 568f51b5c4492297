// A caller masks a bad measurement by giving it a weight of 0, which blanks both it and its row.

import unblur { Instrument }
import ./model

test "a dead pixel that's masked doesn't pass for a measurement with no noise" {
  truth = model.two_hills(40)
  var rows = model.gaussian_blur(40, 2.0)
  var measurements = model.with_noise(model.times(rows, truth), 0.01, 0)
  rows[7] = List.filled(40, 0.0)
  measurements[7] = 0.0

  :recovered(found) = Instrument.from_matrix(rows).recover(measurements) else panic("undecided")
  expect model.distance(found.signal, truth) < 0.1
  expect found.noise.is_near(0.01, 0.0025)
}
