import unblur { Instrument }

// Its singular values are 3 and 0.001 times the scale.
fn diagonal(scale: F64) -> Instrument {
  Instrument.from_matrix([[0.001 * scale, 0.0], [0.0, 3.0 * scale]])
}

test "182 dampings are tried, ten to each power of ten, and the last is 0" {
  scale = each(1.0, 1e-200, 1e200)
  trials = diagonal(scale).recover([1.0, 1.0], each(some(0.1), none)).best_effort().trials
  expect trials.size == 182 and trials[181].damping == 0.0
  expect (trials[0].damping / scale).is_near(300.0, 1e-12)
  for i in 1..181 {
    expect (trials[i - 1].damping / trials[i].damping).powi(10).is_near(10.0, 1e-11)
  }
}

test "measurements that are within the noise of zero drop every component" {
  :recovered(found) = diagonal(1.0).recover([1.0, 1.0], 1.0) else panic("wrong outcome")
  expect found.components.all(component => component.fate == :dropped)
}

test "a fit that only the plain inverse reaches is found" {
  // The weakest damping above 0 still holds back a hundredth of the weak component.
  weak = (1.0).ldexp(-50)
  instrument = Instrument.from_matrix([[1.0, 0.0], [0.0, weak]])
  :recovered(found) = instrument.recover([1.0, 1.0], 1e-6) else panic("wrong outcome")
  expect found.damping == 0.0 and found.signal == [1.0, 1.0 / weak]
}

test "dampings that no float can hold are left out" {
  trials = diagonal(each(1e307, 1e-315)).recover([0.0, 0.0], 0.0).best_effort().trials
  expect 100 < trials.size < 182 and trials[trials.size - 1].damping == 0.0
  expect trials[..trials.size - 1].all(trial => trial.damping > 0.0 and trial.damping.is_finite())
}
