// Worked examples of keeping a signal from going below a floor.

import unblur { Instrument, Outcome, Penalty, Recovery }
import ./checks { check_six_figures, deviations, identity, two_points_thrice }

fn lows(found: Recovery) -> List<F64> { found.bands.map(band => band.low) }

fn highs(found: Recovery) -> List<F64> { found.bands.map(band => band.high) }

fn recover_dip(floor: F64?) -> Recovery {
  :recovered(found) =
    identity(3).recover([8.0, -0.5, 4.0], 2.7, [2.0, 1.0, 0.0], floor) else panic("wrong outcome")
  found
}

test "a point below the floor is raised to it, and listed" {
  found = recover_dip(0.0)
  expect found.damping == 1.0 and found.signal == [4.0, 0.0, 2.0] and found.raised == [1]
  check_six_figures(deviations(found), [1.35, 1.35, 1.35])
  expect found.blur.all(blur => blur.own_share == 0.5 and blur.width == 1.0)
  check_six_figures(lows(found), [1.354, 0.0, 0.0])
  check_six_figures(highs(found), [6.646, 2.646, 4.646])
}

test "a band stops at the floor, though its point wasn't raised" {
  found = recover_dip(-1.0)
  expect found.signal == [4.0, -0.25, 2.0] and found.raised == []
  check_six_figures(lows(found), [1.354, -1.0, -0.646])
  check_six_figures(highs(found), [6.646, 2.396, 4.646])
}

test "a floor below every band changes nothing" {
  expect recover_dip(each(-5.0, -F64.max_value())) == recover_dip(none)
  expect recover_dip(none).raised == []
}

test "a point that's exactly at the floor wasn't raised" {
  :recovered(found) = identity(2).recover([0.0, 0.0], 1.0, [1.0], 0.0) else panic("wrong outcome")
  expect found.signal == [0.0, 0.0] and found.raised == [] and lows(found) == [0.0, 0.0]
  check_six_figures(highs(found), [0.98, 0.98])
}

test "the dips beside a peak are raised" {
  instrument = Instrument.from_kernel([0.25, 0.5, 0.25], 5, :zero)
  (measurements, dampings) = ([0.0, 1.0, 2.0, 1.0, 0.0], [1.0, 0.25, 0.0])
  :recovered(plain) = instrument.recover(measurements, 0.25, dampings) else panic("wrong outcome")
  expect plain.damping == 0.25
  check_six_figures(plain.signal, [-0.4, 1.0, 2.4, 1.0, -0.4])

  :recovered(found) =
    instrument.recover(measurements, 0.25, dampings, 0.0) else panic("wrong outcome")
  expect found.damping == 0.25 and found.raised == [0, 4]
  check_six_figures(found.signal, [0.0, 1.0, 2.4, 1.0, 0.0])
  first = found.bands[0]
  check_six_figures([first.deviation, first.low, first.high], [0.385681, 0.0, 0.755935])
}

test "a floor works with curvature, and moves with a constant baseline" {
  offset = each(0.0, 100.0)
  measurements = [0.0, 0.0, 0.0, 11.0].map(x => x + offset)
  outcome = identity(4, :curvature).recover(measurements, 2.5, [10.0, 1.0, 0.0], offset)
  :recovered(found) = outcome else panic("wrong outcome")
  expect found.damping == 1.0 and found.raised == [0]
  check_six_figures(found.signal.map(x => x - offset), [0.0, 0.333333, 3.33333, 8.66667])
  check_six_figures(lows(found).map(x => x - offset), [0.0, 0.0, 0.512121, 4.48530])
  check_six_figures(highs(found).map(x => x - offset), [4.18137, 3.15455, 6.15455, 12.8480])
}

// Two points are read three times each, with no noise level. The offset moves the floor too.
fn read_thrice(floor: F64, penalty: Penalty = :size, offset: F64 = 0.0) -> Outcome {
  readings = [-1.5, -0.5, 0.5, 9.0, 10.0, 11.0].map(x => x + offset)
  two_points_thrice(penalty).recover(readings, none, [10.0, 1.0, 0.1], floor + offset)
}

test "a floor works with no noise level" {
  :recovered(found) = read_thrice(0.0) else panic("wrong outcome")
  expect found.damping == 0.1 and found.raised == [0]
  check_six_figures(found.signal, [0.0, 9.96678])
  judged = found.trials[2].validation else panic("no score")
  check_six_figures([judged.score, found.noise], [2.48082, 1.00041])
  check_six_figures(deviations(found), [0.575669, 0.575669])
}

test "with no noise level, a raised signal is undecided unless it fits better than zeros" {
  // Zeros miss by 7.12683.
  (floor, is_recovered, second, residual) = each(
    (100.0, false, 100.0, 95.3981),
    (10.0, false, 10.0, 7.46938),
    (9.0, true, 9.96678, 6.76699),
  )
  outcome = read_thrice(floor)
  expect if is_recovered { outcome is :recovered(_) } else { outcome is :undecided(_) }
  found = outcome.best_effort()
  check_six_figures(found.signal, [floor, second])
  check_six_figures([found.residual, found.damping, found.noise], [residual, 0.1, 1.00041])
}

test "with slope, a raised signal has to fit better than the closest constant" {
  // That constant misses by 5.31311.
  (floor, is_recovered, residual) = each((7.0, false, 5.36584), (6.0, true, 4.66822))
  offset = each(0.0, 100.0)
  outcome = read_thrice(floor, :slope, offset)
  expect if is_recovered { outcome is :recovered(_) } else { outcome is :undecided(_) }
  check_six_figures(outcome.best_effort().signal.map(x => x - offset), [floor, 9.96523])
  check_six_figures([outcome.best_effort().residual], [residual])
}

test "a signal that's raised to zeros only ties with them, and is undecided" {
  (instrument, readings) = (Instrument.from_matrix([[1.0], [1.0], [1.0]]), [-9.0, -10.0, -11.0])
  expect instrument.recover(readings) is :recovered(_)
  expect instrument.recover(readings, floor: 0.0) is :undecided(found) and found.signal == [0.0]
}

test "a floor that isn't finite is refused, after any other bad input" {
  floor = each(F64.nan(), F64.infinity(), -F64.infinity())
  (measurements, dampings) = ([8.0, -0.5, 4.0], [2.0, 1.0, 0.0])
  instrument = identity(3)
  expect instrument.recover(measurements, 2.7, dampings, floor) fails :bad_floor
  expect instrument.recover(measurements, -1.0, dampings, floor) fails :bad_noise
  expect instrument.recover([8.0, -0.5], 2.7, dampings, floor) fails :wrong_size(:measurements, _)
  expect instrument.recover([8.0, F64.nan(), 4.0], 2.7, dampings, floor) fails :not_finite(_, 1)
  expect instrument.recover(measurements, 2.7, [], floor) fails :empty(:dampings)
  expect instrument.recover(measurements, 2.7, [-1.0], floor) fails :bad_damping(_)

  // With a good floor, this would need a noise level.
  expect instrument.recover(measurements, none, [0.0], floor) fails :bad_floor
}

test "a damping whose signal only fits before it's raised is passed over" {
  // A damping of 1 gives [2, -1], which misses by 1.58, and [2, 0] misses by 2.
  expect identity(2).recover([4.0, -2.0], 1.8, [1.0, 0.5, 0.0]).best_effort().damping == 1.0
  :recovered(found) =
    identity(2).recover([4.0, -2.0], 1.8, [1.0, 0.5, 0.0], 0.0) else panic("wrong outcome")
  check_six_figures(found.trials.map(trial => trial.residual), [2.0, 1.52315, 1.41421])
  expect found.damping == 0.5
  check_six_figures(found.signal, [3.2, 0.0])
}

test "a damping whose signal only fits after it's raised is chosen" {
  expect identity(1).recover([4.0], 0.6, [1.0, 0.0], 3.5) is :recovered(found)
    and found.damping == 1.0
    and found.residual == 0.5
}

test "measurements far below the floor are unexplained, and the bands show it" {
  :unexplained(closest) = identity(1).recover([-5.0], 1.0, [0.0], 0.0) else panic("wrong outcome")
  expect closest.signal == [0.0] and closest.raised == [0] and lows(closest) == [0.0]
  expect closest.residual == 5.0 and closest.noise == 5.0
  check_six_figures(highs(closest), [9.8])
}

test "if size is damped, an unexplained outcome's noise depends on where 0 is" {
  (floor, noise) = each((0.0, 0.559762), (100.0, 1.37113))
  readings = [-1.0, -0.5, -0.1, -0.3, -0.2, -0.7].map(x => x + floor)
  outcome = two_points_thrice().recover(readings, 0.1, [10.0, 1.0], floor)
  :unexplained(closest) = outcome else panic("wrong outcome")
  expect closest.damping == 10.0 and closest.signal == [floor, floor] and closest.raised == [0, 1]
  check_six_figures([closest.residual, closest.noise], [0.559762, noise])
}

test "an undecided signal is raised too" {
  expect Instrument.from_matrix([[0.0], [0.0]]).recover([0.0, 0.0], floor: 2.0) is :undecided(found)
    and found.signal == [2.0]
    and found.raised == [0]
}

test "a floor doesn't hide a point that overflows downward" {
  instrument = Instrument.from_matrix([[1e-200]])
  expect instrument.recover([-1e200], 2e200, [1.0], 0.0) is :recovered(_)
  expect instrument.recover([-1e200], 2e200, [1.0, 0.0], 0.0) fails :overflow
}

test "a band that stops at the floor doesn't overflow below it" {
  expect identity(1).recover([-1e308], 5e307, [0.0]) fails :overflow
  expect lows(identity(1).recover([-1e308], 5e307, [0.0], -1.5e308).best_effort()) == [-1.5e308]
}

test "the highest floor is accepted, unless no float can hold its residual" {
  highest = F64.max_value()
  expect identity(1).recover([1.0], floor: highest).best_effort().signal == [highest]
  expect Instrument.from_matrix([[2.0]]).recover([1.0], floor: highest) fails :overflow
}
