// A caller masks a bad measurement by giving it a weight of 0, which blanks both it and its row.

import random
import unblur { Fate, Instrument, Outcome, Penalty }
import ../src/helpers { Side, Texture, sample_rows }
import ./checks { agrees, check_six_figures, deviations, identity, rows_of }
import ./model

test "a dead pixel that's masked doesn't pass for a measurement with no noise" {
  truth = model.two_hills(40)
  var rows = model.gaussian_blur(40, 2.0)
  var measurements = model.with_noise(model.times(rows, truth), 0.01, 0)
  rows[7] = List.filled(40, 0.0)
  measurements[7] = 0.0

  :recovered(found) = Instrument.from_matrix(rows).recover(measurements) else panic("undecided")
  expect model.distance(found.signal, truth) < 0.1
  expect found.noise.is_near(0.01, 0.0025)
}

// Puts masked measurements in at random places, with zeros of both signs.
fn with_blanks(
  rows: List<List<F64>>,
  measurements: List<F64>,
  blanks: Size,
  seed: Int,
) -> (List<List<F64>>, List<F64>) {
  var rng = random.new(seed), masked_rows = copy rows, masked_measurements = copy measurements
  for _ in 0..blanks {
    at = rng.below(masked_rows.size + 1)
    masked_rows.insert(at, rows[0].map(x => 0.0 * x))
    masked_measurements.insert(at, 0.0 * rng.normal())
  }

  (masked_rows, masked_measurements)
}

// Masked measurements say nothing, so the answer has to be the one without them.
fn check_blanks_change_nothing(rows: List<List<F64>>, dampings: [F64], blanks: Side, seed: Int) {
  exact = model.times(rows, model.noise(rows[0].size, seed + 1))
  measurements = model.with_noise(exact, 0.3, seed + 2)
  plain = Instrument.from_matrix(rows).recover(measurements, none, dampings)

  (masked_rows, masked_measurements) = with_blanks(rows, measurements, blanks, seed)
  masked = Instrument.from_matrix(masked_rows).recover(masked_measurements, none, dampings)
  expect (masked is :recovered(_)) == (plain is :recovered(_))
  for i, trial in masked.best_effort().trials {
    match plain.best_effort().trials[i].validation {
      none => expect trial.validation is none
      some(expected) => expect trial.validation is some(found)
        and found.score.is_near(expected.score, 1e-8)
        and found.noise.is_near(expected.noise, 1e-8)
    }
  }
}

test "masked measurements change no score, and no verdict" (
  texture: Texture,
  height: Side,
  width: Side,
  blanks: Side,
  seed: u16,
) {
  rows = sample_rows(texture, height, width, seed)
  check_blanks_change_nothing(rows, [4.0, 0.5, 0.01], blanks, seed)
}

// These dampings weigh the weakest components most, so those have to be well clear of rounding.
test "masked measurements change nothing under weak damping either" (
  height: Side,
  width: Side,
  blanks: Side,
  seed: u16,
) {
  rows = sample_rows(:dense, height, width, seed)
  check_blanks_change_nothing(rows, [1e-6, 1e-16, 1e-200, 0.0], blanks, seed)
}

fn check_same_answer(masked: Outcome, deleted: Outcome) {
  expect (masked is :recovered(_)) == (deleted is :recovered(_))
  expect (masked is :unexplained(_)) == (deleted is :unexplained(_))

  (found, expected) = (masked.best_effort(), deleted.best_effort())
  expect found.damping == expected.damping and found.raised == expected.raised
  expect agrees(found.residual, expected.residual) and agrees(found.noise, expected.noise)
  for i, trial in expected.trials { expect agrees(found.trials[i].residual, trial.residual) }
  for point, value in expected.signal {
    expect agrees(found.signal[point], value)
    expect agrees(found.bands[point].deviation, expected.bands[point].deviation)
    expect agrees(found.blur[point].own_share, expected.blur[point].own_share)
    width = expected.blur[point].width
    expect model.is_same_width(found.blur[point].width, width, 1e-9 * (width else 1.0))
  }
}

// An instrument, and what it measured.
type Setup { instrument: Instrument, measurements: List<F64> }

fn Setup.recover(self, noise: F64?, dampings: [F64], floor: F64? = none) -> Outcome {
  @instrument.recover(@measurements, noise, dampings, floor)
}

// Returns random measurements through these rows, with this many masked ones put in.
fn set_up(rows: List<List<F64>>, penalty: Penalty, blanks: Size, seed: Int) -> Setup {
  (masked_rows, measurements) = with_blanks(rows, model.noise(rows.size, seed + 1), blanks, seed)
  Setup { instrument: Instrument.from_matrix(masked_rows, penalty), measurements }
}

// Rounding picks among scores or closest fits that tie, so this tries one damping at a time.
fn check_each_damping(masked: Setup, deleted: Setup, noise: F64?, floor: F64? = none) {
  for damping in [4.0, 0.5, 0.01] {
    outcome = masked.recover(noise, [damping], floor)
    check_same_answer(outcome, deleted.recover(noise, [damping], floor))

    components = outcome.best_effort().components
    expect components.size == min(masked.measurements.size, masked.instrument.signal_size())
    expect components.count(each => each.singular_value > 0.0) <= deleted.measurements.size
  }
}

// Some textures have rows of zeros, which get dark readings, so these are drawn beside masked ones.
test "masking a measurement gives what deleting it would" (
  texture: Texture,
  height: Side,
  width: Side,
  blanks: Side,
  seed: u16,
) {
  (rows, penalty) = (sample_rows(texture, height, width, seed), each(Penalty.all))
  deleted = set_up(rows, penalty, 0, seed) catch :unseen_baseline {
    expect penalty != :size
    expect set_up(rows, penalty, blanks, seed) fails :unseen_baseline
    return
  }

  masked = set_up(rows, penalty, blanks, seed)
  for level in [0.1, 0.5, 1.0] { check_each_damping(masked, deleted, level) }
  if height > model.baseline_count(penalty, false, width) {
    check_each_damping(masked, deleted, none)
  } else {
    expect each(masked, deleted).recover(none, [each(4.0, 0.5, 0.01)]) fails :noise_needed
  }

  // Baselines alone can fit exactly, and then rounding would decide whether these levels are met.
  if penalty == :size {
    check_each_damping(masked, deleted, 0.0)

    // This level is just enough for the middle damping.
    level = 1.001 * deleted.recover(0.0, [0.5]).best_effort().residual
    dampings = [0.01, 4.0, 0.5, 0.6]
    check_same_answer(masked.recover(level, dampings), deleted.recover(level, dampings))
  }
}

test "masking gives what deleting would with a floor too" (
  spare: Side,
  width: Side,
  blanks: Side,
  seed: u16,
) {
  (penalty, floor) = (each(Penalty.all), each(-0.3, 0.2))
  rows = sample_rows(:dense, 2 + spare, width, seed)
  (masked, deleted) = (set_up(rows, penalty, blanks, seed), set_up(rows, penalty, 0, seed))
  for noise in [none, some(0.1), some(1.5)] { check_each_damping(masked, deleted, noise, floor) }
}

test "masking doesn't disturb a baseline that's barely seen" {
  (rows, measurements) = (sample_rows(:graded, 3, 3, 2), model.noise(3, 3))
  (masked_rows, masked_measurements) = with_blanks(rows, measurements, 1, 2)
  check_same_answer(
    Instrument.from_matrix(masked_rows, :curvature).recover(masked_measurements, none, [4.0]),
    Instrument.from_matrix(rows, :curvature).recover(measurements, none, [4.0]),
  )
}

test "a spectrum with a quarter masked is recovered within the level of the rest" {
  all_rows = model.gaussian_blur(128, 2.0)
  rows = List.filled_by(96, i => all_rows[i + i / 3])
  measurements = model.with_noise(model.times(rows, model.two_hills(128)), 0.01, 1)
  (masked_rows, masked_measurements) = with_blanks(rows, measurements, 32, 1)
  level = each(0.01, 0.012, 0.014)
  expect Instrument.from_matrix(masked_rows).recover(masked_measurements, level)
      is :recovered(found)
    and model.distance(model.times(rows, found.signal), measurements) <= level
}

test "a kernel's measurement is masked as README.md shows" {
  kernel = Instrument.from_kernel([0.25, 0.5, 0.25], 5, :mirror)
  var measurements = [290.25, 291.0, 999.0, 293.0, 293.75]

  size = kernel.signal_size()
  columns = List.filled_by(size, point => {
    kernel.measure(List.filled_by(size, i => if i == point { 1.0 } else { 0.0 }))
  })

  var rows = List.filled_by(kernel.measurement_count(), at => columns.map(column => column[at]))
  rows[2] = List.filled(size, 0.0)
  measurements[2] = 0.0
  outcome = Instrument.from_matrix(rows, :curvature).recover(measurements, noise: 0.01)

  :recovered(found) = outcome else panic("wrong outcome")
  expect model.distance(found.signal, [290.0, 291.0, 292.0, 293.0, 294.0]) < 1e-9
}

test "a wrapping kernel's rows don't bridge a masked gap round the ends" {
  var rows = rows_of(Instrument.from_kernel([1.0], 4, :wrap))
  rows[0] = List.filled(4, 0.0)
  instrument = Instrument.from_matrix(rows, :slope)
  :recovered(found) =
    instrument.recover([0.0, 2.0, 4.0, 8.0], 0.1, [0.0]) else panic("wrong outcome")
  check_six_figures(found.signal, [2.0, 2.0, 4.0, 8.0])
  expect found.blur[0].width is none
  check_six_figures(instrument.blur_weights(0, 0.0), [0.0, 1.0, 0.0, 0.0])
}

test "zeroing a reading alone isn't masking" {
  outcome = identity(3, :slope).recover([10.0, 0.0, 14.0], 1.1, [2.0, 1.0, 0.0])
  :recovered(found) = outcome else panic("wrong outcome")
  expect found.damping == 0.0
  check_six_figures(found.signal, [10.0, 0.0, 14.0])
  check_six_figures(deviations(found), [1.1, 1.1, 1.1])
}

test "with every measurement masked, it's undecided" {
  expect Instrument.from_matrix([[0.0], [0.0]]).recover([0.0, 0.0]) is :undecided(found)
    and found.signal == [0.0]
}

test "a real measurement of 0 isn't masked" {
  // The best signal is 1, which misses each of the two measurements by 1.
  instrument = Instrument.from_matrix([[1.0], [each(1.0, -1.0)]])
  found = instrument.recover([2.0, 0.0], none, [0.0]).best_effort()
  expect found.noise.is_near((2.0).sqrt(), 1e-14)
}

// One point is read as 1 and 3, and two more readings are masked.
fn read_twice(noise: F64?, dampings: [F64]?) -> Outcome {
  Instrument.from_matrix([[1.0], [1.0], [0.0], [0.0]])
    .recover([1.0, 3.0, 0.0, 0.0], noise, dampings)
}

test "masking doesn't loosen the noise level" {
  :unexplained(closest) = read_twice(0.8, none) else panic("wrong outcome")
  check_six_figures([closest.signal[0], closest.residual, closest.noise], [2.0, 1.0, 1.41421])
  check_six_figures(deviations(closest), [1.0])
}

test "masking doesn't let a stronger damping through" {
  :recovered(found) = read_twice(1.2, [2.0, 1.0, 0.5, 0.0]) else panic("wrong outcome")
  check_six_figures(found.trials.map(trial => trial.residual), [1.66667, 1.20185, 1.02439, 1.0])
  expect found.damping == 0.5
  check_six_figures(found.signal, [1.77778])
  check_six_figures(deviations(found), [0.754247])
}

test "a residual leaves out masked measurements with no noise level too" {
  found = read_twice(none, [0.0]).best_effort()
  check_six_figures([found.signal[0], found.residual, found.noise], [2.0, 1.0, 1.41421])
}

test "a dark reading that isn't 0 still counts" {
  instrument = Instrument.from_matrix([[1.0], [1.0], [0.0], [0.0]])
  :unexplained(closest) =
    instrument.recover([1.0, 3.0, 2.0, 0.0], 1.3, [0.0]) else panic("wrong outcome")
  check_six_figures([closest.signal[0], closest.residual, closest.noise], [2.0, 1.41421, 1.73205])
}

test "with every measurement masked, zeros are within any noise level" {
  expect Instrument.from_matrix([[0.0], [0.0]]).recover([0.0, 0.0], 0.0) is :recovered(found)
    and found.signal == [0.0]
    and found.residual == 0.0
}

test "masking doesn't hide a weak component" {
  rows: List<List<F64>> = [[1.0, 0.0], [0.0, 1e-14]]
  (masked_rows, measurements) = with_blanks(rows, [1.0, 1.0], each(0, 100), 1)
  expect Instrument.from_matrix(masked_rows).recover(measurements, 0.1) is :recovered(found)
    and found.signal[1] > 0.8e14
}

// Four rows of zeros read this value, beside a component that's barely above the cutoff.
fn beside_blank_rows(value: F64) -> Outcome {
  rows: List<List<F64>> = [[1.0, 0.0], [0.0, 1e-15]]
  Instrument.from_matrix(rows + List.filled(4, List.filled(2, 0.0)))
    .recover([3.0, 2e-15] + List.filled(4, value), 0.1, [0.0], floor: 1.0)
}

test "dark readings can drop a component, and leave its point to the floor" {
  :recovered(masked) = beside_blank_rows(0.0) else panic("wrong outcome")
  check_six_figures(masked.signal, [3.0, 2.0])
  expect masked.components.map(each => each.fate) == [Fate.kept, Fate.kept]
  expect masked.raised == []

  :recovered(dark) = beside_blank_rows(0.1) else panic("wrong outcome")
  check_six_figures(dark.signal + [dark.residual], [3.0, 1.0, 0.0816497])
  expect dark.components.map(each => each.fate) == [Fate.kept, Fate.dropped]
  expect dark.raised == [1] and dark.blur[1].width is none
}

type FewRows = Int where 0 <= it <= 12

test "the cutoff for a singular value counts dark readings, and not masked ones" (
  width: Side,
  dark: FewRows,
  blanks: FewRows,
  seed: u16,
) {
  // A diagonal matrix is decomposed with no rounding.
  cutoff = (1.0).ldexp(-52) * F64(max(width + 1, 2 + dark))
  is_seen = each(false, true)
  weak = if is_seen { cutoff.nextafter(1.0) } else { cutoff }
  var rows = List.filled(2 + dark + blanks, List.filled(width + 1, 0.0))
  (rows[0][0], rows[1][1]) = (1.0, weak)
  measurements = [1.0, 1.0] + model.noise(dark, seed) + List.filled(blanks, 0.0)
  instrument = Instrument.from_matrix(rows)

  noise = each(some(0.0), some(9.0), none)
  found = instrument.recover(measurements, noise, [1e-30]).best_effort()
  expect found.components[1].singular_value == if is_seen { weak } else { 0.0 }
  expect (found.components[1].fate == :kept) == is_seen
  expect agrees(found.signal[1] * weak, if is_seen { 1.0 } else { 0.0 })
  expect agrees(found.bands[1].deviation * weak, if is_seen { found.noise } else { 0.0 })
  expect agrees(found.blur[1].own_share, if is_seen { 1.0 } else { 0.0 })

  // This call has no measurements, so none is masked.
  is_weighed = weak > (1.0).ldexp(-52) * F64(max(width + 1, rows.size))
  expect instrument.blur_weights(1, 0.0)[1] == if is_weighed { 1.0 } else { 0.0 }
}

test "beside a baseline too, the cutoff counts dark readings, and not masked ones" {
  rows: List<List<F64>> = [[1.0, 0.0, 0.0], [0.0, 1.0, 0.0], [0.0, 0.0, 1e-13]]
  instrument = Instrument.from_matrix(rows + List.filled(2000, List.filled(3, 0.0)), :slope)
  (reading, is_seen) = each((0.0, true), (0.1, false))
  found =
    instrument.recover([1.0, 2.0, 5e-13] + List.filled(2000, reading), 1.0, [0.0]).best_effort()
  expect found.components.map(each => each.fate == :kept) == [true, true, is_seen]
  expect found.signal[2].is_near(if is_seen { 5.0 } else { 2.0 }, 0.01)
  expect instrument.blur_weights(2, 0.0)[2].is_near(0.0, 1e-12)
}

test "masking doesn't turn rounding error into a component" (
  height: Side,
  width: Side,
  blanks: Side,
  seed: u16,
) {
  (rows, measurements) =
    with_blanks(sample_rows(:rank_one, height, width, 0), model.noise(height, seed), blanks, seed)

  found = Instrument.from_matrix(rows).recover(measurements, 0.0, [0.0]).best_effort()
  expect found.components.count(component => component.singular_value > 0.0) == 1
}
