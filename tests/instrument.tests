import unblur { Entries, Instrument, Problem, Sizes }

test "each row of a matrix gives one measurement" {
  instrument = Instrument.from_matrix([[1.0, 2.0], [0.0, -1.0], [0.5, 0.5]])
  expect instrument.signal_size() == 2 and instrument.measurement_count() == 3
  expect instrument.measure([4.0, 2.0]) == [8.0, -2.0, 3.0]
}

test "a matrix has to be a rectangle of finite numbers" {
  expect Instrument.from_matrix([]) fails :empty(:matrix)
  expect Instrument.from_matrix([[], []]) fails :empty(:matrix)
  expect Instrument.from_matrix([[1.0], [2.0], [3.0, 4.0]]) fails :ragged_row(2)
  expect Instrument.from_matrix([[1.0], [each(F64.nan(), F64.infinity())]]) fails :not_finite(
    :matrix,
    1,
  )
}

test "a signal has to fit the instrument" {
  instrument = Instrument.from_matrix([[1.0, 2.0]])
  expect instrument.measure([1.0]) fails :wrong_size(:signal, Sizes { expected: 2, given: 1 })
  expect instrument.measure([1.0, F64.nan()]) fails :not_finite(:signal, 1)
  expect instrument.measure([1e308, 1e308]) fails :overflow
}

fn sentence(problem: Problem) -> Text { "{problem}" }

test sentence {
  :wrong_size(:signal, Sizes { expected: 2, given: 5 }) => "the signal should have 2 numbers, not 5"
  :empty(:kernel)               => "there are no numbers in the kernel"
  :not_finite(:matrix, 3)       => "row 3 of the matrix has a NaN or an infinity"
  :not_finite(:measurements, 3) => "number 3 of the measurements is a NaN or an infinity"
  :ragged_row(2)                => "row 2 of the matrix isn't as long as the first"
  :bad_noise                    => "the noise level has to be a finite number that isn't negative"
  :bad_damping(-0.5)            => "a damping has to be a finite number that isn't negative, not -0.5"
  :bad_floor                    => "the floor has to be a finite number"
  :noise_needed                 => "these dampings fit any measurements exactly, so they need a noise level"
  :no_such_point(7)             => "the signal has no point 7"
  :overflow                     => "a result is too large for a float, so try other units"
  :unseen_baseline              => "a baseline's measurements all but vanish, so it can't be left undamped"
  :too_many_points(20_000_000)  => "no memory could hold the matrix for a signal of 20000000 points"
  :too_many_entries(Entries { needed: 15, limit: 14 }) => "the matrix needs 15 entries, and max_entries is 14"
}
