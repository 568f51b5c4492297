// The reasons that a call can be refused, and the checks on input that several calls share.

import ./vector

pub type Input = matrix | kernel | signal | measurements | dampings

// Positions count from 0.
pub type Problem =
  | empty(Input)
  | not_finite(Input, Int)  // For a matrix, the position is that of the row.
  | ragged_row(Int)
  | wrong_size(Input, Sizes)
  | bad_noise
  | bad_damping(F64)
  | noise_needed
  | no_such_point(Int)
  | overflow
  | too_many_points(Int)
  | too_many_entries(Entries)
  | unseen_baseline
  | bad_floor

pub data Sizes { expected: Int, given: Int }

// A matrix's entries are its measurements times its points.
pub data Entries { needed: Int, limit: Int }

Problem is Shown {
  fn text(self) -> Text {
    match self {
      :empty(input) => "there are no numbers in the {input.name}"
      :not_finite(:matrix, row) => "row {row} of the matrix has a NaN or an infinity"
      :not_finite(input, at) => "number {at} of the {input.name} is a NaN or an infinity"
      :ragged_row(row) => "row {row} of the matrix isn't as long as the first"
      :wrong_size(input, sizes) =>
        "the {input.name} should have {sizes.expected} numbers, not {sizes.given}"
      :bad_noise => "the noise level has to be a finite number that isn't negative"
      :bad_damping(value) => "a damping has to be a finite number that isn't negative, not {value}"
      :noise_needed => "these dampings fit any measurements exactly, so they need a noise level"
      :no_such_point(point) => "the signal has no point {point}"
      :overflow => "a result is too large for a float, so try other units"
      :too_many_points(size) => "no memory could hold the matrix for a signal of {size} points"
      :too_many_entries(entries) =>
        "the matrix needs {entries.needed} entries, and max_entries is {entries.limit}"
      :unseen_baseline => "a baseline's measurements all but vanish, so it can't be left undamped"
      :bad_floor => "the floor has to be a finite number"
    }
  }
}

pub fn check_numbers(input: Input, numbers: [F64], expected: Int) fails Problem {
  claim succeeds == (numbers.size == expected and numbers.all(x => x.is_finite()))

  if numbers.size != expected {
    fail :wrong_size(input, Sizes { expected, given: numbers.size })
  }

  if vector.find_not_finite(numbers) is some(at) { fail :not_finite(input, at) }
}

pub fn check_noise(noise: F64) fails Problem {
  if not (noise.is_finite() and noise >= 0.0) { fail :bad_noise }
}

pub fn check_damping(damping: F64) fails Problem {
  if not (damping.is_finite() and damping >= 0.0) { fail :bad_damping(damping) }
}

pub fn check_floor(floor: F64) fails Problem {
  if not floor.is_finite() { fail :bad_floor }
}

// Finite input can still lead to a result that no float can hold.
pub fn check_no_overflow(results: [F64]) fails Problem {
  claim if results.all(x => x.is_finite()) { succeeds } else { fails :overflow }

  if vector.find_not_finite(results) is not none { fail :overflow }
}
