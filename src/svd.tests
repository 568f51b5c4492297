import math
import ./helpers { Side, Texture, are_orthonormal, sample_rows }
import ./truncation { Truncated }

// Together, these properties define the decomposition.
fn check_decomposition(rows: List<List<F64>>) {
  modes = decompose(Matrix.new(rows))
  expect modes.size == min(rows.size, rows[0].size)
  expect are_orthonormal(modes.map(mode => mode.pattern))
  expect are_orthonormal(modes.map(mode => mode.response))
  expect modes.all(mode => mode.singular_value >= 0.0)
  for i in 1..modes.size {
    expect modes[i - 1].singular_value >= modes[i].singular_value
  }

  for i, row in rows {
    for j, entry in row {
      terms = modes.map(mode => mode.singular_value * mode.response[i] * mode.pattern[j])
      expect math.exact_sum(terms).is_near(entry, 1e-13 * modes[0].singular_value)
    }
  }
}

test "the modes give back the matrix" (texture: Texture, height: Side, width: Side, seed: u16) {
  check_decomposition(sample_rows(texture, height, width, seed))
}

test "the modes give back a larger matrix" {
  (height, width) = each((40, 40), (45, 30), (30, 45))
  check_decomposition(sample_rows(each(Texture.all), height, width, 1))
}

test "the size of the entries doesn't matter" {
  scale = each(1e-290, 1e290)
  check_decomposition(sample_rows(:dense, 6, 5, 2).map(row => row.map(x => x * scale)))
}

test "a zero anywhere on the diagonal doesn't stall the sweeps" {
  zero_at = each(0..4)
  check_decomposition(List.filled_by(4, i => List.filled_by(4, j => {
    if j == i + 1 or (j == i and i != zero_at) { 1.0 } else { 0.0 }
  })))
}

// Rounding has to fall just so for the sweeps to go round in a circle, so this takes many draws.
test "singular values that differ only by rounding don't stall the sweeps" {
  set_time_limit(120s)
  for seed in 0..200_000 {
    modes = decompose(Matrix.new(sample_rows(:tied, 6, 6, seed)))
    expect modes[5].singular_value.is_near(modes[0].singular_value, 1e-13)
  }
}

test "singular values that fall slowly over a wide range don't stall the sweeps" {
  (size, range) = (each(500, 2000), each(1e-9, 1e-12, 1e-15))
  diagonal = List.filled_by(size, i => range.pow(F64(i) / F64(size)))
  above = diagonal[1..].map(x => 0.5 * x)
  no_vectors = List.filled(size, List<F64>())
  var form = Bidiagonal { diagonal, above, left: no_vectors, right: no_vectors }
  diagonalize(edit form)

  // Rotations keep the sum of the squares and the determinant.
  expect vector.length(form.diagonal).is_near(vector.length(diagonal + above), 1e-11)
  expect form.diagonal.sum(x => x.abs().ln()).is_near(diagonal.sum(x => x.ln()), 1e-6)
}

test "the singular values of a known matrix" {
  modes = decompose(Matrix.new([[3.0, 2.0, 2.0], [2.0, 3.0, -2.0]]))
  expect modes[0].singular_value.is_near(5.0, 1e-14)
  expect modes[1].singular_value.is_near(3.0, 1e-14)
}

test "rounding error isn't mistaken for a singular value" (height: Side, width: Side) {
  modes = decompose(Matrix.new(sample_rows(:rank_one, height, width, 0)))
  expect modes.count(mode => mode.singular_value > 0.0) == 1
}

test "a singular value is 0 up to the cutoff, and kept just above it" {
  (height, width) = each((2, 2), (2, 7), (7, 2), (40, 3))
  largest = each(1.0, -3.0, (1.0).ldexp(500), (1.0).ldexp(-500))
  cutoff = (1.0).ldexp(-52) * largest.abs() * F64(max(height, width))
  above = cutoff.nextafter(F64.infinity())
  (weak, expected) = each((cutoff, 0.0), (-cutoff, 0.0), (above, above), (-above, above))

  // A diagonal matrix is decomposed with no rounding.
  var rows = List.filled(height, List.filled(width, 0.0))
  (rows[0][0], rows[1][1]) = each((largest, weak), (weak, largest))
  matrix = Matrix.new(rows)
  modes = decompose(matrix)
  expect modes[0].singular_value == largest.abs()
  rank = Truncated.new(matrix, modes, 0, height).rank
  expect (if rank == 2 { modes[1].singular_value } else { 0.0 }) == expected
}

test "a rotation made from subnormal numbers doesn't stretch" {
  turn = Rotation.zeroing(each(5e-324, 1e-320, 0.0), each(5e-324, 3e-322, 0.0))
  expect turn.cos.hypot(turn.sin).is_near(1.0, 1e-15)
}
