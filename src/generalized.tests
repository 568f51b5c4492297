import ./helpers { Side, Texture, are_orthonormal, sample_rows }

fn differences(xs: [F64], wraps: Bool) -> List<F64> {
  List.filled_by(
    if wraps { xs.size } else { max(xs.size - 1, 0) },
    i => xs[(i + 1) % xs.size] - xs[i],
  )
}

// Together, these properties define the decomposition.
fn check_decomposition(rows: List<List<F64>>, tolerance: F64) {
  (order, wraps) = (each(1, 2), each(false, true))
  matrix = Matrix.new(rows)
  modes = decompose(
    matrix,
    Roughness.new(order, wraps, matrix.width),
    KernelMagnitude.zero(),
  ) catch :unseen_baseline {
    return
  }

  expect modes.size == min(rows.size, matrix.width)
  expect are_orthonormal(modes.map(mode => mode.response))

  size = vector.length(rows.map(row => vector.length(row)))
  for mode in modes {
    expect vector.length(mode.pattern).is_near(1.0, 1e-14)
    for i, measured in matrix.times(mode.pattern) {
      expect measured.is_near(
        mode.singular_value / mode.stretch * mode.response[i],
        tolerance * size,
      )
    }
  }

  count = if order == 2 and not wraps and matrix.width >= 2 { 2 } else { 1 }
  (baselines, others) = (modes[..count], modes[count..])
  expect baselines.all(mode => mode.is_baseline) and others.all(mode => not mode.is_baseline)
  expect baselines.map(mode => -mode.singular_value).is_sorted()
  expect others.map(mode => -mode.singular_value).is_sorted()
  expect are_orthonormal(baselines.map(mode => mode.pattern))

  var terms = modes.map(mode => mode.pattern.map(x => x * mode.stretch))
  for _ in 0..order { terms = terms.map(xs => differences(xs, wraps)) }
  for i, a in terms {
    for j, b in terms {
      expected = if i == j and i >= count { 1.0 } else { 0.0 }
      expect math.dot(a, b).is_near(expected, 1e-13 * max(modes[i].stretch, modes[j].stretch))
    }
  }
}

test "the modes separate both the matrix and the roughness" (
  texture: Texture,
  height: Side,
  width: Side,
  seed: u16,
) {
  check_decomposition(sample_rows(texture, height, width, seed), 1e-13)
}

test "the modes separate a larger matrix" {
  (height, width) = each((40, 40), (45, 30), (30, 45))
  check_decomposition(sample_rows(each(Texture.all), height, width, 1), 1e-12)
}

test "rounding error isn't mistaken for a singular value, even for the largest" (
  rank: Side,
  height: Side,
  width: Side,
  seed: u16,
) {
  factors = sample_rows(:dense, rank, width, seed)
  rows = sample_rows(:dense, height, rank, Int(seed) + 1).map(row => vector.combine(row, factors))
  roughness = Roughness.new(each(1, 2), each(false, true), width)
  expected = min(rank, min(height, width))
  modes = decompose(Matrix.new(rows), roughness, KernelMagnitude.zero()) catch :unseen_baseline {
    expect expected < roughness.baseline_count()
    return
  }

  expect modes.count(mode => mode.singular_value > 0.0) == expected
}
