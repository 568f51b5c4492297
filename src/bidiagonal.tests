import ./helpers { Side, Texture, are_orthonormal, sample_rows }

test "the two diagonals give back the matrix" (texture: Texture, a: Side, b: Side, seed: u16) {
  (width, height) = (min(a, b), max(a, b))
  columns = sample_rows(texture, width, height, seed)
  Bidiagonal { diagonal, above, left, right } = reduce(columns, height)
  expect are_orthonormal(left) and are_orthonormal(right)

  for column in 0..width {
    for row in 0..height {
      var entry = 0.0
      for i, value in diagonal { entry += value * left[i][row] * right[i][column] }
      for i, value in above { entry += value * left[i][row] * right[i + 1][column] }
      expect entry.is_near(columns[column][row], 1e-13)
    }
  }
}
