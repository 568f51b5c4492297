// The first half of a singular value decomposition, in which Householder reflections reduce a
// matrix to two diagonals.

import ./reflection { Reflection, onto_first_axis }

// The matrix is the sum of these two terms for each i, where ' is the transpose:
//   diagonal[i] * left[i] * right[i]'
//   above[i] * left[i] * right[i + 1]'
// The left vectors are orthonormal, and so are the right ones.
pub data Bidiagonal {
  diagonal: List<F64>,
  above: List<F64>,
  left: List<List<F64>>,
  right: List<List<F64>>,
}

// Returns the first `count` columns of the product of the reflections.
fn basis(reflections: [Reflection], count: Size, size: Size) -> List<List<F64>> {
  require count <= size

  List.filled_by(count, axis => {
    var column = List.filled(size, 0.0)
    column[axis] = 1.0
    for reflection in reverse reflections {
      if reflection.normal.size >= size - axis { reflection.apply(edit column) }
    }

    column
  })
}

// The matrix has to be at least as tall as it's wide, and scaled so that its largest entry is
// near 1.
pub fn reduce(take columns: List<List<F64>>, height: Size) -> Bidiagonal {
  require columns.size <= height, every column in columns { column.size == height }

  width = columns.size
  var diagonal = List<F64>(), above = List<F64>()
  var from_left = List<Reflection>(), from_right = List<Reflection>()
  for step in 0..width {
    (down, on_diagonal) = onto_first_axis(columns[step][step..])
    for edit column in columns[step + 1..] { down.apply(edit column) }
    diagonal.push(on_diagonal)
    from_left.push(down)
    if step + 1 == width { break }

    (across, above_diagonal) = onto_first_axis(columns[step + 1..].map(column => column[step]))
    across.apply_to_rows(edit columns[step + 1..], step + 1, height)
    above.push(above_diagonal)
    from_right.push(across)
  }

  Bidiagonal {
    diagonal,
    above,
    left: basis(from_left, width, height),
    right: basis(from_right, width, width),
  }
}
