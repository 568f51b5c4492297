// The first half of a singular value decomposition, in which Householder reflections reduce a
// matrix to two diagonals.

import math
import ./vector

// The matrix is the sum of diagonal[i] * left[i] * right[i]' and above[i] * left[i] * right[i +
// 1]', where ' is the transpose. The left vectors are orthonormal, and so are the right ones.
pub data Bidiagonal {
  diagonal: List<F64>,
  above: List<F64>,
  left: List<List<F64>>,
  right: List<List<F64>>,
}

// This is far below rounding error for entries near 1, and far above where squares underflow.
const negligible = 1e-40

// Reflects the last normal.size items of a vector. The normal is a unit vector, or all zeros to
// leave the vector alone.
type Reflection { normal: List<F64> }

// Returns a reflection that zeroes all of xs but the first item, and what that item becomes.
fn onto_first_axis(xs: [F64]) -> (Reflection, F64) {
  require xs.size >= 1

  length = math.dot(xs, xs).sqrt()
  if length < negligible {
    return (Reflection { normal: List.filled(xs.size, 0.0) }, 0.0)
  }

  // The opposite sign avoids cancellation in the normal's first item.
  image = -length.copysign(xs[0])
  var normal = copy xs
  normal[0] -= image
  normal_length = math.dot(normal, normal).sqrt()
  (Reflection { normal: normal.map(x => x / normal_length) }, image)
}

fn Reflection.apply(self, edit xs: [F64]) {
  require xs.size >= @normal.size

  edit tail = xs[xs.size - @normal.size..]
  along = math.dot(@normal, tail)
  vector.add_scaled(edit tail, -2.0 * along, @normal)
}

// Reflects every row from first_row on. It works a column at a time, to read memory in order.
fn Reflection.apply_to_rows(self, edit columns: [List<F64>], first_row: Size, height: Size) {
  require columns.size == @normal.size

  var along = List.filled(height - first_row, 0.0)
  for i, weight in @normal {
    vector.add_scaled(edit along, weight, columns[i][first_row..])
  }

  for i, weight in @normal {
    vector.add_scaled(edit columns[i][first_row..], -2.0 * weight, along)
  }
}

// Returns the first `count` columns of the product of the reflections.
fn basis(reflections: [Reflection], count: Size, size: Size) -> List<List<F64>> {
  require count <= size

  List.filled_by(count, axis => {
    var column = List.filled(size, 0.0)
    column[axis] = 1.0
    for reflection in reverse reflections {
      if reflection.normal.size >= size - axis { reflection.apply(edit column) }
    }

    column
  })
}

// The matrix has to be at least as tall as it's wide, and scaled so that its largest entry is
// near 1.
pub fn reduce(take columns: List<List<F64>>, height: Size) -> Bidiagonal {
  require columns.size <= height, every column in columns { column.size == height }

  width = columns.size
  var diagonal = List<F64>(), above = List<F64>()
  var from_left = List<Reflection>(), from_right = List<Reflection>()
  for step in 0..width {
    (down, on_diagonal) = onto_first_axis(columns[step][step..])
    for edit column in columns[step + 1..] { down.apply(edit column) }
    diagonal.push(on_diagonal)
    from_left.push(down)
    if step + 1 == width { break }

    (across, above_diagonal) = onto_first_axis(columns[step + 1..].map(column => column[step]))
    across.apply_to_rows(edit columns[step + 1..], step + 1, height)
    above.push(above_diagonal)
    from_right.push(across)
  }

  Bidiagonal {
    diagonal,
    above,
    left: basis(from_left, width, height),
    right: basis(from_right, width, width),
  }
}
