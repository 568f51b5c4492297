// Householder reflections, which turn vectors without changing their lengths or angles.

import math
import ./vector

// This is far below rounding error for entries near 1, and far above where squares underflow.
const negligible = 1e-40

// Reflects the last normal.size items of a vector. The normal is a unit vector, or all zeros to
// leave the vector alone.
pub type Reflection { pub readonly normal: List<F64> }

// Returns a reflection that zeroes all of xs but the first item, and what that item becomes.
pub fn onto_first_axis(xs: [F64]) -> (Reflection, F64) {
  require xs.size >= 1

  length = math.dot(xs, xs).sqrt()
  if length < negligible {
    return (Reflection { normal: List.filled(xs.size, 0.0) }, 0.0)
  }

  // The opposite sign avoids cancellation in the normal's first item.
  image = -length.copysign(xs[0])
  var normal = copy xs
  normal[0] -= image
  normal_length = math.dot(normal, normal).sqrt()
  (Reflection { normal: normal.map(x => x / normal_length) }, image)
}

pub fn Reflection.apply(self, edit xs: [F64]) {
  require xs.size >= @normal.size

  edit tail = xs[xs.size - @normal.size..]
  along = math.dot(@normal, tail)
  vector.add_scaled(edit tail, -2.0 * along, @normal)
}

// Reflects every row from first_row on. It works a column at a time, to read memory in order.
pub fn Reflection.apply_to_rows(self, edit columns: [List<F64>], first_row: Size, height: Size) {
  require columns.size == @normal.size

  var along = List.filled(height - first_row, 0.0)
  for i, weight in @normal {
    vector.add_scaled(edit along, weight, columns[i][first_row..])
  }

  for i, weight in @normal {
    vector.add_scaled(edit columns[i][first_row..], -2.0 * weight, along)
  }
}
