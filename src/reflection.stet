// Householder reflections, which turn vectors without changing their lengths or angles.

import math
import ./vector

// This is far below rounding error for entries near 1, and far above where squares underflow.
const negligible = 1e-40

// Reflects the last normal.size items of a vector. The normal is a unit vector, or all zeros to
// leave the vector alone.
pub type Reflection { pub readonly normal: List<F64> }

// Returns a reflection that zeroes all of xs but the first item, and what that item becomes.
pub fn onto_first_axis(xs: [F64]) -> (Reflection, F64) {
  require xs.size >= 1

  length = math.dot(xs, xs).sqrt()
  if length < negligible {
    return (Reflection { normal: List.filled(xs.size, 0.0) }, 0.0)
  }

  // The opposite sign avoids cancellation in the normal's first item.
  image = -length.copysign(xs[0])
  var normal = copy xs
  normal[0] -= image
  normal_length = math.dot(normal, normal).sqrt()
  (Reflection { normal: normal.map(x => x / normal_length) }, image)
}

pub fn Reflection.apply(self, edit xs: [F64]) {
  require xs.size >= @normal.size

  edit tail = xs[xs.size - @normal.size..]
  along = math.dot(@normal, tail)
  vector.add_scaled(edit tail, -2.0 * along, @normal)
}

// Reflects every row from first_row on. It works a column at a time, to read memory in order.
pub fn Reflection.apply_to_rows(self, edit columns: [List<F64>], first_row: Size, height: Size) {
  require columns.size == @normal.size

  var along = List.filled(height - first_row, 0.0)
  for i, weight in @normal {
    vector.add_scaled(edit along, weight, columns[i][first_row..])
  }

  for i, weight in @normal {
    vector.add_scaled(edit columns[i][first_row..], -2.0 * weight, along)
  }
}

// Orthonormal axes, the first few of which span some given vectors.
pub type Frame { reflections: List<Reflection> }

// Returns a frame for the vectors, and their coordinates in it. The first vector has only one, the
// second has two, and so on, since the rest are 0. There can't be more vectors than items in each.
pub fn Frame.spanning(take vectors: List<List<F64>>) -> (Frame, List<List<F64>>) {
  var reflections = List<Reflection>(), coordinates = List<List<F64>>()
  for step in 0..vectors.size {
    (reflection, last) = onto_first_axis(vectors[step][step..])
    for edit later in vectors[step + 1..] { reflection.apply(edit later) }
    reflections.push(reflection)
    coordinates.push(vectors[step][..step] + [last])
  }

  (Frame { reflections }, coordinates)
}

// Returns a vector's coordinates on the other axes, which are at right angles to the given vectors.
pub fn Frame.to_complement(self, take xs: List<F64>) -> List<F64> {
  for reflection in @reflections { reflection.apply(edit xs) }
  xs.remove_range(0, @reflections.size)
  xs
}

// Returns the vector that has these coordinates on those axes, and nothing of the given vectors.
pub fn Frame.from_complement(self, coordinates: [F64]) -> List<F64> {
  var xs = List.filled(@reflections.size, 0.0) + coordinates
  for reflection in reverse @reflections { reflection.apply(edit xs) }
  xs
}
