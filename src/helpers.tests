// Matrices to test with, and checks that several tests share.

import math
import random

pub type Side = Int where 1 <= it <= 12

// These are the kinds of matrix that tend to break a decomposition.
pub type Texture = dense | sparse | whole | rank_one | graded | smooth | diagonal | tied | zero

pub fn sample_rows(texture: Texture, height: Size, width: Size, seed: Int) -> List<List<F64>> {
  var rng = random.new(seed)
  List.filled_by(height, row => List.filled_by(width, column => match texture {
    :dense => rng.normal()
    :sparse => if rng.chance(0.25) { rng.normal() } else { 0.0 }
    :whole => F64(rng.below(3) - 1)
    :rank_one => F64((row + 1) * (column + 2)) / 50.0
    :graded => rng.normal() * (1e-3).powi(row + column)
    :smooth => (-F64((row - column) * (row - column)) / 18.0).exp()
    :diagonal => if row == column { F64(rng.below(4) - 1) } else { 0.0 }
    :tied => match column - row {
      0 => 1.4 + 0.1 * F64(seed).sin() + 3e-16 * rng.normal()
      1 => 1e-15 * rng.normal()
      else => 0.0
    }
    :zero => 0.0
  }))
}

pub fn are_orthonormal(vectors: [List<F64>]) -> Bool {
  for i, a in vectors {
    for j, b in vectors {
      if not math.exact_dot(a, b).is_near(if i == j { 1.0 } else { 0.0 }, 1e-13) { return false }
    }
  }

  true
}
