// A signal's slope or curvature, and the way back from those to a signal.

import math
import ./reflection { Frame }
import ./vector

// What a damping holds back. That's the sum of the squares of these, for each i.
pub type Penalty =
  | size       // x[i]
  | slope      // x[i + 1] - x[i]
  | curvature  // x[i - 1] - 2 x[i] + x[i + 1]

// The differences whose squares add up to the roughness of a signal of `size` points. Their order
// is 1 for slope, and 2 for curvature.
//
// A signal is a baseline plus some "steps", one for each point beyond the number of baselines,
// whose squares add up to its roughness too. They're just the differences, unless those wrap. Then
// the differences add up to 0, and the steps are their coordinates among all the lists that do.
pub type Roughness { order: Int, wraps: Bool, size: Size } where 1 <= order <= min(2, size)

// On a single point, a straight line is just a constant, so curvature is no different from slope.
pub fn Roughness.new(order: Int, wraps: Bool, size: Size) -> Roughness {
  Roughness { order: min(order, size), wraps, size }
}

pub fn Roughness.baseline_count(self) -> Size {
  if @wraps { 1 } else { @order }
}

// Returns orthonormal signals that span those with no roughness.
pub fn Roughness.baselines(self) -> List<List<F64>> {
  constant = unit(List.filled(@size, 1.0))
  if @baseline_count() == 1 { return [constant] }
  [constant, unit(centered(List.filled_by(@size, i => F64(i))))]
}

// Returns a signal that has these steps. Any other differs from it by a baseline.
pub fn Roughness.signal_with(self, steps: [F64]) -> List<F64> {
  var xs = if @wraps { @frame().from_complement(steps) } else { copy steps }
  for _ in 0..@order {
    // The difference that goes round the ends follows from the others.
    if @wraps { _ = xs.pop() }
    xs.insert(0, 0.0)
    for i in 1..xs.size { xs[i] += xs[i - 1] }
    xs = centered(xs)
  }

  xs
}

// Turns a weight for each point into a weight for each step, which gives the same measurement. So
// this is the transpose of `signal_with`.
pub fn Roughness.step_weights(self, weights: [F64]) -> List<F64> {
  claim result.size == weights.size - @baseline_count()

  var xs = copy weights
  for pass in 0..@order {
    invariant xs.size == if @wraps { weights.size } else { weights.size - pass }

    xs = centered(xs)
    for i in reverse 1..xs.size { xs[i - 1] += xs[i] }
    _ = xs.remove(0)
    if @wraps { xs.push(0.0) }
  }

  if @wraps { @frame().to_complement(xs) } else { xs }
}

fn Roughness.frame(self) -> Frame { Frame.spanning(@baselines()).0 }

// Taking out the mean keeps running sums small, and so their rounding error too.
fn centered(xs: [F64]) -> List<F64> {
  mean = math.sum(xs) / F64(xs.size)
  xs.map(x => x - mean)
}

fn unit(xs: [F64]) -> List<F64> {
  length = vector.length(xs)
  xs.map(x => x / length)
}
