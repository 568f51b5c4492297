import ./helpers { Side, are_orthonormal, sample_rows }

fn each_roughness(size: Side) -> Roughness { Roughness.new(each(1, 2), each(false, true), size) }

fn Roughness.of_signal(self, xs: [F64]) -> F64 {
  var sum = 0.0
  for i in 0..if @wraps { @size } else { @size - @order } {
    (a, b, c) = (xs[i], xs[(i + 1) % @size], xs[(i + 2) % @size])
    sum += (if @order == 1 { b - a } else { a - 2.0 * b + c }).powi(2)
  }

  sum
}

test "baselines are orthonormal, and have no roughness" (size: Side) {
  roughness = each_roughness(size)
  expect are_orthonormal(roughness.baselines())
  expect roughness.baselines().all(baseline => roughness.of_signal(baseline) < 1e-30)
}

test "a signal is as rough as its steps, and their weights measure it" (size: Side, seed: u16) {
  roughness = each_roughness(size)
  [weights, numbers] = sample_rows(:dense, 2, size, seed) else panic("there are two rows")
  steps = numbers[roughness.baselines().size..]
  signal = roughness.signal_with(steps)
  expect roughness.of_signal(signal).is_near(math.dot(steps, steps), 1e-12)
  expect math.dot(roughness.step_weights(weights), steps).is_near(math.dot(weights, signal), 1e-12)
}
