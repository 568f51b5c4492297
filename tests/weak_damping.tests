// The model in model.tests loses its digits under weak damping, where most real answers lie. But a
// kernel that wraps around only scales each frequency, so its answers have a closed form. This one
// passes the highest frequency a hundred million times more weakly than the lowest.

import math { pi }
import unblur { Instrument, Penalty }
import ./model

const size = 33

fn binomial_blur(penalty: Penalty) -> Instrument {
  kernel = [1.0, 6.0, 15.0, 20.0, 15.0, 6.0, 1.0].map(x => x / 64.0)
  Instrument.from_kernel(kernel, size, :wrap, penalty: penalty)
}

// How strongly that blur passes each frequency.
fn spectrum() -> List<F64> {
  List.filled_by(size, k => (pi * F64(k) / F64(size)).cos().powi(6))
}

// Each frequency's singular value. That of a constant is infinite if it's a baseline.
fn strengths(penalty: Penalty) -> List<F64> {
  List.filled_by(size, k => {
    slope = 2.0 * (pi * F64(k) / F64(size)).sin()
    spectrum()[k] / match penalty {
      :size => 1.0
      :slope => slope
      :curvature => slope * slope
    }
  })
}

// Multiplies each frequency of xs by its gain.
fn filtered(xs: [F64], gains: [F64]) -> List<F64> {
  smear = List.filled_by(size, lag => {
    mean(List.filled_by(size, k => gains[k] * (2.0 * pi * F64(k * lag % size) / F64(size)).cos()))
  })

  List.filled_by(size, i => List.filled_by(size, j => smear[(i - j).abs()] * xs[j]).sum())
}

fn mean(xs: [F64]) -> F64 { xs.sum() / F64(xs.size) }

fn mean_square(xs: [F64]) -> F64 { mean(xs.map(x => x * x)) }

// `left` is how much of each direction in the measurements stays in the residual.
fn score(residual: F64, left: [F64]) -> F64 {
  caution = (2.0 * mean(left.map(x => x.powi(4))) / F64(left.size)).sqrt() / mean_square(left)
  residual / mean(left) * caution.exp()
}

// Rounding in the weakest singular value is about a hundred millionth of it.
fn matches_closed_form(found: F64, expected: F64) -> Bool {
  found.is_near(expected, 1e-6 * expected)
}

test "the signal, bands, blur and shares match the closed form at any damping" {
  damping = each(1e2, 1.0, 1e-2, 1e-4, 1e-6, 1e-7, 1e-8, 1e-9, 1e-12, 1e-16, 0.0)
  penalty = each(Penalty.all)
  instrument = binomial_blur(penalty)
  measurements = model.noise(size, 1)
  :recovered(found) = instrument.recover(measurements, 5.0, [damping]) else panic("wrong outcome")

  shares = strengths(penalty).map(s => 1.0 / (1.0 + (damping / s).powi(2)))
  gains = List.filled_by(size, k => shares[k] / spectrum()[k])
  signal = filtered(measurements, gains)
  expect model.distance(found.signal, signal) < 1e-6 * mean_square(signal).sqrt()
  expect found.bands.all(
    band => matches_closed_form(band.deviation, 5.0 * mean_square(gains).sqrt())
  )

  for i, share in shares.sorted().reversed() {
    expect matches_closed_form(found.components[i].share, share)
  }

  own = mean(shares)
  points = mean_square(shares) / (own * own)
  width: F64? = if own * points > 0.01 { points } else { none }
  for point, blur in found.blur {
    expect matches_closed_form(blur.own_share, own)
    expect model.is_same_width(blur.width, width, 1e-6 * points)
    spike = List.filled_by(size, i => if i == point { 1.0 } else { 0.0 })
    expect model.distance(instrument.blur_weights(point, damping), filtered(spike, shares))
      < 1e-6 * own
  }
}

test "every default damping's residual and score match the closed form" {
  measurements = model.noise(size, each(1, 2))
  penalty = each(Penalty.all)
  singular_values = strengths(penalty)
  for trial in binomial_blur(penalty).recover(measurements).best_effort().trials[..181] {
    squared = trial.damping * trial.damping
    left = singular_values.map(s => squared / (s * s + squared))
    residual = mean_square(filtered(measurements, left)).sqrt()

    // The signal reaches 1e8, so its rounding leaves a residual of its own.
    expect trial.residual.is_near(residual, 1e-6)

    judged = trial.validation else panic("a damped trial has no score")
    expect matches_closed_form(judged.score, score(residual, left))
    expect matches_closed_form(judged.noise, residual / mean_square(left).sqrt())
  }
}

test "scores keep their digits when the misfit is tiny" {
  // Each point has a measurement of its own, and any spare one is out of reach, or masked if
  // it's 0.
  spare: List<F64> = each([], [0.0], [1e-100], [1e-13], [1e-9])
  damping = each(1e-3, 1e-6, 1e-12, 1e-25)
  rows: List<List<F64>> = [[1.0, 0.0], [0.0, 0.5]]
  measurements = [1.0, 0.001] + spare
  instrument = Instrument.from_matrix(rows + spare.map(_ => List.filled(2, 0.0)))
  found = instrument.recover(measurements, none, [damping]).best_effort()

  left = [1.0, 0.5].map(s => damping * damping / (s * s + damping * damping))
    + spare.filter(value => value != 0.0).map(_ => 1.0)
  residual = mean_square(List.filled_by(left.size, i => left[i] * measurements[i])).sqrt()
  expect matches_closed_form(found.noise, residual / mean_square(left).sqrt())
  expect found.trials[0].validation is some(judged)
    and matches_closed_form(judged.score, score(residual, left))
}

test "weak dampings only share a score once it has stopped changing" {
  damping = (0.1).powi(each(1..=30))
  instrument = Instrument.from_matrix([[1.0, 0.0], [0.0, 0.5]])
  found = instrument.recover([1.0, 0.0], none, [damping]).best_effort()

  left = [1.0, 0.5].map(s => damping * damping / (s * s + damping * damping))
  expected = score(mean_square([left[0], 0.0]).sqrt(), left)
  expect found.trials[0].validation is some(judged) and judged.score.is_near(expected, 1e-14)
}

test "rounding in the strong measurements isn't taken for noise" {
  // The two strong components have a singular value of 5, and all of the measurements' length.
  rows: List<List<F64>> = [[3.0, 4.0, 0.0], [4.0, -3.0, 0.0], [0.0, 0.0, 5e-12]]
  found = Instrument.from_matrix(rows).recover([0.28, 0.96, 0.0], none, [1e-20]).best_effort()
  expect matches_closed_form(found.noise, 1e-24)
}
