// An instrument that barely sees a baseline is either refused, or answered rightly.

import unblur { Edges, Instrument, Penalty }
import ./model

const truth: List<F64> = [1.0, 2.0, 4.0, 3.0, 2.0]

// This is meant to add up to 0, and misses by one in its last decimal.
fn thirds(decimals: Int) -> List<F64> {
  unit = (10.0).powi(decimals)
  [1.0, 1.0, -2.0].map(x => (x / 3.0 * unit).round() / unit)
}

fn rows_of(kernel: [F64], edges: Edges) -> List<List<F64>> {
  instrument = Instrument.from_kernel(kernel, 5, edges)
  model.transposed(model.terms(:size, false, 5).map(point => instrument.measure(point)))
}

fn pin(point: Int, weight: F64) -> List<F64> {
  List.filled_by(5, i => if i == point { weight } else { 0.0 })
}

fn check_is_undone(instrument: Instrument, signal: [F64], level: F64, tolerance: F64) {
  :recovered(found) =
    instrument.recover(instrument.measure(signal), level, [0.0]) else panic("wrong outcome")
  for point, value in signal {
    expect found.signal[point].is_near(value, tolerance)
    expect found.blur[point].own_share.is_near(1.0, tolerance)
  }
}

test "a kernel whose weights all but cancel is refused, and so is its matrix" {
  (kernel, edges) = (thirds(each(10, 11, 12)), each(Edges.repeat, Edges.mirror))
  penalty = each(Penalty.slope, Penalty.curvature)
  expect Instrument.from_kernel(kernel, 5, edges, penalty: penalty) fails :unseen_baseline
  expect Instrument.from_matrix(rows_of(kernel, edges), penalty) fails :unseen_baseline
}

test "that kernel is still undone if size is damped" {
  check_is_undone(Instrument.from_kernel(thirds(10), 5, :repeat), truth, 1e-6, 1e-5)
}

test "with fewer decimals, it's answered rightly unless it's refused" {
  (decimals, edges) = (each(4..=9), each(Edges.repeat, Edges.mirror))
  penalty = each(Penalty.slope, Penalty.curvature)
  instrument = Instrument.from_kernel(
    thirds(decimals),
    5,
    edges,
    penalty: penalty,
  ) catch :unseen_baseline {
    expect decimals > 4
    return
  }

  check_is_undone(instrument, truth, 1e-6, 0.001)
}

test "a heavy row is no reason to refuse" {
  var rows = rows_of([0.2, 0.6, 0.2], :zero)
  rows[2] = pin(2, 1e9)
  check_is_undone(Instrument.from_matrix(rows, each(:slope, :curvature)), truth, 0.001, 1e-6)
}

test "a light row is no reason to refuse, though it alone sees a constant" {
  rows = model.terms(:slope, false, 5) + [pin(0, 1e-9)]
  check_is_undone(Instrument.from_matrix(rows, each(:slope, :curvature)), truth, 0.001, 1e-6)
}

test "a light row isn't drowned by the rounding in rows that add up to 0" {
  rows = rows_of([0.1, 0.2, -0.3], :repeat) + [pin(0, 1e-12)]
  check_is_undone(Instrument.from_matrix(rows, each(:slope, :curvature)), truth, 1e-12, 0.001)
}
