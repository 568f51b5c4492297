// An instrument that barely sees a baseline is either refused, or answered rightly.

import unblur { Edges, Instrument, Penalty }
import ../src/helpers { Side, sample_rows }
import ./checks { rows_of }
import ./model

const truth: List<F64> = [1.0, 2.0, 4.0, 3.0, 2.0]

// This is meant to add up to 0, and misses by one in its last decimal.
fn thirds(decimals: Int) -> List<F64> {
  unit = (10.0).powi(decimals)
  [1.0, 1.0, -2.0].map(x => (x / 3.0 * unit).round() / unit)
}

fn kernel_rows(kernel: [F64], edges: Edges) -> List<List<F64>> {
  rows_of(Instrument.from_kernel(kernel, 5, edges))
}

fn pin(point: Int, weight: F64) -> List<F64> {
  List.filled_by(5, i => if i == point { weight } else { 0.0 })
}

fn check_is_undone(instrument: Instrument, signal: [F64], level: F64, tolerance: F64) {
  :recovered(found) =
    instrument.recover(instrument.measure(signal), level, [0.0]) else panic("wrong outcome")
  for point, value in signal {
    expect found.signal[point].is_near(value, tolerance)
    expect found.blur[point].own_share.is_near(1.0, tolerance)
  }
}

test "a kernel whose weights all but cancel is refused, and so is its matrix" {
  (kernel, edges) = (thirds(each(10, 11, 12)), each(Edges.repeat, Edges.mirror))
  penalty = each(Penalty.slope, Penalty.curvature)
  expect Instrument.from_kernel(kernel, 5, edges, penalty: penalty) fails :unseen_baseline
  expect Instrument.from_matrix(kernel_rows(kernel, edges), penalty) fails :unseen_baseline
}

test "that kernel is still undone if size is damped" {
  check_is_undone(Instrument.from_kernel(thirds(10), 5, :repeat), truth, 1e-6, 1e-5)
}

test "with fewer decimals, it's answered rightly unless it's refused" {
  (decimals, edges) = (each(4..=9), each(Edges.repeat, Edges.mirror))
  penalty = each(Penalty.slope, Penalty.curvature)
  instrument = Instrument.from_kernel(
    thirds(decimals),
    5,
    edges,
    penalty: penalty,
  ) catch :unseen_baseline {
    expect decimals > 4
    return
  }

  check_is_undone(instrument, truth, 1e-6, 0.001)
}

test "a heavy row is no reason to refuse" {
  var rows = kernel_rows([0.2, 0.6, 0.2], :zero)
  rows[2] = pin(2, 1e9)
  check_is_undone(Instrument.from_matrix(rows, each(:slope, :curvature)), truth, 0.001, 1e-6)
}

test "a light row is no reason to refuse, though it alone sees a constant" {
  rows = model.terms(:slope, false, 5) + [pin(0, 1e-9)]
  check_is_undone(Instrument.from_matrix(rows, each(:slope, :curvature)), truth, 0.001, 1e-6)
}

test "a light row isn't drowned by the rounding in rows that add up to 0" {
  rows = kernel_rows([0.1, 0.2, -0.3], :repeat) + [pin(0, 1e-12)]
  check_is_undone(Instrument.from_matrix(rows, each(:slope, :curvature)), truth, 1e-12, 0.001)
}

test "a row that's too light to be heard doesn't rescue weights that all but cancel" {
  (rows, penalty) = (kernel_rows(thirds(10), :repeat), each(Penalty.slope, Penalty.curvature))
  expect Instrument.from_matrix(rows + [pin(0, each(1e-12, 1e-30))], penalty) fails :unseen_baseline
  check_is_undone(Instrument.from_matrix(rows + [pin(0, 1e-6)], penalty), truth, 1e-9, 1e-6)
}

test "weights may cancel to one part in a million, in any unit, and within an entry too" {
  (left, is_seen) = each((0.99e-6, false), (1.01e-6, true))
  unit = each(1.0, 1e-280, 1e280)
  kernel = [0.5 + left, -0.5].map(x => x * unit)
  (size, edges) = (each(1, 2, 5, 60), each(Edges.repeat, Edges.mirror, Edges.wrap))
  masked = List.filled(each(0, 100), List.filled(2, 0.0))
  if is_seen {
    expect Instrument.from_kernel(kernel, size, edges, penalty: :slope) succeeds
    expect Instrument.from_matrix(masked + [kernel], :slope) succeeds
  } else {
    expect Instrument.from_kernel(kernel, size, edges, penalty: :slope) fails :unseen_baseline
    expect Instrument.from_matrix(masked + [kernel], :slope) fails :unseen_baseline
  }
}

test "curvature is refused if a tilted line all but cancels, though a constant is well seen" {
  rows: List<List<F64>> = [[0.3333333333, 0.3333333333, 0.3333333334], [0.0, 1.0, 0.0]]
  expect Instrument.from_matrix(rows, :curvature) fails :unseen_baseline
  expect Instrument.from_matrix(rows, :slope) succeeds
}

test "near the limit, a damped signal's own shares are those that exact fractions give" {
  rows: List<List<F64>> = [
    [-0.00999995, 0.01, 0.0],
    [-2.81, 2.80000005, 0.01],
    [0.0, -2.81, 2.81000005],
  ]
  outcome = Instrument.from_matrix(rows, :curvature).recover([0.0, 0.0, 0.0], 1.0, [10.0])
  for point, expected in [0.640961, 0.755928, 0.640961] {
    expect outcome.best_effort().blur[point].own_share.is_near(expected, 1e-6)
  }
}

test "curvature is refused if the rows are all but in proportion" {
  rows = each(sample_rows(:graded, 2, 7, 99), sample_rows(:graded, 3, 8, 1))
  expect Instrument.from_matrix(rows, :curvature) fails :unseen_baseline
}

type Decades = Int where -9 <= it <= 9

// The level is a ten-millionth of the largest weight.
fn check_is_right(instrument: Instrument, largest: F64, seed: Int) {
  check_is_undone(instrument, model.noise(instrument.signal_size(), seed), 1e-7 * largest, 0.001)
}

fn largest_of(rows: [List<F64>]) -> F64 {
  rows.flat_map(row => row.map(x => x.abs())).max() else panic("a matrix isn't empty")
}

// Returns random rows that only measure one of the baselines at about `faintness`. There are enough
// of them to see the rest of a signal well.
fn cancelling_rows(size: Size, penalty: Penalty, faintness: F64, seed: Int) -> List<List<F64>> {
  tilt = if penalty == :curvature { model.noise(1, seed + 1)[0] } else { 0.0 }
  line = List.filled_by(size, i => 1.0 + tilt * F64(i))
  leaks = model.noise(2 * size + 4, seed + 2)
  rows = sample_rows(:dense, leaks.size, size, seed)
  List.filled_by(rows.size, at => {
    excess = (model.times(rows, line)[at] - faintness * leaks[at]) / model.sum_of_squares(line)
    List.filled_by(size, i => rows[at][i] - excess * line[i])
  })
}

test "any kernel that's accepted is answered rightly, however nearly it adds up to 0" (
  spare: Side,
  edges: Edges,
  seed: u16,
) {
  (decimals, penalty) = (each(0..=17), each(Penalty.slope, Penalty.curvature))
  middle = 0.6 + 0.5 * F64(seed).sin()
  kernel = [1.0, middle, -1.0 - middle - (0.1).powi(decimals)]
  instrument = Instrument.from_kernel(kernel, spare + 1, edges, penalty: penalty) catch problem {
    expect problem is :unseen_baseline and decimals > 4 and edges is :repeat | :mirror | :wrap
    return
  }

  check_is_right(instrument, 1.0, seed)
}

test "any matrix that's accepted is answered rightly, however nearly its rows cancel" (
  spare: Side,
  decades: Decades?,
  seed: u16,
) {
  (decimals, penalty) = (each(0..=17), each(Penalty.slope, Penalty.curvature))
  var rows = cancelling_rows(spare + 2, penalty, (0.1).powi(decimals), seed)

  // A row that doesn't cancel may be heavy enough to rescue the others, or too light.
  if decades is some(power) {
    rows.push(model.noise(spare + 2, Int(seed) + 3).map(x => x * (10.0).powi(power)))
  }

  instrument = Instrument.from_matrix(rows, penalty) catch :unseen_baseline {
    expect decimals > 3
    return
  }

  check_is_right(instrument, largest_of(rows), seed)
}

test "no row's weight is a reason to refuse, beside rows that cancel fully or not at all" (
  spare: Side,
  decades: Decades,
  seed: u16,
) {
  (size, penalty) = (spare + 2, each(Penalty.slope, Penalty.curvature))
  dense = sample_rows(:dense, 2 * size, size, seed)
  differences = model.terms(penalty, false, size).map(row => row.map(x => 0.1 * x))
  pins = model.terms(:size, false, size)
  ends: List<List<F64>> = [pins[0], pins[size - 1]]
  (plain, weighted) = each((dense, ends), (dense, differences), (differences, ends))
  rows = plain + weighted.map(row => row.map(x => x * (10.0).powi(decades)))
  check_is_right(Instrument.from_matrix(rows, penalty), largest_of(rows), seed)
}
