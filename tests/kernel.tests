import unblur { Edges, Entries, Instrument }
import ../src/helpers { Side }
import ./model

fn smear(kernel: [F64], signal: [F64], edges: Edges) -> List<F64> {
  Instrument.from_kernel(kernel, signal.size, edges).measure(signal)
}

test "a single point is smeared into the kernel, the right way round" {
  spike = [0.0, 0.0, 1.0, 0.0, 0.0]
  expect smear([1.0, 2.0, 3.0], spike, :zero) == [0.0, 1.0, 2.0, 3.0, 0.0]
  expect smear([1.0, 2.0], spike, :zero) == [0.0, 0.0, 1.0, 2.0, 0.0]
  expect smear([1.0, 2.0, 3.0], spike, :full) == [0.0, 0.0, 1.0, 2.0, 3.0, 0.0, 0.0]
}

test "each kind of edge matches its picture" {
  two_to_the_right = [0.0, 0.0, 0.0, 0.0, 1.0]
  (edges, right, left) = each(
    (Edges.zero, [0.0, 0.0, 1.0], [3.0, 0.0, 0.0]),
    (Edges.repeat, [1.0, 1.0, 1.0], [3.0, 3.0, 3.0]),
    (Edges.mirror, [2.0, 1.0, 1.0], [3.0, 3.0, 2.0]),
    (Edges.wrap, [2.0, 3.0, 1.0], [3.0, 1.0, 2.0]),
  )

  expect smear(two_to_the_right, [1.0, 2.0, 3.0], edges) == right
  expect smear(two_to_the_right.reversed(), [1.0, 2.0, 3.0], edges) == left
}

test "a kernel of any length convolves the extended signal" (
  taps: Side,
  size: Side,
  edges: Edges,
  seed: u16,
) {
  kernel = model.noise(taps, seed)
  signal = model.noise(size, Int(seed) + 1)

  // There are 12 copies of the signal's length on each side, which is more than any kernel reaches.
  var extended = List<F64>()
  for tile in -12..=12 {
    extended.extend(
      if tile == 0 {
        signal
      } else {
        match edges {
          :zero | :full => signal.map(_ => 0.0)
          :repeat => signal.map(_ => if tile < 0 { signal[0] } else { signal[size - 1] })
          :mirror => if tile % 2 == 0 { signal } else { signal.reversed() }
          :wrap => signal
        }
      }
    )
  }

  var smeared = List.filled(extended.size + taps, 0.0)
  for i, value in extended {
    for j, weight in kernel { smeared[i + j] += value * weight }
  }

  start = 12 * size
  expected = if edges == :full {
    smeared[start..start + size + taps - 1]
  } else {
    smeared[start + (taps - 1) / 2..][..size]
  }

  expect model.distance(smear(kernel, signal, edges), expected) < 1e-13
}

test "a kernel's weights are used as they are, however small or large" {
  kernel = [1e-300, -1e300, 1e-12]
  expect smear(kernel, [1.0], :full) == kernel
}

test "a lopsided smear is undone" {
  truth = model.two_hills(30)
  instrument = Instrument.from_kernel([0.1, 0.6, 0.2, 0.1], 30, each(Edges.all))
  :recovered(recovery) =
    instrument.recover(instrument.measure(truth), 1e-9) else panic("unexplained")
  expect model.distance(recovery.signal, truth) < 1e-7
}

test "a bad kernel or size is refused" {
  expect Instrument.from_kernel([], 3, :zero) fails :empty(:kernel)
  expect Instrument.from_kernel([1.0], each(0, -1), :full) fails :empty(:signal)
  expect Instrument.from_kernel([1.0, F64.nan()], 3, :zero) fails :not_finite(:kernel, 1)
  expect Instrument.from_kernel([1e308, 1e308], 1, :wrap) fails :overflow
}

test "a size that no memory could hold is refused" {
  size = each((1 << 24) + 1, 1 << 57, Int.max_value())
  expect Instrument.from_kernel([1.0, 2.0], size, each(Edges.all)) fails :too_many_points(given)
    and given == size
}

// The test's own limit on work is what stops this if it takes the square of the kernel's length.
test "a long kernel on a short signal is quick" {
  kernel = model.noise(500_000, 1)
  expect smear(kernel, [1.0], :full) == kernel
}

test "a long kernel is undone with any edges, in time that grows with its length" {
  kernel = model.noise(300_000, 1)
  truth = [1.0, -2.0, 0.5]
  instrument = Instrument.from_kernel(kernel, truth.size, each(Edges.all))
  outcome = instrument.recover(instrument.measure(truth), 1e-9, [1.0, 0.0])
  expect outcome is :recovered(found) and model.distance(found.signal, truth) < 1e-9
}

fn refusal(kernel: [F64], size: Int, edges: Edges) -> Text {
  _ = Instrument.from_kernel(kernel, size, edges) catch problem { return "{problem}" }
  "none"
}

test "a signal that would take 34 GB is refused, with the entries needed and the limit" {
  text = refusal([0.25, 0.5, 0.25], 65_536, :zero)
  expect text.contains("4294967296") and text.contains("25000000")
}

test "with no limit given, a matrix may have 25,000,000 entries" {
  short: List<F64> = [0.25, 0.5, 0.25]
  (kernel, size, edges, needed) = each(
    (short, 65_536, Edges.zero, 4_294_967_296),
    (short, 5_001, Edges.zero, 25_010_001),
    (List.filled(200_000, 1.0), 200, Edges.full, 40_039_800),
    (short, 1 << 24, Edges.wrap, 1 << 48),
  )

  expect Instrument.from_kernel(kernel, size, edges) fails :too_many_entries(entries)
    and entries == Entries { needed, limit: 25_000_000 }
}

// These would take minutes to decompose, so their first row overflows.
test "a matrix at the default limit, or within a higher one, is begun" {
  kernel = List.filled(3, 1e308)
  expect Instrument.from_kernel(kernel, 5_000, :repeat) fails :overflow
  expect Instrument.from_kernel(kernel, 5_001, :repeat, max_entries: 25_010_001) fails :overflow
}

test "exactly the limit is accepted, and the extra measurements of :full edges count" {
  kernel = [0.25, 0.5, 0.25]
  (edges, needed) = each((Edges.full, 15), (Edges.zero, 9))
  expect Instrument.from_kernel(kernel, 3, edges, needed).measurement_count() == needed / 3

  limit = each(needed - 1, 0, -1, Int.min_value())
  expect Instrument.from_kernel(kernel, 3, edges, limit) fails :too_many_entries(entries)
    and entries == Entries { needed, limit }
}

test "a bad kernel or size is refused for that, whatever the limit" {
  expect Instrument.from_kernel([1.0, F64.nan()], 65_536, :zero) fails :not_finite(:kernel, 1)

  limit = each(-1, 0, 1, Int.max_value())
  expect Instrument.from_kernel([1.0, F64.nan()], 3, :zero, limit) fails :not_finite(:kernel, 1)
  expect Instrument.from_kernel([], 3, :zero, limit) fails :empty(:kernel)
  expect Instrument.from_kernel([1.0], 0, :zero, limit) fails :empty(:signal)
  expect Instrument.from_kernel([1.0], (1 << 24) + 1, :zero, limit) fails :too_many_points(_)
}
