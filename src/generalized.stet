// The generalized singular value decomposition of a matrix and a roughness, by Eldén's method. The
// baselines are fitted first. What they leave of the measurements depends only on the signal's
// steps, and damping the size of those damps its roughness. So a plain decomposition does the rest.

import math
import ./baseline { baseline_modes }
import ./kernel { KernelMagnitude }
import ./matrix { Matrix }
import ./preparation { Prepared, plain_modes }
import ./problem { Problem }
import ./reflection { Frame }
import ./roughness { Roughness }
import ./svd { Mode, Probe }
import ./vector

// Returns as many modes as `svd.decompose` does, with the baselines first. Their responses are
// orthonormal, but their patterns needn't be at right angles.
pub fn decompose(
  matrix: Matrix,
  roughness: Roughness,
  kernel_magnitude: KernelMagnitude,
) -> List<Mode> fails Problem {
  proved require roughness.baseline_count() <= matrix.width

  claim succeeds or fails :overflow or fails :unseen_baseline
  claim if succeeds { result.size == min(matrix.height(), matrix.width) }
  claim if succeeds and every mode in result { mode.singular_value.is_finite() } {
    svd.is_in_order(result, roughness.baseline_count())
  }

  prepared = Prepared.new(matrix, kernel_magnitude)
  var modes = baseline_modes(prepared, roughness)
  count = roughness.baseline_count()
  if count < min(matrix.height(), matrix.width) {
    modes.append(rough_modes(prepared, roughness, modes))
  }

  add_probes(edit modes, prepared.rows)
  others = modes.split_off(count)
  prepared.restored(modes) + prepared.restored(others)
}

// Returns the modes that aren't baselines.
fn rough_modes(prepared: Prepared, roughness: Roughness, baselines: [Mode]) -> List<Mode> {
  claim result.size
    == min(prepared.rows.size - baselines.size, prepared.rows[0].size - roughness.baseline_count())
  claim every mode in result { not mode.is_baseline }

  (frame, _) = Frame.spanning(baselines.map(baseline => baseline.response))
  probes = probes_for(baselines, prepared.rows)
  plain_modes(rows_on_steps(prepared.rows, frame, roughness)).map(mode => {
    // Of the signals that have these steps, this is the one that no baseline is fitted to.
    var signal = roughness.signal_with(mode.pattern)
    for i, baseline in baselines {
      vector.add_scaled(edit signal, -math.dot(probes[i], signal), baseline.pattern)
    }

    // The plain cutoff isn't enough, since even the largest of these may be rounding error.
    stretch = vector.length(signal)
    Mode {
      singular_value: if mode.singular_value / stretch > prepared.cutoff {
        mode.singular_value
      } else {
        0.0
      },
      pattern: signal.map(x => x / stretch),
      response: frame.from_complement(mode.response),
      stretch,
    }
  })
}

// Returns the matrix that turns a signal's steps into the part of its measurements that's in the
// frame's complement.
fn rows_on_steps(rows: [List<F64>], frame: Frame, roughness: Roughness) -> List<List<F64>> {
  columns = List.filled_by(rows[0].size, point => frame.to_complement(rows.map(row => row[point])))
  List.filled_by(columns[0].size, i => roughness.step_weights(columns.map(column => column[i])))
}

// Returns the weights of each mode's probe. The baselines have to come first.
fn probes_for(modes: [Mode], rows: [List<F64>]) -> List<List<F64>> {
  baselines = modes[..modes.count(mode => mode.is_baseline)]
  modes.map(mode => {
    // Blur weights only add up to 1 if a baseline's own probe finds all of it, and the others none.
    // A weak mode's probe magnifies rounding error, so that part is taken out and set exactly.
    // Taking it out with a faint baseline's probe, and not its pattern, would magnify it again.
    var sensed = vector.combine(mode.response, rows)
    for baseline in baselines {
      vector.add_scaled(edit sensed, -math.dot(sensed, baseline.pattern), baseline.pattern)
    }

    gain = mode.singular_value / mode.stretch
    var probe = sensed.map(x => if gain == 0.0 { 0.0 } else { x / gain })
    if mode.is_baseline { vector.add_scaled(edit probe, 1.0, mode.pattern) }
    probe
  })
}

fn add_probes(edit modes: [Mode], rows: [List<F64>]) {
  claim every i, mode in modes {
    identical(mode, Mode { ..(old modes)[i], probe: mode.probe })
  }

  probes = probes_for(modes, rows)
  (_, coordinates) = Frame.spanning(probes)
  for i, weights in take probes {
    modes[i].probe = Probe { weights, coordinates: coordinates[i] }
  }
}
