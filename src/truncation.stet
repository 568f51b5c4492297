// Drops the modes that can't be told from rounding error. Dark readings raise the cutoff for that,
// and only the measurements tell them from masked ones, so it's decided for each call.

import ./matrix { Matrix }
import ./svd { Mode, rounding_error }

// An instrument's modes, of which only the first `rank` are clear of rounding error. The rest count
// as having a singular value of 0, so they're dropped whatever the damping.
pub type Truncated { pub readonly all: [Mode], pub readonly rank: Size } where rank <= all.size
  claim every i in 0..@rank { @all[i].is_baseline or @all[i].singular_value > 0.0 }
  claim every i in @rank..@all.size { not @all[i].is_baseline }

pub fn Truncated.new(
  matrix: Matrix,
  modes: [Mode],
  baseline_count: Size,
  unmasked_count: Size,
) -> Truncated {
  proved require svd.is_in_order(modes, baseline_count)
  proved require every mode in modes { mode.singular_value.is_finite() }

  claim identical(result.all, modes)

  // The baselines were found to be clear of rounding error when the instrument was made.
  others = modes[baseline_count..]

  // Without dark readings, the decomposition has applied the cutoff already.
  cutoff = if others.first() is some(strongest) and unmasked_count > matrix.nonblank_row_count() {
    rounding_error(strongest.singular_value, unmasked_count, matrix.width)
  } else {
    0.0
  }

  above_cutoff = others.find_where(mode => mode.singular_value <= cutoff) else others.size
  Truncated { all: modes, rank: baseline_count + above_cutoff }
}

pub fn Truncated.clear(self) -> [Mode] { @all[..@rank] }
