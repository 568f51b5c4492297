// The rules that pick one of the dampings that were tried. None of them assumes that the trials are
// in order, or that the residual grows with the damping, which rounding can make untrue.

import ./validation { Validation }

// A damping that was tried.
pub data Trial {
  damping: F64,
  // The root mean square by which this damping's signal, raised to any floor, misses the unmasked
  // measurements.
  residual: F64,
  // This is none if the damping would fit any measurements exactly.
  validation: Validation?,
}

// Returns the noise level that would leave this trial's residual, which is more than the residual
// because a fit absorbs part of the noise. At least one measurement's worth is taken to be left, or
// a fit that's all but exact would count the signal's weakest component as noise.
pub fn noise_behind(trial: Trial, unmasked_count: Size) -> F64 {
  claim if is_finite(trial) { result.is_finite() and result >= trial.residual }

  judged = trial.validation else return trial.residual
  whole_misfit = trial.residual * F64(unmasked_count).sqrt()
  max(trial.residual, if judged.noise > whole_misfit { whole_misfit } else { judged.noise })
}

pub spec fn are_finite(trials: [Trial]) -> Bool {
  every trial in trials { is_finite(trial) }
}

spec fn is_finite(trial: Trial) -> Bool {
  trial.damping.is_finite()
    and trial.residual.is_finite()
    and if trial.validation is some(found) { found.score.is_finite() and found.noise.is_finite() }
}

// The discrepancy principle. Returns the position of the trial that it picks.
pub fn strongest_within(trials: [Trial], noise: F64) -> Int? {
  proved require are_finite(trials)

  claim (result is none) == every trial in trials { not (trial.residual <= noise) }
  claim if result is some(at) {
    0 <= at < trials.size and trials[at].residual <= noise and every trial in trials {
      if trial.residual <= noise { trial.damping <= trials[at].damping }
    }
  }

  var best: Int? = none
  for at, trial in trials {
    is_stronger = if best is some(held) { trial.damping > trials[held].damping } else { true }
    if trial.residual <= noise and is_stronger { best = at }
  }

  best
}

// Returns the position of the first trial with the smallest residual.
pub fn closest(trials: [Trial]) -> Int {
  proved require trials.size >= 1 and are_finite(trials)

  claim 0 <= result < trials.size
  claim every trial in trials { trials[result].residual <= trial.residual }
  claim every earlier in 0..result { trials[result].residual < trials[earlier].residual }

  var best = 0
  for at, trial in trials {
    if trial.residual < trials[best].residual { best = at }
  }

  best
}

// Returns the position of the first trial with the lowest score, and its validation.
pub fn best_validated(trials: [Trial]) -> (Int, Validation)? {
  proved require are_finite(trials)

  claim (result is none) == every trial in trials { trial.validation is none }
  claim if result is some((at, best)) {
    0 <= at < trials.size
      and identical(trials[at].validation, some(best))
      and every trial in trials {
        if trial.validation is some(other) { best.score <= other.score }
      }
  }

  claim if result is some((at, best)) {
    every earlier in 0..at {
      if trials[earlier].validation is some(other) { best.score < other.score }
    }
  }

  var best: (Int, Validation)? = none
  for at, trial in trials {
    found = trial.validation else continue
    is_better = if best is some((_, held)) { found.score < held.score } else { true }
    if is_better { best = (at, found) }
  }

  best
}
