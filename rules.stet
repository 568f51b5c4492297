// The terms in which `recover` states its claims, in the same order. None of this is compiled.

part of unblur

// The verdict is right, and the damping is the strongest that fits, or else the closest. The bands
// assume the level, or an estimate that's at least the residual if that's larger.
spec fn follows_noise_level(outcome: Outcome, noise: F64, count: Size) -> Bool {
  match outcome {
    :recovered(found) => found.residual <= noise
      and found.noise == noise
      and every trial in found.trials { trial.damping <= found.damping or trial.residual > noise }
    :unexplained(found) => found.noise >= found.residual
      and is_first_closest(found, count)
      and every trial in found.trials { trial.residual > noise }
    :undecided(_) => false
  }
}

spec fn is_first_closest(found: Recovery, count: Size) -> Bool {
  any at, chosen in found.trials {
    chosen.damping == found.damping
      and identical(found.noise, choice.noise_behind(chosen, count))
      and (every trial in found.trials { found.residual <= trial.residual })
      and every earlier in 0..at { found.residual < found.trials[earlier].residual }
  }
}

// The damping has the best score, and it's a recovery exactly if it beats the closest baseline.
spec fn follows_validation(outcome: Outcome, baseline_residual: F64) -> Bool {
  match outcome {
    :recovered(found) => has_best_score(found) and beats_baseline(found, baseline_residual)
    :undecided(found) => has_best_score(found) and not beats_baseline(found, baseline_residual)
    :unexplained(_) => false
  }
}

// No score is better than the chosen one, and none before it is as good. The bands assume its
// noise.
spec fn has_best_score(found: Recovery) -> Bool {
  any at, chosen in found.trials {
    chosen.damping == found.damping
      and chosen.validation is some(best)
      and identical(found.noise, best.noise)
      and every i, trial in found.trials {
        if trial.validation is some(other) {
          if i < at { best.score < other.score } else { best.score <= other.score }
        }
      }
  }
}

// Some score is below the baseline's residual. So is a raised signal's own residual, so that a
// floor can't pass off a signal that fits no better than a bare baseline would.
spec fn beats_baseline(found: Recovery, baseline_residual: F64) -> Bool {
  (any trial in found.trials {
    trial.validation is some(judged) and judged.score < baseline_residual
  }) and (found.raised.size == 0 or found.residual < baseline_residual)
}

// With the default dampings, it never gives up before it has tried the plain inverse.
spec fn Instrument.tries_as_asked(self, trials: [Trial], dampings: [F64]?) -> Bool {
  strongest = @modes.get(@baseline_count)?.singular_value else 0.0
  match dampings {
    some(given) => tries_exactly(trials, given)
    none => tries_exactly(trials, ladder(strongest)) and trials[trials.size - 1].damping == 0.0
  }
}

spec fn tries_exactly(trials: [Trial], dampings: [F64]) -> Bool {
  trials.size == dampings.size and every i in 0..trials.size { trials[i].damping == dampings[i] }
}

// Each residual and score is that of its own damping, and the signal is the one whose trial was
// chosen.
spec fn Instrument.has_true_trials(
  self,
  found: Recovery,
  measurements: [F64],
  floor: F64?,
) -> Bool {
  (every trial in found.trials {
    trial.residual
        == @matrix.residual(@signal_for(measurements, trial.damping, floor), measurements)
      and identical(trial.validation, @validation_for(measurements, trial.damping))
  })
    and was_tried(found)
    and identical(found.signal, @signal_for(measurements, found.damping, floor))
    and found.residual == @matrix.residual(found.signal, measurements)
}

spec fn was_tried(found: Recovery) -> Bool {
  any trial in found.trials {
    trial.damping == found.damping and trial.residual == found.residual
  }
}

spec fn is_never_below(found: Recovery, floor: F64) -> Bool {
  (every value in found.signal { value >= floor })
    and every band in found.bands { band.low >= floor and band.high >= floor }
}

// A point that the damping puts below the floor is at it, and the others are untouched. Exactly
// those that changed are listed, in rising order.
spec fn follows_floor(found: Recovery, damped: [F64], floor: F64?) -> Bool {
  found.signal.size == damped.size
    and (every point, value in damped {
      if floor is some(lowest) and value < lowest {
        identical(found.signal[point], lowest)
      } else {
        identical(found.signal[point], value)
      }
    })
    and (every point, value in damped { found.raised.has(point) == (found.signal[point] != value) })
    and (every point in found.raised { 0 <= point < damped.size })
    and every i in 1..found.raised.size { found.raised[i - 1] < found.raised[i] }
}

spec fn Instrument.has_true_components(self, found: Recovery, measurements: [F64]) -> Bool {
  components.lists_each_once(found.components, @modes_for(measurements), found.damping)
    and every i, component in found.components {
      identical(component.amplitude, inversion.amplitudes(@modes, measurements)[i])
    }
}

spec fn Instrument.has_a_band_around_each_point(self, found: Recovery, floor: F64?) -> Bool {
  found.signal.size == @matrix.width
    and found.bands.size == @matrix.width
    and every point, band in found.bands { quality.surrounds(band, found.signal[point], floor) }
}

// Each point has a blur for the chosen damping. If size is damped, its own share is from 0 to 1.
spec fn Instrument.has_true_blur(self, found: Recovery, measurements: [F64]) -> Bool {
  found.blur.size == @matrix.width
    and identical(found.blur, quality.blur(@modes_for(measurements), found.damping, @signal_size()))
    and (every point in found.blur { quality.is_possible(point, @matrix.width) })
    and if @baseline_count == 0 {
      every point in found.blur { 0.0 <= point.own_share <= 1.0 }
    }
}

spec fn Instrument.accepts(
  self,
  measurements: [F64],
  noise: F64?,
  dampings: [F64]?,
  floor: F64?,
) -> Bool {
  measurements.size == @matrix.rows.size
    and (every value in measurements { value.is_finite() })
    and (if noise is some(level) { level.is_finite() and level >= 0.0 })
    and (if floor is some(lowest) { lowest.is_finite() })
    and if dampings is some(given) {
      given.size >= 1 and every damping in given { damping.is_finite() and damping >= 0.0 }
    }
}

// A refusal names something that's really wrong. Which results overflow is only tested.
spec fn Instrument.is_true_reason(
  self,
  reason: Problem,
  measurements: [F64],
  noise: F64?,
  dampings: [F64]?,
  floor: F64?,
) -> Bool {
  match reason {
    :wrong_size(:measurements, sizes) => sizes.expected == @matrix.rows.size
      and sizes.given == measurements.size
      and sizes.given != sizes.expected
    :not_finite(:measurements, at) =>
      0 <= at < measurements.size and not measurements[at].is_finite()
    :bad_noise => noise is some(level) and not (level.is_finite() and level >= 0.0)
    :empty(:dampings) => dampings is some(given) and given.size == 0
    :bad_damping(value) => not (value.is_finite() and value >= 0.0)
      and dampings is some(given)
      and any damping in given { identical(damping, value) }
    :bad_floor => floor is some(lowest)
      and not lowest.is_finite()
      and @accepts(measurements, noise, dampings, none)
    :noise_needed | :overflow => @accepts(measurements, noise, dampings, floor)
    else => false
  }
}

spec fn is_finite(found: Recovery) -> Bool {
  found.damping.is_finite()
    and found.residual.is_finite()
    and found.noise.is_finite()
    and choice.are_finite(found.trials)
    and (every value in found.signal { value.is_finite() })
    and (every band in found.bands { quality.is_finite(band) })
    and every component in found.components {
      component.singular_value.is_finite()
        and component.amplitude.is_finite()
        and 0.0 <= component.share <= 1.0
    }
}

spec fn Instrument.has_baselines_for(self, penalty: Penalty, wraps: Bool) -> Bool {
  @baseline_count == match penalty {
    :size => 0
    :slope => 1
    :curvature => if wraps or @matrix.width == 1 { 1 } else { 2 }
  }
}

spec fn Instrument.modes_for(self, measurements: [F64]) -> Truncated {
  @truncated(@matrix.unmasked(measurements).size)
}

spec fn Instrument.damped_signal(self, measurements: [F64], damping: F64) -> List<F64> {
  amplitudes = inversion.amplitudes(@modes, measurements)
  inversion.signal(@modes_for(measurements), amplitudes, damping, @signal_size())
}

spec fn Instrument.signal_for(self, measurements: [F64], damping: F64, floor: F64?) -> List<F64> {
  raise_all(@damped_signal(measurements, damping), floor)
}

spec fn Instrument.validation_for(self, measurements: [F64], damping: F64) -> Validation? {
  count = @matrix.unmasked(measurements).size
  Evidence.new(@modes_for(measurements), measurements, count).validate(damping)
}
