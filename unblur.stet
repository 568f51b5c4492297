// Recovers a signal from blurred or indirect linear measurements.

pub module

part rules

import ./src/choice
import ./src/components
import ./src/damping { ladder }
import ./src/floor { points_below, raise_all }
import ./src/generalized
import ./src/inversion
import ./src/kernel as kernels { KernelMagnitude }
import ./src/matrix { Matrix, is_finite_rectangle }
import ./src/problem { check_damping, check_floor, check_no_overflow, check_noise, check_numbers }
import ./src/quality
import ./src/roughness { Roughness }
import ./src/svd { Mode }
import ./src/truncation { Truncated }
import ./src/validation { Evidence }

pub type Problem = problem.Problem
pub type Input = problem.Input
pub type Sizes = problem.Sizes
pub type Entries = problem.Entries
pub type Edges = kernels.Edges
pub type Penalty = roughness.Penalty
pub type Trial = choice.Trial
pub type Validation = validation.Validation
pub type Component = components.Component
pub type Fate = components.Fate
pub type Band = quality.Band
pub type Blur = quality.Blur

pub type Outcome =
  | recovered(Recovery)
  // No damping that was tried explains the measurements to within the noise level, so the level is
  // too low or the instrument is wrong. This holds the closest fit, which is often mostly noise.
  | unexplained(Recovery)
  // With no noise level, cross-validation couldn't tell signal from noise: no damping predicts the
  // measurements better than the closest baseline does, or than zeros if size is damped. Or a floor
  // raised the signal until it fits no better than that. This holds the best that was tried, which
  // is only a guess.
  | undecided(Recovery)

pub data Recovery {
  signal: List<F64>,
  // These two have an item for each point of the signal.
  bands: List<Band>,
  blur: List<Blur>,
  // Every component, with any baselines first, and each kind in order of falling singular value.
  components: List<Component>,
  // The damping that was chosen, in the unit of the matrix's entries.
  damping: F64,
  // The root mean square by which the signal, smeared again, misses the measurements that
  // aren't masked.
  residual: F64,
  // The noise level that the bands assume. It's the one that was given, or an estimate if none
  // was. If the measurements are unexplained, it's an estimate that's at least the residual.
  noise: F64,
  // Every damping that was tried, in the order that they were given.
  trials: List<Trial>,
  // The positions of the points that were raised to the floor, from 0 and in rising order.
  raised: List<Int> = [],
}

// Returns the recovery that the outcome holds, whether or not it can be trusted.
pub fn Outcome.best_effort(self) -> read Recovery {
  match self {
    :recovered(recovery) | :unexplained(recovery) | :undecided(recovery) => recovery
  }
}

// Describes how a signal is smeared into measurements. Making one is the slow step, so keep it if
// you have several sets of measurements.
pub type Instrument { matrix: Matrix, modes: List<Mode>, baseline_count: Size }
  claim @modes.size == min(@matrix.rows.size, @matrix.width)
  claim svd.is_in_order(@modes, @baseline_count)
  claim every mode in @modes { mode.singular_value.is_finite() }

fn Instrument.new(
  take matrix: Matrix,
  penalty: Penalty,
  wraps: Bool,
  kernel_magnitude: KernelMagnitude,
) -> Instrument fails Problem {
  claim if succeeds { result.has_baselines_for(penalty, wraps) }

  modes = match penalty {
    :size => svd.decompose(matrix)
    :slope => generalized.decompose(matrix, Roughness.new(1, wraps, matrix.width), kernel_magnitude)
    :curvature =>
      generalized.decompose(matrix, Roughness.new(2, wraps, matrix.width), kernel_magnitude)
  }

  check_no_overflow(modes.map(mode => mode.singular_value))
  baseline_count = modes.find_where(mode => not mode.is_baseline) else modes.size
  Instrument { matrix, modes, baseline_count }
}

// Each row gives one measurement, as a weight for each point of the signal. There may be more
// measurements than points, or fewer.
//
// The penalty is what's damped. Slope and curvature leave a baseline alone, which is a constant, or
// for curvature any straight line. So they're refused if the rows can't see every baseline, or see
// one only through weights that all but cancel.
pub fn Instrument.from_matrix(take rows: List<List<F64>>, penalty: Penalty = :size) -> Instrument
    fails Problem {
  claim if is_finite_rectangle(old rows) {
    succeeds or fails :overflow or (fails :unseen_baseline and penalty != :size)
  } else {
    fails and not (fails :unseen_baseline)
  }

  claim if succeeds { result.has_baselines_for(penalty, false) }
  claim if succeeds { identical(result.matrix.rows, old rows) }

  Instrument.new(Matrix.new(rows), penalty, false, KernelMagnitude.zero())
}

// The kernel is what a single point of height 1 is smeared into, and it's used without being
// normalized. The point itself is at kernel[(kernel.size - 1) / 2], which is the middle, or just
// before it if the size is even.
//
// The kernel becomes a matrix, with an entry for each measurement and point. Running out of memory
// would stop the caller's program, so one with more than `max_entries` is refused.
//
// The penalty is as for `from_matrix`. With :wrap edges it goes round the ends too, so only a
// constant is a baseline.
pub fn Instrument.from_kernel(
  kernel: [F64],
  signal_size: Int,
  edges: Edges,
  max_entries: Int = 25_000_000,
  penalty: Penalty = :size,
) -> Instrument fails Problem {
  spec is_valid = kernels.is_valid(kernel, signal_size)
  spec needed = kernels.entries(kernel, signal_size, edges)
  claim if is_valid and needed <= max_entries {
    succeeds or fails :overflow or (fails :unseen_baseline and penalty != :size)
  } else {
    fails and not (fails :unseen_baseline)
  }

  claim if succeeds { result.has_baselines_for(penalty, edges == :wrap) }
  claim (fails :too_many_entries(_)) == (is_valid and needed > max_entries)
  claim if fails :too_many_entries(entries) {
    entries.needed == needed and entries.limit == max_entries
  }

  // What's held to the limit is the size of the matrix that's really made.
  claim if succeeds { result.matrix.rows.size * result.matrix.width == needed }

  smear = kernels.to_matrix(kernel, signal_size, edges, max_entries)
  Instrument.new(smear, penalty, edges == :wrap, KernelMagnitude.new(kernel, edges))
}

pub fn Instrument.signal_size(self) -> Size { @matrix.width }

pub fn Instrument.measurement_count(self) -> Size { @matrix.height() }

// There are as many components as measurements or points, whichever is fewer.
pub fn Instrument.component_count(self) -> Size { @modes.size }

// Returns a component's shape in the signal, as a unit vector, or none if there's no such index.
pub fn Instrument.pattern(self, index: Int) -> List<F64>? { @modes.get(index)?.pattern }

// Returns what the instrument would measure for this signal if there were no noise.
pub fn Instrument.measure(self, signal: [F64]) -> List<F64> fails Problem {
  claim if signal.size == @matrix.width and every value in signal { value.is_finite() } {
    succeeds or fails :overflow
  } else {
    fails
  }

  claim if succeeds {
    result.size == @matrix.rows.size and every value in result { value.is_finite() }
  }

  check_numbers(:signal, signal, @signal_size())
  measurements = @matrix.times(signal)
  check_no_overflow(measurements)
  measurements
}

// Recovers the signal behind the measurements. `noise` is the root mean square of their errors, and
// the damping is the strongest whose residual stays within it. With no noise level, the damping is
// the one that cross-validation scores best. A measurement is masked if it and its whole row are 0,
// and then it counts for nothing.
//
// Unless you give the `dampings` to try, they run from one that drops every component but the
// baselines down to none at all, with ten to each power of ten.
//
// Each point that would be below the `floor` is raised to it. Residuals are those of the raised
// signals, so with a noise level, a floor can change the damping and the outcome. With none, a
// raised signal is undecided unless it fits better than the closest baseline does.
pub fn Instrument.recover(
  self,
  measurements: [F64],
  noise: F64? = none,
  dampings: [F64]? = none,
  floor: F64? = none,
) -> Outcome fails Problem {
  // Known and unknown noise (rules 1 and 2 in NOTES.md).
  claim if succeeds and noise is some(level) {
    follows_noise_level(result, level, @matrix.unmasked(measurements).size)
  }

  claim if succeeds and noise is none {
    follows_validation(result, @baseline_residual(measurements))
  }

  // Those two judge by the trials, so the trials have to be the right ones, and tell the truth.
  claim if succeeds { @tries_as_asked(result.best_effort().trials, dampings) }
  claim if succeeds { @has_true_trials(result.best_effort(), measurements, floor) }

  // The floor (rule 3).
  claim if succeeds and floor is some(lowest) { is_never_below(result.best_effort(), lowest) }
  claim if succeeds {
    found = result.best_effort()
    follows_floor(found, @damped_signal(measurements, found.damping), floor)
  }

  // Components (rule 4).
  claim if succeeds { @has_true_components(result.best_effort(), measurements) }

  // Bands and blur (rule 5).
  claim if succeeds {
    found = result.best_effort()
    bands = quality.bands(@modes_for(measurements), found.damping, found.noise, found.signal, floor)
    identical(found.bands, bands) and @has_a_band_around_each_point(found, floor)
  }

  claim if succeeds { @has_true_blur(result.best_effort(), measurements) }

  // Bad input (rule 6).
  claim if @accepts(measurements, noise, dampings, floor) {
    succeeds or fails :overflow or (fails :noise_needed and noise is none)
  } else {
    fails
  }

  claim if fails problem {
    @is_true_reason(problem, measurements, noise, dampings, floor)
  }

  claim if succeeds { is_finite(result.best_effort()) }

  check_numbers(:measurements, measurements, @measurement_count())
  if noise is some(level) { check_noise(level) }
  candidates = @candidates(dampings)
  if floor is some(lowest) { check_floor(lowest) }

  trials = @try_dampings(measurements, candidates, floor)
  match noise {
    some(level) => @choose_by_residual(measurements, trials, level, floor)
    none => @choose_by_validation(measurements, trials, floor)
  }
}

// Returns the weight of each point of the true signal in one recovered point. Its `Blur` says how
// many points are mixed in, and this shows which, such as an echo from far away.
pub fn Instrument.blur_weights(self, point: Int, damping: F64) -> List<F64> fails Problem {
  claim succeeds == (0 <= point < @matrix.width and damping.is_finite() and damping >= 0.0)
  claim if succeeds {
    identical(
      result,
      quality.weights(@truncated(@measurement_count()), damping, point, @signal_size()),
    )
  }

  if not (0 <= point < @signal_size()) { fail :no_such_point(point) }
  check_damping(damping)

  // Without the measurements, none is known to be masked.
  quality.weights(@truncated(@measurement_count()), damping, point, @signal_size())
}

fn Instrument.truncated(self, unmasked_count: Size) -> Truncated {
  Truncated.new(@matrix, @modes, @baseline_count, unmasked_count)
}

fn Instrument.candidates(self, dampings: [F64]?) -> List<F64> fails Problem {
  claim if succeeds {
    result.size >= 1 and every damping in result { damping.is_finite() }
  }

  claim if succeeds and dampings is some(given) { identical(result[..], given) }
  claim if succeeds and dampings is none { identical(result, @default_dampings()) }

  given = dampings else return @default_dampings()
  if given.is_empty() { fail :empty(:dampings) }
  for damping in given { check_damping(damping) }
  copy given
}

fn Instrument.default_dampings(self) -> List<F64> {
  ladder(@modes.get(@baseline_count)?.singular_value else 0.0)
}

fn Instrument.baseline_residual(self, measurements: [F64]) -> F64 {
  validation.baseline_residual(@matrix, @modes[..@baseline_count], measurements)
}

fn Instrument.try_dampings(self, measurements: [F64], dampings: [F64], floor: F64?) -> List<Trial>
    fails Problem {
  proved require every damping in dampings { damping.is_finite() }

  claim succeeds or fails :overflow
  claim if succeeds {
    tries_exactly(result, dampings) and choice.are_finite(result)
  }

  claim if succeeds {
    every trial in result {
      trial.residual
        == @matrix.residual(@signal_for(measurements, trial.damping, floor), measurements)
    }
  }

  claim if succeeds {
    every trial in result {
      identical(trial.validation, @validation_for(measurements, trial.damping))
    }
  }

  unmasked = @matrix.unmasked(measurements)
  modes = @truncated(unmasked.size)
  amplitudes = inversion.amplitudes(@modes, measurements)
  evidence = Evidence.new(modes, measurements, unmasked.size)
  var trials = List<Trial>()
  for damping in dampings {
    damped = inversion.signal(modes, amplitudes, damping, @signal_size())

    // An infinite point shows in the residual, unless it's raised first.
    if floor is not none { check_no_overflow(damped) }

    // The modes would give the residual more cheaply, but only as it would be without rounding.
    // Weak damping magnifies that until the signal misses by far more.
    residual = @matrix.residual_at(unmasked, raise_all(damped, floor), measurements)
    if not residual.is_finite() { fail :overflow }

    judged = evidence.validate(damping)
    if judged is some(found) { check_no_overflow([found.score, found.noise]) }
    trials.push(Trial { damping, residual, validation: judged })
  }

  trials
}

fn Instrument.choose_by_residual(
  self,
  measurements: [F64],
  trials: List<Trial>,
  noise: F64,
  floor: F64?,
) -> Outcome fails Problem {
  proved require trials.size >= 1 and choice.are_finite(trials)

  if choice.strongest_within(trials, noise) is some(at) {
    return :recovered(@recovery(measurements, trials, at, noise, floor))
  }

  at = choice.closest(trials)
  estimate = choice.noise_behind(trials[at], @matrix.unmasked(measurements).size)
  :unexplained(@recovery(measurements, trials, at, estimate, floor))
}

fn Instrument.choose_by_validation(
  self,
  measurements: [F64],
  trials: List<Trial>,
  floor: F64?,
) -> Outcome fails Problem {
  proved require choice.are_finite(trials)

  (at, best) = choice.best_validated(trials) else fail :noise_needed
  recovery = @recovery(measurements, trials, at, best.noise, floor)
  to_beat = @baseline_residual(measurements)

  // A score takes no account of the floor, so only the residual shows what raising has cost.
  if best.score < to_beat and (recovery.raised.is_empty() or recovery.residual < to_beat) {
    :recovered(recovery)
  } else {
    :undecided(recovery)
  }
}

fn Instrument.recovery(
  self,
  measurements: [F64],
  take trials: List<Trial>,
  chosen: Int,
  noise: F64,
  floor: F64?,
) -> Recovery fails Problem {
  claim succeeds or fails :overflow
  claim if succeeds and floor is some(lowest) and lowest.is_finite() {
    is_never_below(result, lowest)
  }

  claim if succeeds {
    follows_floor(result, @damped_signal(measurements, result.damping), floor)
  }

  claim if succeeds {
    every value in result.signal { value.is_finite() }
  }

  Trial { damping, residual, .. } = trials[chosen]
  modes = @truncated(@matrix.unmasked(measurements).size)
  amplitudes = inversion.amplitudes(@modes, measurements)
  damped = inversion.signal(modes, amplitudes, damping, @signal_size())
  check_no_overflow(amplitudes)
  check_no_overflow(damped)
  raised = points_below(damped, floor)
  signal = raise_all(damped, floor)
  Recovery {
    signal,
    bands: quality.bands(modes, damping, noise, signal, floor),
    blur: quality.blur(modes, damping, @signal_size()),
    components: components.list(modes, amplitudes, damping),
    damping,
    residual,
    noise,
    trials,
    raised,
  }
}
