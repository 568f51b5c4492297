# unblur
A Stet package that recovers a signal from blurred or indirect linear measurements. Plainly inverting a blur turns slight noise into nonsense, so it separates the problem into singular components and damps those that noise dominates (Tikhonov regularization). It chooses the damping from the data, and tells you how noisy and how blurred each recovered point still is.

Add it to a project with `stet add PATH/TO/THIS/FOLDER local/unblur`, and then:

```stet
import local/unblur { Instrument }

fn main() {
  measurements = [0.01, 0.24, 1.01, 1.49, 1.02, 0.25, -0.01, 0.01]
  instrument = Instrument.from_kernel([0.25, 0.5, 0.25], measurements.size, :zero)

  match instrument.recover(measurements, noise: 0.015) {
    :recovered(found) => for i, value in found.signal {
      Console.print("{value.to_fixed(2)} ± {found.bands[i].deviation.to_fixed(2)}")
    }
    :unexplained(closest) => Console.print("The closest fit misses by {closest.residual}.")
    :undecided(_) => Console.print("Signal can't be told from noise.")
  }
}
```

demo/main.stet is a longer program, which separates two spectral lines and plots them. `stet build demo/main.stet -o tmp/demo` builds it.

## Calls
| Call | What it does |
|-|-|
| `Instrument.from_matrix(rows)` | Describes the smear by a row of weights for each measurement. It needn't be square. |
| `Instrument.from_kernel(kernel, signal_size, edges)` | Describes it by what one point is smeared into. `edges` is `:zero`, `:repeat`, `:mirror`, `:wrap` or `:full` (src/kernel.stet draws them). |
| `recover(measurements, noise: level)` | Uses the strongest damping whose residual stays within the level. If none does, the outcome is `:unexplained`. |
| `recover(measurements)` | Uses the damping that cross-validation scores best, and estimates the noise. If that predicts the measurements no better than zeros do, the outcome is `:undecided`. |
| `recover(…, dampings: [0.1, 0.01])` | Tries your dampings, in place of the 182 that run from dropping everything to damping nothing. |
| `measure(signal)` | Smears a signal, with no noise. |
| `pattern(index)` | Returns a component's shape. |
| `blur_weights(point, damping)` | Returns how much of each true point is in one recovered point. |

Bad input fails with a `Problem` that says what's wrong. Each outcome holds a `Recovery`:

| Field | What it holds |
|-|-|
| `signal` | The recovered points. |
| `bands` | For each point, the standard `deviation` that noise causes, and a 95% range from `low` to `high`. |
| `blur` | For each point, the `width` in points that it's still blurred over, and its `own_share` in what was recovered. A width is 1 for a sharp point, w for an average of w points, and none for a point that isn't seen. |
| `components` | Each singular component, with the `share` of it that comes through and its `fate`: `:kept` (at least 99%), `:damped` or `:dropped` (at most 1%). |
| `damping`, `residual`, `noise` | The damping that was chosen, how far its signal misses the measurements, and the noise level that the bands assume. |
| `trials` | Each damping that was tried, with its residual and its cross-validation score. |

## Reading the answer
- **The noise level is a ceiling** on the root mean square of the errors. A sample's errors exceed their standard deviation about half the time, so allow some room: a factor of 1 + 2/√(2m) for m measurements is usually enough. If some measurements are noisier than others, divide each one and its row by its own deviation first.
- **The bands cover noise alone,** for the damping that was chosen. The blur that's left lowers a narrow peak by more than they show, so read them beside the widths.
- **Give the noise level if you know it.** With a few dozen measurements or fewer, cross-validation sometimes takes noise for signal, and then its bands are too narrow as well.
- **Making an instrument is the slow step,** so reuse it. It took 2 s for 1,000 points, 14 s for 2,000 and 3 minutes (and 600 MB) for 4,000. A recovery of 1,000 points then took 0.3 s. A kernel costs as much as a matrix, so this suits spectra and profiles, and not whole photographs.

## What's proved
These hold for every call of `recover` that doesn't panic (rules.stet has the terms).
- With a noise level, the outcome is `:recovered` exactly when some damping that was tried has a residual within it, and then no stronger one has. Otherwise it's `:unexplained`, and holds the closest fit.
- Each residual is worked out from that damping's own signal, and the one that's reported is from the signal that you get. If you give the dampings, exactly those are tried.
- With no noise level, no damping that was tried has a better score than the one that was chosen.
- Every component of the decomposition is listed once, and its fate matches its share at the chosen damping. One that the instrument can't see is dropped.
- There's a value, a band and a blur for each point. Bad measurements, noise levels and dampings are refused. Good ones can only fail with `:overflow`, or with `:noise_needed` if there's no noise level.

## What's checked or tested
- It's checked on every call that the signal and its bands are finite. It's also checked that the decomposition converges, and that indexes are in range: a failure there would be a bug, and panics.
- The arithmetic is only tested: the decomposition, kernels, signals, residuals, scores, noise estimates, bands and widths, and so are the order of the components, the choice of `:undecided`, and when those two failures happen. The decomposition has to give back generated matrices, the rest is compared with plain versions that use no singular values, and simulated noise has to stay inside the bands 95% of the time.
