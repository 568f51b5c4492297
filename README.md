# unblur
This Stet package recovers a signal, such as a spectrum or a profile, from blurred or indirect linear measurements. Plainly inverting a blur turns slight noise into nonsense. So the package separates the problem into singular components, and damps those that noise dominates (Tikhonov regularization). It chooses the damping from the data, and tells you how noisy and how blurred each recovered point still is.

## A first recovery
Add the package to your project with `stet add PATH/TO/THIS/FOLDER local/unblur`. Put this program in src/main.stet, and run it with `stet run`.

```stet
import local/unblur { Instrument }

fn main() {
  measurements = [0.01, 0.24, 1.01, 1.49, 1.02, 0.25, -0.01, 0.01]
  instrument = Instrument.from_kernel([0.25, 0.5, 0.25], measurements.size, :zero)

  match instrument.recover(measurements, noise: 0.015) {
    :recovered(found) => for i, value in found.signal {
      Console.print("{value.to_fixed(2)} ± {found.bands[i].deviation.to_fixed(2)}")
    }
    :unexplained(closest) => Console.print("The closest fit misses by {closest.residual}.")
    :undecided(_) => Console.print("Signal can't be told from noise.")
  }
}
```

It prints each point, with the standard deviation that noise gives it:

```text
0.03 ± 0.04
-0.05 ± 0.05
1.07 ± 0.04
1.87 ± 0.04
1.07 ± 0.04
0.02 ± 0.04
-0.06 ± 0.05
0.05 ± 0.04
```

For a longer example, `stet run demo/main.stet` in this folder separates two spectral lines and plots them.

## Using it
First describe the smear as an `Instrument`. That's the slow step, so reuse it.
- `Instrument.from_kernel(kernel, signal_size, edges)` takes what one point is smeared into. The edges are `:zero`, `:repeat`, `:mirror`, `:wrap` or `:full`, and src/kernel.stet draws them.
- `Instrument.from_matrix(rows)` takes a row of weights for each measurement. The matrix needn't be square.

Then call its `recover`. That tries 182 dampings, from dropping everything to damping nothing, unless you give your own as `dampings: [0.1, 0.01]`. A signal's *residual* is the root mean square by which it misses the measurements, once it's smeared again.
- `recover(measurements, noise: level)` uses the strongest damping whose residual stays within the level. If none does, the outcome is `:unexplained`.
- `recover(measurements)` uses the damping that cross-validation scores best, and estimates the noise. If it can't tell signal from noise, the outcome is `:undecided`.

Bad input fails with a `Problem` that says what's wrong. Every outcome holds a `Recovery`, which `best_effort()` returns:

| Field | What it holds |
|-|-|
| `signal` | The recovered points. |
| `bands` | Each point's standard `deviation` from noise, and a 95% range from `low` to `high`. |
| `blur` | Each point's `own_share` of its true value, and the `width` that it's still blurred over. |
| `components` | Each component's `share` that comes through, and its `fate`: `:kept` (at least 99%), `:damped` or `:dropped` (at most 1%). |
| `damping`, `residual`, `noise` | The chosen damping, its residual, and the noise level that the bands assume. |
| `trials` | Each damping that was tried, with its residual and its score. |
| `raised` | The positions, from 0, of any points that were raised to a floor. |

A width is 1 for a sharp point, and w for an average of w points. A point counts as unseen, and has no width, if its own share times that width would be at most 0.01. **The bands cover noise alone.** The blur that's left lowers a narrow peak by more than they show, so read them beside the widths.

An instrument can also smear a signal with `measure(signal)`, and give a component's shape with `pattern(index)`. Its `blur_weights(point, damping)` says how much of each true point is in a recovered one.

### Giving the noise level
- **Give the level if you know it.** Cross-validation sometimes takes noise for signal, and the outcome is then still `:recovered`, with bands that are too narrow. For the kernel above, its noise estimate was under a quarter of the truth in 3% to 10% of runs on smooth signals, and up to 20% on spiky ones.
- **With no level, a sharper instrument can be undecided, and worse.** Spikes of 1 came back at 0.98 through `[0.25, 0.5, 0.25]`, 0.67 through `[0.05, 0.9, 0.05]` and 0.0001 through `[1]`.
- **The level is a ceiling** on the root mean square of the errors, so allow some room. For m measurements, 1 + 2/√(2m) times their deviation is usually enough. If some are noisier than others, divide each one and its row by its own deviation first.
- **A level that's too low can be `:recovered` and all noise.** On the demo with `:zero` edges, half the true noise gave a median error of 44, for a peak of 1.
- **If your readings are rounded, the level has to cover that.** For noise of deviation s and a step of q, give √(s² + q²/12), with the room above. With the demo's readings at two decimals, no run in 200 was ruined at that level. With no level 33 were, and with one for the noise alone 113 were.

### Choosing what's damped
Both ways of making an instrument take a `penalty`. At damping d, the signal minimizes the sum of the squared misses, plus d² times the sum of the squares below. A *baseline* is a signal for which that sum is 0, so it comes through untouched, as a component marked `is_baseline`.

| `penalty` | What's squared | Baselines | Choose it for |
|-|-|-|-|
| `:size` | x[i] | None | A signal that's mostly near 0, such as lines on a dark background, or points that are in no order. |
| `:slope` | x[i+1] − x[i] | Constants | A signal that sits on a level. It bridges a gap with a straight line, and flattens a trend at the ends. |
| `:curvature` | x[i−1] − 2x[i] + x[i+1] | Straight lines | A smooth signal on a level or a trend, such as a temperature profile. It overshoots at a sharp step. |

Slope and curvature take the points to be evenly spaced and in order. They go round the ends only for a kernel with `:wrap` edges, and then only constants are baselines. With either, a point's blur weights add up to 1, its own share can be above 1 or below 0, and the patterns needn't be at right angles.

**The instrument has to see every baseline.** Making it fails with `:unseen_baseline` if one is measured as zeros but for rounding, or if the weights cancel on it to one part in a million or less. A faint baseline that's accepted still magnifies noise, and the bands are wide to match. So if your kernel is meant to add up to 0, damp size.

### Giving a floor
`recover(…, floor: 0.0)` raises each point that would be below the floor to it, and the bands stop there too. The other points aren't fitted again. A floor can be any finite number in the signal's unit, and there's none by default.

A damping's components, score, noise estimate, deviations and blur ignore the floor, but its residual is that of the raised signal. So with a noise level, a floor can change the damping and the outcome, and so the noise that an unexplained outcome's bands assume.
- **Expect `:unexplained` for sharp peaks with little noise,** since the dips beside them were part of the fit. The demo has noise of 0.002, and with a floor of 0 its closest fit misses by about 0.005.
- **With no level, a floor that's somewhat too high can still be `:recovered`.** The residual shows it, by being well above the noise.

### Masking a bad measurement
Set both the measurement and its row to 0, and it counts for nothing, as if you had deleted it. **Zeroing the reading alone isn't masking.** It's taken for a real 0, and can ruin the signal. **Don't copy or interpolate measurements** to fill a gap either, since errors are assumed to be independent. With no level, one copy can pass for proof that there's no noise.

To get a kernel's rows, measure one point at a time, which gives its columns. This masks the reading in the middle, and recovers `[290, 291, 292, 293, 294]`:

```stet
kernel = Instrument.from_kernel([0.25, 0.5, 0.25], 5, :mirror)
var measurements = [290.25, 291.0, 999.0, 293.0, 293.75]

size = kernel.signal_size()
columns = List.filled_by(size, point => {
  kernel.measure(List.filled_by(size, i => if i == point { 1.0 } else { 0.0 }))
})

var rows = List.filled_by(kernel.measurement_count(), at => columns.map(column => column[at]))
rows[2] = List.filled(size, 0.0)
measurements[2] = 0.0
outcome = Instrument.from_matrix(rows, :curvature).recover(measurements, noise: 0.01)
```

The rows keep the kernel's edges. But they're now a matrix, so **slope and curvature no longer go round the ends,** and a gap at one end isn't bridged from the other.

## Times and limits
A kernel costs as much as a matrix, so the package doesn't suit whole photographs. These times are from slow/limit.stet, on one machine:

| Points | Making the instrument | A recovery, damping size | A recovery, damping slope or curvature | Most memory |
|-|-|-|-|-|
| 1,000 | 2 s | 0.15 s | 0.4 s | 60 MB |
| 2,000 | 19 s | 0.7 s | 2.5 s | 240 MB |
| 5,000 | 8 to 9 minutes | 9 s | 70 to 80 s | 1.5 GB |

- **A kernel's matrix may have 25,000,000 entries,** counted as measurements times points. That's 5,000 points, or fewer with `:full` edges, and a larger one fails at once with `:too_many_entries`, which holds the entries `needed` and the `limit`. Raise `max_entries` only if you have the memory, since running out stops your program. Even within the limit, 25,000,000 weights on one point take 2.8 GB. `from_matrix` has no limit.
- **A row that's about 1e12 or more times as heavy or light as the rest** isn't refused for that, but rounding can then move answers by a few percent.
- **On a long signal, very weak detail counts as rounding error.** For a kernel that adds up to 1 on 2,000 points, the finest detail is dropped if it's passed at under about 3e-7 with curvature, 3e-10 with slope and 4e-13 with size.

NOTES.md has the exact cutoffs, and the rules for rarer cases.

## What's proved
The proofs cover every penalty, with a floor or without. They're about which numbers are compared and returned, so **the arithmetic behind those numbers is only tested.** So is that good input gets an answer, since the proofs allow a call to panic, or to fail as the last rule says.
- **With a noise level,** the outcome is `:recovered` exactly when some damping that was tried has a residual within it, and you get the strongest of those. Otherwise it's `:unexplained`, and holds the first of the closest fits.
- **With no level,** the damping is the first of those with the best score. The outcome is `:recovered` if that score is below the closest baseline's residual (that of zeros, if size is damped), and so is the signal's own residual if a point was raised. Otherwise it's `:undecided`. That the baseline is really the closest is only tested.
- **What's tried** is exactly your dampings, or else the whole default list, which ends in 0. Each residual and score belongs to its own damping, and the reported residual to the signal that you get. Residuals leave out masked measurements, unless all are masked.
- **No point, and no end of a band, is below the floor.** A point that the damping puts below it is raised to it exactly, the others are untouched, and `raised` lists just those that changed, in rising order.
- **Every component is listed once,** with a fate that matches its listed share. Baselines come first and are kept whole, each kind is in order of falling singular value, and one whose value is 0 is dropped. Size has no baseline, and slope has one. Curvature has two, or one if it wraps or has a single point.
- **Each point has a band** for the chosen damping, which reaches 1.96 deviations to each side but stops at the floor. It assumes your level, or that damping's estimate if you gave none. An unexplained outcome's bands assume at least its residual.
- **Each point has a blur** for that damping. Any width is clamped to between 1 and the signal's size, and the own share times it is above 0.01. A point whose own share is above 0.01 always has one.
- **Bad input is refused,** and the reason that `recover` gives is a true one. A good kernel and size fail with `:too_many_entries` exactly when the matrix would be above `max_entries`, before any of it is made.
- **Other good input can fail in only three ways:** with `:overflow`, with `:noise_needed` if there's no level, or with `:unseen_baseline` if slope or curvature is damped.

A few rules are instead **checked on every call.** A NaN or an infinity in a `Recovery`, or from `measure`, fails with `:overflow`, and it's proved that none gets past. With size damped, an own share above 1 is clamped. What only a bug could cause panics, such as a blur that isn't finite or a decomposition that doesn't converge.

## What's only tested
- **Signals, residuals, scores, noise estimates, bands and blur** are compared with a plain model at moderate dampings. They and the shares are compared with a closed form at all dampings. With size damped, simulated noise has to stay inside the bands 95% of the time.
- **The decomposition** has to give back generated matrices, the components have to add up to the signal, and kernels have to match a plain convolution.
- **A faint baseline** has to be refused, or else give back a known signal.
- **Masking a measurement** has to give what deleting it would, and **adding a baseline** has to change nothing but the signal and its bands, which move by that baseline. Where dampings tie but for rounding, either may change which is picked.
- **The rest** includes the cutoffs, the default dampings and limit, the reasons for most of the other calls' refusals, and that `pattern` and `blur_weights` return finite numbers.
