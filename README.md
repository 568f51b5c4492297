# unblur
A Stet package that recovers a signal from blurred or indirect linear measurements. Plainly inverting a blur turns slight noise into nonsense, so it separates the problem into singular components and damps those that noise dominates (Tikhonov regularization). It chooses the damping from the data, and tells you how noisy and how blurred each recovered point still is.

Add it to a project with `stet add PATH/TO/THIS/FOLDER local/unblur`, and then:

```stet
import local/unblur { Instrument }

fn main() {
  measurements = [0.01, 0.24, 1.01, 1.49, 1.02, 0.25, -0.01, 0.01]
  instrument = Instrument.from_kernel([0.25, 0.5, 0.25], measurements.size, :zero)

  match instrument.recover(measurements, noise: 0.015) {
    :recovered(found) => for i, value in found.signal {
      Console.print("{value.to_fixed(2)} ± {found.bands[i].deviation.to_fixed(2)}")
    }
    :unexplained(closest) => Console.print("The closest fit misses by {closest.residual}.")
    :undecided(_) => Console.print("Signal can't be told from noise.")
  }
}
```

demo/main.stet is a longer program, which separates two spectral lines and plots them. `stet build demo/main.stet -o tmp/demo` builds it.

## Calls
| Call | What it does |
|-|-|
| `Instrument.from_matrix(rows)` | Describes the smear by a row of weights for each measurement. It needn't be square. |
| `Instrument.from_kernel(kernel, signal_size, edges)` | Describes it by what one point is smeared into. `edges` is `:zero`, `:repeat`, `:mirror`, `:wrap` or `:full` (src/kernel.stet draws them). |
| `Instrument.from_kernel(…, max_entries: 100_000_000)` | Raises or lowers the limit on the kernel's matrix, which is 25,000,000 entries. |
| `Instrument.from_matrix(…, penalty: :slope)`, and the same for `from_kernel` | Chooses what's damped: `:size` (the default), `:slope` or `:curvature`. |
| `recover(measurements, noise: level)` | Uses the strongest damping whose residual stays within the level. If none does, the outcome is `:unexplained`. |
| `recover(measurements)` | Uses the damping that cross-validation scores best, and estimates the noise. If that predicts the measurements no better than the closest baseline does (zeros, if size is damped), the outcome is `:undecided`. A floor can make it so too. |
| `recover(…, dampings: [0.1, 0.01])` | Tries your dampings, in place of the 182 that run from dropping everything to damping nothing. |
| `recover(…, floor: 0.0)` | Raises each point that would be below the floor to it. There's none by default. |
| `measure(signal)` | Smears a signal, with no noise. |
| `pattern(index)` | Returns a component's shape. |
| `blur_weights(point, damping)` | Returns how much of each true point is in one recovered point. |

Bad input fails with a `Problem` that says what's wrong. Each outcome holds a `Recovery`:

| Field | What it holds |
|-|-|
| `signal` | The recovered points. |
| `raised` | The positions of the points that were raised to the floor, from 0 and in rising order. |
| `bands` | For each point, the standard `deviation` that noise causes, and a 95% range from `low` to `high`. |
| `blur` | For each point, the `width` in points that it's still blurred over, and its `own_share` in what was recovered. A width is 1 for a sharp point, w for an average of w points, and at most the size of the signal. It's none for a point that isn't seen, which is when the own share times the width would be at most 0.01. With slope or curvature an own share can be above 1, or below 0, and a negative one has no width. |
| `components` | Each singular component, with the `share` of it that comes through and its `fate`: `:kept` (at least 99%), `:damped` or `:dropped` (at most 1%). Those marked `is_baseline` come first, and are always kept whole. |
| `damping`, `residual`, `noise` | The damping that was chosen, how far its signal misses the measurements, and the noise level that the bands assume. |
| `trials` | Each damping that was tried, with its residual and its cross-validation score. |

## Choosing what's damped
At damping d, the signal minimizes the sum of the squared misses, plus d² times the sum of the squares below. A *baseline* is a signal for which that sum is 0, so it comes through untouched.

| `penalty` | What's squared | Baselines | Choose it for |
|-|-|-|-|
| `:size` | x[i] | None | A signal that's mostly near 0, such as lines on a dark background, or points that are in no order. |
| `:slope` | x[i+1] − x[i] | Constants | A signal that sits on a level. It bridges a gap with a straight line, and flattens a trend at the ends. |
| `:curvature` | x[i−1] − 2x[i] + x[i+1] | Straight lines | A smooth signal on a level or a trend, such as a temperature profile. It overshoots at a sharp step. |

- **Points are taken as evenly spaced and in order,** for slope and curvature. With a kernel's `:wrap` edges alone, the terms go round the ends, and then only constants are baselines.
- **The instrument has to see every baseline.** If one is measured as all zeros but for rounding, as a constant is by a wrapping kernel that adds up to 0, making it fails with `:unseen_baseline`.
- **It fails that way too if its weights cancel on a baseline to one part in a million, or less.** A row's cancellation is the sum of its weights' magnitudes, over its measurement of a baseline whose largest point is 1. The limit of 1e6 is on the average of those, with each row counted by that measurement squared, as it is in fitting the baseline. So with slope, a kernel that repeats, mirrors or wraps has to add up to over a millionth of its magnitudes. Rows that cancel fully or hardly at all may be heavy or light.
- **A faint baseline that's accepted still magnifies noise,** since it's never damped, and the bands are wide to match. If your kernel is meant to add up to 0, damp size.
- **A point's blur weights add up to 1** with slope or curvature, and its band includes the noise in the baseline. The patterns are unit vectors, but needn't be at right angles.
- **On a long signal, very faint detail counts as rounding error sooner,** since the cutoff follows the strongest component (NOTES.md). For a kernel that adds up to 1 on 2,000 points, the finest detail is dropped if it's passed at under about 3e-7 with curvature, 3e-10 with slope and 4e-13 with size.

These are the times at 2,000 points, from slow/limit.stet. They're from a faster machine than those in the next section.

| `penalty` | Making the instrument | A recovery |
|-|-|-|
| `:size` | 7.4 s | 0.7 s |
| `:slope` | 9.0 s | 1.3 s |
| `:curvature` | 8.5 s | 1.3 s |

At 5,000 points, slope and curvature each took 180 s and up to 1.5 GB to make, and 25 s to recover, where size took 154 s and 4 s.

## Giving a floor
A floor is in the signal's own unit, and works with a noise level or without, whatever is damped. It can be any finite number. A NaN or an infinity fails with `:bad_floor`.

- **Each point that would be below it is raised to it exactly,** and listed in `raised`. The other points keep the values that the damping gives them, and aren't fitted again.
- **A band** reaches 1.96 deviations to each side of the point as you get it, but its low end stops at the floor, even if the point wasn't raised.
- **A damping's components, score, noise estimate, deviations and blur take no account of the floor.** So with no noise level, it doesn't change the damping.
- **With no noise level, a raised signal is `:undecided` unless its residual is below the closest baseline's** (that of zeros, if size is damped). A floor that's only somewhat too high can still be `:recovered`, with the same noise and deviations. The residual shows it, by being well above the noise.
- **Every residual is that of the raised signal.** So with a noise level, a floor can change the damping, or make the outcome `:unexplained`. That outcome's bands still assume a noise of at least its residual, which is the one way that a floor changes a damping's deviations.
- **Expect `:unexplained` for sharp peaks with little noise,** since the dips beside them were part of the fit. The demo's spectrum has noise of 0.002, and with a floor of 0 its closest fit misses by about 0.005. `best_effort()` returns that signal, which keeps to the floor too.

## Reading the answer
- **The noise level is a ceiling** on the root mean square of the errors. A sample's errors exceed their standard deviation about half the time, so allow some room: a factor of 1 + 2/√(2m) for m measurements is usually enough. If some measurements are noisier than others, divide each one and its row by its own deviation first.
- **To mask a bad measurement,** set it and its row to 0. It then counts for nothing, as if you had deleted it. The noise level, the m above and every residual are about the other measurements alone. Zeroing the reading alone isn't masking: it's taken for a real reading of 0, and can ruin the signal. For a kernel, see the next section.
- **The bands cover noise alone,** for the damping that was chosen. The blur that's left lowers a narrow peak by more than they show, so read them beside the widths.
- **Give the noise level if you know it.** Cross-validation sometimes takes noise for signal, and then the outcome is still `:recovered`, with bands that are too narrow. For the kernel above, its noise estimate was under a quarter of the truth in up to 10% of runs on a smooth signal of 40 points, and in about 3% on 200 or 1,000. On a spiky signal with little noise, it was up to 20%.
- **If your readings are rounded, give a level that covers the rounding.** For noise of deviation s and a step of q, that's √(s² + q²/12), with the room above. With the demo's readings rounded to two decimals and no level, 33 of 200 runs were `:recovered` with an error above the peak's height, against 6 unrounded. A level of 0.0022, which covers the noise alone, ruined 113. At 0.004, which covers both, all 200 were recovered with an error under 0.08.
- **Don't copy or interpolate measurements** to fill a gap, but mask it. The bands and cross-validation assume independent errors. Without a noise level, one copy of a measurement and its row can pass for proof that there's no noise, and ruin the signal.
- **Making an instrument is the slow step,** so reuse it. It took 2 s for 1,000 points, 14 s for 2,000 and 3 minutes (and 600 MB) for 4,000. A recovery of 1,000 points then took 0.3 s. A kernel costs as much as a matrix, so this suits spectra and profiles, and not whole photographs.
- **A kernel's matrix may have 25,000,000 entries,** counted as measurements times points. That's 5,000 points, or fewer with `:full` edges, whose extra measurements count. A larger one fails at once with `:too_many_entries`, which holds the entries `needed` and the `limit`. Raise it with `max_entries` only if you have the memory, since running out stops your program. `from_matrix` has no limit.
- **At that limit,** 5,000 points took 6 to 9 minutes and 1.0 GB to make, and 12 to 18 s to recover (slow/limit.stet). The other extreme, 25,000,000 weights on one point, took 4 s to make, and 2.8 GB with a recovery. For twice the points, expect four times the memory, and eight times as long or more.

## Masking a kernel's measurement
Get the kernel's rows by measuring one point at a time, which gives the matrix's columns. Then mask the row and the reading, and make an instrument from the rows. This masks the bad reading in the middle, and recovers `[290, 291, 292, 293, 294]`:

```stet
kernel = Instrument.from_kernel([0.25, 0.5, 0.25], 5, :mirror)
var measurements = [290.25, 291.0, 999.0, 293.0, 293.75]

size = kernel.signal_size()
columns = List.filled_by(size, point => {
  kernel.measure(List.filled_by(size, i => if i == point { 1.0 } else { 0.0 }))
})

var rows = List.filled_by(kernel.measurement_count(), at => columns.map(column => column[at]))
rows[2] = List.filled(size, 0.0)
measurements[2] = 0.0
outcome = Instrument.from_matrix(rows, :curvature).recover(measurements, noise: 0.01)
```

The rows keep the kernel's edges. But they're now a matrix, so **slope and curvature no longer go round the ends,** even if the edges were `:wrap`. A gap at one end then isn't bridged from the other.

## What's proved
These hold whichever of the three is damped, with a floor or without (rules.stet has the terms). They share two gaps:
- **The arithmetic is only tested.** The proofs are about which numbers are compared and returned. They don't show that a signal, residual, score, share, deviation or width has the right value.
- **That good input gets an answer is only tested.** The proofs allow a call to panic, or to fail for one of the reasons in the last rule below.

The rules are:
- **With a noise level,** the outcome is `:recovered` exactly when some damping that was tried has a residual within it, and you get the strongest of those. Otherwise it's `:unexplained`, and holds the closest fit, or the first if several tie.
- **With no noise level,** the damping is the first of those with the best score. The outcome is `:recovered` if that score is below the closest baseline's residual, and so is the signal's own residual if a point was raised. Otherwise it's `:undecided`. If size is damped, a signal of zeros stands in for the baseline. That the baseline is really the closest is only tested.
- **What's tried** is exactly the dampings that you give, or else the whole default list, which ends in 0. Each residual and score belongs to its own damping, and the residual that's reported is from the signal that you get.
- **No point, and no end of a band, is below the floor,** whatever the outcome. A point that the chosen damping puts below it is exactly at it, and the others are untouched. `raised` lists just the points that changed, in rising order, and so none if there's no floor.
- **Each point has a band** for the chosen damping. It reaches 1.96 deviations to each side of the point that you get, but stops at the floor. The bands assume the level that you gave, or the chosen damping's estimate if you gave none. If the outcome is unexplained, they assume an estimate that's at least the residual.
- **Each point has a blur** for the chosen damping. If it has a width, that's clamped to between 1 and the size of the signal, and the own share times it is above 0.01. A point whose own share is above 0.01 always has one. That an average of many points keeps its width is only tested.
- **Every component is listed once,** with the baselines first, and each kind in order of falling singular value. Size has no baseline, and slope has one. Curvature has two, or one if it wraps or has a single point.
- **A component's fate matches the share that's listed for it,** which is from 0 to 1. A baseline is kept, with a share of 1, and a component whose singular value is 0 is dropped. That your signal really holds that share of each is only tested.
- **Residuals are worked out from the measurements that aren't masked,** or from all of them if every one is. That masking also leaves them out of the signal, scores, noise estimates and bands is only tested.
- **The limit on a kernel's matrix:** `from_kernel` fails with `:too_many_entries` exactly when the kernel and size are good and the matrix would be above `max_entries`. The refusal holds the right two numbers, and comes before any of the matrix is made. That the default is 25,000,000 is only tested.
- **Bad input is refused** by `from_matrix`, `from_kernel`, `measure`, `recover` and `blur_weights`. The reason that `recover` gives is a true one, and is only `:bad_floor` if the rest of the input is good. Making an instrument from bad input never fails with `:unseen_baseline`.
- **Good input within the limit can fail in only three ways:** with `:overflow`, with `:noise_needed` if there's no noise level, or with `:unseen_baseline` if slope or curvature is damped.

## What's checked on every call
- No number in a `Recovery`, or from `measure`, is a NaN or an infinity. It's proved that none gets past the checks. They fail with `:overflow`, except for the one on the blur, which only a bug could fail, and which panics.
- If size is damped, an own share is from 0 to 1. One above 1 is clamped, and one below 0 would be a bug, and panics.
- The decomposition converges, and indexes are in range. A failure there would be a bug, and panics.

## What's only tested
- **The decomposition** has to give back generated matrices, and the cutoff for a singular value of 0 is tested to the last bit, with masked measurements and without. For slope and curvature, each pattern has to have the measurements and the roughness that its singular value says, and the number above 0 has to be the rank of a generated matrix.
- **The refusal of a faint baseline,** on both sides of its limit. Generated kernels and matrices that cancel to any number of decimals have to be refused, or give back a known signal with own shares of 1. Rows from 1e-9 to 1e9 times as heavy as the rest have to be accepted, if none nearly cancels.
- **Adding a baseline's measurements** adds that baseline to the signal, and changes nothing else. With a floor, that's only for a constant baseline, with the floor moved by that constant too. Blur weights add up to 1, and a damping of 0 gives the least rough of the closest fits.
- **Signals, residuals, shares, scores, noise estimates, bands and blur** are compared with a closed form, for a kernel that wraps around, at dampings from the strongest to the weakest. All but the shares are also compared with plain versions that use no singular values, on generated matrices at moderate dampings. Both comparisons cover all three penalties. With size damped, simulated noise has to stay inside the bands 95% of the time, and with more measurements than points, an unexplained outcome's estimate has to give the true variance on average.
- **With a floor,** signals and residuals are compared with the plain versions too. A damping's components, score, noise estimate and blur, and its deviations for a given noise, have to be exactly those with no floor.
- **Masking a measurement** gives the outcome, damping, signal, residuals, scores, noise, bands and blur that deleting it would, on generated matrices, with a floor and without. Where dampings tie but for rounding, as closest fits often do, the two may pick different ones.
- **Kernels** are compared with a plain convolution, for each kind of edge.
- **The default dampings'** number and spacing, and which dampings have a score.
- **The other calls:** the reasons that they give for a refusal, and that `pattern` and `blur_weights` return finite numbers.
