# Notes

## Rules that must always hold
These hold whether size, slope or curvature is damped, and with a floor or without.
1. **Known noise.** The signal that I get explains my measurements to within my noise level, and no stronger damping that was tried does. If none that was tried does, I'm told so, and only then.
2. **Unknown noise.** With no level, the damping is the one that cross-validation scores best. A signal that a floor raised is then never recovered unless it fits my measurements better than the closest baseline does.
3. **Floor.** No point of my signal, and no end of a band, is ever below my floor, whatever the outcome. A point is listed as raised exactly when the floor changed it.
4. **Components.** Every component is listed once, as kept, damped or dropped, and the word fits how much of it is in my signal before any point is raised.
5. **Bands and blur.** They describe the signal that I was given, and don't make it look better than it is. Deviations and blur are those from before any point is raised. A point that has a width has an own share that, times that width, is above 0.01.
6. **Bad input.** It's refused with a reason, and I never get a NaN or an infinity as an answer.
7. **Masking.** Masking a measurement gives me what deleting it and its row would, but for rounding, so long as one is left: the same outcome, damping, signal, residuals, noise, bands and blur.
8. **Added baselines.** If I add a baseline's measurements to mine, I get the same signal plus that baseline. The outcome, damping, residuals, scores, noise, deviations and blur don't change, but for rounding. With a floor, that's only for a constant baseline, with the floor moved by that constant too.
9. **Faint baselines.** An instrument that sees a baseline too faintly for right answers is refused when I make it.
10. **The limit.** `from_kernel` never sets out to make a matrix above the limit, and never refuses one within it for being above it.

## Other rules

### Choosing a damping
- The noise level is in the measurements' own unit, and is the same for all that aren't masked. A residual is within it if it's at most that level, with no hidden margin. Rounding counts toward a residual, so a level of 0 is accepted, but is usually unexplained.
- Cross-validation is the generalized kind, with each score raised by about two of its standard errors, and no more.
- A damping lacks a score if it would fit any measurements exactly. That's every damping if there are only as many unmasked measurements as baselines, and otherwise can only be 0.
- The default dampings are tried strongest first. Those that no float can hold are left out, so a matrix near the ends of the floats' range gets fewer than 182, and one that passes nothing but baselines, or nothing at all, gets only 0.
- The bands of an unexplained outcome assume the noise that would leave its residual. That's from 1 to √m times the residual, for m unmasked measurements, so a fit that's all but exact still has narrow bands.

### Masking, floors and widths
- A measurement is masked only if it and its whole row are exactly 0, so a dark reading (one whose row is all zeros) counts unless it's 0. So does each of several equal rows with equal measurements.
- If all measurements are masked, which only an instrument that damps size allows, the residual is 0, and so is the signal unless a floor raises it. The outcome is recovered with a noise level, and undecided without one.
- A point is compared with the floor with no margin, so one that rounding leaves just below it is raised, and listed. -0 is at a floor of 0.
- There are as many components as measurements or points, whichever is fewer, and masked measurements count for that. With fewer measurements, the detail that's never measured isn't a component, and shows in the widths.
- A width counts the points that are mixed in. It isn't a distance, since a matrix's columns needn't lie along a line.

### What counts as 0
- **A singular value** does if it's at most 2.2e-16 times the largest (baselines aside, for both), times the number of points or of unmasked measurements, whichever is more. Its component is dropped whatever the damping. `blur_weights` isn't given the measurements, so it counts every row for that.
- **A unit pattern's measurements** do, with slope or curvature, if their length is at most 8.9e-16 times the matrix's scale, times the number of points or of rows that aren't all zeros, whichever is more. If the pattern is a baseline, the instrument is refused, and otherwise its singular value is 0. The scale is the square root of the largest row sum times the largest column sum, of the entries' magnitudes, and is at least a folded kernel's magnitude.
- **A row's measurement of a baseline** whose largest point is 1 does if it's at most 8.9e-16 times the row's magnitude.
- **The closest baseline's residual** does if it's at most 3.6e-15 times the root mean square of the unmasked measurements. So with no noise level, a bare baseline is undecided, as zeros are.

A row's or a kernel's *magnitude* is the sum of its weights' magnitudes. A kernel is *folded* if its edges are `:repeat`, `:mirror` or `:wrap`. Its weights can then cancel within one entry, so each row has the whole kernel's magnitude.

### Instruments and refusals
- A kernel isn't normalized, and one of even size is centered just before its middle.
- A row's cancellation is its magnitude, over its measurement of a baseline whose largest point is 1. An instrument is refused if those average 1e6 or more for the pattern of any baseline component, with each row counted by that measurement squared. So rows that cancel fully or hardly at all may be heavy or light, but rows that all but cancel are refused once they outweigh those that see the baseline well.
- `from_kernel` refuses a kernel that's empty or not finite, and a size below 1 or above 2^24, for that reason whatever the limit. Otherwise a limit below 1 refuses every matrix as too large.
- A bad matrix or kernel is never refused with `:unseen_baseline`. A floor that isn't finite is refused with `:bad_floor`, after bad measurements, a bad level and bad dampings, and before `:overflow` and `:noise_needed`, which only good input gets.
- One damping that overflows fails the call, even if it wouldn't have been chosen. A floor doesn't hide a point that overflows downward, and one so high that a residual or a band overflows fails the call too.
