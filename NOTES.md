# Notes

## Open questions
- **Should a row that all but cancels be refused for being heavy?** A row's weight alone is no reason to refuse. But rows that all but cancel spoil the answer once they outweigh those that see the baseline well, so by rule 15 that's refused. The kernel `[0.3333333333, 0.3333333333, -0.6666666667]`, as five rows with repeating edges, is accepted beside a row `[1e-6, 0, 0, 0, 0]`, but not beside `[1e-8, 0, 0, 0, 0]`.

## Rules that must always hold
These hold whether size, slope or curvature is damped, and with a floor or without.
1. With a known noise level, the signal that I get explains my measurements to within that level, and no stronger damping that was tried does.
2. If no damping that was tried explains my measurements that closely, I'm told so, and only then.
3. Every component is listed once, as kept, damped or dropped, and the word fits how much of it is in my signal, before any point is raised to a floor.
4. The noise bands and blur widths describe the signal that I was given, and don't make it look better than it is. Deviations and blur are those from before any point is raised.
5. With no noise level, the damping is the one that cross-validation scores best.
6. Bad input is refused with a reason. I never get a NaN or an infinity as an answer.
7. Masking a measurement gives me what deleting it and its row would, but for rounding, so long as one is left: the same outcome, damping, signal, residuals, noise, bands and blur.
8. `from_kernel` never sets out to make a matrix above the limit, and never refuses one within it for being above it.
9. If I add a baseline's measurements to mine, I get the same signal plus that baseline. The outcome, damping, residuals, scores, noise, deviations and blur don't change, but for rounding. With a floor, that's only for a constant baseline, with the floor moved by that constant too.
10. A call that doesn't choose what's damped damps size, and the other choices don't change its answers or slow it down.
11. No point of my signal, and no end of a band, is ever below my floor, whatever the outcome.
12. A point is listed as raised exactly when the floor changed it.
13. A call that gives no floor has none, and floors don't change its answers or slow it down.
14. A point that has a width has an own share that, times that width, is above 0.01.
15. An instrument that sees a baseline too faintly for right answers is refused when I make it.
16. With no noise level, a signal that a floor raised is never recovered unless it fits my measurements better than the closest baseline does.

## Other rules
- The noise level is in the measurements' own unit, and is the same for all that aren't masked. It's compared with a residual, which is a root mean square too, with no hidden margin.
- Cross-validation is the generalized kind, with each score raised by about two of its standard errors, and no more.
- Equal rows with equal measurements are separate readings, since the input can't tell them from copies.
- One damping that overflows fails the call, even if it wouldn't have been chosen. A floor doesn't hide a point that overflows downward, and one so high that a residual or a band overflows fails the call too.
- A bad floor is refused after bad measurements, a bad level and bad dampings, and before `:overflow` and `:noise_needed`, which only good input gets.
- Every residual is that of the raised signal. So with a noise level, a floor can change the damping and the outcome.
- An unexplained outcome's noise follows its raised signal's residual, which is the one way that a floor changes a damping's deviations.
- A point is compared with the floor with no margin, so one that rounding leaves just below it is raised, and listed. -0 is at a floor of 0.
- A width counts the points that are mixed in. It isn't a distance, since a matrix's columns needn't lie along a line.
- There are as many components as measurements or points, whichever is fewer, and masked measurements count for that. With fewer measurements, the detail that's never measured isn't a component, and shows in the widths.
- A singular value counts as 0 if it's at most 2.2e-16 times the largest (baselines aside, for both), times the number of points or of unmasked measurements, whichever is more. Its component is dropped whatever the damping. `blur_weights` isn't given the measurements, so it counts every row for that.
- With slope or curvature there's a second cutoff, which is set when the instrument is made. A unit pattern is measured as all zeros, but for rounding, if the length of its measurements is at most 8.9e-16 times the matrix's scale, times the number of points or of rows that aren't all zeros, whichever is more. If it's a baseline, the instrument is refused. Otherwise its singular value counts as 0.
- That scale is the square root of the largest row sum times the largest column sum, of the entries' magnitudes. With `:repeat`, `:mirror` or `:wrap` edges it's at least the sum of the kernel's magnitudes, since its weights can cancel within one entry.
- The limit on cancellation is held against the pattern of each baseline component. With `:repeat`, `:mirror` or `:wrap` edges, a row's magnitudes are those of the whole kernel. A row that cancels to 8.9e-16 or less measures that baseline as 0, and so has no say in the average.
- The closest baseline's residual counts as 0 if it's at most 3.6e-15 times the root mean square of the unmasked measurements. So with no noise level, a bare baseline is undecided, as zeros are.
- Slope and curvature go round the ends only for a kernel with `:wrap` edges, and never for a matrix. A signal of one point has one baseline, even for curvature.
- A residual that equals the noise level is within it. Rounding counts toward a residual, so a level of 0 is accepted, but is usually unexplained.
- If scores or closest fits tie, the damping that was tried first wins. The default ones are tried strongest first.
- Default dampings that no float can hold are left out, so a matrix near the ends of the floats' range gets fewer than 182, and one of all zeros gets only 0.
- A measurement is masked only if it and its whole row are exactly 0, so a dark reading (a row of zeros) that isn't 0 counts. If all are masked, which only an instrument that damps size allows, the residual is 0, the signal is 0 unless a floor raises it, and the outcome is recovered with a noise level and undecided without one.
- A damping lacks a score if it would fit any measurements exactly. That's every damping if there are only as many unmasked measurements as baselines, and otherwise can only be 0.
- The bands of an unexplained outcome assume the noise that would leave its residual, since the data contradict the level that was given. That's from 1 to √m times the residual, for m measurements that aren't masked, so a fit that's all but exact still has narrow bands.
- `from_kernel` refuses a kernel that's empty or not finite, and a size below 1 or above 2^24, for that reason whatever the limit. Otherwise a limit below 1 refuses every matrix as too large.
- A kernel isn't normalized, and one of even size is centered just before its middle.
