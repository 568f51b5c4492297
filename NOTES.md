# Notes

## Open questions about the spec
- **What is "the noise level"?** It's taken to be the root mean square of the errors in the measurements, in their own unit, and the same for all of them. A residual is a root mean square too, and the two are compared with no hidden margin.
- **When is a component kept, damped or dropped?** Damping is gradual, so the words need cutoffs. A component is kept if at least 99% of it comes through, and dropped if at most 1% does.
- **What comes back when no candidate explains the data?** The closest fit that was tried, inside an outcome of its own, so that a caller can't take it for a success.
- **Which cross-validation?** The generalized kind, with each score raised by about two of its standard errors. On 40 heavily blurred points, the plain score picked a signal that was all noise in about one run in five, and this one in about one in twenty. It costs some sharpness when a mild blur hides a spiky signal with almost no noise. Should it be more cautious still? Multiplying each score by exp(2 / its degrees of freedom) cut the runs with a far too low noise estimate from 10% to 2% on 40 mildly blurred points, and from 3% to 0.4% on 200. But it left most runs on 8 points undecided with `:zero` edges, and made one spiky signal's error 60 times larger.
- **Is a repeated measurement a copy, or a second reading?** Two equal rows with equal measurements count as two readings that agree, since rounded readings often do. If one is a copy, cross-validation can see no noise, and return a signal that's all noise with narrow bands. Counting them once would prevent that, but would overstate the noise in rounded readings.
- **Should one damping that overflows fail the call?** It does, even if that damping wouldn't have been chosen. It could be left out of the trials instead.
- **What is "how widely a point is blurred"?** It's a count of the points that are mixed into it, and not a distance, since a matrix's columns needn't lie along a line. `blur_weights` shows which points they are.

## Rules that must always hold
1. With a known noise level, the signal that I get explains my measurements to within that level, and no stronger damping that was tried does.
2. If no damping that was tried explains my measurements that closely, I'm told so, and only then.
3. Every component is listed once, as kept, damped or dropped, and the word fits how much of it is in my signal.
4. The noise bands and blur widths describe the signal that I was given, and don't make it look better than it is.
5. With no noise level, the damping is the one that cross-validation scores best.
6. Bad input is refused with a reason. I never get a NaN or an infinity as an answer.
7. Masking a measurement gives me what deleting it and its row would, but for rounding, so long as one is left: the same outcome, damping, signal, residuals, noise, bands and blur.
8. `from_kernel` never sets out to make a matrix above the limit, and never refuses one within it for being above it.

## Other rules
- There are as many components as measurements or points, whichever is fewer, and masked measurements count for that. With fewer measurements, the detail that's never measured isn't a component, and shows in the widths.
- A singular value counts as 0 if it's at most 2.2e-16 times the largest, times the number of points or of unmasked measurements, whichever is more. Its component is dropped whatever the damping. `blur_weights` isn't given the measurements, so it counts every row for that.
- A point has no width if its own share is at most 2.2e-16. Any other has one from 1 to the size of the signal.
- A residual that equals the noise level is within it. Rounding counts toward a residual, so a level of 0 is accepted, but is usually unexplained.
- If scores or closest fits tie, the damping that was tried first wins. The default ones are tried strongest first.
- Default dampings that no float can hold are left out, so a matrix near the ends of the floats' range gets fewer than 182, and one of all zeros gets only 0.
- A measurement is masked only if it and its whole row are exactly 0, so a dark reading (a row of zeros) that isn't 0 counts. If all are masked, the signal and the residual are 0, and the outcome is recovered with a noise level and undecided without one.
- Only a damping of 0 can lack a score, which it does if it would fit any measurements exactly.
- The bands of an unexplained outcome assume the noise that would leave its residual, since the data contradict the level that was given. That's from 1 to √m times the residual, for m measurements that aren't masked, so a fit that's all but exact still has narrow bands.
- `from_kernel` refuses a kernel that's empty or not finite, and a size below 1 or above 2^24, for that reason whatever the limit. Otherwise a limit below 1 refuses every matrix as too large.
- A kernel isn't normalized, and one of even size is centered just before its middle.
