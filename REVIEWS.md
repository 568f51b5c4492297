# Reviews

## 2027-01-08, at 06216af
**No bug found.** These were tried through a caller that isn't committed, under all three penalties unless one is named:
- 6,000 small matrices and kernels, with every kind of edge, masks, dark readings, floors and uneven scales. The 4,400 that were answered at a damping above 1e-5 of the largest entry were compared with the normal equations in 90 digits. Signals, deviations, blur, scores and noise estimates all agreed to 1e-5.
- Masking against deleting (2,500 cases), and adding a baseline of 290 (1,600), with a floor and without. One differed by over 0.1%, which was by 0.3% at a damping of 1e-14.
- 450,000 tied, graded or singular instruments, on exact measurements of a known signal, with a level of 1e-8 of the largest entry. None panicked, and 103 were unexplained. The nine of those that I looked at missed by under 1e-7, on kernels that pass a baseline at about 1e-8.
- The ticket's cases 1 to 6, and the time for 35 shapes of 1,000 points, or of 300,000 rows or columns. None took over 8 s. At the limit, 5,000 points with curvature and a floor were recovered well, in 7.5 minutes.

### For the owner to decide
Each of these follows the written rules, or is a gap that README.md or NOTES.md names, but could hurt a user. "The demo" is the kernel and spectrum in demo/main.stet, whose peak is 1, with noise of 0.002. An error is a root mean square against the truth.

1. **With no noise level, nonsense can be `:recovered`. Should the outcome warn of it?**
   - The demo's error was above 1 in 6 of 200 runs, and in 14 of 200 with `:zero` edges, where it reached 215.
   - Rounded readings make it likelier with `:full` edges, which README.md doesn't say. At two decimals it was 27 of 200.
   - With `:zero` edges, one copied row and reading gave an error of 144, with deviations under 2e-9.
2. **A signal that's dropped whole looks sharp and exact. Should that be plain `:recovered`?** README.md says to read the bands beside the widths, but here only `own_share` and the components show the loss.
   - Identity on 100 points, readings that alternate 1 and -1 but for a 5 at point 50, level 1.14: that point is 0.0005, with a band from 0.0003 to 0.0007 and width 1.
   - A floor can cause it, even one that the answer was already above. Take three rows `[1, 0]` and three `[0, 1]`, readings `[99.5, 100.5, 101.5]` for each point, and level 1. Each point is 100.10, with a band from 98.97 to 101.23. With floor 100, the strongest damping fits once it's raised, so each is 100, with a band from 100 to 100.0001 and width 1.
3. **A floor of 0 makes an ordinary spectrum `:unexplained`** (NOTES.md's first question). At level 0.0024, the demo was recovered in 200 of 200 runs with no floor, and in 1 with floor 0. That's the use that the ticket asks for, and a caller who copies README.md's example then prints no signal.
4. **With no noise level, a floor that contradicts the readings is still `:recovered`.** The ticket's case 6 with floor 100 gives `[100, 100]`, with noise 1.0 and a residual of 95.
5. **A level that's too low can go unnoticed, or give bands of no width.** On the demo with `:zero` edges, level 0.001 was `:recovered` in all 200 runs, with a median error of 44 and deviations of up to about 23. Level 0 was `:unexplained`, with a median error of 345 and deviations of about 3e-7.
6. **With a floor, an unexplained outcome's noise depends on where 0 is,** if size is damped (NOTES.md's second question). The six rows above, readings `[-1, -0.5, -0.1, -0.3, -0.2, -0.7]`, level 0.1 and floor 0 give a residual and a noise of 0.56. With 100 added to the readings and the floor, the damping and residual are the same, but the noise is 1.37.

## 2027-01-08, a second review, at ebdb5d1
**One bug found.** It's narrow: I only saw it with slope or curvature damped, on kernels whose weights nearly cancel.

### Bug: a baseline that's barely seen gives a wrong outcome, signal and blur
Take `Instrument.from_kernel([0.3333333333, 0.3333333333, -0.6666666667], 5, :repeat, penalty: :slope)`. That's a kernel that adds up to 0, written to ten decimals. It passes a constant at 1e-10, which is far above NOTES.md's cutoffs, so it's accepted, and no singular value is 0.

| Input | The right answer | What the program did |
|-|-|-|
| `recover(measure([1, 2, 4, 3, 2]), noise: 1e-9, dampings: [0])` | `:recovered` as that signal, since the matrix has an inverse. Exact fractions give it to 3e-7, and the package gives it to 5e-6 with `:size`. | `:unexplained`, as `[218.8, 219.8, 221.8, 220.8, 219.8]`, with a residual of 1.3e-7. With curvature, each point is 2,035 too low. The default dampings leave it unexplained too. |
| The same call on `[0, 1, 2, 1, 0]`, and `blur_weights(0, 0)` | Every own share and width is 1, and the weights are `[1, 0, 0, 0, 0]`, since every component is kept whole. `:size` gives those. | `:recovered`, with the right signal, but own shares of `[-1196.7, 1, 1, 1, 1198.7]`, widths of `[none, 5, 5, 5, 2]` and weights of `[-1196.7, 0, 0, 0, 1197.7]`. |
| That kernel to twelve decimals, and `recover([333, 1333, 1000, -1000, -667], noise: 0.001)` | `:recovered` at damping 0.000661. Its signal, worked out in 34 digits and rounded to floats, has a residual of 0.00079, and 131 of the dampings that were tried fit. | `:unexplained`, with a closest fit of 0.0054, or 0.0060 with curvature. |

The first and third aren't the signal that README.md defines for a damping, and tell me that no damping fits when some do (rule 2). The second breaks rule 4.

The errors grow about a hundredfold with each decimal. The own shares are off by 0.001 at seven decimals, by 0.16 at eight and by 11 at nine. I also saw it on 40 and 400 points, with `:mirror` edges, and with a high-pass response and a Mexican hat whose tails were cut off. The first review's 103 unexplained instruments may be the same bug.

### What I tried
These went through a separate project that added the package by `stet add`, under all three penalties unless others are named. Nothing panicked.
- 8,000 instruments of 8 to 110 points, against a 34-digit reference at the chosen damping, however weak, with `blur_weights` too. Half were kernels of 14 kinds. Half were matrices (Laplace, Abel, tomography and others), some with weighted rows, a pinned point or dead columns. 27 were wrongly unexplained, or differed by over 0.1%:
  - Nine had kernels that nearly cancel, as in the bug.
  - The other 18 had no noise level. In 11, the damping was under about 1e-9 of the strongest component. In 7, with `:repeat` edges and noise under 1e-8, only the deviations differed. The reference has no cutoff, which may explain those, but I didn't check.
- 20,000 kernels on 10 to 500 points, with a level just above the real noise. All 19,835 that were accepted were recovered.
- 200,000 small matrices of low rank. All 153,151 that were accepted had exactly as many singular values above 0 as their rank.
- 3,000 known signals with exact measurements and no level, or a level of 0. Thirty readings of up to 100,000 points, with slope or curvature. Baselines of up to 1e12, which moved the signal by rounding alone.
- Times for 12 shapes of 2,000 points, four at once. The square ones took 8 to 33 s, and one with 4,000 rows took up to 96 s.

### For the owner to decide
These follow the written rules, and are numbered on from the first review's.

7. **Should a baseline that's barely seen be refused?** Even with the bug mended, it's never damped, so it can swamp the signal. The ten-decimal kernel above, with exact measurements of `[1, 2, 4, 3, 2]` and level 0.001, is `:recovered` with every point near -10,650,000, and the reference agrees. Had the kernel added up to exactly 0, it would have been refused.
8. **A kernel's measurements can't be masked, and README.md doesn't say so.** `from_kernel` gives no way to zero a row, or to get its rows.
   - Zeroing only the reading isn't masking. For `[0.25, 0.5, 0.25]` on 40 points near 290, with `:mirror` edges, curvature and level 0.01, that was `:recovered` with an error of 6,700.
   - Writing the matrix out by hand loses the wrapping of slope and curvature, so a gap at the ends of a `:wrap` signal is no longer bridged.
9. **With no noise level, a sharper instrument can give a worse answer.** Three spikes of 1 on 100 points, with noise of 0.001, are recovered at 0.98 through `[0.25, 0.5, 0.25]`. Through `[0.05, 0.9, 0.05]` they're `:undecided`, at 0.67, and through `[1]` they're `:undecided`, at 0.0001. The outcome does warn, but README.md doesn't say to expect it.
