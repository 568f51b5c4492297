# Reviews

## 2027-01-08, at 06216af
**No bug found.** These were tried through a caller that isn't committed, under all three penalties unless one is named:
- 6,000 small matrices and kernels, with every kind of edge, masks, dark readings, floors and uneven scales. The 4,400 that were answered at a damping above 1e-5 of the largest entry were compared with the normal equations in 90 digits. Signals, deviations, blur, scores and noise estimates all agreed to 1e-5.
- Masking against deleting (2,500 cases), and adding a baseline of 290 (1,600), with a floor and without. One differed by over 0.1%, which was by 0.3% at a damping of 1e-14.
- 450,000 tied, graded or singular instruments, on exact measurements of a known signal, with a level of 1e-8 of the largest entry. None panicked, and 103 were unexplained. The nine of those that I looked at missed by under 1e-7, on kernels that pass a baseline at about 1e-8.
- The ticket's cases 1 to 6, and the time for 35 shapes of 1,000 points, or of 300,000 rows or columns. None took over 8 s. At the limit, 5,000 points with curvature and a floor were recovered well, in 7.5 minutes.

### For the owner to decide
Each of these follows the written rules, or is a gap that README.md or NOTES.md names, but could hurt a user. "The demo" is the kernel and spectrum in demo/main.stet, whose peak is 1, with noise of 0.002. An error is a root mean square against the truth.

1. **With no noise level, nonsense can be `:recovered`. Should the outcome warn of it?**
   - The demo's error was above 1 in 6 of 200 runs, and in 14 of 200 with `:zero` edges, where it reached 215.
   - Rounded readings make it likelier with `:full` edges, which README.md doesn't say. At two decimals it was 27 of 200.
   - With `:zero` edges, one copied row and reading gave an error of 144, with deviations under 2e-9.
2. **A signal that's dropped whole looks sharp and exact. Should that be plain `:recovered`?** README.md says to read the bands beside the widths, but here only `own_share` and the components show the loss.
   - Identity on 100 points, readings that alternate 1 and -1 but for a 5 at point 50, level 1.14: that point is 0.0005, with a band from 0.0003 to 0.0007 and width 1.
   - A floor can cause it, even one that the answer was already above. Take three rows `[1, 0]` and three `[0, 1]`, readings `[99.5, 100.5, 101.5]` for each point, and level 1. Each point is 100.10, with a band from 98.97 to 101.23. With floor 100, the strongest damping fits once it's raised, so each is 100, with a band from 100 to 100.0001 and width 1.
3. **A floor of 0 makes an ordinary spectrum `:unexplained`** (NOTES.md's first question). At level 0.0024, the demo was recovered in 200 of 200 runs with no floor, and in 1 with floor 0. That's the use that the ticket asks for, and a caller who copies README.md's example then prints no signal.
4. **With no noise level, a floor that contradicts the readings is still `:recovered`.** The ticket's case 6 with floor 100 gives `[100, 100]`, with noise 1.0 and a residual of 95.
5. **A level that's too low can go unnoticed, or give bands of no width.** On the demo with `:zero` edges, level 0.001 was `:recovered` in all 200 runs, with a median error of 44 and deviations of up to about 23. Level 0 was `:unexplained`, with a median error of 345 and deviations of about 3e-7.
6. **With a floor, an unexplained outcome's noise depends on where 0 is,** if size is damped (NOTES.md's second question). The six rows above, readings `[-1, -0.5, -0.1, -0.3, -0.2, -0.7]`, level 0.1 and floor 0 give a residual and a noise of 0.56. With 100 added to the readings and the floor, the damping and residual are the same, but the noise is 1.37.
