# Notes

## Open questions about the spec
- **Does each net have its own tank?** Assumed so, since a shared tank can't say which net fell short. A net is on at most one shared pipe.
- **What does a volunteer write down?** Assumed: the liters found in the tank, and the liters left in it if it wasn't emptied, at most once a day.
- **How large and how long is a "persistent shortfall", and how many nets are "several"?** Assumed: under 70% of the usual yield, at three readings over at least a week, and two nets. None of these was tried on real readings.

## Rules that must always hold
1. A dry spell over the whole hillside never opens a case, whichever days the tanks are read on.
2. An overflowing tank only tells us the least that its net caught, so it never counts against that net.
3. A faulty period never lowers what we expect of a net.
4. Each recorded liter enters the totals once, even if a sheet is added twice or water is left in the tank.
5. One bad reading never opens a case, and a shortfall that persists does.
6. A repair is only called a success when readings taken after it show the usual yield.
7. A command that is refused or interrupted never leaves the history half changed.
