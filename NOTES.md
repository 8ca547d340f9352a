# Notes

## Open questions
- **Who may connect?** The spec has no users, so there's no sign-in. Whoever can reach the ports can send samples, define signals and read curves.
- **What is a gap?** We take it to be a missing number, a controller's restart, or a silence longer than the signal's own limit.
- **Which of two samples that contradict each other is right?** The first to arrive stays, and the other is refused. So a controller whose clock is set back has its samples refused until it passes the time that's already recorded, and two changes of a switch need two different times.
- **May a tolerance change?** Not today. A tighter one couldn't be met for the samples that are already dropped.

## Rules that must always hold
1. Every good sample that the server accepted lies within its signal's tolerance of the redrawn curve.
2. No line is drawn across a gap or a stretch of bad quality, and no average counts that time.
3. Every change of a switch is kept, with its exact time.
4. Late samples close the gap that they belong in, whatever order they come in, and sending one twice changes nothing.
5. A sample that was acknowledged is never lost, even if the power fails.
6. While samples come in order, a point inside a line is kept only if a straight line past it would stray too far.
