# Notes

## Rules that must always hold
1. Every good sample that the server added is as near to the redrawn curve as the tolerance that TOLERANCES gives for its time, in whatever order the samples and changes came.
2. No line is drawn across a gap or a stretch of bad quality, and no average counts that time. A gap is a missing number, a controller's restart, or a silence longer than the signal's own limit.
3. Every change of a switch is kept, with its exact time, unless rule 5 refuses it.
4. Late samples close the gap that they belong in, whatever order they come in, and sending one twice changes nothing. The limit is a stray sample from a clock that's been set back: it's added, and may hold open the gap that it falls in. Strays that form a line shut out the late samples under it.
5. Of two samples that contradict each other, the first to arrive stays, and the other is refused. A signal has one sample at each time, so a second with the same time is refused unless it's a repeat, even if its value agrees or is a switch's change.
6. What the server has acknowledged is never lost, even if the power fails. That goes for a sample that was added, and for a RETUNE or an UNDEFINE that was answered `OK`.
7. While samples come in order, a point inside a line is kept only if a straight line past it would stray too far, or if rule 9 keeps it.
8. A backlog that comes newest first, in batches of any size, compresses about as well as one that comes oldest first, even while live samples arrive. On a straight line it costs at most two points more, and elsewhere their number doesn't grow with the number of batches. Other orders may cost points for each gap that closes, and so may each lost sample, restart or stray within the backlog.
9. Once a sample is recorded, the tolerance at its time, and at every earlier time, never changes. A change of tolerance is replaced only by another with the same time, and canceled only by UNDEFINE of its signal. It's no gap: where a line crosses one, the last sample before it and the first at or after it are both kept.
10. A signal's definition never changes, and UNDEFINE can take it back only until the signal has a sample. That changes no answer about any other signal, then or later, and a name that's defined afresh inherits nothing.
11. Thinning to SAVINGS's `safe` count would leave every good sample within the tolerance asked for, and `estimate` equals `safe` over any period whose only tolerance is that one. Neither count draws a line across a gap or bad quality, or drops a point that rule 9 keeps.
12. Every time in a period at which CURVE shows no value lies in a row of GAPS, ends included, and no time strictly inside a row has a value.
13. However many gaps have closed in a signal, a later backlog and a page of its curve take about as long as if none had, which is at most three times as long. That holds at once, and while live samples arrive. Other controllers wait about as long too.

## Other rules
- A line's first and last samples are always kept. A switch holds its value only as far as its last good sample, so a controller should repeat it within the signal's silence.
- When a gap in an analog signal closes, the point where the line had resumed stays even if it's no bend, unless it was a lone sample. So does the point that a line began to grow backward from. The samples beside them are gone, and were measured against them.
- A switch may have any values, such as 0, 1 and 2. With 0 and 1, its average is the share of the time that it was on.
- A sample counts as a repeat if its time and number both fall in one unbroken series of recorded samples, and it agrees with the curve there, to the tolerance at its time.
- A batch's samples count as arriving in order of time, and those with the same time in the order of their lines. So if a clock is set back within one batch, only ties are refused, and the line breaks around the rest.
- An analog signal's late samples are compressed from their newest if their numbers lead up to the sample after their gap, and none follows the sample before it. Otherwise, or if their numbers are out of step with their times, that batch is compressed from its oldest.
- A redrawn value is rounded down to a millionth, and an average of the exact lines to the nearest.
- A signal may have any number of changes of tolerance.
- A datagram without a header gets no reply, and no reply is longer than its datagram.
- An engineer's connection is closed after a line of over 1,024 bytes, a line that takes over 30 seconds to arrive, or ten idle minutes.
