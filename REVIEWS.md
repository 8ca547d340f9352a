# Reviews

## 2027-01-08, at ef3261b: no bug found

I ran the built server, on real sockets:

- **Answers.** 4,700 generated signals, with lost, repeated and reordered batches, restarts, bad quality, RETUNEs, and very large and small times, values and numbers. The letters, POINTS, CURVE, GAPS, AVERAGE, TOLERANCES, and SAVINGS's `kept` and `safe` all agreed with an independent model in exact fractions.
- **Backlogs.** 240 of them, sent oldest first and newest first among live samples. Newest first cost at most 2 more points on lines, waves and steps, and 6 more than 214 on noise.
- **Edges.** Odd numerals, bytes that aren't text, CRLF, blank lines, empty and nearly full datagrams, a request that's cut off before its newline, the limits on names, lines, times and values, and pages at 9,999 to 10,001 rows.
- **Races and restarts.** 1,500 races of a first sample with UNDEFINE or RETUNE, and ten stops or kills while busy, which lost no acknowledged sample. A folder behind a link works. A second server on one folder is refused, and so is a journal or a table that's cut in half. I didn't try a power failure or a full disk.
- **Size.** 100,000 signals, each with samples. With 21 million points, AVERAGE and SAVINGS took 5 to 6 seconds, and batches were still acknowledged within about 10 ms. After 500,000 gaps were closed, a full page of CURVE took under a second.

### Known gaps, for the owner to decide

README.md or NOTES.md describes each of these, and each could hurt a user. The worst come first. Samples are written as `number time value`, and are good and of one boot unless it says otherwise.

1. **A slip in DEFINE can't be mended once a sample has come.** This is the open question in NOTES.md. After `DEFINE flow analog 0.5 6` and the samples `1 10 1`, `2 20 2`, AVERAGE gives `OK none 0`, and `UNDEFINE flow` gives `ERR recorded`. So the ticket's own example stays spoiled if the controller is already sending. A single bad sample is enough.
2. **One datagram, from anyone, can replace a day of readings for good.** From a second socket, with another boot, I sent 1,441 samples of value 9, a minute apart, all later than the signal's last. The real ones of value 1 then got `c`, AVERAGE gave `OK 9 86400`, and GAPS listed nothing in that day. There's no sign-in, no check against the server's clock, and no undo.
3. **A clock that's set back loses a switch's changes, and only the controller is told.** After `1 100 0`, `2 150 0`, the samples `3 110 1`, `4 120 0` get `cc`. `AVERAGE v 100 150` gives `OK 0 50`, as if it had never been on. SPEC.md says that every change is kept.
4. **Strays shut out the late samples of a gap.** After `1 10 1`, `5 50 1` and the strays `6 15 9`, `7 45 9`, the real samples 2 to 4 get `ccc`. `AVERAGE y 10 50` gives `OK 9 30`, though the signal was 1 throughout.
5. **One sample from the far future ends RETUNE for its signal.** After `2 4000000000 1`, `RETUNE f 100 2` gives `ERR recorded`. The time after the last real sample then shows in GAPS as `restart`, where a quiet controller would show as `unrecorded`.
6. **Of a switch's two changes at one time, the second is lost.** `1 10 0`, `2 20 1`, `3 20 0`, `4 30 0` get `aaca`, and leave a gap from 20 to 30.
7. **SAVINGS's `estimate` can be far out.** On 2,000 samples of noise at tolerance 2, it guessed 99 points for tolerance 4, which really keeps 36.
8. **`r` doesn't promise the tolerance if a sample is sent again with another value.** At tolerance 1, after `1 10 0`, `2 20 0`, `3 30 0`, the sample `2 20 1` gets `r`. After `4 40 -1.5`, the curve at 20 is -0.5, which is 1.5 from it. The first value is still within tolerance.
