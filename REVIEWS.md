# Reviews

## 2027-01-08, at ef3261b: no bug found

I ran the built server, on real sockets:

- **Answers.** 4,700 generated signals, with lost, repeated and reordered batches, restarts, bad quality, RETUNEs, and very large and small times, values and numbers. The letters, POINTS, CURVE, GAPS, AVERAGE, TOLERANCES, and SAVINGS's `kept` and `safe` all agreed with an independent model in exact fractions.
- **Backlogs.** 240 of them, sent oldest first and newest first among live samples. Newest first cost at most 2 more points on lines, waves and steps, and 6 more than 214 on noise.
- **Edges.** Odd numerals, bytes that aren't text, CRLF, blank lines, empty and nearly full datagrams, a request that's cut off before its newline, the limits on names, lines, times and values, and pages at 9,999 to 10,001 rows.
- **Races and restarts.** 1,500 races of a first sample with UNDEFINE or RETUNE, and ten stops or kills while busy, which lost no acknowledged sample. A folder behind a link works. A second server on one folder is refused, and so is a journal or a table that's cut in half. I didn't try a power failure or a full disk.
- **Size.** 100,000 signals, each with samples. With 21 million points, AVERAGE and SAVINGS took 5 to 6 seconds, and batches were still acknowledged within about 10 ms. After 500,000 gaps were closed, a full page of CURVE took under a second.

### Known gaps, for the owner to decide

README.md or NOTES.md describes each of these, and each could hurt a user. The worst come first. Samples are written as `number time value`, and are good and of one boot unless it says otherwise.

1. **A slip in DEFINE can't be mended once a sample has come.** This is the open question in NOTES.md. After `DEFINE flow analog 0.5 6` and the samples `1 10 1`, `2 20 2`, AVERAGE gives `OK none 0`, and `UNDEFINE flow` gives `ERR recorded`. So the ticket's own example stays spoiled if the controller is already sending. A single bad sample is enough.
2. **One datagram, from anyone, can replace a day of readings for good.** From a second socket, with another boot, I sent 1,441 samples of value 9, a minute apart, all later than the signal's last. The real ones of value 1 then got `c`, AVERAGE gave `OK 9 86400`, and GAPS listed nothing in that day. There's no sign-in, no check against the server's clock, and no undo.
3. **A clock that's set back loses a switch's changes, and only the controller is told.** After `1 100 0`, `2 150 0`, the samples `3 110 1`, `4 120 0` get `cc`. `AVERAGE v 100 150` gives `OK 0 50`, as if it had never been on. SPEC.md says that every change is kept.
4. **Strays shut out the late samples of a gap.** After `1 10 1`, `5 50 1` and the strays `6 15 9`, `7 45 9`, the real samples 2 to 4 get `ccc`. `AVERAGE y 10 50` gives `OK 9 30`, though the signal was 1 throughout.
5. **One sample from the far future ends RETUNE for its signal.** After `2 4000000000 1`, `RETUNE f 100 2` gives `ERR recorded`. The time after the last real sample then shows in GAPS as `restart`, where a quiet controller would show as `unrecorded`.
6. **Of a switch's two changes at one time, the second is lost.** `1 10 0`, `2 20 1`, `3 20 0`, `4 30 0` get `aaca`, and leave a gap from 20 to 30.
7. **SAVINGS's `estimate` can be far out.** On 2,000 samples of noise at tolerance 2, it guessed 99 points for tolerance 4, which really keeps 36.
8. **`r` doesn't promise the tolerance if a sample is sent again with another value.** At tolerance 1, after `1 10 0`, `2 20 0`, `3 30 0`, the sample `2 20 1` gets `r`. After `4 40 -1.5`, the curve at 20 is -0.5, which is 1.5 from it. The first value is still within tolerance.

## 2027-01-08, at 185a2b3: one slowdown, and no lost data

I ran the built server where the first review didn't. These went well:

- **Old data.** Folders from the builds of fa30650 and 0c89b15, both stopped and killed, opened with the same answers as a fresh server's, and then took late samples, RETUNE and UNDEFINE. Those builds refuse the newer folder.
- **A failing disk.** With writes that fail at a limit on file size, and with slow syncs that fail while requests and their repeats race, nothing unsaved was acknowledged, and the server recovered. I didn't try a power failure or a disk that's really full.
- **Damaged files.** A flipped bit, or a missing journal or table, either changed no answer, stopped the start, or gave `ERR unavailable`. A folder that's removed, moved or replaced while in use gives `RETRY`.
- **Load.** With 40 long AVERAGEs at once, 60 full pages of CURVE, a client that never reads, or 900 idle ones, batches were still acknowledged within 40 ms. IPv6 and a half-closed connection work.
- **Size.** On one signal of 64 million points, AVERAGE took 14 seconds and SAVINGS 19. SIGNALS listed all of 100,000 signals, nearly all with the longest names, after a kill.

### Bug: after many gaps have closed, a newest-first backlog takes minutes, and holds up other controllers

**Input.** On a fresh server, define `n analog 0 60`, `p analog 0.5 60` and `other analog 1 60`. Sample i is good, of boot 1, and has the time 1800000000 + i. Batches have 1,500 lines, and each is sent once the last is acknowledged.

1. Give the plant some history: samples 0 to 3,999,999 of `n`, with random whole values below a million.
2. Send a week of `p`, all with the value 1: the even samples from 2 to 604,800, and then the odd ones, which close the gaps.
3. After a day's outage, send the live sample 691,201.
4. Ask `CURVE p 1800594801 1800604800 1`.
5. Send that day's backlog newest first, from 691,200 down to 604,801. Meanwhile, send a sample of `other` twice a second.

**The right answer** is for steps 4 and 5 to take about as long as they do when step 2 comes in order. README.md allows any order, and warns only of extra points. Either way, `p` ends up as one flat line of three or four points.

| | Step 2 in order | As above, in two runs |
|-|-|-|
| The page of CURVE | 0.2 s | 8 s, 13 s |
| The backlog | 2.4 s | 83 s, 128 s |
| The longest that `other` waited for an `ACK` | 0.06 s | 1.5 s, 2.1 s |

Every sample was added, and POINTS was right. It takes a great many closed gaps, and it passes: with a restart and an idle minute before step 4, those times were normal. Without step 1, and with 43,200 gaps, the backlog took 14 seconds in place of 2.

A backlog that comes newest first can itself slow CURVE. In place of step 2, I sent samples 259,200 down to 1, one to a datagram. After a live sample a day later, `CURVE p 1800000000 1800009999 1` took 9 seconds.

### A harmless mismatch

README.md says that more than six places "are refused". But the value `1.5000000` and the time `20.0000000` each get `a`, and are stored exactly. The README's sentence is probably what should change.

### More known gaps, for the owner to decide

These follow from README.md or NOTES.md, and aren't in the list above. The worst come first.

1. **One RETUNE, from anyone or by a slip, can discard a signal's detail for good.** At tolerance 0.5, after `1 10 1` and `RETUNE t 11 1000000000000`, the samples `2 20 1`, `3 30 900`, `4 40 1` get `aaa`. CURVE shows 1 at time 30, and `RETUNE t 11 0.5` gives `ERR recorded`.
2. **Anyone can use up the 100,000 signals for good, in ten seconds.** I defined names up to the limit, and sent each one bad sample. DEFINE then gives `ERR full`, and UNDEFINE gives `ERR recorded`.
3. **Late samples under the wrong boot hold their gap open for good.** After `1 10 0`, `2 20 0`, `5 50 0`, a controller sends `3 30 0`, `4 40 0` under its new boot, and gets `aa`. GAPS then shows `restart` from 20 to 30 and from 40 to 50, and the same samples under the right boot get `cc`.
4. **Samples in no order are hardly compressed.** A flat line of 10,000 samples, shuffled and sent one to a datagram, keeps 3,752 points where 2 would do. In shuffled batches of ten, it keeps 461.
