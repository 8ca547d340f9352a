# Keeping Only the Bends

A plant data collector. Controllers send numbered samples over UDP, and the server keeps only the points that it takes to redraw each signal within its tolerance, by swinging door compression. A switch keeps every change, and late samples close the gaps that they belong in. Engineers read curves, averages and possible savings over TCP, and can change a tolerance from a given time.

## Try it

    stet build
    tmp/main --controllers 127.0.0.1:7001 --engineers 127.0.0.1:7002 --data data

There's no sign-in, so listen only on a network that you trust. **Whoever can reach the ports can use up the 100,000 signals for good,** by defining names and sending each a sample.

Then, in bash:

    exec 3<>/dev/udp/127.0.0.1/7001 4<>/dev/tcp/127.0.0.1/7002
    send() { cat >&3 <<< "$1"; timeout 0.3 cat <&3; }
    ask() { echo "$1" >&4; timeout 0.3 cat <&4; }

    ask 'DEFINE steam analog 0.5 60'  # OK
    send $'BATCH 1 1\nsteam 1 10 1 good\nsteam 2 20 2.2 good\nsteam 5 50 2 good'  # ACK 1 aaa
    ask 'GAPS steam 0 99'             # OK 3 / 0 10 unrecorded / 20 50 missing 3 4 / 50 99 unrecorded
    send $'BATCH 2 1\nsteam 3 30 2.9 good\nsteam 4 40 4 good'  # ACK 2 aa
    ask 'POINTS steam 0 99'           # OK 3 / 10 1 start / 40 4 joined / 50 2 joined
    ask 'CURVE steam 25 65 20'        # OK 3 / 25 2.5 / 45 3 / 65 gap
    ask 'AVERAGE steam 0 99'          # OK 2.625 40
    ask 'SAVINGS steam 0 99 2.5'      # OK kept 3 safe 3 estimate 2

To act on SAVINGS, retune the signal from any time after its last sample:

    ask 'RETUNE steam 50 2.5'         # ERR recorded
    ask 'RETUNE steam 60 2.5'         # OK
    send $'BATCH 3 1\nsteam 6 60 2 good\nsteam 7 70 4 good\nsteam 8 80 2 good'  # ACK 3 aaa
    ask 'POINTS steam 50 99'          # OK 3 / 50 2 joined / 60 2 joined / 80 2 joined
    ask 'TOLERANCES steam 0 99'       # OK 2 / 0 0.5 / 60 2.5

To mend a slip in DEFINE, take it back before the signal's first sample, and define it again:

    ask 'DEFINE flow analog 0.5 6'    # OK
    ask 'DEFINE flow analog 0.5 60'   # ERR exists
    ask 'UNDEFINE flow'               # OK
    ask 'DEFINE flow analog 0.5 60'   # OK
    ask 'UNDEFINE steam'              # ERR recorded

The first start on an older build's data folder rewrites its files before it listens, which took about two seconds for four million points. Older builds then refuse the folder, so take a copy first if you may want to go back.

## The protocol

Both sides speak lines of words. A time is in seconds since 1970, up to the year 9999, and a value is within ±10¹². Both are exact decimals of up to six places. Extra zeros are allowed, as in `1.5000000`, and only a number that would have to be rounded is refused. A signal's name has up to 128 letters, digits and `._-/:`.

### Controllers

Each datagram is a batch, which may mix signals, in any order:

    BATCH id boot
    signal number time value quality
    …

- `id` is any whole number, and comes back in the reply as it was written.
- `number` is a whole number below 2⁶³, and goes up by one with each sample of that signal.
- `boot` is a whole number below 2⁶⁴ that has to change whenever the numbering starts again, so it can be random. A larger boot makes every line malformed. Late samples go with the boot that they were taken in. **If they're sent under the wrong one, they hold their gap open for good:** they're added, with a `restart` on either side, and then get `c` under the right one.
- `quality` is `good`, `uncertain` or `bad`. Only a good sample's value is read, and another's can be any one word.

Once the batch is on disk, the reply is `ACK id` and a letter for each line: `a` added, `r` a repeat, `c` in conflict with what's recorded for that time, `u` an undefined signal, or `m` malformed. After `RETRY id` or no reply, send the batch again, which is always safe.

**The first of two contradictory samples stays, and the other is lost.** It's answered with `c`, and sending it again doesn't help. That can cost real readings:

- **If a controller's clock is set back,** every sample whose time is already covered is lost, a switch's changes included, until the clock passes what's recorded. So an hour back loses up to an hour of readings. Any that fall in an old gap, or before the first sample, are added at the time they carry, among the older history.
- **Such a stray sample may hold a gap open,** even after the late samples that belong there have come. Strays that form a line shut out the late samples under it, and the curve and its average show the strays in their place.
- **Samples that are dated in the future shut out the real ones** for the time that they cover, and there's no undo. Times aren't checked against the server's clock.
- **If a switch changes twice at one time,** the change that arrives second is lost. So is the second of any two samples of a signal that have one time, even if their values are equal. Its number then counts as missing, so the curve has a gap up to the neighboring sample, and averages leave that time out. Give a signal's samples times that are at least a microsecond apart.

**A backlog may come oldest first or newest first,** in batches of any size, while live samples go on arriving. On a straight line, newest first costs at most two points more. Elsewhere it may keep different points, but about as many. Other orders may cost an analog signal about two points for each gap that closes, and a lost sample, a restart or a stray within a newest-first backlog may cost about as much. However many gaps have closed, a later backlog and a page of CURVE take about as long as if none had.

### Engineers

| Request | Reply |
|-|-|
| `DEFINE name analog tolerance silence`, `DEFINE name switch silence` | `OK`. Samples that are more than `silence` seconds apart have a gap between them. DEFINE can repeat a definition, but not change it. |
| `UNDEFINE name` | `OK`, once it's on disk. It takes back the definition of a signal that has no samples. |
| `RETUNE name from tolerance` | `OK`, once it's on disk. An analog signal has that tolerance from the time `from`, inclusive, until its next change. |
| `SIGNALS [from]` | A listing of the definitions, by name. A row ends with `retuned` unless the signal's only change is its defined tolerance at time 0. |
| `TOLERANCES name from to` | A listing of `time tolerance`: the change that's in force at `from`, with the time that it began, and each later one through `to`. |
| `POINTS name from to` | A listing of the kept points, as `time value start` or, if a line leads to it, `time value joined`. Where a line crosses `from` or `to`, the point beyond is included. |
| `CURVE name from to step` | A listing of `time value` every `step` seconds. Where there's no line, the value is `gap`, `uncertain` or `bad`. |
| `GAPS name from to` | A listing of all the time that has no line, as `from to reason`, in order of time. |
| `AVERAGE name from to` | `OK value seconds`: the curve's time-weighted average, and how much of the period had a line. It's `OK none 0` if none did. |
| `SAVINGS name from to tolerance` | `OK kept n safe n estimate n`: the points kept now, those left if they were thinned with every sample still within that tolerance, and a guess at how many it would have kept from the start. |

**A definition can only be taken back until the signal's first sample,** since an acknowledged sample is never lost. So check SIGNALS before the controller starts sending. Once a sample has come, a slip in DEFINE can only be mended by defining another name, and having the controller send that. UNDEFINE has these replies:

| Reply | Meaning |
|-|-|
| `OK` | The name is like one that was never defined. Its planned changes of tolerance are canceled, it no longer counts toward the limit of 100,000 signals, and its samples are answered `u` until DEFINE uses it afresh. |
| `ERR arguments` | The request doesn't have exactly one name. There are no patterns. Nothing changes. |
| `ERR undefined` | The name isn't defined, or was already taken back. Nothing changes. |
| `ERR recorded` | The signal has a sample, of any quality. Nothing changes. |
| `ERR unavailable` | The server couldn't save it, or can't tell whether it did. After this or no reply, send it again before you define the name afresh. `ERR undefined` then means that it's already gone. |

**A change of tolerance has to be later than the signal's last sample,** of any quality, or the reply is `ERR recorded`. The server's clock plays no part, so **a sample that's dated in the future rules out any change up to its time.**

- The defined tolerance counts as a change at time 0, so it can be replaced until the first sample comes. DEFINE still compares with the first definition, and repeating it undoes no change.
- Changes may be planned ahead, in any order, and one replaces another that has the same time. Repeating one that stands is always `OK`, so after no reply or `ERR unavailable`, send it again.
- A sample is compressed, and told from a conflict, by the tolerance at its own time, whenever it arrives. Nothing that's already stored is thinned.
- **A RETUNE to too loose a tolerance loses detail for good,** until a later one tightens it. The samples that were dropped meanwhile can't be brought back.
- A line goes on through a change, and keeps the last sample before it and the first at or after it, even if the tolerance is the same on both sides.

GAPS gives these reasons:

| Reason | From and to |
|-|-|
| `missing first last`, `restart`, `silence` | The samples on either side of a gap. It's listed if the period includes any time strictly between them. |
| `quality` | The same, for two neighbors that differ in quality and have no other gap between them. |
| `uncertain`, `bad` | The first and last of a series of such samples. |
| `unrecorded` | The period's start and the signal's first sample, or its last sample and the period's end, so a controller that has gone quiet shows here. With no samples, it's the whole period. The server's clock plays no part. |

The dropped samples are gone, so SAVINGS compresses the kept points again, and never draws a line across a gap or bad quality. It cuts each line at the changes of tolerance, and thins each part by itself, so the points on either side of a change always count. If "asked" is the tolerance in the request and "own" is the part's, `safe` thins them by asked − own, and `estimate` by √(asked² − own²), rounded down to a millionth. So where asked and own are the same, the two are equal. If asked is below any that TOLERANCES lists for the period, the reply is `ERR tighter`. **Only `safe` is a promise.** `estimate` can miss either way, and on a steady noisy signal by a factor of two or more.

A listing is `OK n` and then n lines. After about 10,000 it stops, with the header `OK n more next`, and you ask again with `next` as `from`.

A rejection is `ERR` and a word that src/rejection.stet explains. `ERR command` also closes the connection. `ERR unavailable` means to try again later.

## How sure each rule is

The numbers are those of the rules in NOTES.md. An *added* sample is one that's answered `a`. Nothing here promises that the curve is near a sample that's answered `c`, or one that's sent again with another value.

**Proved of the curve,** for any samples and changes of tolerance, in any order of arrival (src/history.stet):
- At the time of each good sample that was added, the curve is within the tolerance for that time, rounding included. No later sample or change undoes that (1).
- At the time of each bad or uncertain sample that was added, the curve shows that quality (2).
- When a sample is added, it's joined to the nearest one on either side exactly if the two are *neighbors*: they have the same boot and quality, consecutive numbers, and no more than the signal's silence between them. Every other gap stays a gap. Between bad or uncertain neighbors, the curve shows their quality (2, 4).
- A switch holds each value until the very time of its next neighbor, and each change that was added is a kept point (3).
- Every kept point is a real sample.

**Proved of repeats, conflicts and RETUNE** (src/history.stet):
- A sample is added exactly when its time has no sample yet, and isn't between two neighbors that are joined. Otherwise the curve stays as it was (5).
- An added sample that's sent again is a repeat (4).
- A sample with the time of an added one is a conflict if its boot or quality differs, or if its value differs by more than twice the tolerance (5).
- A change of tolerance is accepted exactly when it repeats one that stands, or is later than all of the signal's samples. It alters no kept point, and replaces only a change with the same time. No sample alters a change (9).

**Proved of everything that the server saves** (src/state.stet):
- It loses no added sample, and never alters the tolerance at or before a sample's time (6, 9).
- It never alters a definition, and removes only a signal that has no samples. This is also checked at run time (10).
- UNDEFINE removes the signal exactly when the name is defined and has no samples. Otherwise it changes nothing (6, 10).
- No DEFINE, UNDEFINE, RETUNE or sample touches what's stored for another signal (10).
- A name that's defined afresh starts with no samples, and no earlier change of tolerance (10).

**Also proved:**
- A batch's sample only counts as added if it's then in the history, and no `ACK` is sent until the store has reported a successful save (6, src/intake.stet).
- The compressor that SAVINGS thins with keeps only points that it's given, and redraws the others within the tolerance that it's given (src/series.stet).
- The tolerance that `estimate` thins by is exactly √(asked² − own²), rounded down to a millionth (11, src/thinning.stet).
- No datagram or request can cause a panic while it's being parsed.

**Where the proofs stop.** They're about what's stored, and the curve's value at one time, and they leave out these things:
- **The way in and out is only tested:** that each sample and request reaches the history as it was sent, that a save includes every batch that it acknowledges, and that each reply is right and is made without a panic. That goes for an `ACK`'s id and letters, every listing and average, and both of SAVINGS's counts.
- **Surviving a crash or a power failure is only tested.** The proofs trust the store to keep what it's given.
- **They assume that the data folder began empty,** and that only this program has written to it. Nothing checks that the rows in an existing one fit together.

**Only tested:**
- That no more points are kept than need be (7), which ones a repair keeps, and that those beside a change of tolerance are kept (9). Generated samples are lost, repeated, delayed and contradicted, with changes of tolerance among them, and after each one the history is compared with a model that remembers them all (src/testing/model.tests).
- That a backlog that comes newest first keeps only its bends, however it's cut into batches (8), and that the order in which a batch's samples are added doesn't change which are refused (src/intake.tests).
- Against that model too: an analog curve's values between its samples, and whether a refused sample is a repeat or a conflict, where the proofs leave that open (5).
- POINTS, GAPS, CURVE, AVERAGE and TOLERANCES, against the model, over generated periods and in small pages. AVERAGE is also compared with the samples' own average, and GAPS with CURVE (12). Of these, only TOLERANCES is given generated changes of tolerance.
- That the replies about a signal are the same whatever other definitions were taken back, its own earlier ones included (10). Generated requests and samples for several names are compared with a model that keeps each definition apart (src/state.tests).
- That UNDEFINE frees the name, and a place among the 100,000 signals, for DEFINE to use.
- That acknowledged samples, and each RETUNE and UNDEFINE that was answered `OK`, survive crashes, power failures and full disks (6). test/plant.py also kills the built server, and checks every sample against its replies.
- SAVINGS's counts, against a slow compressor, on generated signals, changes and periods: thinning to `safe` leaves every good sample within the tolerance asked for, `estimate` equals `safe` at the signal's own, and neither crosses a gap, bad quality or a change (11).
- That closed gaps don't slow a backlog or a curve (13). test/speed.py and test/drawn_speed.py time the built server against one that got the same samples in order. slow/large_plant.py does so with four million points, and also times another controller's wait. It's run by hand.
- What the parsers read, and a connection's limits.

On one core, it took over 100,000 samples a second in large batches. With ten million points stored it used 120 MB of memory, and averaged them all in about two seconds. A signal with 5,000 changes over 600,000 samples was about as fast as one with none, since each change that its samples cross costs about as much as two more samples. Taking back a signal with 500,000 planned changes took a few milliseconds. Canceled changes stay on disk, where nothing reads them.

## The code

Samples pass through `intake`, `batches` and `state`, in the order that `backlog` picks, to `history`, which stores them as a `stretch` of samples with no gap, and finds them again by `timeline`. A removed row slows every search that passes it, so no point's row is removed, and `signposts` leads searches past those of stretches. Each good stretch has a `compressor`, which uses a `door` for an analog signal, and a `back_door` if its line grows back in time. `tolerances` holds each signal's changes. Requests pass through `talk` and `requests` to `queries`. The history's claims use terms that `layout`, `line` and `tuned` define, and the lemmas behind them are in src/proofs/.
