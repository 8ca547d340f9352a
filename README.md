# Keeping Only the Bends

A plant data collector. Controllers send numbered samples over UDP, and the server keeps only the points that it takes to redraw each signal within its tolerance, by swinging door compression. A switch keeps every change, and late samples close the gaps that they belong in. Engineers read curves, averages and possible savings over TCP, and can change a tolerance from a given time.

## Try it

    stet build
    tmp/main --controllers 127.0.0.1:7001 --engineers 127.0.0.1:7002 --data data

There's no sign-in, so listen only on a network that you trust. Then, in bash:

    exec 3<>/dev/udp/127.0.0.1/7001 4<>/dev/tcp/127.0.0.1/7002
    send() { cat >&3 <<< "$1"; timeout 0.3 cat <&3; }
    ask() { echo "$1" >&4; timeout 0.3 cat <&4; }

    ask 'DEFINE steam analog 0.5 60'  # OK
    send $'BATCH 1 1\nsteam 1 10 1 good\nsteam 2 20 2.2 good\nsteam 5 50 2 good'  # ACK 1 aaa
    ask 'GAPS steam 0 99'             # OK 3 / 0 10 unrecorded / 20 50 missing 3 4 / 50 99 unrecorded
    send $'BATCH 2 1\nsteam 3 30 2.9 good\nsteam 4 40 4 good'  # ACK 2 aa
    ask 'POINTS steam 0 99'           # OK 3 / 10 1 start / 40 4 joined / 50 2 joined
    ask 'CURVE steam 25 65 20'        # OK 3 / 25 2.5 / 45 3 / 65 gap
    ask 'AVERAGE steam 0 99'          # OK 2.625 40
    ask 'SAVINGS steam 0 99 2.5'      # OK kept 3 safe 3 estimate 2

To act on SAVINGS, retune the signal from any time after its last sample:

    ask 'RETUNE steam 50 2.5'         # ERR recorded
    ask 'RETUNE steam 60 2.5'         # OK
    send $'BATCH 3 1\nsteam 6 60 2 good\nsteam 7 70 4 good\nsteam 8 80 2 good'  # ACK 3 aaa
    ask 'POINTS steam 50 99'          # OK 3 / 50 2 joined / 60 2 joined / 80 2 joined
    ask 'TOLERANCES steam 0 99'       # OK 2 / 0 0.5 / 60 2.5

To mend a slip in DEFINE, take it back before the signal's first sample, and define it again:

    ask 'DEFINE flow analog 0.5 6'    # OK
    ask 'DEFINE flow analog 0.5 60'   # ERR exists
    ask 'UNDEFINE flow'               # OK
    ask 'DEFINE flow analog 0.5 60'   # OK
    ask 'UNDEFINE steam'              # ERR recorded

## The protocol

Both sides speak lines of words. A time is in seconds since 1970, up to the year 9999, and a value is within ±10¹². Both are exact decimals of up to six places, and more places are refused. A signal's name has up to 128 letters, digits and `._-/:`.

### Controllers

Each datagram is a batch, which may mix signals, in any order:

    BATCH id boot
    signal number time value quality
    …

- `id` is any whole number, and comes back in the reply as it was written.
- `number` is a whole number below 2⁶³, and goes up by one with each sample of that signal.
- `boot` is a whole number below 2⁶⁴ that has to change whenever the numbering starts again, so it can be random. Late samples go with the boot that they were taken in. A larger boot makes every line malformed.
- `quality` is `good`, `uncertain` or `bad`. Only a good sample's value is read, and another's can be any one word.

Once the batch is on disk, the reply is `ACK id` and a letter for each line: `a` added, `r` a repeat, `c` in conflict with what's recorded for that time, `u` an undefined signal, or `m` malformed. After `RETRY id` or no reply, send the batch again, which is always safe.

**The first of two contradictory samples stays, and the other is lost.** It's answered with `c`, and sending it again doesn't help. That can cost real readings:

- **If a controller's clock is set back,** every sample whose time is already covered is lost, a switch's changes included, until the clock passes what's recorded. So an hour back loses up to an hour of readings. Any that fall in an old gap, or before the first sample, are added at the time they carry, among the older history.
- **Such a stray sample may hold a gap open,** even after the late samples that belong there have come. Strays that form a line shut out the late samples under it, and the curve and its average show the strays in their place.
- **Samples that are dated in the future shut out the real ones** for the time that they cover, and there's no undo. Times aren't checked against the server's clock.
- **If a switch changes twice at one time,** the change that arrives second is lost. So is the second of any two samples of a signal that have one time, even if their values are equal. Its number then counts as missing, so the curve has a gap up to the neighboring sample, and averages leave that time out. Give a signal's samples times that are at least a microsecond apart.

**A backlog may come oldest first or newest first,** in batches of any size, while live samples go on arriving. On a straight line, newest first costs at most two points more. Elsewhere it may keep different points, but about as many. Other orders may cost an analog signal about two points for each gap that closes, and a lost sample, a restart or a stray within a newest-first backlog may cost about as much.

### Engineers

| Request | Reply |
|-|-|
| `DEFINE name analog tolerance silence`, `DEFINE name switch silence` | `OK`. Samples that are more than `silence` seconds apart have a gap between them. DEFINE can repeat a definition, but not change it. |
| `UNDEFINE name` | `OK`, once it's on disk. It takes back the definition of a signal that has no samples. |
| `RETUNE name from tolerance` | `OK`, once it's on disk. An analog signal has that tolerance from the time `from`, inclusive, until its next change. |
| `SIGNALS [from]` | A listing of the definitions, by name. A row ends with `retuned` unless the signal's only change is its defined tolerance at time 0. |
| `TOLERANCES name from to` | A listing of `time tolerance`: the change that's in force at `from`, with the time that it began, and each later one through `to`. |
| `POINTS name from to` | A listing of the kept points, as `time value start` or, if a line leads to it, `time value joined`. Where a line crosses `from` or `to`, the point beyond is included. |
| `CURVE name from to step` | A listing of `time value` every `step` seconds. Where there's no line, the value is `gap`, `uncertain` or `bad`. |
| `GAPS name from to` | A listing of all the time that has no line, as `from to reason`, in order of time. |
| `AVERAGE name from to` | `OK value seconds`: the curve's time-weighted average, and how much of the period had a line. It's `OK none 0` if none did. |
| `SAVINGS name from to tolerance` | `OK kept n safe n estimate n`: the points kept now, those left if they were thinned with every sample still within that tolerance, and a guess at how many it would have kept from the start. |

**A definition can only be taken back until the signal's first sample,** since an acknowledged sample is never lost. So check SIGNALS before the controller starts sending. UNDEFINE has these replies:

| Reply | Meaning |
|-|-|
| `OK` | The name is like one that was never defined. Its planned changes of tolerance are canceled, it no longer counts toward the limit of 100,000 signals, and its samples are answered `u` until DEFINE uses it afresh. |
| `ERR arguments` | The request doesn't have exactly one name. There are no patterns. Nothing changes. |
| `ERR undefined` | The name isn't defined, or was already taken back. Nothing changes. |
| `ERR recorded` | The signal has a sample, of any quality. Nothing changes. |
| `ERR unavailable` | The server couldn't save it, or can't tell whether it did. After this or no reply, send it again before you define the name afresh. `ERR undefined` then means that it's already gone. |

**A change of tolerance has to be later than the signal's last sample,** of any quality, or the reply is `ERR recorded`. The server's clock plays no part, so **a sample that's dated in the future rules out any change up to its time.**

- The defined tolerance counts as a change at time 0, so it can be replaced until the first sample comes. DEFINE still compares with the first definition, and repeating it undoes no change.
- Changes may be planned ahead, in any order, and one replaces another that has the same time. Repeating one that stands is always `OK`, so after no reply or `ERR unavailable`, send it again.
- A sample is compressed, and told from a conflict, by the tolerance at its own time, whenever it arrives. Nothing that's already stored is thinned.
- A line goes on through a change, and keeps the last sample before it and the first at or after it, even if the tolerance is the same on both sides.

GAPS gives these reasons:

| Reason | From and to |
|-|-|
| `missing first last`, `restart`, `silence` | The samples on either side of a gap. It's listed if the period includes any time strictly between them. |
| `quality` | The same, for two neighbors that differ in quality and have no other gap between them. |
| `uncertain`, `bad` | The first and last of a series of such samples. |
| `unrecorded` | The period's start and the signal's first sample, or its last sample and the period's end, so a controller that has gone quiet shows here. With no samples, it's the whole period. The server's clock plays no part. |

The dropped samples are gone, so SAVINGS compresses the kept points again, and never draws a line across a gap or bad quality. It cuts each line at the changes of tolerance, and thins each part by itself, so the points on either side of a change always count. If "asked" is the tolerance in the request and "own" is the part's, `safe` thins them by asked − own, and `estimate` by √(asked² − own²), rounded down to a millionth. So where asked and own are the same, the two are equal. If asked is below any that TOLERANCES lists for the period, the reply is `ERR tighter`. **Only `safe` is a promise.** `estimate` can miss either way, and on a steady noisy signal by a factor of two or more.

A listing is `OK n` and then n lines. After about 10,000 it stops, with the header `OK n more next`, and you ask again with `next` as `from`.

A rejection is `ERR` and a word that src/rejection.stet explains. `ERR command` also closes the connection. `ERR unavailable` means to try again later.

## How sure each rule is

The numbers are those of the rules in NOTES.md.

**Proved of the stored history,** for any samples and changes of tolerance, in any order of arrival (src/history.stet, in terms that src/layout.stet, src/line.stet and src/tuned.stet define):
- At the time of each good sample that was added, the curve is within the tolerance that's in force at that time, rounding included. It stays so through every later repair or change. At the time of any other added sample, it shows that sample's quality (1, 2).
- A new sample closes a gap exactly when it and the near end of the nearest stretch are neighbors: their numbers follow on in the same boot, their quality is the same, and they're no further apart than the signal allows. Every other gap stays a gap, and the time between two bad or uncertain neighbors shows their quality (2, 4).
- A switch's curve holds each sample's value until the very time of its next neighbor, and each change is a kept point. Every kept point is a real sample (3).
- A sample is added exactly when nothing covers its time, and otherwise changes no stretch or point. One that was added is a repeat if it's sent again. One with the same time as an added one is a conflict if its boot or quality differs, or its value differs by more than twice the tolerance at that time (4, 10).
- A change of tolerance is taken exactly when it already stands or is later than every sample. It replaces only one with the same time, and touches no stretch or point. No sample adds, alters or removes a change (14, 15).
- A signal's stretches never overlap, its bookmark is the stretch that its last sample fell in, and its samples never touch another signal's stretches or points.

**Proved of everything that the server saves** (src/state.stet): it leaves the history as those proofs need it, loses no sample that was added, leaves the tolerance as it was at each sample's time and all earlier times, never redefines a signal, and removes only one that has no samples (1, 5, 11, 14).

**Proved of taking back a definition** (src/state.stet):
- It's done exactly when the name is defined and has no samples, and there's then one signal fewer. Otherwise nothing changes (5, 11).
- Neither it, nor any definition, change of tolerance or sample before or after it, touches another signal's definition, stretches, points or changes (17).
- A name that's defined afresh starts with no stretch, point or stored change (18).

These proofs trust the store's tables to do what they claim. They start from an empty folder, and nothing checks that the rows in an existing one fit together. They begin where a sample is handed to the history, and stop at the value that's looked up for one time. So that each sample in a datagram gets that far, and that each reply is made correctly, are only tested.

**Also proved:**
- The code that records a batch calls a sample added only if it's then in the history, and a batch is acknowledged only after the store has reported a change saved (5, src/intake.stet). It's only tested that this change records every batch, that `r` and `c` are the history's own answers, and that each reply has its own batch's id and letters.
- For any unbroken series of good samples, the points that the compressor keeps are real samples, and redraw every other one within the tolerance (src/series.stet). SAVINGS thins with that compressor.
- The tolerance that's worked out for SAVINGS's `estimate` is exactly √(asked² − own²), rounded down to a millionth, and is 0 if those are the same (8, src/thinning.stet). The counting is only tested.
- No datagram or request can make a parser panic.

**Only tested:**
- That no more points are kept than need be (6), which ones a repair keeps, and that those beside a change of tolerance are kept (16). Generated samples are lost, repeated, delayed and contradicted, with changes of tolerance among them, and after each one the history is compared with a model that remembers them all (src/model.tests).
- That a backlog that comes newest first keeps only its bends, however it's cut into batches (13), and that the order in which a batch's samples are added doesn't change which are refused (src/intake.tests).
- Against that model too: an analog curve's values between its samples, and whether any other sample at a covered time is a repeat or a conflict (10).
- POINTS, GAPS, CURVE, AVERAGE and TOLERANCES, against the model, over generated periods and in small pages. AVERAGE is also compared with the samples' own average, and GAPS with CURVE (12). Of these, only TOLERANCES is given generated changes of tolerance.
- That the replies about a signal are the same whatever other definitions were taken back, its own earlier ones included (17, 18). Generated requests and samples for several names are compared with a model that keeps each definition apart (src/state.tests).
- That acknowledged samples, and each RETUNE and UNDEFINE that was answered `OK`, survive crashes, power failures and full disks (5, 15, 19). test/plant.py also kills the built server, and checks every sample against its replies.
- SAVINGS's counts, against a slow compressor, on generated signals, changes and periods: thinning to `safe` leaves every good sample within the tolerance asked for, `estimate` equals `safe` at the signal's own, and neither crosses a gap, bad quality or a change (7, 8, 9).
- What the parsers read, and a connection's limits.

**Checked at run time** as well as proved: a signal is never redefined, or removed once it has a sample.

On one core, it took over 100,000 samples a second in large batches. With ten million points stored it used 120 MB of memory, and averaged them all in about two seconds. A signal with 5,000 changes over 600,000 samples was about as fast as one with none, since each change that its samples cross costs about as much as two more samples. Taking back a signal with 500,000 planned changes took a few milliseconds. Canceled changes stay on disk, where nothing reads them.

## The code

Samples pass through `intake`, `batches` and `state`, in the order that `backlog` picks, to `history`, which stores them as a `stretch` of samples with no gap, and finds them again by `timeline`. Each good stretch has a `compressor`, which uses a `door` for an analog signal, and a `back_door` if its line grows back in time. `tolerances` holds each signal's changes. Requests pass through `talk` and `requests` to `queries`. The lemmas behind the history's claims are in src/proofs/.
