# Keeping Only the Bends

This server collects a plant's readings, such as pressures and temperatures, when there are far too many to keep. It stores only the points that it takes to redraw each signal within a tolerance that you choose, by swinging door compression. For a switch, it keeps every change.

Controllers send it numbered samples over UDP. It draws no line across samples that are missing or bad, and it repairs the line when late ones arrive. Engineers connect over TCP to read curves, time-weighted averages, and what a looser tolerance would save.

Before you rely on it, read [Limits that can cost readings](#limits-that-can-cost-readings).

## Try it

Build the server and start it. It runs until you press Ctrl-C, so give it a terminal of its own. It keeps what it stores in the folder `data`.

    stet build
    tmp/main --controllers 127.0.0.1:7001 --engineers 127.0.0.1:7002 --data data

In a second terminal, run these lines in bash. They make `send` act as a controller, and `ask` as an engineer.

    exec 3<>/dev/udp/127.0.0.1/7001 4<>/dev/tcp/127.0.0.1/7002
    send() { cat >&3 <<< "$1"; timeout 0.3 cat <&3; }
    ask() { echo "$1" >&4; timeout 0.3 cat <&4; }

Define a signal named `steam`. Its curve may be up to 0.5 from any sample, and it has a gap wherever samples are more than 60 seconds apart. In these examples, the lines that start with `#` are the replies.

    ask 'DEFINE steam analog 0.5 60'
    # OK

Send a batch of samples. `BATCH 1 7` gives the batch the id 1, and says that the controller is in its boot number 7. Each line after that has a signal, the sample's number, its time in seconds, its value and its quality. The reply has an `a` for each sample that was added.

    send 'BATCH 1 7
    steam 1 10 1 good
    steam 2 20 2.2 good
    steam 5 50 2 good'
    # ACK 1 aaa

Samples 3 and 4 haven't come, so the curve has a gap. List the gaps between the times 10 and 50, and then send those samples late.

    ask 'GAPS steam 10 50'
    # OK 1
    # 20 50 missing 3 4
    send 'BATCH 2 7
    steam 3 30 2.9 good
    steam 4 40 4 good'
    # ACK 2 aa

The line is now whole, and three points are enough for its five samples. List those, redraw the curve every 20 seconds, and take its average, which covers 40 seconds.

    ask 'POINTS steam 0 99'
    # OK 3
    # 10 1 start
    # 40 4 joined
    # 50 2 joined
    ask 'CURVE steam 25 65 20'
    # OK 3
    # 25 2.5
    # 45 3
    # 65 gap
    ask 'AVERAGE steam 0 99'
    # OK 2.625 40

Ask how many points a tolerance of 2.5 would keep, and then use that tolerance from the time 60 on.

    ask 'SAVINGS steam 0 99 2.5'
    # OK kept 3 safe 3 estimate 2
    ask 'RETUNE steam 60 2.5'
    # OK

## Limits that can cost readings

The server keeps the first of two samples that contradict each other, and there's no undo. It answers the second with `c`, and sending that again doesn't help. Only the controller is told, so a curve and its average can be wrong with nothing in GAPS to show it.

**Anyone who can reach the ports is trusted.** There's no sign-in, so listen only on a network that you trust.
- One datagram of made-up samples can take the place of a signal's next day of readings.
- One RETUNE can discard a signal's detail, as described below.
- Anyone can use up the 100,000 signals for good, within seconds, by defining names and sending each a sample.

**A controller's clock is trusted.** Times aren't checked against the server's.
- If the clock is set back, every sample whose time is already covered is lost, a switch's changes included, until the clock passes what's recorded. So an hour back loses up to an hour of readings.
- Any of those samples that fall in an old gap, or before the first sample, are added at the time that they carry. Such a *stray* may hold its gap open, even after the late samples that belong there have come. Strays that form a line shut out the late samples under it, and the curve and its average show the strays in their place.
- Samples that are dated in the future shut out the real ones for the time that they cover. Even one rules out any RETUNE up to its time. If the controller then goes quiet, GAPS shows a gap up to that sample, such as `restart`, in place of `unrecorded`.

**A controller has to label its samples with care.**
- Of two samples of a signal that have one time, the second to arrive is lost, even if their values are equal or it's a switch's change. Its number then counts as missing, so the curve has a gap there, and averages leave that time out. Give a signal's samples times that are at least a microsecond apart.
- Late samples that are sent under the wrong boot hold their gap open for good. They're added, with a `restart` on either side, and then get `c` under the right boot.
- A sample that's sent again with another value may be answered `r`, as a repeat, but the new value isn't recorded. Only the first is sure to stay within the tolerance.
- Samples of a signal that isn't defined are answered `u`, and aren't stored.

**An engineer's slip can be permanent.**
- A definition can't be changed or taken back once its signal has a sample, even a bad one. If its silence is shorter than the time between samples, for example, no line is ever drawn. The only cure is to define another name and have the controller send that, so check SIGNALS before the controller starts.
- Too loose a tolerance loses detail for good, until a later RETUNE tightens it. The samples that were dropped meanwhile can't be brought back.

## The protocol

Both sides speak lines of words. A time is in seconds since 1970, up to the year 9999, and a value is within ±10¹². Both are exact decimals of up to six places. Extra zeros are allowed, as in `1.5000000`, and only a number that would have to be rounded is refused. A signal's name has up to 128 letters, digits and `._-/:`. NOTES.md has the finer rules.

Two samples are *neighbors* if they have the same boot and quality, consecutive numbers, and no more than the signal's silence between them. A line is drawn only between good neighbors.

### Controllers

Each datagram is a batch, which may mix signals, in any order:

    BATCH id boot
    signal number time value quality
    …

- `id` is any whole number, and comes back in the reply as it was written.
- `boot` is a whole number below 2⁶⁴ that has to change whenever the numbering starts again, so it can be random. A larger boot makes every line malformed. Late samples go with the boot that they were taken in.
- `number` is a whole number below 2⁶³, and goes up by one with each sample of that signal.
- `quality` is `good`, `uncertain` or `bad`. Only a good sample's value is read, and another's can be any one word.

Once the batch is on disk, the reply is `ACK id` and a letter for each line: `a` added, `r` a repeat, `c` in conflict with what's recorded for that time, `u` an undefined signal, or `m` malformed. After `RETRY id` or no reply, send the batch again, which is always safe.

A backlog may come oldest first or newest first, in batches of any size, while live samples go on arriving. On a straight line, newest first costs at most two points more. Elsewhere it may keep different points, but about as many. Other orders may cost an analog signal about two points for each gap that closes, and a lost sample, a restart or a stray within a newest-first backlog may cost about as much. So samples in no order are hardly compressed: a flat line of 10,000, shuffled and sent one at a time, keeps about 3,700 points where two would do.

### Engineers

| Request | Reply |
|-|-|
| `DEFINE name analog tolerance silence`, `DEFINE name switch silence` | `OK`. Samples that are more than `silence` seconds apart have a gap between them. DEFINE can repeat a definition, but not change it. |
| `UNDEFINE name` | `OK`, once it's on disk. It takes back the definition of one signal that has no samples. |
| `RETUNE name from tolerance` | `OK`, once it's on disk. An analog signal has that tolerance from the time `from`, inclusive, until its next change. |
| `SIGNALS [from]` | A listing of the definitions, by name. A row ends with `retuned` unless the signal's only change is its defined tolerance at time 0. |
| `TOLERANCES name from to` | A listing of `time tolerance`: the change that's in force at `from`, with the time that it began, and each later one through `to`. |
| `POINTS name from to` | A listing of the kept points, as `time value start` or, if a line leads to it, `time value joined`. Where a line crosses `from` or `to`, the point beyond is included. |
| `CURVE name from to step` | A listing of `time value` every `step` seconds. Where there's no line, the value is `gap`, `uncertain` or `bad`. |
| `GAPS name from to` | A listing of all the time that has no line, as `from to reason`, in order of time. |
| `AVERAGE name from to` | `OK value seconds`: the curve's time-weighted average, and how much of the period had a line. It's `OK none 0` if none did. |
| `SAVINGS name from to tolerance` | `OK kept n safe n estimate n`: the points kept now, those left if they were thinned with every sample still within that tolerance, and a guess at how many it would have kept from the start. |

A listing is `OK n` and then n lines. After about 10,000 it stops, with the header `OK n more next`, and you ask again with `next` as `from`.

A request that's refused is answered with `ERR` and one word. Nothing has changed, unless the word is `unavailable`.

| Reply | Meaning |
|-|-|
| `ERR command` | There's no such command, or the line is too long. The server also closes the connection. |
| `ERR arguments` | An argument is missing, extra, malformed or out of range. |
| `ERR undefined` | There's no such signal, or it was taken back. |
| `ERR exists` | The name already has a different definition. |
| `ERR full` | There are already 100,000 signals. |
| `ERR switch` | RETUNE, TOLERANCES or SAVINGS named a switch, which has no tolerance. |
| `ERR recorded` | For UNDEFINE, the signal has a sample. For RETUNE, it has one at `from` or later. Samples of any quality count. |
| `ERR tighter` | SAVINGS asked about a tolerance below one that TOLERANCES lists for the period. |
| `ERR unavailable` | The server is too busy or its disk failed, and it may not know whether a change was saved. After this or no reply, send the request again later. |

#### UNDEFINE

The name becomes like one that was never defined. Its planned changes of tolerance are canceled, it no longer counts toward the 100,000 signals, and DEFINE can use it afresh. After `ERR unavailable` or no reply, send UNDEFINE again before you define the name. `ERR undefined` then means that it's already gone.

#### RETUNE

- A change has to be later than the signal's last sample. The server's clock plays no part.
- The defined tolerance counts as a change at time 0, so it can be replaced until the first sample comes. DEFINE still compares with the first definition, and repeating it undoes no change.
- Changes may be planned ahead, in any order, and one replaces another that has the same time. Repeating one that stands is always `OK`.
- A sample is compressed, and told from a conflict, by the tolerance at its own time, whenever it arrives. Nothing that's already stored is thinned.
- A line goes on through a change, and keeps the last sample before it and the first at or after it, even if the tolerance is the same on both sides.

#### GAPS

| Reason | From and to |
|-|-|
| `missing first last`, `restart`, `silence` | The samples on either side of a gap. It's listed if the period includes any time strictly between them. |
| `quality` | The same, for two samples that would be neighbors if their quality didn't differ. |
| `uncertain`, `bad` | The first and last of a series of such samples. |
| `unrecorded` | The period's start and the signal's first sample, or its last sample and the period's end, so a controller that has gone quiet shows here. With no samples, it's the whole period. The server's clock plays no part. |

#### SAVINGS

Only `safe` is a promise. `estimate` can miss either way, and on a steady noisy signal by a factor of two or more.

The dropped samples are gone, so SAVINGS compresses the kept points again, and never draws a line across a gap or bad quality. It cuts each line at the changes of tolerance, and thins each part by itself, so the points on either side of a change always count. If "asked" is the tolerance in the request and "own" is the part's, `safe` thins them by asked − own, and `estimate` by √(asked² − own²), rounded down to a millionth. So where asked and own are the same, the two are equal.

## Upgrading

Early builds stored their data differently, as src/older_data.stet describes. The first start on such a folder rewrites its files before the server listens, which took about two seconds for four million points. Those builds then refuse the folder, so take a copy first if you may want to go back.

## Speed

These figures were measured by hand, and yours will depend on the machine.

- On one core, the server took over 100,000 samples a second in large batches.
- With ten million points stored, it used 120 MB of memory, and averaged them all in about two seconds. With 64 million, AVERAGE took 14 seconds and SAVINGS 19.
- However many gaps have closed, a later backlog and a page of CURVE take about as long as if none had.
- Each change of tolerance that a signal's samples cross costs about as much as two more samples.
- Taking back a signal with 500,000 planned changes took a few milliseconds. Canceled changes stay on disk, where nothing reads them.

## What is proved, and what is only tested

`stet prove --thorough` checks the proofs, and `stet test --thorough --scripts` runs the tests. The numbers below are those of the rules in NOTES.md. An *added* sample is one that was answered `a`, and nothing is promised of the curve near any other.

### Proved

These hold for any samples and changes of tolerance, in any order of arrival.

- At the time of each good sample that was added, the curve is within that time's tolerance of it, rounding included. At that of a bad or uncertain one, it shows that quality. Nothing that comes later undoes that (1, 2).
- An added sample is joined to the nearest one on either side exactly if the two are neighbors, and every other gap stays a gap. Between bad or uncertain neighbors, the curve shows their quality (2, 4).
- A switch holds each value until the very time of its next neighbor, and each change that was added is a kept point (3). Every kept point, of any signal, is a real sample.
- A sample is added exactly when its time has no sample yet, and isn't between joined neighbors. Otherwise the curve stays as it was. At the time of an added sample, that same sample is a repeat, and another is a conflict if its boot or quality differs, or its value differs by more than twice the tolerance (4, 5).
- A change of tolerance is accepted exactly when it repeats one that stands, or is later than all of the signal's samples. It alters no kept point, and replaces only a change with the same time. No sample alters a change (9).
- Nothing that the server saves loses an added sample, or alters a definition or the tolerance up to a sample's time. A batch's sample only counts as added if it's then in the history, and no `ACK` is sent until the store has reported a successful save (6, 9, 10).
- UNDEFINE removes a signal exactly when it's defined and has no samples. No DEFINE, UNDEFINE, RETUNE or sample touches what's stored for another signal, and a name that's defined afresh inherits no sample or change (10).
- The compressor that SAVINGS uses keeps only points that it's given, and redraws the others within the tolerance that it's given. The square root behind `estimate` is exact (11).

`stet release` also proves that no datagram or request can cause a panic while it's being parsed.

The proofs are about what's stored, and the curve's value at one time. They trust the store to keep what it's given. They also assume that the data folder began empty and that only this program has written to it, and nothing checks that the rows in an existing one fit together.

### Only tested

- **The way in and out.** That covers what the parsers read, that each sample and request reaches the history as it was sent, that a save includes every batch that it acknowledges, and the limits on connections and signals. It also covers whether each reply is right and is made without a panic: an `ACK`'s id and letters, every listing and average, and both of SAVINGS's counts (10, 11, 12).
- **Crashes, power failures and full disks** (6). They're simulated, and one script also kills the built server.
- **Which points are kept:** no more than need be, those beside a change, and how many a repair or a newest-first backlog leaves (7, 8, 9).
- **The rest of the curve and the verdicts:** an analog curve's values between samples, whether a refused sample is a repeat or a conflict where the proofs leave that open, and that the order in which a batch is added doesn't change which samples are refused (5).
- **That closed gaps don't slow the server** (13). Another controller's wait is timed only by slow/large_plant.py, which is run by hand.

Many of these tests compare the server with a slow model that remembers every sample, on generated samples that are lost, repeated, delayed and contradicted. Of the replies to engineers, only those of TOLERANCES and SAVINGS are compared under generated changes of tolerance.

## The code

The modules are in src/. To see the main rule, start at `History.add`, in history.stet.

**A sample's way in:**

| Module | Its job |
|-|-|
| `main` | It opens the data folder and the two ports. |
| `intake`, `batches` | They receive and parse datagrams, save their samples, and reply. |
| `backlog` | It picks the order in which a batch's samples are added. |
| `state` | It holds all that's saved, which is the signals' definitions and their history. |
| `history` | It adds a sample or refuses it. Its parts `reading` and `searching` read back what's stored. |
| `stretch` | A *stretch* is a series of samples in which each is the neighbor of the next. A history is made of stretches, with breaks between them. This module joins two into one. |
| `compressor` | It decides which of a good stretch's samples to keep. |
| `door`, `back_door` | A *door* is the straight line from an analog signal's last kept point to its newest sample. It swings to each new sample until it would stray too far from one before, and then a point is kept. A *back door* does the same for samples that come newest first. |
| `tolerances` | It holds each signal's changes of tolerance. |

**A request's way through:** `talk` handles a connection, `requests` parses a line, and `queries` builds the reply, with the sums in `average` and `thinning`.

**Support:**

| Module | Its job |
|-|-|
| `units`, `samples`, `signals`, `segment`, `rejection` | They define the basic types. |
| `timeline` | It finds the stored row that's nearest to a time. |
| `signposts` | Closing a gap removes a row, which leaves a *scar* on disk that searches have to step over. A *signpost* says where a stretch with many scars begins, so that a search can skip them. |
| `older_data` | It has all that's done for data that older builds wrote. |

**Proofs.** The claims stand at the top of the functions that they're about, mostly in `history`, `state` and `intake`. Their terms are defined in `layout`, `line`, `tuned` and `series`, and the lemmas are in src/proofs/. The tools write the folders proofs/ and saved/ at the project's top.

**Tests:**

| Where | What it has |
|-|-|
| src/*.tests | Each has the tests of the module with the same name. |
| src/answers/ | It has a file for the replies to each query. |
| src/scenes/ | These run the whole server on a simulated network, disk and clock. |
| src/testing/ | It has the slow models, the generator of samples, and shared helpers. |
| test/, slow/ | These scripts run the built server. Those in slow/ are run by hand. |
