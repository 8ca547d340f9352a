import random
import ./intake { record_lines }
import ./segment { Point }
import ./signals { Change }
import ./state { State }
import ./testing/model_compressor
import ./testing/plant { SmallTolerance }
import ./testing/states { ask, number_in, send, state_with }
import ./units { format, one }

// Each batch lists its own samples oldest first.
fn send_newest_first(edit state: State, lines: [Text], batch_size: Int) {
  for batch in lines.reversed().chunks(batch_size) { send(edit state, batch.reversed()) }
}

fn drawn_at(state: State, name: Str, time: Int) -> Int {
  number_in(ask(state, "CURVE {name} {time} {time} 1")[1], 1)
}

test "a flat backlog that comes newest first keeps at most four points" {
  var state = state_with(["flat analog 0.5 60"])
  lines = List.filled_by(1000, i => "flat {i + 1} {i + 1} 5 good")
  send_newest_first(edit state, lines, each(1, 10))

  points = ask(state, "POINTS flat 0 9999")[1..]
  expect points.size <= 4
  expect points.first() == "1 5 start" and points.last() == "1000 5 joined"
  expect ask(state, "AVERAGE flat 0 9999") == ["OK 5 999"]
}

test "a backlog is compressed while live samples go on arriving" {
  var state = state_with(["ramp analog 0 60"]), numbers = List.filled_by(100, i => i + 1)
  for i in 0..100 { numbers.extend([201 + i, 200 - i]) }
  for n in numbers { send(edit state, ["ramp {n} {n} {2 * n} good"]) }

  expect ask(state, "POINTS ramp 0 999")[1..].size <= 4
  expect ask(state, "GAPS ramp 1 300") == ["OK 0"]
  expect ask(state, "CURVE ramp 150 150 1") == ["OK 1", "150 300"]
}

test "a wave keeps about as few points newest first as in order" {
  values = List.filled_by(3600, i => (80.0 + 5.0 * (F64(i + 1) / 300.0).sin()).to_fixed(3))
  lines = List.filled_by(3600, i => "wave {i + 1} {i + 1} {values[i]} good")
  var in_order = state_with(["wave analog 0.05 60"]), backward = state_with(["wave analog 0.05 60"])
  batch_size = each(1, 10, 60)
  for batch in lines.chunks(batch_size) { send(edit in_order, batch) }
  send_newest_first(edit backward, lines, batch_size)

  expect ask(in_order, "POINTS wave 0 9999")[0] == "OK 33"
  expect ask(backward, "POINTS wave 0 9999")[1..].size <= 45
  for i, value in values {
    sample = units.parse(value) else panic("it's a decimal")
    expect (drawn_at(backward, "wave", i + 1) - sample).abs() <= 50_000
  }
}

test "a line that's stretched at both ends stays near the samples in its middle" {
  var state = state_with(["both analog 1 60"])
  send(edit state, ["both 3 30 0 good", "both 4 40 0.9 good", "both 5 50 0 good"])
  send(edit state, ["both 2 20 -0.2 good"])
  send(edit state, ["both 6 60 -0.2 good"])
  expect -100_000 <= drawn_at(state, "both", 40) <= 1_900_000
}

test "a flat line keeps the samples beside a change, and at most two more newest first" {
  lines = List.filled_by(300, i => "level {i + 1} {10 * (i + 1)} 5 good")
  var in_order = state_with(["level analog 0.5 60"])
  in_order.retune("level", Change { time: 2000 * one, tolerance: one })
  var backward = copy in_order
  send(edit in_order, lines)
  send_newest_first(edit backward, lines, each(1, 10))

  expected: List<Text> = ["10 5 start", "1990 5 joined", "2000 5 joined", "3000 5 joined"]
  points = ask(backward, "POINTS level 0 9999")[1..]
  expect ask(in_order, "POINTS level 0 9999")[1..] == expected
  expect expected.all(point => points.has(point)) and points.size <= 6
}

// ## Backlogs of any size, in batches of any size

type Slope = Int where -5 <= it <= 5

// A controller comes back after an outage. It sends its backlog newest first and its live samples
// oldest first, in the same batches or in their own. A batch lists its lines in any order, and may
// repeat some, or those of the batch before.
fn catch_up(edit rng: random.Rng, edit state: State, backlog: [Text], live: [Text]) {
  var unsent = backlog.size, sent_live = 0
  largest = 1 + rng.below(20)
  while unsent > 0 or sent_live < live.size {
    start = max(unsent - rng.below(largest + 1), 0)
    end = min(sent_live + rng.below(3), live.size)
    var lines = copy backlog[start..min(unsent + rng.below(2), backlog.size)]
    lines.extend(live[sent_live..end])
    if rng.choice(lines) is some(line) and rng.below(3) == 0 { lines.push(line) }
    rng.shuffle(edit lines)

    verdicts = record_lines(edit state, lines)
    expect verdicts.count(verdict => verdict is :read(:added)) == unsent - start + end - sent_live
    expect verdicts.all(verdict => verdict is :read(:added | :repeated))
    (unsent, sent_live) = (start, end)
  }
}

test "on a straight line, a backlog that comes newest first costs at most two more points" (
  seed: u32,
  tolerance: SmallTolerance,
  slope: Slope,
) {
  var rng = random.new(seed), time = 0, quality = "good"
  has_breaks = each(false, true)
  (before, missed, live) = (rng.below(10), rng.below(100), rng.below(30))
  var lines = List<Text>()
  for number in 0..before + missed + live {
    time += 1 + rng.below(if has_breaks { 63 } else { 60 })
    if has_breaks and rng.below(8) == 0 { quality = ["good", "good", "bad"][rng.below(3)] }
    lines.push("ramp {number} {time} {slope * time} {quality}")
  }

  var in_order = state_with(["ramp analog {tolerance} 60"])
  for _ in 0..each(0, 12) {
    change = Change { time: rng.below(time + 1) * one, tolerance: rng.below(3) * one }
    in_order.retune("ramp", change)
  }

  var backward = copy in_order
  send(edit in_order, lines)
  send(edit backward, lines[..before])
  catch_up(edit rng, edit backward, lines[before..before + missed], lines[before + missed..])

  expect ask(backward, "POINTS ramp 0 99999").size <= ask(in_order, "POINTS ramp 0 99999").size + 2
  expect ask(backward, "GAPS ramp 0 99999") == ask(in_order, "GAPS ramp 0 99999")
}

fn wander(edit rng: random.Rng) -> List<Point> {
  var samples = List<Point>(), time = 0, value = 0
  for _ in 0..=rng.below(100) {
    time += 1 + rng.below(5)
    value += rng.below(13) - 6
    samples.push(Point { time, value })
  }

  samples
}

fn lines_of(samples: [Point]) -> List<Text> {
  List.filled_by(samples.size, i => {
    "flow {i} {format(samples[i].time)} {format(samples[i].value)} good"
  })
}

fn kept_times(state: State) -> List<Text> {
  ask(state, "POINTS flow 0 99")[1..].map(row => copy row.cut(' ').0)
}

test "whatever its batches, a backlog keeps only the bends that are met from its newest sample" (
  seed: u32,
  tolerance: SmallTolerance,
) {
  var rng = random.new(seed)
  samples = wander(edit rng)
  lines = lines_of(samples)
  var state = state_with(["flow analog {format(tolerance)} 60"])
  send(edit state, lines.last_items(1))
  catch_up(edit rng, edit state, lines[..lines.size - 1], [])

  now = samples[samples.size - 1].time
  ages = samples.reversed().map(sample => Point { ..sample, time: now - sample.time })
  expect kept_times(state)
    == model_compressor.compress(tolerance, ages).reversed().map(bend => format(now - bend.time))
}

test "a backlog that comes oldest first behind a live sample keeps the bends met from its start" (
  seed: u32,
  tolerance: SmallTolerance,
) {
  var rng = random.new(seed)
  samples = wander(edit rng)
  lines = lines_of(samples)
  var state = state_with(["flow analog {format(tolerance)} 60"])
  send(edit state, lines.last_items(1))

  // One batch that holds the whole backlog is as much newest first as oldest first.
  missed = lines[..lines.size - 1]
  for batch in missed.chunks(1 + rng.below(max(missed.size - 1, 1))) { send(edit state, batch) }

  expect kept_times(state)
    == model_compressor.compress(tolerance, samples).map(bend => format(bend.time))
}
