import ../rejection { Rejection }
import ../segment { Point }
import ../signals { Change }
import ../state { State }
import ../testing/model { Model }
import ../testing/model_compressor
import ../testing/plant { Plant, SmallTolerance }
import ../testing/states { ask, ask_history, example, number_in, state_with }
import ../testing/twins { twins }
import ../units { Period, Tolerance }
import ./points { expected_points }
import ./tolerances { expected_changes }

test "SAVINGS counts the points that a looser tolerance would leave, and never bridges a gap" {
  // The peak is 7 above the line that would replace it, and the signal's own tolerance is 0.5.
  expect ask(example(), "SAVINGS steam 0 200 {each("0.5", "6.9", "7")}")
    == ["OK kept 6 safe 6 estimate 6"]
  expect ask(example(), "SAVINGS steam 0 200 7.4") == ["OK kept 6 safe 6 estimate 5"]
  expect ask(example(), "SAVINGS steam 0 200 {each("7.5", "999")}")
    == ["OK kept 6 safe 5 estimate 5"]
  expect ask(example(), "SAVINGS steam 60 70 9") == ["OK kept 0 safe 0 estimate 0"]
}

test "SAVINGS is rejected for a switch, or a tighter tolerance" {
  expect ask(example(), "SAVINGS pump 0 200 1") fails Rejection.switch
  expect ask(example(), "SAVINGS steam 0 200 0.4") fails Rejection.tighter
}

// A signal named "flow", whose samples are numbered from 1 and ten seconds apart. A value of "_" is
// a sample that was lost.
fn flow_with(tolerance: Str, values: Str) -> State {
  var lines = List<Text>()
  for i, value in values.words().list() {
    if value != "_" { lines.push("flow {i + 1} {(i + 1) * 10} {value} good") }
  }

  state_with(["flow analog {tolerance} 60"], lines)
}

fn savings(state: State, asked: Str) -> Text { ask(state, "SAVINGS flow 0 99 {asked}").join("\n") }

test "SAVINGS estimates no saving for leaving the tolerance as it is" {
  state = flow_with("3", "0 -3 1 0 -3 1 0")
  expect savings(state, "3") == "OK kept 5 safe 5 estimate 5"
  expect savings(state, "3.5") == "OK kept 5 safe 5 estimate 5"
  expect savings(state, "5") == "OK kept 5 safe 5 estimate 2"
  expect savings(state, "6") == "OK kept 5 safe 2 estimate 2"
  expect savings(state, "2.9") fails Rejection.tighter
}

test "the estimate thins by the root of the difference of squares, rounded down to a millionth" {
  expect savings(flow_with("3", "0 4 0"), "5") == "OK kept 3 safe 3 estimate 2"
  expect savings(flow_with("3", "0 4 0"), "4.999999") == "OK kept 3 safe 3 estimate 3"

  // The root of 3 is 1.7320508.
  expect savings(flow_with("1", "0 1.732051 0"), "2") == "OK kept 3 safe 3 estimate 3"
  expect savings(flow_with("1", "0 1.73205 0"), "2") == "OK kept 3 safe 3 estimate 2"
}

test "the estimate's root is exact for the largest tolerance" {
  state = flow_with("600000000000", "0 800000000000 0")
  expect savings(state, "1000000000000") == "OK kept 3 safe 3 estimate 2"
  expect savings(state, "999999999999.999999") == "OK kept 3 safe 3 estimate 3"
  expect savings(flow_with("0", "0 1000000000000 0"), "1000000000000")
    == "OK kept 3 safe 2 estimate 2"
}

test "neither of SAVINGS's counts draws a line across a lost sample" {
  state = flow_with("3", "0 4 0 _ 0 4 0")
  expect savings(state, "3") == "OK kept 6 safe 6 estimate 6"
  expect savings(state, "5") == "OK kept 6 safe 6 estimate 4"
  expect savings(state, "1000") == "OK kept 6 safe 4 estimate 4"
}

// ## Generated samples

test "at a signal's own tolerance, the estimate is the safe count, over any period" (
  seed: u32,
  own: SmallTolerance,
  from: u8,
  length: u8,
) {
  run = plant.run(seed, :analog(own))
  period = each(Period { from: 0, to: run.end }, Period { from, to: Int(from) + length })
  reply = ask_history(run.history, run.signal, period, :savings(own))
  expect reply.words().list() is ["OK", "kept", _, "safe", safe, "estimate", estimate]
    and estimate == safe
}

// The points that redraw a period, in a list for each line. It's the samples that say where the
// lines break, and not the history.
fn kept_lines(run: Plant, period: Period) -> List<List<Point>> {
  var lines = List<List<Point>>()
  run.history.visit_points(run.signal, period, (point, _) => {
    is_joined = lines.last()?.last() is some(previous)
      and every time in previous.time..point.time { run.has_line(time, time + 1) }
    if is_joined { lines[lines.size - 1].push(point) } else { lines.push([point]) }
    :go_on
  })

  lines
}

fn passes_within(line: [Point], sample: Point, tolerance: Int) -> Bool {
  at = line.find_where(point => point.time >= sample.time) else return false
  if at == 0 { return line[0] == sample }
  not model_compressor.strays(line[at - 1], line[at], sample, tolerance)
}

test "SAVINGS thins each line by itself, and `safe` leaves every good sample within tolerance" (
  seed: u32,
  own: SmallTolerance,
  extra: SmallTolerance,
  from: u8,
  length: u8,
) {
  asked = own + extra
  run = plant.run(seed, :analog(own))
  period = each(Period { from: 0, to: run.end }, Period { from, to: Int(from) + length })
  lines = kept_lines(run, period)
  safe_lines = lines.map(line => model_compressor.compress(extra, line))
  for received in run.received {
    sample = received.point() else continue
    if period.from <= sample.time <= period.to {
      expect safe_lines.any(line => passes_within(line, sample, asked))
    }
  }

  kept = lines.sum(line => line.size)
  safe = safe_lines.sum(line => line.size)
  estimate =
    lines.sum(line => model_compressor.compress((asked * asked - own * own).isqrt(), line).size)
  expect ask_history(run.history, run.signal, period, :savings(asked))
    == "OK kept {kept} safe {safe} estimate {estimate}"
}

// The points that POINTS lists, in a list for each part of a line, with that part's tolerance.
fn expected_parts(expected: Model, period: Period) -> List<(Tolerance, List<Point>)> {
  var parts = List<(Tolerance, List<Point>)>(), previous: Change? = none
  for row in expected_points(expected, period) {
    point = Point { time: number_in(row, 0), value: number_in(row, 1) }
    change = expected.change_at(point.time)
    if row.ends_with("start") or previous != change { parts.push((change.tolerance, [])) }
    parts[parts.size - 1].1.push(point)
    previous = change
  }

  parts
}

test "SAVINGS thins each part by its own tolerance, and `safe` leaves every sample near enough" (
  seed: u32,
) {
  both = twins(seed, :analog(4), :retuned)
  samples = both.model.stretches().flat_map(stretch => stretch).filter_map(added => added.point())
  for period in both.periods {
    loosest = expected_changes(both.model, period).map(change => change.tolerance).max() else 0
    if loosest > 0 {
      expect both.ask(:savings(loosest - 1), period) fails Rejection.tighter
    }

    parts = expected_parts(both.model, period)
    for asked in [loosest, loosest + 3] {
      var safe_lines = List<List<Point>>(), estimate = 0
      for (own, part) in parts {
        if part.size == 1 {
          safe_lines.push(part)
          estimate += 1
        } else {
          safe_lines.push(model_compressor.compress(asked - own, part))
          estimate += model_compressor.compress((asked * asked - own * own).isqrt(), part).size
        }
      }

      for sample in samples.filter(point => period.from <= point.time <= period.to) {
        expect safe_lines.any(line => passes_within(line, sample, asked))
      }

      (kept, safe) = (parts.sum(part => part.1.size), safe_lines.sum(line => line.size))
      expect both.ask(:savings(asked), period) == "OK kept {kept} safe {safe} estimate {estimate}"
    }
  }
}
