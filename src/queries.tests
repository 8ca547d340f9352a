import random
import ./signals { Change, Kind }
import ./testing/model { Model }
import ./testing/model_compressor
import ./testing/plant { Event, Plant, SmallTolerance }
import ./testing/states { ask, number_in, send, state_with }
import ./units { one }

const steam_and_pump: List<Text> = ["steam analog 0.5 60", "pump switch 60"]

// Steam rises and falls, loses samples 6 and 7, and then has a spell of bad quality.
fn example() -> State {
  state_with(steam_and_pump, [
    "steam 1 10 0 good",
    "steam 2 20 5.2 good",
    "steam 3 30 10 good",
    "steam 4 40 7.9 good",
    "steam 5 50 6 good",
    "steam 8 80 0 good",
    "steam 9 90 0 bad",
    "steam 10 100 0 bad",
    "steam 11 110 2 good",
    "steam 12 120 2 good",
    "pump 1 10 0 good",
    "pump 2 20 0 good",
    "pump 3 25.000001 1 good",
    "pump 4 30 1 good",
  ])
}

test "SIGNALS lists the definitions in pages" {
  expect ask(example(), "SIGNALS") == ["OK 2", "pump switch 60", "steam analog 0.5 60"]
  expect ask(example(), "SIGNALS", 1) == ["OK 1 more steam", "pump switch 60"]
  expect ask(example(), "SIGNALS steam", 1) == ["OK 1", "steam analog 0.5 60"]
}

test "POINTS lists the bends, and says where each line starts" {
  expect ask(example(), "POINTS steam 0 200") == [
    "OK 6", "10 0 start", "30 10 joined", "50 6 joined", "80 0 start", "110 2 start",
    "120 2 joined",
  ]
  expect ask(example(), "POINTS pump 0 200")
    == ["OK 3", "10 0 start", "25.000001 1 joined", "30 1 joined"]
}

test "POINTS includes a point outside the period only if its line crosses the edge" {
  expect ask(example(), "POINTS steam 31 32") == ["OK 2", "30 10 joined", "50 6 joined"]
  expect ask(example(), "POINTS steam 30 30") == ["OK 1", "30 10 joined"]
  expect ask(example(), "POINTS steam 50 79") == ["OK 1", "50 6 joined"]
  expect ask(example(), "POINTS steam 51 79") == ["OK 0"]
}

test "a page of POINTS never says to go on from beyond the period" {
  expect ask(example(), "POINTS steam 0 40", 1) == ["OK 1 more 30", "10 0 start"]
  expect ask(example(), "POINTS steam 30 40", 1) == ["OK 2", "30 10 joined", "50 6 joined"]
}

test "CURVE redraws a signal at regular times, in pages" {
  expect ask(example(), "CURVE steam 5 125 15")
    == ["OK 9", "5 gap", "20 5", "35 9", "50 6", "65 gap", "80 0", "95 bad", "110 2", "125 gap"]
  expect ask(example(), "CURVE pump 25 26 0.000001", 2)
    == ["OK 2 more 25.000002", "25 0", "25.000001 1"]
}

test "a query is rejected for a signal that isn't defined, or a period that runs backward" {
  expect ask(example(), "POINTS oil 0 1") fails Rejection.undefined
  request = each("POINTS steam 2 1", "POINTS steam 1", "POINTS steam 1 2 3", "CURVE steam 1 2 0")
  expect ask(example(), request) fails Rejection.arguments
}

test "GAPS says why each line breaks, and its pages have each row once" {
  var state = example()
  send(edit state, ["steam 13 181 2 good"])
  send(edit state, ["steam 14 190 2 uncertain"], boot: 2)

  page_size = each(1..=5)
  var rows = List<Text>(), from = "0"
  loop {
    reply = ask(state, "GAPS steam {from} 200", page_size)
    rows.extend(reply[1..])
    ["OK", _, "more", next] = reply[0].words().list() else break
    from = next
  }

  expect rows == [
    "0 10 unrecorded", "50 80 missing 6 7", "80 90 quality", "90 100 bad", "100 110 quality",
    "120 181 silence", "181 190 restart", "190 190 uncertain", "190 200 unrecorded",
  ]
}

test "GAPS lists only what reaches into the period" {
  expect ask(example(), "GAPS steam 60 61") == ["OK 1", "50 80 missing 6 7"]
  expect ask(example(), "GAPS steam 95 96") == ["OK 1", "90 100 bad"]
  expect ask(example(), "GAPS steam 0 50") == ["OK 1", "0 10 unrecorded"]
  expect ask(example(), "GAPS steam 80 89") == ["OK 1", "80 90 quality"]
  expect ask(example(), "GAPS steam 101 200") == ["OK 2", "100 110 quality", "120 200 unrecorded"]
  expect ask(example(), "GAPS steam {each("10 50", "80 80", "110 120")}") == ["OK 0"]
}

test "GAPS lists the time before the first sample, after the last, and between two qualities" {
  state = state_with(steam_and_pump, [
    "steam 1 10 1 good", "steam 2 20 1 good", "steam 3 30 1 bad", "steam 4 40 1 good",
    "steam 5 50 1 good",
  ])
  expect ask(state, "GAPS steam 100 1000") == ["OK 1", "50 1000 unrecorded"]
  expect ask(state, "GAPS steam 0 1000") == [
    "OK 5", "0 10 unrecorded", "20 30 quality", "30 30 bad", "30 40 quality", "50 1000 unrecorded",
  ]
  expect ask(state, "GAPS steam 21 29") == ["OK 1", "20 30 quality"]
  expect ask(state, "GAPS steam 0 5") == ["OK 1", "0 10 unrecorded"]
  expect ask(state, "GAPS steam {each("10 20", "40 50")}") == ["OK 0"]
}

test "GAPS lists all of a period for a signal with no samples" {
  expect ask(state_with(steam_and_pump), "GAPS pump 5 9") == ["OK 1", "5 9 unrecorded"]
  expect ask(state_with(steam_and_pump), "GAPS pump 5 5") == ["OK 1", "5 5 unrecorded"]
}

test "GAPS gives quality as the reason only where there's no other" {
  var state =
    state_with(steam_and_pump, ["pump 1 10 1 good", "pump 3 30 1 uncertain", "pump 4 40 1 bad"])
  expect ask(state, "GAPS pump 10 40")
    == ["OK 4", "10 30 missing 2 2", "30 30 uncertain", "30 40 quality", "40 40 bad"]
  send(edit state, ["pump 2 20 1 good"])
  expect ask(state, "GAPS pump 10 40")
    == ["OK 4", "20 30 quality", "30 30 uncertain", "30 40 quality", "40 40 bad"]
}

test "a gap shrinks as late samples arrive, and goes once they all have" {
  var state = example()
  send(edit state, ["steam 7 70 2 good"])
  expect ask(state, "GAPS steam 0 80") == ["OK 2", "0 10 unrecorded", "50 70 missing 6 6"]
  send(edit state, ["steam 6 60 4 good"])
  expect ask(state, "GAPS steam 0 80") == ["OK 1", "0 10 unrecorded"]
}

test "AVERAGE weighs by time, and counts only the time that a line covers" {
  expect ask(example(), "AVERAGE steam 0 200") == ["OK 5.6 50"]
  expect ask(example(), "AVERAGE steam 12 16") == ["OK 2 4"]
  expect ask(example(), "AVERAGE pump 22.000001 26.000001") == ["OK 0.25 4"]
  expect ask(example(), "AVERAGE steam {each("50 110", "20 20", "120 999")}") == ["OK none 0"]
}

test "AVERAGE is rounded to the nearest millionth" {
  state = state_with(steam_and_pump, ["pump 1 0 1 good", "pump 2 2 0 good", "pump 3 6 0 good"])
  expect ask(state, "AVERAGE pump 0 3") == ["OK 0.666667 3"]
  expect ask(state, "AVERAGE pump 0 6") == ["OK 0.333333 6"]
}

test "AVERAGE is rounded to the nearest millionth when the period cuts a line" {
  state = state_with(steam_and_pump, ["steam 1 0 0 good", "steam 2 7 1 good"])
  expect ask(state, "AVERAGE steam 4 6") == ["OK 0.714286 2"]  // It's 5/7, or 0.7142857.
}

test "AVERAGE is exact for the largest value over the longest time" {
  value = each("1000000000000", "-1000000000000")
  state = state_with(
    ["flow analog 1000000000000 253402300800"],
    ["flow 1 0 {value} good", "flow 2 1 0 good", "flow 3 253402300800 {value} good"],
  )
  expect ask(state, "AVERAGE flow 0 253402300800") == ["OK {value} 253402300800"]
}

test "AVERAGE is exact when the period cuts the two longest and steepest lines" {
  state = state_with(
    ["flow analog 0 253402300800"],
    [
      "flow 1 0 1000000000000 good",
      "flow 2 126701150400.000001 -1000000000000 good",
      "flow 3 253402300800 999999999999.999999 good",
    ],
  )
  expect ask(state, "AVERAGE flow 0.000001 253402300799.999999")
    == ["OK -0.000008 253402300799.999998"]
  expect ask(state, "AVERAGE flow 0.000001 84467433600.000001")
    == ["OK 333333333333.333323 84467433600"]
  expect ask(state, "AVERAGE flow 84467433600.000001 253402300799.999997")
    == ["OK -166666666666.666689 168934867199.999996"]
}

test "AVERAGE is within the tolerance of the average of the samples themselves" (
  seed: u32,
  from: u8,
  length: u8,
) {
  (kind, tolerance) = each((Kind.analog(0), 0), (Kind.analog(4 * one), 4 * one), (Kind.switch, 0))
  run = plant.run(seed, kind, scale: one)
  period = Period { from, to: Int(from) + length }

  // Add up each microsecond by the value in the middle of it.
  var area = 0.0, covered = 0
  for time in period.from..period.to {
    if not run.has_line(time, time + 1) { continue }
    at = run.received.partition_point(sample => sample.time <= time)
    (earlier, later) = (run.received[at - 1], run.received[at])
    (:good(start), :good(end)) = (earlier.reading, later.reading) else panic("they have a line")
    share = if kind is :switch {
      0.0
    } else {
      (F64(time - earlier.time) + 0.5) / F64(later.time - earlier.time)
    }

    area += F64(start) + F64(end - start) * share
    covered += 1
  }

  reply = report_average(run.history, run.signal, period)
  words = reply.words().list()
  expect units.parse(words[2]) == covered
  match units.parse(words[1]) {
    // It's rounded to the nearest millionth, and the floats may be a hair off.
    some(value) => expect (F64(value) - area / F64(covered)).abs() <= F64(tolerance) + 0.501
    none => expect covered == 0
  }
}

test "SAVINGS counts the points that a looser tolerance would leave, and never bridges a gap" {
  // The peak is 7 above the line that would replace it, and the signal's own tolerance is 0.5.
  expect ask(example(), "SAVINGS steam 0 200 {each("0.5", "6.9", "7")}")
    == ["OK kept 6 safe 6 estimate 6"]
  expect ask(example(), "SAVINGS steam 0 200 7.4") == ["OK kept 6 safe 6 estimate 5"]
  expect ask(example(), "SAVINGS steam 0 200 {each("7.5", "999")}")
    == ["OK kept 6 safe 5 estimate 5"]
  expect ask(example(), "SAVINGS steam 60 70 9") == ["OK kept 0 safe 0 estimate 0"]
}

// A signal named "flow", whose samples are numbered from 1 and ten seconds apart. A value of "_" is
// a sample that was lost.
fn flow_with(tolerance: Str, values: Str) -> State {
  var lines = List<Text>()
  for i, value in values.words().list() {
    if value != "_" { lines.push("flow {i + 1} {(i + 1) * 10} {value} good") }
  }

  state_with(["flow analog {tolerance} 60"], lines)
}

fn savings(state: State, asked: Str) -> Text { ask(state, "SAVINGS flow 0 99 {asked}").join("\n") }

test "SAVINGS estimates no saving for leaving the tolerance as it is" {
  state = flow_with("3", "0 -3 1 0 -3 1 0")
  expect savings(state, "3") == "OK kept 5 safe 5 estimate 5"
  expect savings(state, "3.5") == "OK kept 5 safe 5 estimate 5"
  expect savings(state, "5") == "OK kept 5 safe 5 estimate 2"
  expect savings(state, "6") == "OK kept 5 safe 2 estimate 2"
  expect savings(state, "2.9") fails Rejection.tighter
}

test "the estimate thins by the root of the difference of squares, rounded down to a millionth" {
  expect savings(flow_with("3", "0 4 0"), "5") == "OK kept 3 safe 3 estimate 2"
  expect savings(flow_with("3", "0 4 0"), "4.999999") == "OK kept 3 safe 3 estimate 3"

  // The root of 3 is 1.7320508.
  expect savings(flow_with("1", "0 1.732051 0"), "2") == "OK kept 3 safe 3 estimate 3"
  expect savings(flow_with("1", "0 1.73205 0"), "2") == "OK kept 3 safe 3 estimate 2"
}

test "the estimate's root is exact for the largest tolerance" {
  state = flow_with("600000000000", "0 800000000000 0")
  expect savings(state, "1000000000000") == "OK kept 3 safe 3 estimate 2"
  expect savings(state, "999999999999.999999") == "OK kept 3 safe 3 estimate 3"
  expect savings(flow_with("0", "0 1000000000000 0"), "1000000000000")
    == "OK kept 3 safe 2 estimate 2"
}

test "neither of SAVINGS's counts draws a line across a lost sample" {
  state = flow_with("3", "0 4 0 _ 0 4 0")
  expect savings(state, "3") == "OK kept 6 safe 6 estimate 6"
  expect savings(state, "5") == "OK kept 6 safe 6 estimate 4"
  expect savings(state, "1000") == "OK kept 6 safe 4 estimate 4"
}

test "at a signal's own tolerance, the estimate is the safe count, over any period" (
  seed: u32,
  own: SmallTolerance,
  from: u8,
  length: u8,
) {
  run = plant.run(seed, :analog(own))
  period = each(Period { from: 0, to: run.end }, Period { from, to: Int(from) + length })
  reply = report_savings(run.history, run.signal, period, own)
  expect reply.words().list() is ["OK", "kept", _, "safe", safe, "estimate", estimate]
    and estimate == safe
}

// The points that redraw a period, in a list for each line. It's the samples that say where the
// lines break, and not the history.
fn kept_lines(run: Plant, period: Period) -> List<List<Point>> {
  var lines = List<List<Point>>()
  run.history.visit_points(run.signal, period, (point, _) => {
    is_joined = lines.last()?.last() is some(previous)
      and every time in previous.time..point.time { run.has_line(time, time + 1) }
    if is_joined { lines[lines.size - 1].push(point) } else { lines.push([point]) }
    :go_on
  })

  lines
}

fn passes_within(line: [Point], sample: Point, tolerance: Int) -> Bool {
  at = line.find_where(point => point.time >= sample.time) else return false
  if at == 0 { return line[0] == sample }
  not model_compressor.strays(line[at - 1], line[at], sample, tolerance)
}

test "SAVINGS thins each line by itself, and `safe` leaves every good sample within tolerance" (
  seed: u32,
  own: SmallTolerance,
  extra: SmallTolerance,
  from: u8,
  length: u8,
) {
  asked = own + extra
  run = plant.run(seed, :analog(own))
  period = each(Period { from: 0, to: run.end }, Period { from, to: Int(from) + length })
  lines = kept_lines(run, period)
  safe_lines = lines.map(line => model_compressor.compress(extra, line))
  for received in run.received {
    sample = received.point() else continue
    if period.from <= sample.time <= period.to {
      expect safe_lines.any(line => passes_within(line, sample, asked))
    }
  }

  kept = lines.sum(line => line.size)
  safe = safe_lines.sum(line => line.size)
  estimate =
    lines.sum(line => model_compressor.compress((asked * asked - own * own).isqrt(), line).size)
  expect report_savings(run.history, run.signal, period, asked)
    == "OK kept {kept} safe {safe} estimate {estimate}"
}

test "SAVINGS is rejected for a switch, or a tighter tolerance" {
  expect ask(example(), "SAVINGS pump 0 200 1") fails Rejection.switch
  expect ask(example(), "SAVINGS steam 0 200 0.4") fails Rejection.tighter
}

// ## Listings and averages, against the model

type PageSize = Int where 1 <= it <= 8
type Step = Int where 1 <= it <= 9

data Twins { history: History, signal: Signal, model: Model, periods: List<Period> }

// What befalls the samples, besides being lost, repeated and delayed.
type Trouble = contradicted | retuned

// A history and a model that were given the same samples and changes, and some periods to ask them
// about. Each period's edges are on a sample or a change, or just beside one.
fn twins(seed: u32, kind: Kind, trouble: Trouble = :contradicted) -> Twins {
  var rng = random.new(seed), expected = Model(kind), edges: List<Int> = [0]
  var history = plant.surroundings(edit rng, kind)
  signal = plant.signal_of(kind)
  sent = plant.generate(edit rng, kind)
  transmitted = plant.transmit(edit rng, sent)
  events = match trouble {
    :contradicted => plant.contradict(edit rng, transmitted).map(sample => Event.sample(sample))
    :retuned => plant.retune(edit rng, transmitted)
  }

  for event in events {
    time = match event {
      :sample(sample) => {
        expect history.add(signal, sample) == expected.add(sample)
        sample.time
      }
      :change(change) => {
        expect history.retune(signal, change) == expected.retune(change)
        change.time
      }
    }

    edges.extend([max(time - 1, 0), time, time + 1])
  }

  Twins { history, signal, model: expected, periods: periods_between(edit rng, edges) }
}

fn periods_between(edit rng: random.Rng, edges: [Int]) -> List<Period> {
  var periods: List<Period> = [Period { from: 0, to: edges.max() else 0 }]
  for _ in 0..12 {
    (a, b) = (edges[rng.below(edges.size)], edges[rng.below(edges.size)])
    periods.push(Period { from: min(a, b), to: max(a, b) })
    periods.push(Period { from: a, to: a + rng.below(3) })
  }

  periods
}

// Follows a listing from page to page, as README.md tells a client to.
fn all_pages(period: Period, size: PageSize, list: fn(Period, Page) -> Text) -> List<Text> {
  var rows = List<Text>(), from = period.from
  loop {
    reply = list(Period { ..period, from }, Page { size }).lines().map(line => copy line)
    page = reply[1..]
    expect page.size <= size + 1
    rows.extend(page)
    if reply[0] == "OK {page.size}" { return rows }

    word = reply[0].strip_prefix("OK {page.size} more ") else panic("the header counts the rows")
    next = units.parse(word) else panic("it's a time")
    expect page.size >= size and from < next <= period.to
    from = next
  }
}

fn expected_points(expected: Model, period: Period) -> List<Text> {
  var rows = List<Text>()
  for line in expected.lines() {
    for i, point in line {
      is_listed = if point.time < period.from {
        line.get(i + 1) is some(next) and next.time > period.from
      } else {
        point.time <= period.to or (i > 0 and line[i - 1].time < period.to)
      }

      mark = if i == 0 { "start" } else { "joined" }
      if is_listed {
        rows.push("{format(point.time)} {format(point.value)} {mark}")
      }
    }
  }

  rows
}

test "POINTS lists each point once, over any period and in pages of any size" (
  seed: u32,
  size: PageSize,
) {
  both = twins(seed, each(Kind.analog(4), Kind.switch))
  for period in both.periods {
    rows =
      all_pages(period, size, (rest, page) => list_points(both.history, both.signal, rest, page))
    expect rows == expected_points(both.model, period)
  }
}

fn expected_reason(earlier: Sample, later: Sample) -> Text? {
  if plant.have_no_gap(earlier, later) {
    return if earlier.quality() != later.quality() { "quality" } else { none }
  }

  skipped = later.number - earlier.number - 1
  if earlier.boot != later.boot or skipped < 0 { return "restart" }
  if skipped == 0 { "silence" } else { "missing {earlier.number + 1} {earlier.number + skipped}" }
}

// A gap doesn't include the samples at its ends, and a spell of bad quality does.
fn expected_gaps(expected: Model, period: Period) -> List<Text> {
  var rows = List<Text>(), previous: Sample? = none
  stretches = expected.stretches()
  (from, to) = (format(period.from), format(period.to))
  oldest = stretches.first()?.first() else return ["{from} {to} unrecorded"]
  if period.from < oldest.time { rows.push("{from} {format(oldest.time)} unrecorded") }
  for stretch in stretches {
    (first, last) = (stretch[0], stretch[stretch.size - 1])
    if previous is some(earlier)
        and earlier.time < period.to
        and period.from < first.time
        and expected_reason(earlier, first) is some(reason) {
      rows.push("{format(earlier.time)} {format(first.time)} {reason}")
    }

    if first.reading is not :good(_) and first.time <= period.to and period.from <= last.time {
      quality = if first.reading is :bad { "bad" } else { "uncertain" }
      rows.push("{format(first.time)} {format(last.time)} {quality}")
    }

    previous = last
  }

  if previous is some(newest) and newest.time < period.to {
    rows.push("{format(newest.time)} {to} unrecorded")
  }

  rows
}

test "GAPS lists each break once, over any period and in pages of any size" (
  seed: u32,
  size: PageSize,
) {
  both = twins(seed, each(Kind.analog(4), Kind.switch))
  for period in both.periods {
    rows = all_pages(period, size, (rest, page) => list_gaps(both.history, both.signal, rest, page))
    expect rows == expected_gaps(both.model, period)
  }
}

// This compares one reply with another, so it shares no mistake with the model.
test "GAPS has a row for each time at which CURVE shows no value, and no value inside a row" (
  seed: u32,
  size: PageSize,
) {
  both = twins(seed, each(Kind.analog(4), Kind.switch))
  whole = Period { from: 0, to: both.periods[0].to + 2 }
  curve = list_curve(both.history, both.signal, whole, 1, Page { size: default_page_size })
  has_value = curve.lines()[1..].map(row => units.parse(row.words().list()[1]) is not none)
  for period in both.periods {
    rows = all_pages(period, size, (rest, page) => list_gaps(both.history, both.signal, rest, page))
    spans = rows.map(row => (number_in(row, 0), number_in(row, 1)))
    for time in period.from..=period.to {
      expect has_value[time] or spans.any(((from, to)) => from <= time <= to)
    }

    for (from, to) in spans {
      expect every time in from + 1..to { not has_value[time] }
    }
  }
}

test "CURVE lists each step once, over any period and in pages of any size" (
  seed: u32,
  size: PageSize,
  step: Step,
) {
  both = twins(seed, each(Kind.analog(4), Kind.switch))
  curve = List.filled_by(both.periods[0].to + 3, time => match both.model.reading_at(time) {
    some(:good(value)) => "{format(time)} {format(value)}"
    some(:uncertain) => "{format(time)} uncertain"
    some(:bad) => "{format(time)} bad"
    none => "{format(time)} gap"
  })

  for period in both.periods {
    rows = all_pages(period, size, (rest, page) => {
      list_curve(both.history, both.signal, rest, step, page)
    })

    expect rows == curve[period.from..=period.to].chunks(step).map(chunk => copy chunk[0])
  }
}

// Adds up each microsecond by the value in the middle of it, as an exact fraction.
fn expected_average(expected: Model, kind: Kind, period: Period) -> Text {
  var area = i128(0), divisor = i128(1), covered = 0
  for line in expected.lines() {
    for i in 1..line.size {
      (from, to) = (line[i - 1], line[i])
      end_value = if kind is :switch { from.value } else { to.value }
      var sum = 0
      for time in max(from.time, period.from)..min(to.time, period.to) {
        sum += from.value * (2 * (to.time - time) - 1) + end_value * (2 * (time - from.time) + 1)
        covered += 1
      }

      halves = 2 * (to.time - from.time)
      common = sum.gcd(halves)
      area = area * (halves / common) + divisor * (sum / common)
      divisor *= halves / common
    }
  }

  mean = area.div_round(divisor * covered, :half_even) else return "OK none 0"
  "OK {format(Int(mean))} {format(covered)}"
}

test "AVERAGE is the exact average of the model's lines, to the nearest millionth" (seed: u32) {
  kind = each(Kind.analog(0), Kind.analog(4), Kind.switch)
  both = twins(seed, kind)
  for period in both.periods {
    expect report_average(both.history, both.signal, period)
      == expected_average(both.model, kind, period)
  }
}

// ## Changes of tolerance

fn expected_changes(expected: Model, period: Period) -> List<Change> {
  [expected.change_at(period.from)]
    + expected.changes.filter(change => period.from < change.time <= period.to)
}

test "TOLERANCES lists each change once, over any period and in pages of any size" (
  seed: u32,
  size: PageSize,
) {
  both = twins(seed, :analog(4), :retuned)
  for period in both.periods {
    rows = all_pages(period, size, (rest, page) => {
      list_tolerances(both.history, both.signal, rest, page)
    })

    changes = expected_changes(both.model, period)
    expect rows == changes.map(change => "{format(change.time)} {format(change.tolerance)}")
  }
}

test "SIGNALS says `retuned` unless a signal's only change is its defined tolerance at time 0" {
  var state = state_with(steam_and_pump)
  (plain, retuned) = ("steam analog 0.5 60", "steam analog 0.5 60 retuned")
  for (time, tolerance, row) in [
    (0, one / 2, plain),
    (0, one, retuned),
    (0, one / 2, plain),
    (1, one / 2, retuned),
    (0, one, retuned),
    (0, one / 2, retuned),
  ] {
    state.retune("steam", Change { time, tolerance })
    expect ask(state, "SIGNALS") == ["OK 2", "pump switch 60", row]
  }
}

// The points that POINTS lists, in a list for each part of a line, with that part's tolerance.
fn expected_parts(expected: Model, period: Period) -> List<(Tolerance, List<Point>)> {
  var parts = List<(Tolerance, List<Point>)>(), previous: Change? = none
  for row in expected_points(expected, period) {
    point = Point { time: number_in(row, 0), value: number_in(row, 1) }
    change = expected.change_at(point.time)
    if row.ends_with("start") or previous != change { parts.push((change.tolerance, [])) }
    parts[parts.size - 1].1.push(point)
    previous = change
  }

  parts
}

test "SAVINGS thins each part by its own tolerance, and `safe` leaves every sample near enough" (
  seed: u32,
) {
  both = twins(seed, :analog(4), :retuned)
  samples = both.model.stretches().flat_map(stretch => stretch).filter_map(added => added.point())
  for period in both.periods {
    loosest = expected_changes(both.model, period).map(change => change.tolerance).max() else 0
    if loosest > 0 {
      expect report_savings(both.history, both.signal, period, loosest - 1) fails Rejection.tighter
    }

    parts = expected_parts(both.model, period)
    for asked in [loosest, loosest + 3] {
      var safe_lines = List<List<Point>>(), estimate = 0
      for (own, part) in parts {
        if part.size == 1 {
          safe_lines.push(part)
          estimate += 1
        } else {
          safe_lines.push(model_compressor.compress(asked - own, part))
          estimate += model_compressor.compress((asked * asked - own * own).isqrt(), part).size
        }
      }

      for sample in samples.filter(point => period.from <= point.time <= period.to) {
        expect safe_lines.any(line => passes_within(line, sample, asked))
      }

      (kept, safe) = (parts.sum(part => part.1.size), safe_lines.sum(line => line.size))
      expect report_savings(both.history, both.signal, period, asked)
        == "OK kept {kept} safe {safe} estimate {estimate}"
    }
  }
}
