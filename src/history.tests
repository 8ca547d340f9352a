import random
import ./samples { Number }
import ./signals { Kind }
import ./testing/model { Model }
import ./testing/model_compressor
import ./testing/plant { Event, SmallTolerance, signal_of }

fn sample(number: Number, reading: Reading) -> Sample {
  Sample { boot: 1, number, time: number * 2, reading }
}

pub fn read_afresh(history: History, signal: Signal, time: Time) -> Reading? {
  var cursor = Cursor()
  history.reading_at(signal, time, edit cursor)
}

pub fn kept_points(history: History, signal: Signal) -> List<Point> {
  var kept = List<Point>()
  history.visit_points(signal, Period { from: 0, to: units.max_time }, (point, _) => {
    kept.push(point)
    :go_on
  })

  kept
}

// Makes this like older data, where each line's first point has a row.
pub fn store_first_points(edit history: History) {
  for ((id, time), stretch) in history.stretches.all().to_list() {
    if stretch.first != stretch.last and stretch.first.point() is some(first) {
      history.points.put((id, time), first.value)
    }
  }
}

// ## The curve

test "every sample is redrawn within its tolerance, in any order of arrival" (seed: u32) {
  (kind, tolerance) = each((Kind.analog(0), 0), (Kind.analog(4), 4), (Kind.switch, 0))
  run = plant.run(seed, kind)
  for received in run.received {
    drawn = read_afresh(run.history, run.signal, received.time)
    match received.reading {
      :good(value) => expect drawn is some(:good(near)) and (near - value).abs() <= tolerance
      else => expect drawn == received.reading
    }
  }
}

test "a line is drawn between good neighbors, and nowhere else" (seed: u32) {
  run = plant.run(seed, each(Kind.analog(4), Kind.switch))
  for time in 0..=run.end {
    if run.received.any(received => received.time == time) { continue }
    is_drawn = read_afresh(run.history, run.signal, time) is some(:good(_))
    expect is_drawn == run.has_line(time, time)
  }
}

test "a switch holds its value until the very time of its next change" (seed: u32) {
  run = plant.run(seed, :switch)
  for time in 0..=run.end {
    drawn = read_afresh(run.history, run.signal, time) else continue
    expect run.received.last_where(received => received.time <= time)?.reading == drawn
  }
}

test "a cursor changes no reading, wherever it last was" (seed: u32) {
  run = plant.run(seed, each(Kind.analog(4), Kind.switch))
  var rng = random.new(seed), cursor = Cursor()
  for _ in 0..50 {
    time = rng.below(run.end)
    expect run.history.reading_at(run.signal, time, edit cursor)
      == read_afresh(run.history, run.signal, time)
  }
}

// ## Which points are kept

test "while samples come in order, a point is kept only if a line past it would stray" (
  seed: u32,
  tolerance: SmallTolerance,
) {
  kind = Kind.analog(tolerance)
  var rng = random.new(seed), lines = List<List<Point>>()
  var history = plant.surroundings(edit rng, kind)
  sent = plant.generate(edit rng, kind)
  for i, next in sent {
    expect history.add(signal_of(kind), next) == :added

    // A repeat changes the recent stretch, and mustn't disturb the door.
    expect history.add(signal_of(kind), sent[rng.below(i + 1)]) == :repeated

    point = next.point() else continue
    goes_on = i > 0 and plant.are_neighbors(sent[i - 1], next)
    if goes_on { lines[lines.size - 1].push(point) } else { lines.push([point]) }
  }

  expect kept_points(history, signal_of(kind))
    == lines.flat_map(line => model_compressor.compress(tolerance, line))
}

test "a switch keeps the same points in any order of arrival" (seed: u32) {
  run = plant.run(seed, :switch)
  var expected = List<(Point, Bool)>(), kept = List<(Point, Bool)>()
  for i, received in run.received {
    :good(value) = received.reading else continue
    time = received.time
    starts_line = not run.has_line(time - 1, time)
    if starts_line
        or not run.has_line(time, time + 1)
        or run.received[i - 1].reading != received.reading {
      expected.push((Point { time, value }, starts_line))
    }
  }

  run.history.visit_points(run.signal, Period { from: 0, to: run.end }, (point, starts_line) => {
    kept.push((point, starts_line))
    :go_on
  })

  expect kept == expected
}

// The numbers of the samples that a flat analog signal keeps, if they arrive in this order.
fn kept_of_flat_line(arrivals: [Number]) -> List<Int> {
  signal = signal_of(:analog(1))
  var history = History()
  for number in arrivals {
    expect history.add(signal, sample(number, :good(0))) == :added
  }

  kept_points(history, signal).map(point => point.time / 2)
}

test "a repair keeps the point where the line had resumed, unless it was a lone sample" {
  expect kept_of_flat_line([1, 2, 4, 5, 3, 6]) == [1, 4, 6]
  expect kept_of_flat_line([1, 2, 4, 3, 5, 6]) == [1, 6]
  expect kept_of_flat_line([1, 6, 7, 2, 3, 4, 5]) == [1, 6, 7]
  expect kept_of_flat_line([1, 6, 7, 4, 5, 2, 3]) == [1, 4, 6, 7]
}

test "a line that grows backward keeps the point that it grew from, and the one where it's met" {
  expect kept_of_flat_line([6, 5, 4, 3, 2, 1]) == [1, 6]
  expect kept_of_flat_line([4, 3, 5, 2, 6, 1]) == [1, 4, 6]
  expect kept_of_flat_line([1, 2, 7, 8, 6, 5, 4, 3]) == [1, 4, 7, 8]
}

// On disk, every search that passes a removed row has to step over it.
test "no row of points is ever removed, in any order of arrival" (seed: u32) {
  kind = each(Kind.analog(4), Kind.switch)
  var rng = random.new(seed), history = History()
  for event in plant.eventful(edit rng, kind) {
    :sample(arrival) = event else continue
    before = history.points.all().keys()
    _ = history.add(signal_of(kind), arrival)
    expect before.all(key => history.points.has(key))
  }
}

// ## Conflicts

test "a sample that contradicts the history is refused, and changes nothing" {
  signal = signal_of(:analog(1))
  var history = History()
  for number in 1..=5 { _ = history.add(signal, sample(number, :good(10))) }
  for number in 6..=8 { _ = history.add(signal, sample(number, :bad)) }

  original = sample(3, :good(10))
  stranger = each(
    sample(3, :good(12)),
    sample(3, :good(8)),
    sample(3, :bad),
    sample(7, :good(10)),
    sample(7, :uncertain),
    Sample { ..original, boot: 2 },
    Sample { ..original, number: 0 },
    Sample { ..original, number: 6 },
    Sample { ..sample(9, :bad), time: 16 },
  )
  expect history.add(signal, stranger) == :conflicting
  expect read_afresh(history, signal, 6) == :good(10) and read_afresh(history, signal, 14) == :bad
}

test "one sample from the far future doesn't shut out the present" {
  signal = signal_of(:analog(1))
  var history = History()
  expect history.add(signal, Sample { ..sample(1, :good(0)), time: units.max_time }) == :added
  for number in 2..=3 {
    expect history.add(signal, sample(number, :good(7))) == :added
  }

  expect read_afresh(history, signal, 5) == :good(7) and read_afresh(history, signal, 7) is none
}

// ## Changes of tolerance

test "a change has to be later than the last sample, of any quality, unless it already stands" {
  signal = signal_of(:analog(1))
  var history = History()
  expect history.retune(signal, Change { time: 5, tolerance: 3 })

  // The sample that arrives last isn't the one with the latest time.
  expect history.add(signal, sample(5, each(Reading.good(0), :uncertain, :bad))) == :added
  expect history.add(signal, sample(1, :good(0))) == :added
  for time in 0..=10 {
    expect not history.retune(signal, Change { time, tolerance: 2 })
  }

  expect not history.retune(signal, Change { time: 6, tolerance: 3 })

  expect history.retune(signal, Change { time: 0, tolerance: 1 })
  expect history.retune(signal, Change { time: 5, tolerance: 3 })
  expect history.retune(signal, Change { time: 11, tolerance: 2 })
  expect [4, 5, 10, 11].map(time => Int(history.tolerances.span_at(signal, time).change.tolerance))
    == [1, 3, 3, 2]
}

test "a sample at the end of time rules out every change, but only for its own signal" {
  var history = History()
  last = Change { time: units.max_time, tolerance: 2 }
  _ = history.add(signal_of(:analog(1), 1), Sample { ..sample(1, :good(0)), time: units.max_time })
  expect not history.retune(signal_of(:analog(1), 1), last)
  expect history.retune(signal_of(:analog(1), each(0, 2)), last)
}

test "a change keeps the samples on either side, even if it leaves the tolerance as it was" {
  signal = signal_of(:analog(1))
  var history = History()
  expect history.retune(signal, Change { time: each(7, 8), tolerance: each(0, 1, 2) })
  for number in each([1, 2, 3, 4, 5, 6], [6, 5, 4, 3, 2, 1], [1, 2, 4, 5, 6, 3]) {
    expect history.add(signal, sample(number, :good(0))) == :added
  }

  expect kept_points(history, signal).map(point => point.time / 2) == [1, 3, 4, 6]
  expect read_afresh(history, signal, 7) == :good(0)
}

// This shares nothing with the model.
test "each sample stays within the tolerance that it arrived under, which never changes" (
  seed: u32,
  tolerance: SmallTolerance,
) {
  signal = signal_of(:analog(tolerance))
  var rng = random.new(seed), history = History(), promised = List<(Point, Change)>()
  for event in plant.eventful(edit rng, signal.definition.kind) {
    match event {
      :change(change) => _ = history.retune(signal, change)
      :sample(arrival) => if history.add(signal, arrival) is :added
          and arrival.point() is some(point) {
        promised.push((point, history.tolerances.span_at(signal, point.time).change))
      }
    }
  }

  for (point, change) in promised {
    expect history.tolerances.span_at(signal, point.time).change == change
    expect read_afresh(history, signal, point.time) is some(:good(drawn))
      and (drawn - point.value).abs() <= change.tolerance
  }
}

// ## Against the model

// This includes each door, which no query shows.
fn rows_of(history: History) -> (List<(Key, Stretch)>, List<(Key, Value)>) {
  (history.stretches.all().to_list(), history.points.all().to_list())
}

fn expect_as_modeled(take history: History, kind: Kind, arrivals: [Sample]) {
  expect_events_as_modeled(history, kind, arrivals.map(arrival => Event.sample(arrival)))
}

fn expect_events_as_modeled(take history: History, kind: Kind, events: [Event]) {
  signal = signal_of(kind)
  var expected = Model(kind), end = 0
  for event in events {
    before = rows_of(history)
    match event {
      :sample(arrival) => {
        outcome = history.add(signal, arrival)
        expect outcome == expected.add(arrival)
        expect outcome == :added or rows_of(history) == before
        end = max(end, arrival.time)
      }
      :change(change) => {
        expect history.retune(signal, change) == expected.retune(change)
        expect rows_of(history) == before
      }
    }

    expect kept_points(history, signal) == expected.lines().flat_map(line => line)
  }

  for time in 0..end + 2 {
    expect read_afresh(history, signal, time) == expected.reading_at(time)
  }
}

test "lost, repeated and late samples leave the model's points and curve" (
  seed: u32,
  tolerance: SmallTolerance,
) {
  kind = each(Kind.analog(tolerance), Kind.switch)
  var rng = random.new(seed)
  sent = plant.generate(edit rng, kind)
  arrivals = plant.transmit(edit rng, sent)
  expect_as_modeled(plant.surroundings(edit rng, kind), kind, arrivals)
}

test "backlogs that come newest first leave the model's points and curve" (
  seed: u32,
  tolerance: SmallTolerance,
) {
  kind = each(Kind.analog(tolerance), Kind.switch)
  var rng = random.new(seed)
  sent = plant.generate(edit rng, kind)
  arrivals = plant.spread(edit rng, sent)
  expect_as_modeled(plant.surroundings(edit rng, kind), kind, arrivals)
}

test "of samples that contradict each other, the first to arrive stays" (
  seed: u32,
  tolerance: SmallTolerance,
) {
  kind = each(Kind.analog(tolerance), Kind.switch)
  var rng = random.new(seed)
  sent = plant.generate(edit rng, kind)
  transmitted = plant.transmit(edit rng, sent)
  arrivals = plant.contradict(edit rng, transmitted)
  expect_as_modeled(plant.surroundings(edit rng, kind), kind, arrivals)
}

// With so few choices, most samples tie with another in their number or their time.
type Few = Int where 0 <= it <= 4

test "a jumble of numbers, times and readings is treated as the model says" (
  jumble: List<(Few, Few, Few)>,
) {
  readings: List<Reading> = [:good(0), :good(1), :good(3), :uncertain, :bad]
  arrivals =
    jumble.map(((number, time, at)) => Sample { boot: 1, number, time, reading: readings[at] })
  expect_as_modeled(History(), each(Kind.analog(1), Kind.switch), arrivals)
}

test "samples and changes, in any order, leave the model's verdicts, points and curve" (
  seed: u32,
  tolerance: SmallTolerance,
) {
  kind = Kind.analog(tolerance)
  var rng = random.new(seed)
  events = plant.eventful(edit rng, kind)
  expect_events_as_modeled(plant.surroundings(edit rng, kind), kind, events)
}
