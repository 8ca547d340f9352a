import ./plant { signal_of }
import ./samples { Number }
import ./signals { Kind }

fn sample(number: Number, reading: Reading) -> Sample {
  Sample { boot: 1, number, time: number * 2, reading }
}

test "every sample is redrawn within its tolerance, in any order of arrival" (seed: u32) {
  (kind, tolerance) = each((Kind.analog(0), 0), (Kind.analog(4), 4), (Kind.switch, 0))
  run = plant.run(seed, kind)
  for received in run.received {
    drawn = run.history.reading_at(run.signal, received.time)
    match received.reading {
      :good(value) => expect drawn is some(:good(near)) and (near - value).abs() <= tolerance
      else => expect drawn == received.reading
    }
  }
}

test "a line is drawn between good neighbors, and nowhere else" (seed: u32) {
  run = plant.run(seed, each(Kind.analog(4), Kind.switch))
  for time in 0..=run.end {
    if run.received.any(received => received.time == time) { continue }
    is_drawn = run.history.reading_at(run.signal, time) is some(:good(_))
    expect is_drawn == run.has_line(time, time)
  }
}

test "a switch holds its value until the very time of its next change" (seed: u32) {
  run = plant.run(seed, :switch)
  for time in 0..=run.end {
    drawn = run.history.reading_at(run.signal, time) else continue
    expect run.received.last_where(received => received.time <= time)?.reading == drawn
  }
}

test "a sample that contradicts the history is refused, and changes nothing" {
  signal = signal_of(:analog(1))
  var history = History()
  for number in 1..=5 { _ = history.add(signal, sample(number, :good(10))) }
  for number in 6..=8 { _ = history.add(signal, sample(number, :bad)) }

  original = sample(3, :good(10))
  stranger = each(
    sample(3, :good(12)),
    sample(3, :good(8)),
    sample(3, :bad),
    sample(7, :good(10)),
    sample(7, :uncertain),
    Sample { ..original, boot: 2 },
    Sample { ..original, number: 0 },
    Sample { ..original, number: 6 },
    Sample { ..sample(9, :bad), time: 16 },
  )
  expect history.add(signal, stranger) == :conflicting
  expect history.reading_at(signal, 6) == :good(10) and history.reading_at(signal, 14) == :bad
}

test "one sample from the far future doesn't shut out the present" {
  signal = signal_of(:analog(1))
  var history = History()
  expect history.add(signal, Sample { ..sample(1, :good(0)), time: units.max_time }) == :added
  for number in 2..=3 {
    expect history.add(signal, sample(number, :good(7))) == :added
  }

  expect history.reading_at(signal, 5) == :good(7) and history.reading_at(signal, 7) is none
}

test "a switch keeps the same points in any order of arrival" (seed: u32) {
  run = plant.run(seed, :switch)
  var expected = List<(Point, Bool)>(), kept = List<(Point, Bool)>()
  for i, received in run.received {
    :good(value) = received.reading else continue
    time = received.time
    starts_line = not run.has_line(time - 1, time)
    if starts_line
        or not run.has_line(time, time + 1)
        or run.received[i - 1].reading != received.reading {
      expected.push((Point { time, value }, starts_line))
    }
  }

  run.history.visit_points(run.signal, Period { from: 0, to: run.end }, (point, starts_line) => {
    kept.push((point, starts_line))
    :go_on
  })

  expect kept == expected
}
