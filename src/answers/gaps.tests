import ../samples { Sample }
import ../signals { Kind }
import ../testing/model { Model }
import ../testing/plant
import ../testing/states { ask, example, number_in, send, state_with, steam_and_pump }
import ../testing/twins { PageSize, twins }
import ../units { Period, format }

test "GAPS says why each line breaks, and its pages have each row once" {
  var state = example()
  send(edit state, ["steam 13 181 2 good"])
  send(edit state, ["steam 14 190 2 uncertain"], boot: 2)

  page_size = each(1..=5)
  var rows = List<Text>(), from = "0"
  loop {
    reply = ask(state, "GAPS steam {from} 200", page_size)
    rows.extend(reply[1..])
    ["OK", _, "more", next] = reply[0].words().list() else break
    from = next
  }

  expect rows == [
    "0 10 unrecorded", "50 80 missing 6 7", "80 90 quality", "90 100 bad", "100 110 quality",
    "120 181 silence", "181 190 restart", "190 190 uncertain", "190 200 unrecorded",
  ]
}

test "GAPS lists only what reaches into the period" {
  expect ask(example(), "GAPS steam 60 61") == ["OK 1", "50 80 missing 6 7"]
  expect ask(example(), "GAPS steam 95 96") == ["OK 1", "90 100 bad"]
  expect ask(example(), "GAPS steam 0 50") == ["OK 1", "0 10 unrecorded"]
  expect ask(example(), "GAPS steam 80 89") == ["OK 1", "80 90 quality"]
  expect ask(example(), "GAPS steam 101 200") == ["OK 2", "100 110 quality", "120 200 unrecorded"]
  expect ask(example(), "GAPS steam {each("10 50", "80 80", "110 120")}") == ["OK 0"]
}

test "GAPS lists the time before the first sample, after the last, and between two qualities" {
  state = state_with(steam_and_pump, [
    "steam 1 10 1 good", "steam 2 20 1 good", "steam 3 30 1 bad", "steam 4 40 1 good",
    "steam 5 50 1 good",
  ])
  expect ask(state, "GAPS steam 100 1000") == ["OK 1", "50 1000 unrecorded"]
  expect ask(state, "GAPS steam 0 1000") == [
    "OK 5", "0 10 unrecorded", "20 30 quality", "30 30 bad", "30 40 quality", "50 1000 unrecorded",
  ]
  expect ask(state, "GAPS steam 21 29") == ["OK 1", "20 30 quality"]
  expect ask(state, "GAPS steam 0 5") == ["OK 1", "0 10 unrecorded"]
  expect ask(state, "GAPS steam {each("10 20", "40 50")}") == ["OK 0"]
}

test "GAPS lists all of a period for a signal with no samples" {
  expect ask(state_with(steam_and_pump), "GAPS pump 5 9") == ["OK 1", "5 9 unrecorded"]
  expect ask(state_with(steam_and_pump), "GAPS pump 5 5") == ["OK 1", "5 5 unrecorded"]
}

test "GAPS gives quality as the reason only where there's no other" {
  var state =
    state_with(steam_and_pump, ["pump 1 10 1 good", "pump 3 30 1 uncertain", "pump 4 40 1 bad"])
  expect ask(state, "GAPS pump 10 40")
    == ["OK 4", "10 30 missing 2 2", "30 30 uncertain", "30 40 quality", "40 40 bad"]
  send(edit state, ["pump 2 20 1 good"])
  expect ask(state, "GAPS pump 10 40")
    == ["OK 4", "20 30 quality", "30 30 uncertain", "30 40 quality", "40 40 bad"]
}

test "a gap shrinks as late samples arrive, and goes once they all have" {
  var state = example()
  send(edit state, ["steam 7 70 2 good"])
  expect ask(state, "GAPS steam 0 80") == ["OK 2", "0 10 unrecorded", "50 70 missing 6 6"]
  send(edit state, ["steam 6 60 4 good"])
  expect ask(state, "GAPS steam 0 80") == ["OK 1", "0 10 unrecorded"]
}

// ## Generated samples

fn expected_reason(earlier: Sample, later: Sample) -> Text? {
  if plant.have_no_gap(earlier, later) {
    return if earlier.quality() != later.quality() { "quality" } else { none }
  }

  skipped = later.number - earlier.number - 1
  if earlier.boot != later.boot or skipped < 0 { return "restart" }
  if skipped == 0 { "silence" } else { "missing {earlier.number + 1} {earlier.number + skipped}" }
}

// A gap doesn't include the samples at its ends, and a spell of bad quality does.
fn expected_gaps(expected: Model, period: Period) -> List<Text> {
  var rows = List<Text>(), previous: Sample? = none
  stretches = expected.stretches()
  (from, to) = (format(period.from), format(period.to))
  oldest = stretches.first()?.first() else return ["{from} {to} unrecorded"]
  if period.from < oldest.time { rows.push("{from} {format(oldest.time)} unrecorded") }
  for stretch in stretches {
    (first, last) = (stretch[0], stretch[stretch.size - 1])
    if previous is some(earlier)
        and earlier.time < period.to
        and period.from < first.time
        and expected_reason(earlier, first) is some(reason) {
      rows.push("{format(earlier.time)} {format(first.time)} {reason}")
    }

    if first.reading is not :good(_) and first.time <= period.to and period.from <= last.time {
      quality = if first.reading is :bad { "bad" } else { "uncertain" }
      rows.push("{format(first.time)} {format(last.time)} {quality}")
    }

    previous = last
  }

  if previous is some(newest) and newest.time < period.to {
    rows.push("{format(newest.time)} {to} unrecorded")
  }

  rows
}

test "GAPS lists each break once, over any period and in pages of any size" (
  seed: u32,
  size: PageSize,
) {
  both = twins(seed, each(Kind.analog(4), Kind.switch))
  for period in both.periods {
    rows = both.all_pages(:gaps, period, size)
    expect rows == expected_gaps(both.model, period)
  }
}

// This compares one reply with another, so it shares no mistake with the model.
test "GAPS has a row for each time at which CURVE shows no value, and no value inside a row" (
  seed: u32,
  size: PageSize,
) {
  both = twins(seed, each(Kind.analog(4), Kind.switch))
  whole = Period { from: 0, to: both.periods[0].to + 2 }
  curve = both.ask(:curve(1), whole)
  has_value = curve.lines()[1..].map(row => units.parse(row.words().list()[1]) is not none)
  for period in both.periods {
    rows = both.all_pages(:gaps, period, size)
    spans = rows.map(row => (number_in(row, 0), number_in(row, 1)))
    for time in period.from..=period.to {
      expect has_value[time] or spans.any(((from, to)) => from <= time <= to)
    }

    for (from, to) in spans {
      expect every time in from + 1..to { not has_value[time] }
    }
  }
}
