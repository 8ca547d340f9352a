import ../signals { Kind }
import ../testing/model { Model }
import ../testing/plant
import ../testing/states { ask, ask_history, example, state_with, steam_and_pump }
import ../testing/twins { twins }
import ../units { Period, format, one }

test "AVERAGE weighs by time, and counts only the time that a line covers" {
  expect ask(example(), "AVERAGE steam 0 200") == ["OK 5.6 50"]
  expect ask(example(), "AVERAGE steam 12 16") == ["OK 2 4"]
  expect ask(example(), "AVERAGE pump 22.000001 26.000001") == ["OK 0.25 4"]
  expect ask(example(), "AVERAGE steam {each("50 110", "20 20", "120 999")}") == ["OK none 0"]
}

test "AVERAGE is rounded to the nearest millionth" {
  state = state_with(steam_and_pump, ["pump 1 0 1 good", "pump 2 2 0 good", "pump 3 6 0 good"])
  expect ask(state, "AVERAGE pump 0 3") == ["OK 0.666667 3"]
  expect ask(state, "AVERAGE pump 0 6") == ["OK 0.333333 6"]
}

test "AVERAGE is rounded to the nearest millionth when the period cuts a line" {
  state = state_with(steam_and_pump, ["steam 1 0 0 good", "steam 2 7 1 good"])
  expect ask(state, "AVERAGE steam 4 6") == ["OK 0.714286 2"]  // It's 5/7, or 0.7142857.
}

test "AVERAGE is exact for the largest value over the longest time" {
  value = each("1000000000000", "-1000000000000")
  state = state_with(
    ["flow analog 1000000000000 253402300800"],
    ["flow 1 0 {value} good", "flow 2 1 0 good", "flow 3 253402300800 {value} good"],
  )
  expect ask(state, "AVERAGE flow 0 253402300800") == ["OK {value} 253402300800"]
}

test "AVERAGE is exact when the period cuts the two longest and steepest lines" {
  state = state_with(
    ["flow analog 0 253402300800"],
    [
      "flow 1 0 1000000000000 good",
      "flow 2 126701150400.000001 -1000000000000 good",
      "flow 3 253402300800 999999999999.999999 good",
    ],
  )
  expect ask(state, "AVERAGE flow 0.000001 253402300799.999999")
    == ["OK -0.000008 253402300799.999998"]
  expect ask(state, "AVERAGE flow 0.000001 84467433600.000001")
    == ["OK 333333333333.333323 84467433600"]
  expect ask(state, "AVERAGE flow 84467433600.000001 253402300799.999997")
    == ["OK -166666666666.666689 168934867199.999996"]
}

// ## Generated samples

test "AVERAGE is within the tolerance of the average of the samples themselves" (
  seed: u32,
  from: u8,
  length: u8,
) {
  (kind, tolerance) = each((Kind.analog(0), 0), (Kind.analog(4 * one), 4 * one), (Kind.switch, 0))
  run = plant.run(seed, kind, scale: one)
  period = Period { from, to: Int(from) + length }

  // Add up each microsecond by the value in the middle of it.
  var area = 0.0, covered = 0
  for time in period.from..period.to {
    if not run.has_line(time, time + 1) { continue }
    at = run.received.partition_point(sample => sample.time <= time)
    (earlier, later) = (run.received[at - 1], run.received[at])
    (:good(start), :good(end)) = (earlier.reading, later.reading) else panic("they have a line")
    share = if kind is :switch {
      0.0
    } else {
      (F64(time - earlier.time) + 0.5) / F64(later.time - earlier.time)
    }

    area += F64(start) + F64(end - start) * share
    covered += 1
  }

  reply = ask_history(run.history, run.signal, period, :average)
  words = reply.words().list()
  expect units.parse(words[2]) == covered
  match units.parse(words[1]) {
    // It's rounded to the nearest millionth, and the floats may be a hair off.
    some(value) => expect (F64(value) - area / F64(covered)).abs() <= F64(tolerance) + 0.501
    none => expect covered == 0
  }
}

// Adds up each microsecond by the value in the middle of it, as an exact fraction.
fn expected_average(expected: Model, kind: Kind, period: Period) -> Text {
  var area = i128(0), divisor = i128(1), covered = 0
  for line in expected.lines() {
    for i in 1..line.size {
      (from, to) = (line[i - 1], line[i])
      end_value = if kind is :switch { from.value } else { to.value }
      var sum = 0
      for time in max(from.time, period.from)..min(to.time, period.to) {
        sum += from.value * (2 * (to.time - time) - 1) + end_value * (2 * (time - from.time) + 1)
        covered += 1
      }

      halves = 2 * (to.time - from.time)
      common = sum.gcd(halves)
      area = area * (halves / common) + divisor * (sum / common)
      divisor *= halves / common
    }
  }

  mean = area.div_round(divisor * covered, :half_even) else return "OK none 0"
  "OK {format(Int(mean))} {format(covered)}"
}

test "AVERAGE is the exact average of the model's lines, to the nearest millionth" (seed: u32) {
  kind = each(Kind.analog(0), Kind.analog(4), Kind.switch)
  both = twins(seed, kind)
  for period in both.periods {
    expect both.ask(:average, period) == expected_average(both.model, kind, period)
  }
}
