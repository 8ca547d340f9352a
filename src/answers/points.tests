import ../signals { Kind }
import ../testing/model { Model }
import ../testing/states { ask, example }
import ../testing/twins { PageSize, twins }
import ../units { Period, format }

test "POINTS lists the bends, and says where each line starts" {
  expect ask(example(), "POINTS steam 0 200") == [
    "OK 6", "10 0 start", "30 10 joined", "50 6 joined", "80 0 start", "110 2 start",
    "120 2 joined",
  ]
  expect ask(example(), "POINTS pump 0 200")
    == ["OK 3", "10 0 start", "25.000001 1 joined", "30 1 joined"]
}

test "POINTS includes a point outside the period only if its line crosses the edge" {
  expect ask(example(), "POINTS steam 31 32") == ["OK 2", "30 10 joined", "50 6 joined"]
  expect ask(example(), "POINTS steam 30 30") == ["OK 1", "30 10 joined"]
  expect ask(example(), "POINTS steam 50 79") == ["OK 1", "50 6 joined"]
  expect ask(example(), "POINTS steam 51 79") == ["OK 0"]
}

test "a page of POINTS never says to go on from beyond the period" {
  expect ask(example(), "POINTS steam 0 40", 1) == ["OK 1 more 30", "10 0 start"]
  expect ask(example(), "POINTS steam 30 40", 1) == ["OK 2", "30 10 joined", "50 6 joined"]
}

// ## Generated samples

pub fn expected_points(expected: Model, period: Period) -> List<Text> {
  var rows = List<Text>()
  for line in expected.lines() {
    for i, point in line {
      is_listed = if point.time < period.from {
        line.get(i + 1) is some(next) and next.time > period.from
      } else {
        point.time <= period.to or (i > 0 and line[i - 1].time < period.to)
      }

      mark = if i == 0 { "start" } else { "joined" }
      if is_listed {
        rows.push("{format(point.time)} {format(point.value)} {mark}")
      }
    }
  }

  rows
}

test "POINTS lists each point once, over any period and in pages of any size" (
  seed: u32,
  size: PageSize,
) {
  both = twins(seed, each(Kind.analog(4), Kind.switch))
  for period in both.periods {
    rows = both.all_pages(:points, period, size)
    expect rows == expected_points(both.model, period)
  }
}
