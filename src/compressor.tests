import ./testing/model_compressor

type Small = Int where -8 <= it <= 8
type TightTolerance = Int where 0 <= it <= 4
type Pause = Int where 1 <= it <= 5

fn series(values: [Int]) -> List<Point> {
  List.filled_by(values.size, i => Point { time: i, value: values[i] })
}

fn kept_times(kind: Kind, values: [Int]) -> List<Int> {
  compress(kind, series(values)).map(point => Int(point.time))
}

test "only the ends and the bends of an analog signal are kept" {
  expect kept_times(:analog(2), [0, 11, 19, 30, 21, 10, 0]) == [0, 3, 6]
  expect kept_times(:analog(0), [0, 5, 10, 15, 21]) == [0, 3, 4]
  expect kept_times(:analog(1), [7]) == [0]
  expect kept_times(:analog(1), []).is_empty()
}

test "a switch keeps its ends and its changes, and nothing else" (states: List<Bool>) {
  values = states.map(is_on => if is_on { 1 } else { 0 })
  expected = List
    .filled_by(values.size, i => Int(i))
    .filter(i => i == 0 or i == values.size - 1 or values[i] != values[i - 1])
  expect kept_times(:switch, values) == expected
}

test "a point is kept exactly when a line past it would stray" (
  tolerance: TightTolerance,
  moves: List<(Pause, Small)>,
) {
  var samples = List<Point>(), time = 0, value = 0
  for (pause, change) in moves {
    time += pause
    value += change
    samples.push(Point { time, value })
  }

  expect compress(:analog(tolerance), samples) == model_compressor.compress(tolerance, samples)
}
