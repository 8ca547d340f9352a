import ./testing/plant { signal_of }

type Few = Int where 0 <= it <= 5

test "changes may be set in any order, and each signal finds just its own" (
  sets: List<(Few, Few, Few, Few)>,
) {
  signal = signal_of(:analog(2), id: 1)
  var tolerances = Tolerances(), by_time = Map.of_pairs([(0, 2)])
  for (whose, time, tolerance, visited) in sets {
    id = [0, 1, 1, 1, 1, 2][whose]
    tolerances.set(signal_of(:analog(2), id), Change { time, tolerance })
    if id == signal.id { by_time[time] = tolerance }

    changes = by_time
      .map((at, value) => Change { time: at, tolerance: value })
      .sorted_by(change => change.time)
    expect tolerances.is_retuned(signal) == (changes != [Change { time: 0, tolerance: 2 }])
    for at in 0..=6 {
      span = tolerances.span_at(signal, at)
      expect span.change == changes.last_where(change => change.time <= at)
      expect span.end + 1
        == (changes.first_where(change => change.time > at)?.time else units.max_time + 1)
    }

    expect tolerances.turn_to(signal, visited) == tolerances.search(signal, visited)
    expect every at in 0..=6 {
      tolerances.span_at(signal, at) == tolerances.search(signal, at)
    }
  }
}

test "a signal that's taken back leaves nothing in memory" {
  var tolerances = Tolerances()
  for id in 0..3 {
    tolerances.set(signal_of(:analog(2), id), Change { time: 5, tolerance: 1 })
  }

  tolerances.undefine(signal_of(:analog(2), id: 1))
  expect tolerances.recent_spans.all().keys() == [0, 2]
}
