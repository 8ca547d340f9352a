import random
import server/saved_state
import server/saved_state_disk
import server/scenarios
import server/store
import ./history { History, kept_points, read_afresh, store_first_points }
import ./signals { Definition, Kind }
import ./testing/model { Model }
import ./testing/plant { signal_of }
import ./testing/states { ask }

test "the first start on an older build's data marks it as upgraded, and loses nothing"
    with scenarios {
  with saved_state.Store = saved_state_disk.open_in(database, "older") {
    database.change(rules.no_caller(), (older, _) => {
      older.define("pump", Definition { kind: :switch, max_silence: 60 })
      for number in [1, 3, 2] {
        _ = older.add("pump", Sample { boot: 1, number, time: number, reading: :good(1) })
      }
    })

    upgrade()
    expect database.state().is_upgraded
    expect store.read_state(database.state(), upgraded => ask(upgraded, "POINTS pump 0 1"))
      == ["OK 2", "0.000001 0.000001 start", "0.000003 0.000001 joined"]
  }
}

test "a history that an older build began goes on as the model says" (seed: u32) {
  kind = each(Kind.analog(4), Kind.switch)
  signal = signal_of(kind)
  var rng = random.new(seed), history = History(), expected = Model(kind)
  events = plant.eventful(edit rng, kind)
  upgraded_at = rng.below(events.size)
  for i, event in events {
    if i == upgraded_at { store_first_points(edit history) }
    :sample(arrival) = event else continue
    expect history.add(signal, arrival) == expected.add(arrival)
    expect kept_points(history, signal) == expected.lines().flat_map(line => line)
    expect read_afresh(history, signal, arrival.time + 1) == expected.reading_at(arrival.time + 1)
  }
}
