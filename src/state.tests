test "each signal gets its own id, until there's no room for more" {
  pump = Definition { kind: :switch, max_silence: 1 }
  var state = State { signals: store.Table(max_rows: 2) }
  for name in ["b", "a", "b"] { state.define(name, pump) }

  expect state.signals.all().values().map(signal => Int(signal.id)) == [1, 0]
  expect state.define("c", pump) fails Rejection.full
}
