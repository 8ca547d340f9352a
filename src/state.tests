test "each signal gets its own id, until there's no room for more" {
  pump = Definition { kind: :switch, max_silence: 1 }
  var state = State { signals: store.Table(max_rows: 2) }
  for name in ["b", "a", "b"] { state.define(name, pump) }

  expect state.signals.all().values().map(signal => Int(signal.id)) == [1, 0]
  expect state.define("c", pump) fails Rejection.full
}

test "the store refuses a change that redefines or removes a signal" {
  pump = Definition { kind: :switch, max_silence: 1 }
  var before = State()
  before.define("pump", pump)

  var after = copy before, tx = saved_state.fake_tx("", Moment.epoch())
  change = each("add", "redefine", "renumber", "remove")
  match change {
    "add" => after.define("valve", pump)
    "redefine" =>
      after.signals.put("pump", Signal { id: 0, definition: Definition { ..pump, max_silence: 2 } })
    "renumber" => after.signals.put("pump", Signal { id: 1, definition: pump })
    else => after.signals.remove("pump")
  }

  saved_state.run_rules(before, after, edit tx)
  expect (tx.broken_rule is none) == (change == "add")
}
