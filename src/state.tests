import ./units

test "each signal gets its own id, until there's no room for more" {
  pump = Definition { kind: :switch, max_silence: 1 }
  var state = State { signals: store.Table(max_rows: 2) }
  for name in ["b", "a", "b"] { state.define(name, pump) }

  expect state.signals.all().values().map(signal => Int(signal.id)) == [1, 0]
  expect state.define("c", pump) fails Rejection.full
}

test "a definition that's taken back makes room for another, and its id isn't given again" {
  pump = Definition { kind: :switch, max_silence: 1 }
  var state = State { signals: store.Table(max_rows: 2) }
  for name in ["a", "b"] { state.define(name, pump) }

  state.undefine("a")
  expect state.undefine("a") fails Rejection.undefined
  state.define("c", pump)
  expect state.signals.all().values().map(signal => Int(signal.id)) == [1, 2]
  expect state.define("a", pump) fails Rejection.full
}

test "a signal with a sample of any quality, at any time, can't be taken back" {
  var state = State()
  state.define("oil", Definition { kind: each(:switch, :analog(1)), max_silence: 1 })
  time = each(0, 10, units.max_time)
  sample = Sample { boot: 1, number: 1, time, reading: each(:good(1), :uncertain, :bad) }
  expect state.add("oil", sample) == :added

  expect state.undefine("oil") fails Rejection.recorded
  expect state.add("oil", sample) == :repeated
}

test "the store refuses a change that redefines a signal, or removes one that has samples" {
  pump = Definition { kind: :switch, max_silence: 1 }
  var before = State()
  before.define("pump", pump)
  has_sample = each(false, true)
  if has_sample {
    _ = before.add("pump", Sample { boot: 1, number: 1, time: 0, reading: :bad })
  }

  var after = copy before, tx = saved_state.fake_tx("", Moment.epoch())
  change = each("add", "redefine", "renumber", "remove")
  match change {
    "add" => after.define("valve", pump)
    "redefine" =>
      after.signals.put("pump", Signal { id: 0, definition: Definition { ..pump, max_silence: 2 } })
    "renumber" => after.signals.put("pump", Signal { id: 1, definition: pump })
    else => after.signals.remove("pump")
  }

  saved_state.run_rules(before, after, edit tx)
  expect (tx.broken_rule is none) == (change == "add" or (change == "remove" and not has_sample))
}
