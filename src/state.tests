import random
import ./queries
import ./requests { Question }
import ./signals { Kind }
import ./units { Period }

// A State that has one signal, named "flow", for tests that build its history themselves.
pub fn state_of(signal: Signal, history: History) -> State {
  var state = State { history: copy history }
  state.signals.insert("flow", signal)
  state
}

test "each signal gets its own id, until there's no room for more" {
  pump = Definition { kind: :switch, max_silence: 1 }
  var state = State { signals: store.Table(max_rows: 2) }
  for name in ["b", "a", "b"] { state.define(name, pump) }

  expect state.signals.all().values().map(signal => Int(signal.id)) == [1, 0]
  expect state.define("c", pump) fails Rejection.full
}

test "a definition that's taken back makes room for another, and its id isn't given again" {
  pump = Definition { kind: :switch, max_silence: 1 }
  var state = State { signals: store.Table(max_rows: 2) }
  for name in ["a", "b"] { state.define(name, pump) }

  state.undefine("a")
  expect state.undefine("a") fails Rejection.undefined
  state.define("c", pump)
  expect state.signals.all().values().map(signal => Int(signal.id)) == [1, 2]
  expect state.define("a", pump) fails Rejection.full
}

test "a signal with a sample of any quality, at any time, can't be taken back" {
  var state = State()
  state.define("oil", Definition { kind: each(:switch, :analog(1)), max_silence: 1 })
  time = each(0, 10, units.max_time)
  sample = Sample { boot: 1, number: 1, time, reading: each(:good(1), :uncertain, :bad) }
  expect state.add("oil", sample) == :added

  expect state.undefine("oil") fails Rejection.recorded
  expect state.add("oil", sample) == :repeated
}

test "the store refuses a change that redefines a signal, or removes one that has samples" {
  pump = Definition { kind: :switch, max_silence: 1 }
  var before = State()
  before.define("pump", pump)
  has_sample = each(false, true)
  if has_sample {
    _ = before.add("pump", Sample { boot: 1, number: 1, time: 0, reading: :bad })
  }

  var after = copy before, tx = saved_state.fake_tx("", Moment.epoch())
  change = each("add", "redefine", "renumber", "remove")
  match change {
    "add" => after.define("valve", pump)
    "redefine" =>
      after.signals.put("pump", Signal { id: 0, definition: Definition { ..pump, max_silence: 2 } })
    "renumber" => after.signals.put("pump", Signal { id: 1, definition: pump })
    else => after.signals.remove("pump")
  }

  saved_state.run_rules(before, after, edit tx)
  expect (tx.broken_rule is none) == (change == "add" or (change == "remove" and not has_sample))
}

type Few = Int where 0 <= it <= 3
type Step = define(tolerance: Few) | undefine | retune(time: Few, tolerance: Few) | add(Few, Few)

// A tolerance of 0 defines a switch.
fn carry_out(edit state: State, name: Name, step: Step) -> Text {
  match step {
    :define(tolerance) => {
      kind: Kind = if tolerance == 0 { :switch } else { :analog(tolerance) }
      state.define(name, Definition { kind, max_silence: 1 })
    }
    :undefine => state.undefine(name)
    :retune(time, tolerance) => state.retune(name, Change { time, tolerance })
    :add(time, value) => {
      sample = Sample { boot: 1, number: time, time, reading: :good(value) }
      return state.add(name, sample)?.name else "undefined"
    }
  }

  "OK"
}

fn reply_to(edit state: State, name: Name, step: Step) -> Text {
  carry_out(edit state, name, step) catch e { e.name }
}

fn all_about(state: State, name: Name) -> List<Text> {
  questions: List<Question> = [:points, :curve(1), :gaps, :tolerances, :average, :savings(3)]
  questions.map(question => {
    queries.answer(state, :about(name, Period { from: 0, to: 4 }, question)) catch e { e.name }
  })
}

// The model gives each name a State of its own, and takes a definition back by starting a new one.
test "each signal answers as if it were alone, and had never been defined before" (seed: u32) {
  names: List<Name> = ["a", "b", "c", "d"]
  var rng = random.new(seed), state = State()
  var alone = names.map(_ => State()), has_samples = names.map(_ => false)
  for _ in 0..40 {
    at = rng.below(names.size)
    step: Step = match rng.below(8) {
      0..=2 => :define(rng.below(4))
      3 | 4 => :undefine
      5 | 6 => :retune(rng.below(4), rng.below(4))
      else => :add(rng.below(4), rng.below(4))
    }

    expected = if step is not :undefine {
      reply_to(edit alone[at], names[at], step)
    } else if not alone[at].signals.has(names[at]) {
      "undefined"
    } else if has_samples[at] {
      "recorded"
    } else {
      alone[at] = State()
      "OK"
    }

    expect reply_to(edit state, names[at], step) == expected
    if expected == "added" { has_samples[at] = true }

    for i, name in names { expect all_about(state, name) == all_about(alone[i], name) }
    expect listed(state) == alone.flat_map(listed)
  }
}

fn listed(state: State) -> List<Text> {
  reply = queries.answer(state, :signals("")) catch _ { panic("SIGNALS is never refused") }
  reply.lines()[1..].map(line => copy line)
}
