import ../signals { Change }
import ../testing/states { ask, example, state_with, steam_and_pump }
import ../units { one }

test "SIGNALS lists the definitions in pages" {
  expect ask(example(), "SIGNALS") == ["OK 2", "pump switch 60", "steam analog 0.5 60"]
  expect ask(example(), "SIGNALS", 1) == ["OK 1 more steam", "pump switch 60"]
  expect ask(example(), "SIGNALS steam", 1) == ["OK 1", "steam analog 0.5 60"]
}

test "SIGNALS says `retuned` unless a signal's only change is its defined tolerance at time 0" {
  var state = state_with(steam_and_pump)
  (plain, retuned) = ("steam analog 0.5 60", "steam analog 0.5 60 retuned")
  for (time, tolerance, row) in [
    (0, one / 2, plain),
    (0, one, retuned),
    (0, one / 2, plain),
    (1, one / 2, retuned),
    (0, one, retuned),
    (0, one / 2, retuned),
  ] {
    state.retune("steam", Change { time, tolerance })
    expect ask(state, "SIGNALS") == ["OK 2", "pump switch 60", row]
  }
}
