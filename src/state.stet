// The stored data, and the rules that every change to it has to follow.
import server/saved_state
import server/store
import ./history { History }
import ./rejection { Rejection }
import ./signals { Definition, Name, Signal }

const max_signals = 100_000

pub type State {
  pub readonly signals: store.Table<Name, Signal> = store.Table(max_rows: max_signals),
  pub history: History = History(),
}

pub State is store.Tables

pub const database = saved_state.Database<State>.new()

pub State is saved_state.Stored {
  fn rules(before: State, after: State, edit tx: saved_state.Tx) {
    signals_are_fixed = after.signals.all_old_rows(before.signals, _ => false)
    kept_fixed = tx.keeps_rule("a signal is never redefined or removed", signals_are_fixed)
    proved require kept_fixed

    if not tx.skips_proof {
      proved require if before.history.is_orderly() { after.history.is_orderly() }
    }
  }
}

pub fn State.new() -> State {
  claim result.history.is_orderly()

  State {}
}

// Repeating a definition does nothing, so a client that got no reply can send it again.
pub fn State.define(edit self, name: Name, definition: Definition) {
  if @signals.get(name) is some(signal) {
    if signal.definition != definition { fail Rejection.exists }
    return
  }

  if @signals.size() >= @signals.max_rows { fail Rejection.full }
  @signals.insert(name, Signal { id: @signals.size(), definition })
}
