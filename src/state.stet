// The stored data, and the rules that every change to it has to follow.
import server/saved_state
import server/store
import ./history { History, others_are_undisturbed }
import ./rejection { Rejection }
import ./samples { Outcome, Sample }
import ./signals { Change, Definition, Name, Signal }

const max_signals = 100_000

pub type State {
  pub readonly signals: store.Table<Name, Signal> = store.Table(max_rows: max_signals),
  pub readonly history: History = History(),
  // How many definitions `undefine` has taken back. Their ids are never given again.
  undefined_count: Size = 0,
  // Whether `older_data.upgrade` has run on this folder.
  pub is_upgraded: Bool = false,
}

pub State is store.Tables { undefined_count as "retired_count" }

pub const database = saved_state.Database<State>.new()

pub State is saved_state.Stored {
  fn rules(before: State, after: State, edit tx: saved_state.Tx) {
    signals_are_fixed = after.signals.all_changes(before.signals, (_, old_row, new_row) => {
      signal = old_row else return true
      new_row is none and not after.history.has_samples(signal)
    })

    kept_fixed =
      tx.keeps_rule("a signal is never redefined, or removed with samples", signals_are_fixed)
    proved require kept_fixed

    // No change spoils the history, loses a sample or alters the tolerance that one has. These are
    // proved, and never run.
    if not tx.skips_proof {
      proved require if before.is_valid() { after.is_valid() and after.keeps_samples_of(before) }
    }
  }
}

// Each signal has an id of its own and a sound history, and the ids still to be given have no rows.
pub spec fn State.is_valid(self) -> Bool {
  are_sound = every name: Name {
    if @signals.row(name) is some(signal) { signal.id < @next_id() and @history.is_sound(signal) }
  }

  are_distinct = every name: Name, other: Name {
    if @signals.row(name) is some(signal) and @signals.row(other)?.id == signal.id { name == other }
  }

  are_others_unused = every id: Size {
    if id >= @next_id() { @history.is_unused(id) }
  }

  @history.is_orderly() and are_sound and are_distinct and are_others_unused
}

// Whether this still has a name's signal, if `before` had one, with all of its samples.
spec fn State.keeps(self, before: State, name: Name) -> Bool {
  signal = before.signals.row(name) else return true
  @signals.row(name) == signal and @history.extends(before.history, signal)
}

// Whether the name is defined, and has no samples.
spec fn State.has_blank(self, name: Name) -> Bool {
  @signals.row(name) is some(signal) and @history.is_blank(signal)
}

pub spec fn State.extends(self, before: State) -> Bool {
  every name: Name { @keeps(before, name) }
}

// Like `extends`, but a signal that had no samples may be gone.
spec fn State.keeps_samples_of(self, before: State) -> Bool {
  every name: Name {
    @keeps(before, name) or (before.has_blank(name) and @signals.row(name) is none)
  }
}

// Whether every other name has the same definition, stretches, points and changes in both.
spec fn State.differs_only_at(self, before: State, name: Name) -> Bool {
  every other: Name {
    if other != name {
      @signals.row(other) == before.signals.row(other)
        and if @signals.row(other) is some(signal) {
          @history.agrees_on(before.history, signal.id)
            and @history.tolerances.agrees_on(before.history.tolerances, signal.id)
        }
    }
  }
}

pub spec fn State.records(self, name: Name, sample: Sample) -> Bool {
  @signals.row(name) is some(signal) and @history.records(signal, sample)
}

pub fn State.new() -> State {
  claim result.is_valid()

  State {}
}

fn State.next_id(self) -> Int { @signals.size() + @undefined_count }

// Repeating a definition does nothing, so a client that got no reply can send it again.
pub fn State.define(edit self, name: Name, definition: Definition) {
  claim if succeeds { @signals.row(name)?.definition == definition }
  claim if (old self).is_valid() { @is_valid() and @extends(old self) }
  claim @differs_only_at(old self, name)

  // A name that's defined afresh inherits no stretch, point or change.
  claim if (old self).is_valid() and (old @signals).row(name) is none {
    if @signals.row(name) is some(fresh) { @history.is_unused(fresh.id) }
  }

  if @signals.get(name) is some(signal) {
    if signal.definition != definition { fail Rejection.exists }
    return
  }

  if @signals.size() >= @signals.max_rows { fail Rejection.full }
  @signals.insert(name, Signal { id: @next_id(), definition })
}

// A signal that has samples is refused, since an acknowledged sample must never be lost.
pub fn State.undefine(edit self, name: Name) {
  spec before = old self
  claim if before.is_valid() { succeeds == before.has_blank(name) }
  claim if succeeds {
    @signals.row(name) is none and @signals.size() == before.signals.size() - 1
  }

  claim if fails { identical(self, before) }
  claim if before.is_valid() { @is_valid() and @keeps_samples_of(before) }
  claim if before.is_valid() { @differs_only_at(before, name) }

  // No sample is lost, whichever signal it's of.
  claim every any_name: Name, sample: Sample {
    if before.is_valid() and before.records(any_name, sample) { @records(any_name, sample) }
  }

  signal = @signals.get(name) else fail Rejection.undefined
  if @history.has_samples(signal) { fail Rejection.recorded }

  @signals.remove(name)
  @undefined_count += 1
  @history.undefine(signal)
  proof if before.is_valid() { others_are_undisturbed(before.history, @history, signal) }
}

pub fn State.retune(edit self, name: Name, change: Change) {
  spec before = old self
  claim if before.is_valid() { @is_valid() and @extends(before) }
  claim if before.is_valid() { @differs_only_at(before, name) }
  claim if before.is_valid() and succeeds {
    @signals.row(name) is some(retuned)
      and @history.tuned(retuned).change_at(change.time) == change.tolerance
  }

  signal = @signals.get(name) else fail Rejection.undefined
  if signal.definition.kind is :switch { fail Rejection.switch }
  is_taken = @history.retune(signal, change)
  proof if before.is_valid() { others_are_undisturbed(before.history, @history, signal) }

  if not is_taken { fail Rejection.recorded }
}

// Returns none if the signal isn't defined.
pub fn State.add(edit self, name: Name, sample: Sample) -> Outcome? {
  spec before = old self
  claim (result is none) == (before.signals.row(name) is none)
  claim if before.is_valid() { @is_valid() and @extends(before) }
  claim if before.is_valid() { @differs_only_at(before, name) }
  claim if before.is_valid() and result == :added { @records(name, sample) }

  signal = try @signals.get(name)
  outcome = @history.add(signal, sample)
  proof if before.is_valid() { others_are_undisturbed(before.history, @history, signal) }

  outcome
}
