// Why adding a sample loses none that was recorded before.
part of history

// Whether `stretch` has taken the place of those that were within it, and all else is as before.
spec fn History.has_merged(self, before: History, signal: Signal, stretch: Stretch) -> Bool {
  is_rest_unchanged = every time: Time {
    if not stretch.spans(time) {
      @stretches.row((signal.id, time)) == before.stretches.row((signal.id, time))
        and @points.row((signal.id, time)) == before.points.row((signal.id, time))
    }
  }

  are_parts_absorbed = every part: Stretch {
    if before.has(signal, part)
        and (stretch.spans(part.first.time) or part.spans(stretch.first.time)) {
      stretch.spans(part.first.time) and stretch.spans(part.last.time) and every sample: Sample {
        if part.records(before.points, before.tuned(signal), sample) {
          stretch.records(@points, @tuned(signal), sample)
        }
      }
    }
  }

  @has(signal, stretch)
    and identical(@tolerances.changes, before.tolerances.changes)
    and @tolerances.is_sound(signal)
    and stretch.fits(@points, @tuned(signal))
    and is_rest_unchanged
    and are_parts_absorbed
}

proof fn merge_loses_nothing(before: History, after: History, signal: Signal, stretch: Stretch) {
  require before.is_sound(signal), after.is_orderly(), after.has_merged(before, signal, stretch)
  claim after.is_sound(signal)
  claim every sample: Sample {
    if before.records(signal, sample) { after.records(signal, sample) }
  }

  claim every time: Time {
    after.covers(signal, time) == (before.covers(signal, time) or stretch.spans(time))
  }

  prove every other: Stretch {
    if before.has(signal, other) and not stretch.spans(other.first.time) {
      after.has(signal, other)
        and other.fits(after.points, after.tuned(signal))
        and every sample: Sample {
          if other.records(before.points, before.tuned(signal), sample) {
            other.records(after.points, after.tuned(signal), sample)
          }
        }
    }
  } by {
    stretch_is_undisturbed(other, before.points, after.points, before.tuned(signal))
  }
}

// Joining a sample to the stretch before it leaves the one after it ready to be joined too.
proof fn later_is_undisturbed(before: History, after: History, signal: Signal, time: Time) {
  require before.is_sound(signal), not before.covers(signal, time)
  require every other: Time {
    if other > time {
      after.points.row((signal.id, other)) == before.points.row((signal.id, other))
    }
  }

  claim every later: Stretch {
    if before.has(signal, later)
        and time < later.first.time
        and is_vacant(before.stretches, signal.id, time, later.first.time - 1) {
      later.fits(after.points, before.tuned(signal))
        and is_vacant(after.points, signal.id, time, later.first.time - 1)
        and every sample: Sample {
          if later.records(before.points, before.tuned(signal), sample) {
            later.records(after.points, before.tuned(signal), sample)
          }
        }
    }
  } by {
    stretch_is_undisturbed(later, before.points, after.points, before.tuned(signal))
  }
}

// A signal depends only on its own rows, and on no change that's later than all of its samples.
proof fn signal_is_undisturbed(before: History, after: History, signal: Signal) {
  require before.is_sound(signal), after.is_orderly(), after.agrees_on(before, signal.id)
  require after.tolerances.is_sound(signal)
  require every covered: Time, time: Time {
    if before.covers(signal, covered) and time <= covered {
      after.tuned(signal).change_at(time) == before.tuned(signal).change_at(time)
    }
  }

  claim after.is_sound(signal) and after.extends(before, signal)

  prove every covered: Time, time: Time {
    if before.covers(signal, covered) and time <= covered {
      after.tuned(signal).tolerance_at(time) == before.tuned(signal).tolerance_at(time)
    }
  } by {
    past_is_undisturbed(before.tuned(signal), after.tuned(signal), time)
  }

  prove every stretch: Stretch {
    if before.has(signal, stretch) {
      after.has(signal, stretch)
        and stretch.fits(after.points, after.tuned(signal))
        and every sample: Sample {
          if stretch.records(before.points, before.tuned(signal), sample) {
            stretch.records(after.points, after.tuned(signal), sample)
          }
        }
    }
  } by {
    stretch_is_undisturbed(stretch, before.points, after.points, before.tuned(signal))
    stretch_outlasts_retuning(stretch, after.points, before.tuned(signal), after.tuned(signal))
  }
}

// All signals share the same tables, so it takes a proof that editing one's rows leaves the others
// sound, with all of their samples.
pub proof fn others_are_undisturbed(before: History, after: History, edited: Signal) {
  require after.is_orderly()
  require every id: Size {
    if id != edited.id {
      after.agrees_on(before, id) and after.tolerances.agrees_on(before.tolerances, id)
    }
  }

  claim every other: Signal {
    if other.id != edited.id and before.is_sound(other) {
      after.is_sound(other) and after.extends(before, other)
    }
  } by {
    signal_is_undisturbed(before, after, other)
  }
}
