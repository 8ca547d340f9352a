// Why adding a sample loses none that was recorded before.
part of history

// Whether `stretch` has taken the place of those that were within it, and all else is as before.
spec fn History.has_merged(self, before: History, signal: Signal, stretch: Stretch) -> Bool {
  is_rest_unchanged = every time: Time {
    if not stretch.spans(time) {
      @stretches.row((signal.id, time)) == before.stretches.row((signal.id, time))
        and @points.row((signal.id, time)) == before.points.row((signal.id, time))
    }
  }

  are_parts_absorbed = every part: Stretch {
    if before.has(signal, part)
        and (stretch.spans(part.first.time) or part.spans(stretch.first.time)) {
      stretch.spans(part.first.time) and stretch.spans(part.last.time) and every sample: Sample {
        if part.records(before.points, signal, sample) { stretch.records(@points, signal, sample) }
      }
    }
  }

  @has(signal, stretch)
    and stretch.fits(@points, signal)
    and is_rest_unchanged
    and are_parts_absorbed
}

proof fn merge_loses_nothing(before: History, after: History, signal: Signal, stretch: Stretch) {
  require before.is_sound(signal), after.is_orderly(), after.has_merged(before, signal, stretch)
  claim after.is_sound(signal)
  claim every sample: Sample {
    if before.records(signal, sample) { after.records(signal, sample) }
  }

  claim every time: Time {
    after.covers(signal, time) == (before.covers(signal, time) or stretch.spans(time))
  }

  prove every other: Stretch {
    if before.has(signal, other) and not stretch.spans(other.first.time) {
      after.has(signal, other) and other.fits(after.points, signal) and every sample: Sample {
        if other.records(before.points, signal, sample) {
          other.records(after.points, signal, sample)
        }
      }
    }
  } by {
    stretch_is_undisturbed(other, before.points, after.points, signal)
  }
}

// A signal depends only on its own rows.
pub proof fn signal_is_undisturbed(before: History, after: History, signal: Signal) {
  require before.is_sound(signal), after.is_orderly(), after.agrees_on(before, signal.id)
  claim after.is_sound(signal) and after.extends(before, signal)

  prove every stretch: Stretch {
    if before.has(signal, stretch) {
      after.has(signal, stretch) and stretch.fits(after.points, signal) and every sample: Sample {
        if stretch.records(before.points, signal, sample) {
          stretch.records(after.points, signal, sample)
        }
      }
    }
  } by {
    stretch_is_undisturbed(stretch, before.points, after.points, signal)
  }
}
