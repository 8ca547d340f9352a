// How a History's rows fit together, in terms that its claims can use.
part of history

// Each stretch is stored under the time of its first sample, a signal's stretches never overlap,
// and each bookmark names a stretch.
pub spec fn History.is_orderly(self) -> Bool {
  are_keyed = every id: Size, start: Time {
    if @stretches.row((id, start)) is some(stretch) { stretch.first.time == start }
  }

  are_apart = every id: Size, start: Time, next: Time {
    if @stretches.row((id, start)) is some(stretch) and start < next <= stretch.last.time {
      @stretches.row((id, next)) is none
    }
  }

  are_bookmarks_current = every id: Size {
    if @bookmarks.row(id) is some(start) { @stretches.row((id, start)) is not none }
  }

  are_keyed and are_apart and are_bookmarks_current
}

spec fn History.has(self, signal: Signal, stretch: Stretch) -> Bool {
  @stretches.row((signal.id, stretch.first.time)) == stretch
}
