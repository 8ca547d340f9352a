// All that the server does for the sake of older data, which is what was written before State had
// the field `is_upgraded`. That data differs from today's in two ways:
//
// 1. Each line's first point has a row in History's `points`, where today only its stretch holds
//    it. Those rows are left in place, so an upgraded folder may still have them.
// 2. Its stretches' scars weren't counted, so no signpost leads a search past them.
//
// The other changes to the saved types need no code, and saved/ records them.
import server/rules
import ./samples { Sample }
import ./segment { Point }
import ./state { database }
import ./stretch { Points }

// ## Rows for first points

// Whether a line's first sample has no row, or else an older one that agrees with it.
pub spec fn allows_first_row(points: Points, id: Size, first: Sample) -> Bool {
  if points.row((id, first.time)) is some(value) { first.reading == :good(value) } else { true }
}

// Call this when a join drops a line's first point, or an older row would still show it. Today's
// data has no such row, so nothing is removed from that.
pub fn remove_first_row(edit points: Points, id: Size, first: Point) {
  points.remove((id, first.time))
}

// ## The first start

pub fn upgrade() {
  if database.state().is_upgraded { return }
  erase_uncounted_scars()
  shut_out_older_builds()
}

// They would slow searches for up to a day, until the store erased them by itself.
fn erase_uncounted_scars() {
  if database.state().signals.size() == 0 { return }
  database.erase_removed_data() catch e { Log.line("can't erase removed rows: {e}") }
}

// An older build would leave out the first point of each line that has no row for it. The store
// refuses a folder that uses a field which its build doesn't know, so setting this one is enough.
fn shut_out_older_builds() {
  database.change(rules.no_caller(), (state, _) => { state.is_upgraded = true })
}
