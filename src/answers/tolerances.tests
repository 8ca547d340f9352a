import ../signals { Change }
import ../testing/model { Model }
import ../testing/twins { PageSize, twins }
import ../units { Period, format }

pub fn expected_changes(expected: Model, period: Period) -> List<Change> {
  [expected.change_at(period.from)]
    + expected.changes.filter(change => period.from < change.time <= period.to)
}

test "TOLERANCES lists each change once, over any period and in pages of any size" (
  seed: u32,
  size: PageSize,
) {
  both = twins(seed, :analog(4), :retuned)
  for period in both.periods {
    rows = both.all_pages(:tolerances, period, size)
    changes = expected_changes(both.model, period)
    expect rows == changes.map(change => "{format(change.time)} {format(change.tolerance)}")
  }
}
