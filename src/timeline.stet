// Finds the row that's nearest to a time, in a table of rows by signal and time.
import server/store
import ./units { Time }

pub type Timeline<V: store.DiskRow + Plain> = store.Table<(Size, Time), V, store.OnDisk>

// Whether the signal has no row that's later than `after`, and no later than `through`.
pub spec fn is_vacant<V: store.DiskRow + Plain>(
  rows: Timeline<V>,
  id: Size,
  after: Int,
  through: Int,
) -> Bool {
  every time: Time {
    if after < time <= through { rows.row((id, time)) is none }
  }
}

// The signal's earliest row that's later than `after`, and no later than `through`.
pub fn first<V: store.DiskRow + Plain>(
  rows: Timeline<V>,
  id: Size,
  after: Time,
  through: Time,
) -> (Time, V)? {
  claim if result is some((time, row)) {
    identical(rows.row((id, time)), some(row)) and after < time <= through
  }

  claim is_vacant(rows, id, after, if result is some((time, _)) { time - 1 } else { through })

  (key, row) = try rows.all().after((id, after)).through((id, through)).limit(1).to_list().first()

  // Keys sort by signal first, so one that's between two of this signal's is its own.
  prove key.0 == id
  prove after < key.1
  prove key.1 <= through
  prove key == (id, key.1)
  prove identical(rows.row(key), some(row))
  (key.1, row)
}

// The signal's latest row that's no earlier than `from`, and no later than `through`.
pub fn last<V: store.DiskRow + Plain>(
  rows: Timeline<V>,
  id: Size,
  from: Time,
  through: Time,
) -> (Time, V)? {
  claim if result is some((time, row)) {
    identical(rows.row((id, time)), some(row)) and from <= time <= through
  }

  claim is_vacant(rows, id, if result is some((time, _)) { time } else { from - 1 }, through)

  (key, row) =
    try rows.all().from((id, from)).through((id, through)).reversed().limit(1).to_list().first()

  // Keys sort by signal first, so one that's between two of this signal's is its own.
  prove key.0 == id
  prove from <= key.1
  prove key.1 <= through
  prove key == (id, key.1)
  prove identical(rows.row(key), some(row))
  (key.1, row)
}

// A walk reads a page of rows however few it needs, unless its range ends sooner. So these two are
// like `first` and `last`, but quicker if the row is no further off than `guess`.

pub fn first_near<V: store.DiskRow + Plain>(
  rows: Timeline<V>,
  id: Size,
  after: Time,
  through: Time,
  guess: Int,
) -> (Time, V)? {
  claim if result is some((time, row)) {
    identical(rows.row((id, time)), some(row)) and after < time <= through
  }

  claim is_vacant(rows, id, after, if result is some((time, _)) { time - 1 } else { through })

  if not (after < guess < through) { return first(rows, id, after, through) }
  first(rows, id, after, guess) else first(rows, id, guess, through)
}

pub fn last_near<V: store.DiskRow + Plain>(
  rows: Timeline<V>,
  id: Size,
  from: Time,
  through: Time,
  guess: Int,
) -> (Time, V)? {
  claim if result is some((time, row)) {
    identical(rows.row((id, time)), some(row)) and from <= time <= through
  }

  claim is_vacant(rows, id, if result is some((time, _)) { time } else { from - 1 }, through)

  if not (from < guess <= through) { return last(rows, id, from, through) }
  last(rows, id, guess, through) else last(rows, id, from, guess - 1)
}
