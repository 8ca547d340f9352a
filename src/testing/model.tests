// A slow, plain history of one signal, for tests to compare the real one with. It's written from
// NOTES.md, and remembers every sample, so it has no doors, tables or aids to speed.
import ../samples { Outcome, Reading, Sample }
import ../segment { Point }
import ../signals { Change, Kind }
import ../units { Time }
import ./model_compressor
import ./plant { are_neighbors }

pub type Model {
  kind: Kind,
  pub readonly changes: List<Change>,  // in order of time, from 0
  added: List<Sample> = [],            // in order of time
  dropped: Set<Time> = Set(),
  reached_back: Set<Time> = Set(),  // the samples that an analog line grew backward to
  grown_from: Set<Time> = Set(),    // those that it began to grow backward from, which stay
}

pub fn Model.new(kind: Kind) -> Model {
  Model { kind, changes: [Change { time: 0, tolerance: kind.tolerance() }] }
}

pub fn Model.retune(edit self, change: Change) -> Bool {
  if @changes.has(change) { return true }
  if @added.any(sample => sample.time >= change.time) { return false }

  @changes.retain(other => other.time != change.time)
  @changes.push(change)
  @changes.sort_by(other => other.time)
  true
}

pub fn Model.change_at(self, time: Time) -> Change {
  @changes.last_where(change => change.time <= time) else panic("there's one at time 0")
}

fn points_of(stretch: [Sample]) -> List<Point> {
  stretch.filter_map(sample => {
    :good(value) = sample.reading else return none
    Point { time: sample.time, value }
  })
}

// The samples, split at each gap and each change of quality.
pub fn Model.stretches(self) -> List<List<Sample>> {
  var stretches = List<List<Sample>>()
  for i, sample in @added {
    if i == 0 or not are_neighbors(@added[i - 1], sample) { stretches.push([]) }
    stretches[stretches.size - 1].push(sample)
  }

  stretches
}

fn Model.stretch_at(self, time: Time) -> List<Sample>? {
  @stretches().first_where(stretch => stretch[0].time <= time <= stretch[stretch.size - 1].time)
}

// The good samples of a stretch that lie between the same two changes as `time`.
fn Model.part_at(self, time: Time) -> List<Point> {
  line = points_of(@stretch_at(time) else panic("a sample has that time"))
  line.filter(point => @change_at(point.time) == @change_at(time))
}

fn Model.kept(self, points: [Point]) -> List<Point> {
  points.filter(point => not @dropped.has(point.time))
}

// The kept points of each good stretch.
pub fn Model.lines(self) -> List<List<Point>> {
  @stretches().map(stretch => @kept(points_of(stretch))).filter(line => not line.is_empty())
}

pub fn Model.reading_at(self, time: Time) -> Reading? {
  stretch = try @stretch_at(time)
  line = @kept(points_of(stretch))
  from = line.last_where(point => point.time <= time) else return stretch[0].reading
  if @kind is :switch or from.time == time { return :good(from.value) }

  to = line.first_where(point => point.time > time) else panic("a line's last sample is kept")
  weighted = from.value * (to.time - time) + to.value * (time - from.time)
  :good(weighted.floor_div(to.time - from.time))
}

pub fn Model.add(edit self, sample: Sample) -> Outcome {
  if @stretch_at(sample.time) is some(stretch) {
    was_seen = stretch.any(seen => seen.boot == sample.boot and seen.number == sample.number)
    return if was_seen and @agrees_with(sample) { :repeated } else { :conflicting }
  }

  at = @added.count(earlier => earlier.time < sample.time)
  @added.insert(at, sample)

  if @kind is :analog(_) and @stretch_at(sample.time) is some(stretch) and stretch[0] == sample {
    @reach_back(@part_at(sample.time), @change_at(sample.time).tolerance)
    return :added
  }

  // An analog signal keeps the point where its line had resumed, even if it's no bend.
  if at > 0 { @reconsider(@added[at - 1].time) }
  @reconsider(sample.time)
  if @kind is :switch and @added.get(at + 1) is some(resumed) { @reconsider(resumed.time) }
  :added
}

fn Model.agrees_with(self, sample: Sample) -> Bool {
  tolerance = @change_at(sample.time).tolerance
  match (@kind, @reading_at(sample.time), sample.reading) {
    (:analog(_), some(:good(drawn)), :good(value)) =>
      value - tolerance <= drawn <= value + tolerance
    (_, drawn, reading) => drawn == reading
  }
}

// The line has a new first sample. The one after it is dropped if the line had grown backward to
// that too, and can do without it.
fn Model.reach_back(edit self, line: [Point], tolerance: Int) {
  [from, second, ..] = line else return
  @reached_back.add(from.time)
  if not @reached_back.has(second.time) {
    @grown_from.add(second.time)
    return
  }

  to = @kept(line[2..])[0]
  if not line.any(
    passed => passed.time < to.time and model_compressor.strays(from, to, passed, tolerance)
  ) {
    @dropped.add(second.time)
  }
}

// Drops the point at `time` if it's inside a part of a line, and that can do without it.
fn Model.reconsider(edit self, time: Time) {
  if @grown_from.has(time) { return }
  line = @part_at(time)
  at = line.find_where(point => point.time == time) else return
  from = @kept(line[..at]).last() else return
  to = line.get(at + 1) else return
  is_needed = match @kind {
    :analog(_) => line[..=at].any(passed => {
      passed.time > from.time
        and model_compressor.strays(from, to, passed, @change_at(time).tolerance)
    })
    :switch => line[at].value != line[at - 1].value
  }

  if not is_needed { @dropped.add(time) }
}
