// How a stretch and the stored points make a line together, in terms that claims can use.
part of stretch

pub type Points = Timeline<Value>

pub spec fn Stretch.spans(self, time: Time) -> Bool { @first.time <= time <= @last.time }

// The value that's stored for a time before the stretch's last. The stretch holds the first itself.
pub spec fn Stretch.stored_at(self, points: Points, id: Size, time: Time) -> Value? {
  if @first.time == time < @last.time { @first.point()?.value } else { points.row((id, time)) }
}

pub spec fn Stretch.stores(self, points: Points, id: Size, point: Point) -> Bool {
  @stored_at(points, id, point.time) == point.value
}

// Whether the stretch's latest stored point through the sample's time has the sample's value.
spec fn Stretch.holds(self, points: Points, id: Size, sample: Point) -> Bool {
  any since: Time {
    @first.time <= since <= sample.time
      and @stored_at(points, id, since) == sample.value
      and is_vacant(points, id, since, sample.time)
  }
}

// The time from which no back door can move the line.
spec fn Stretch.settled_from(self) -> Time { @back_door?.hinge().time else @first.time }

// Whether a point is kept, and will be whatever joins the stretch's end.
spec fn Stretch.keeps(self, points: Points, id: Size, point: Point) -> Bool {
  (point.time < @last.time and @stores(points, id, point)) or @compressor == :needed(point)
}

// Whether two points are neighbors for good, and the line between them is near the sample.
spec fn Stretch.is_spanned(
  self,
  points: Points,
  signal: Tuned,
  from: Point,
  to: Point,
  sample: Point,
) -> Bool {
  @settled_from() <= from.time
    and @stores(points, signal.id, from)
    and @keeps(points, signal.id, to)
    and is_vacant(points, signal.id, from.time, to.time - 1)
    and is_between(signal.kind_at(sample.time), from, to, sample)
}

// Whether a back door's line goes from the stretch's first point to the next that it keeps.
spec fn Stretch.starts_with(self, back_door: BackDoor, points: Points, signal: Tuned) -> Bool {
  signal.kind_at(@first.time) == :analog(back_door.tolerance())
    and @first.point() == back_door.tip()
    and back_door.protects(back_door.tip())
    and @keeps(points, signal.id, back_door.hinge())
    and is_vacant(points, signal.id, @first.time, back_door.hinge().time - 1)
}

// Whether the stretch's compressor goes on from its last stored point, and its ends have no rows
// but what older data allows. A stretch that isn't good has no points.
pub spec fn Stretch.fits(self, points: Points, signal: Tuned) -> Bool {
  (id, kind) = (signal.id, signal.kind_at(@last.time))
  if @first.number > @last.number { return false }
  if @back_door is some(back_door) and not @starts_with(back_door, points, signal) { return false }
  compressor = @compressor else return is_vacant(points, id, @first.time - 1, @last.time)
  if points.row((id, @last.time)) is not none { return false }
  if @first == @last { return compressor is :needed(_) }
  if not older_data.allows_first_row(points, id, @first) { return false }

  @first.time < @last.time and match compressor {
    :needed(_) => true
    :repeat(tip) => kind is :switch and @holds(points, id, tip)
    :swinging(door) => kind == :analog(door.tolerance)
      and @first.time <= door.hinge.time
      and @stores(points, id, door.hinge)
      and is_vacant(points, id, door.hinge.time, @last.time)
      and door.protects(door.tip)
  }
}

// Whether the stretch's line is close enough to a good sample, and will be whatever joins it.
pub spec fn Stretch.redraws(self, points: Points, signal: Tuned, sample: Point) -> Bool {
  compressor = @compressor else return false
  if sample == compressor.tip() { return true }

  @first.time <= sample.time < @last.time and match signal.kind_at(sample.time) {
    :switch => @holds(points, signal.id, sample)
    :analog(tolerance) => @stores(points, signal.id, sample)
      or (compressor is :swinging(door) and door.tolerance == tolerance and door.protects(sample))
      or (@back_door is some(back_door)
        and back_door.tolerance() == tolerance
        and @first.time < sample.time
        and back_door.protects(sample))
      or any from: Point, to: Point { @is_spanned(points, signal, from, to, sample) }
  }
}

// Whether the stretch stands for a sample, of any quality.
pub spec fn Stretch.records(self, points: Points, signal: Tuned, sample: Sample) -> Bool {
  @spans(sample.time)
    and sample.boot == @first.boot
    and @first.number <= sample.number <= @last.number
    and match sample.reading {
      :good(value) => @redraws(points, signal, Point { time: sample.time, value })
      :uncertain | :bad => sample.reading == @last.reading
    }
}

// Whether `sample` is just `earlier` again, at a time before `later`. A switch's value lasts until
// the next sample, and so does bad quality.
pub spec fn is_implied(signal: Tuned, earlier: Sample, later: Sample, sample: Sample) -> Bool {
  (signal.definition.kind is :switch or earlier.reading is not :good(_))
    and earlier.time <= sample.time < later.time
    and sample == Sample { ..earlier, time: sample.time }
}

// Whether this stretch, with the points `after`, records all that two others did with the points
// `before`, and what's implied between them.
pub spec fn Stretch.takes_over(
  self,
  earlier: Stretch,
  later: Stretch,
  before: Points,
  after: Points,
  signal: Tuned,
) -> Bool {
  @fits(after, signal) and every sample: Sample {
    if earlier.records(before, signal, sample)
        or later.records(before, signal, sample)
        or is_implied(signal, earlier.last, later.first, sample) {
      @records(after, signal, sample)
    }
  }
}

// A lone sample ends up at one end of the joined stretch, where no point is stored.
spec fn Stretch.unless_lone(self, point: Point?) -> Point? {
  if @first == @last { none } else { point }
}

// Whether a joint is what comes of giving the later stretch's first sample to the earlier one's
// compressor. That compressor goes on only if the sample was alone, since otherwise the later
// stretch's own has samples to protect.
pub spec fn Joint.carries_on(self, earlier: Stretch, later: Stretch, kind: Kind) -> Bool {
  if @stretch.back_door != earlier.back_door { return false }
  compressor = earlier.compressor else return @earlier_end is none and @later_start is none
  any next: Compressor, kept: Point? {
    compressor.leads_to(kind, next, kept)
      and later.first.point() == next.tip()
      and @earlier_end == earlier.unless_lone(kept)
      and if later.first == later.last {
        @stretch.compressor == next and @later_start is none
      } else {
        @stretch.compressor == later.compressor
          and @later_start == if next is :repeat(_) { none } else { later.first.point() }
      }
  }
}

// Whether a joint is what comes of giving a lone sample to the later stretch's back door. Either
// that swings to it, or the point where the line had started stays, as the hinge of a new one.
pub spec fn Joint.reaches_back(self, earlier: Stretch, later: Stretch, kind: Kind) -> Bool {
  back_door = @stretch.back_door else return false
  has_swung = @later_start is none and later.back_door is some(was) and back_door.widens(was)
  is_new = @later_start == later.unless_lone(later.first.point())
    and later.first.point() == back_door.hinge()
    and kind == :analog(back_door.tolerance())
    and back_door.protects(back_door.tip())
  earlier.first == earlier.last
    and earlier.first.point() == back_door.tip()
    and @earlier_end is none
    and @stretch.compressor == later.compressor
    and (has_swung or is_new)
}

// Whether a joint keeps both lines' near ends, and swings no door.
pub spec fn Joint.keeps_both_ends(self, earlier: Stretch, later: Stretch) -> Bool {
  @earlier_end == earlier.unless_lone(earlier.last.point())
    and @later_start == later.unless_lone(later.first.point())
    and @stretch.back_door == earlier.back_door
    and @stretch.compressor == later.compressor
}

// Whether `after` is `before` with a row for each of the joint's points, and none for the later
// stretch's first unless it's one of those.
pub spec fn Joint.turns(self, later: Stretch, before: Points, after: Points, id: Size) -> Bool {
  every time: Time {
    if later.first.time == time {
      after.row((id, time)) == @later_start?.value
    } else if @earlier_end is some(point) and point.time == time {
      after.row((id, time)) == point.value
    } else {
      after.row((id, time)) == before.row((id, time))
    }
  }
}
