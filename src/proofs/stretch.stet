// Why joining two stretches leaves every sample of both within its tolerance.
part of stretch

// One join, with the stored points before and after it.
pub spec data Repair {
  signal: Tuned,
  earlier: Stretch,
  later: Stretch,
  joint: Joint,
  before: Points,
  after: Points,
}

// Whether two stretches that fit, with no point between them, were joined as `Stretch.join` claims.
pub spec fn Repair.is_proper(self) -> Bool {
  kind = @signal.kind_at(@earlier.last.time)
  @earlier.last.time < @later.first.time
    and @earlier.last.number < @later.first.number
    and @earlier.fits(@before, @signal)
    and @later.fits(@before, @signal)
    and is_vacant(@before, @signal.id, @earlier.last.time, @later.first.time - 1)
    and @joint.stretch.first == @earlier.first
    and @joint.stretch.last == @later.last
    and (@joint.keeps_both_ends(@earlier, @later)
      or (kind == @signal.kind_at(@later.first.time)
        and (@joint.carries_on(@earlier, @later, kind)
          or @joint.reaches_back(@earlier, @later, kind))))
    and @joint.turns(@later, @before, @after, @signal.id)
}

proof fn joined_fits(repair: Repair) {
  require repair.is_proper()
  claim repair.joint.stretch.fits(repair.after, repair.signal)
}

proof fn joined_redraws_earlier(repair: Repair, sample: Point) {
  require repair.is_proper(), repair.earlier.redraws(repair.before, repair.signal, sample)
  claim repair.joint.stretch.redraws(repair.after, repair.signal, sample)

  Repair { signal, earlier, later, joint, before, after } = repair
  prove every from: Point, to: Point {
    if earlier.is_spanned(before, signal, from, to, sample) {
      joint.stretch.is_spanned(after, signal, from, to, sample)
    }
  }

  // Once a door's tip is stored, what the door protected is near the line from its hinge to there.
  prove every door: Door {
    if door.protects(sample) { is_near(door.hinge, door.tip, sample, door.tolerance) }
  } by {
    protected_is_near(door, sample)
  }

  if earlier.compressor is some(:swinging(door))
      and signal.kind_at(sample.time) == :analog(door.tolerance)
      and door.protects(sample)
      and later.first.point() is some(seam) {
    if joint.earlier_end is some(tip) {
      prove if sample.time < tip.time {
        joint.stretch.is_spanned(after, signal, door.hinge, tip, sample)
      }
    } else if later.first != later.last {
      // The door swung to the seam, which is stored now that the later stretch has joined.
      prove joint.stretch.is_spanned(after, signal, door.hinge, seam, sample)
    }
  }
}

proof fn joined_redraws_later(repair: Repair, sample: Point) {
  require repair.is_proper(), repair.later.redraws(repair.before, repair.signal, sample)
  claim repair.joint.stretch.redraws(repair.after, repair.signal, sample)

  Repair { signal, earlier, later, joint, before, after } = repair
  prove every from: Point, to: Point {
    if signal.definition.kind is :analog(_) and later.is_spanned(before, signal, from, to, sample) {
      joint.stretch.is_spanned(after, signal, from, to, sample)
    }
  }

  // A back door that doesn't swing is done, and what it protected is near the line that it leaves.
  if later.back_door is some(back_door)
      and signal.kind_at(sample.time) == :analog(back_door.tolerance())
      and back_door.protects(sample)
      and joint.later_start is not none {
    back_protected_is_near(back_door, sample)
    prove if back_door.tip().time < sample.time {
      joint.stretch.is_spanned(after, signal, back_door.tip(), back_door.hinge(), sample)
    }
  }
}

pub proof fn repair_loses_nothing(repair: Repair) {
  require repair.is_proper()
  claim repair.joint.stretch.takes_over(
    repair.earlier, repair.later, repair.before, repair.after, repair.signal,
  )

  Repair { signal, earlier, later, joint, before, after } = repair
  joined_fits(repair)
  prove every sample: Sample {
    if earlier.records(before, signal, sample) { joint.stretch.records(after, signal, sample) }
  } by {
    if sample.point() is some(point) { joined_redraws_earlier(repair, point) }
  }

  prove every sample: Sample {
    if later.records(before, signal, sample) { joint.stretch.records(after, signal, sample) }
  } by {
    if sample.point() is some(point) { joined_redraws_later(repair, point) }
  }
}

// A stretch depends only on the points within it.
pub proof fn stretch_is_undisturbed(
  stretch: Stretch,
  before: Points,
  after: Points,
  signal: Tuned,
) {
  require stretch.fits(before, signal)
  require every time: Time {
    if stretch.spans(time) {
      after.row((signal.id, time)) == before.row((signal.id, time))
    }
  }

  claim stretch.fits(after, signal)
  claim every sample: Sample {
    if stretch.records(before, signal, sample) { stretch.records(after, signal, sample) }
  }
}

// It also depends only on the tolerances within it.
pub proof fn stretch_outlasts_retuning(
  stretch: Stretch,
  points: Points,
  before: Tuned,
  after: Tuned,
) {
  require stretch.fits(points, before), after.id == before.id, after.definition == before.definition
  require every time: Time {
    if stretch.spans(time) { after.tolerance_at(time) == before.tolerance_at(time) }
  }

  claim stretch.fits(points, after)
  claim every sample: Sample {
    if stretch.records(points, before, sample) { stretch.records(points, after, sample) }
  }
}

// The line that's near a sample is the one between the points on either side of it.
pub proof fn neighbors_redraw(
  stretch: Stretch,
  points: Points,
  signal: Tuned,
  from: Point,
  to: Point,
  sample: Point,
) {
  require stretch.fits(points, signal), stretch.redraws(points, signal, sample)
  require from.time <= sample.time < to.time <= stretch.last.time
  require stretch.first.time <= from.time, stretch.stores(points, signal.id, from)
  require stretch.stores(points, signal.id, to) or stretch.last.point() == to
  require is_vacant(points, signal.id, from.time, to.time - 1)
  claim sample == from or is_between(signal.kind_at(sample.time), from, to, sample)

  // A sample at either open end of the line is near it because that end's door protects it.
  if stretch.compressor is some(:swinging(door)) and door.protects(sample) {
    protected_is_near(door, sample)
  }

  if stretch.back_door is some(back_door) and back_door.protects(sample) {
    back_protected_is_near(back_door, sample)
  }
}
