// What a compressor guarantees over a whole series of samples, and the proof of it.
part of compressor

// Whether a sample that lies between two neighboring points is redrawn well enough by them.
pub spec fn is_between(kind: Kind, from: Point, to: Point, sample: Point) -> Bool {
  from.time < sample.time < to.time and match kind {
    :analog(tolerance) => is_near(from, to, sample, tolerance)
    :switch => sample.value == from.value
  }
}

// That holds of the value that an engineer is given, and not just of the exact line.
pub proof fn redrawn_within_tolerance(kind: Kind, from: Point, to: Point, sample: Point) {
  require is_between(kind, from, to, sample)
  claim match kind {
    :analog(tolerance) => (kind.redraw(from, to, sample.time) - sample.value).abs() <= tolerance
    :switch => kind.redraw(from, to, sample.time) == sample.value
  }
}

pub spec fn is_redrawn(kind: Kind, line: [Point], sample: Point) -> Bool {
  line.has(sample) or any i in 1..line.size { is_between(kind, line[i - 1], line[i], sample) }
}

pub fn is_in_order(points: [Point]) -> Bool {
  every i in 1..points.size { points[i - 1].time < points[i].time }
}

// The points that a compressor leaves of a whole series. The server never holds a whole series, and
// calls `add` as samples arrive, so this is here to state what those calls come to.
pub fn compress(kind: Kind, samples: [Point]) -> List<Point> {
  require is_in_order(samples)
  claim is_in_order(result)
  claim every point in result { samples.has(point) }

  // **Tolerance.** Every sample is kept, or is close enough to the line between its neighbors.
  claim every sample in samples { is_redrawn(kind, result, sample) }

  // **Switches.** Every change is kept, with its exact time.
  claim if kind is :switch {
    every i in 1..samples.size {
      if samples[i].value != samples[i - 1].value { result.has(samples[i]) }
    }
  }

  first = samples.first() else return []
  var compressor = Compressor.needed(first), kept = List<Point>()
  for at in 1..samples.size {
    invariant compressor.tip() == samples[at - 1]

    // The open line starts at the last kept point, so what it protects is what gets drawn.
    invariant continues(kind, kept, compressor)
    invariant is_in_order(kept)
    invariant every point in kept { samples.has(point) }
    invariant every i in 0..at { is_safe(kind, kept, compressor, samples[i]) }
    invariant if kind is :switch {
      every i in 1..at {
        if samples[i].value != samples[i - 1].value {
          kept.has(samples[i]) or compressor == :needed(samples[i])
        }
      }
    }

    advance(kind, edit kept, edit compressor, samples[at])
  }

  proof safe_is_redrawn(kind, kept, compressor)
  kept + [compressor.tip()]
}

fn advance(kind: Kind, edit kept: List<Point>, edit compressor: Compressor, next: Point) {
  proved require continues(kind, kept, compressor), compressor.tip().time < next.time
  claim continues(kind, kept, compressor)
  claim is_safe(kind, kept, compressor, next)
  claim every sample: Point {
    if is_safe(kind, old kept, old compressor, sample) { is_safe(kind, kept, compressor, sample) }
  }

  if compressor.add(kind, next) is some(point) { kept.push(point) }
}

// Whether the compressor goes on from the last point that was kept.
spec fn continues(kind: Kind, kept: [Point], compressor: Compressor) -> Bool {
  last = kept.last() else return compressor is :needed(_)
  last.time < compressor.tip().time and match compressor {
    :needed(_) => kind is :switch
    :repeat(tip) => kind is :switch and tip.value == last.value
    :swinging(door) => kind == :analog(door.tolerance) and door.hinge == last
  }
}

// Whether a sample is redrawn well enough whatever comes next.
spec fn is_safe(kind: Kind, kept: [Point], compressor: Compressor, sample: Point) -> Bool {
  is_redrawn(kind, kept, sample) or match compressor {
    :needed(tip) | :repeat(tip) =>
      sample == tip or (kept.last() is some(last) and is_between(kind, last, tip, sample))
    :swinging(door) => door.protects(sample) and (sample == door.tip or sample.time < door.tip.time)
  }
}

proof fn safe_is_redrawn(kind: Kind, kept: [Point], compressor: Compressor) {
  require continues(kind, kept, compressor)
  claim every sample: Point {
    if is_safe(kind, kept, compressor, sample) {
      is_redrawn(kind, kept + [compressor.tip()], sample)
    }
  } by {
    // This is where the door's slopes become a distance from the line.
    if compressor is :swinging(door) and door.protects(sample) { protected_is_near(door, sample) }
  }
}
