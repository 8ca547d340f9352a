// Finds the stretch or the kept point that's nearest to a time.
part of history

// ## A sample's place

// All that it takes to add a sample at one time.
data Place {
  earlier: Stretch?,  // the latest stretch that doesn't start after it
  span: Span,
  leg: Leg,
}

// Finds a time's place, and remembers its span and its leg for the signal's next sample.
fn History.turn_to(edit self, signal: Signal, time: Time) -> Place {
  spec was_sound = (old self).is_sound(signal)
  claim if was_sound { @tuned(signal).follows(result.span) }

  // If a stretch spans that time then no other does, so whatever is recorded there is in that one.
  claim every sample: Sample {
    if was_sound and (old self).records(signal, sample) and sample.time == time {
      result.earlier is some(around) and around.records(@points, @tuned(signal), sample)
    }
  }

  claim if was_sound and (result.earlier?.last.time else -1) < time {
    not (old self).covers(signal, time) and @is_gap(signal, result, time)
  }

  span = @tolerances.turn_to(signal, time)
  proof if was_sound { span_is_followed(@tuned(signal), span) }
  leg = @signposts.turn_to(signal, time)
  Place { earlier: @stretch_through(signal, time, leg), span, leg }
}

fn History.remember(edit self, signal: Signal, stretch: Stretch) {
  start = stretch.first.time
  if @recent_stretches.get(signal.id) != start { @recent_stretches.put(signal.id, start) }
}

// ## Stretches

// The stretch that the signal's last sample fell in, which is quicker to find than any other.
pub fn History.recent_stretch(self, signal: Signal) -> Stretch? {
  @stretches.get((signal.id, try @recent_stretches.get(signal.id)))
}

// The latest stretch that doesn't start after `time`. If the caller has the time's leg, from
// `signposts`, that spares a search.
pub fn History.stretch_through(self, signal: Signal, time: Time, leg: Leg? = none) -> Stretch? {
  // No recent stretch, signpost or leg ever changes the answer.
  claim if @is_orderly() {
    match result {
      some(found) => @has(signal, found)
        and found.first.time <= time
        and is_vacant(@stretches, signal.id, found.first.time, time)
      none => is_vacant(@stretches, signal.id, -1, time)
    }
  }

  // Of the leg's stretches, only the first may have many scars, so don't walk into that.
  var start = (leg else @signposts.leg_at(signal, time)).start
  if @recent_stretches.get(signal.id) is some(recent) and (start else 0) <= recent <= time {
    start = recent
  }

  if start is some(from) and from <= time and @stretches.get((signal.id, from)) is some(known) {
    if time <= known.last.time { return known }
    return timeline.last(@stretches, signal.id, known.last.time + 1, time)?.1 else known
  }

  timeline.last(@stretches, signal.id, 0, time)?.1
}

// The latest stretch that doesn't start after `time`, and the earliest that does.
pub fn History.stretches_around(self, signal: Signal, time: Time) -> (Stretch?, Stretch?) {
  earlier = @stretch_through(signal, time)
  (earlier, @stretch_after(signal, earlier?.last.time else time))
}

// The earliest stretch that starts after `time`. From inside a stretch, this walks over its scars.
fn History.stretch_after(self, signal: Signal, time: Time) -> Stretch? {
  claim if @is_orderly() {
    match result {
      some(found) => @has(signal, found)
        and time < found.first.time
        and is_vacant(@stretches, signal.id, time, found.first.time - 1)
      none => is_vacant(@stretches, signal.id, time, units.max_time)
    }
  }

  timeline.first(@stretches, signal.id, time, units.max_time)?.1
}

// ## Points

// The good stretch's latest row in `points` that isn't after `time`, or else its first point.
fn History.point_through(
  self,
  signal: Signal,
  stretch: Stretch,
  time: Time,
  guess: Int = 0,
) -> Point {
  if stretch.first.time < time
      and timeline.last_near(@points, signal.id, stretch.first.time, time, guess)
        is some((at, value)) {
    return Point { time: at, value }
  }

  stretch.first.point() else panic("the stretch is good")
}

// The stretch's earliest row in `points` that's after `time`.
fn History.point_after(self, signal: Signal, stretch: Stretch, time: Time, guess: Int) -> Point? {
  (at, value) = try timeline.first_near(@points, signal.id, time, stretch.last.time, guess)
  Point { time: at, value }
}
