// Leads a search past the rows that were removed from a History's `stretches`.
//
// Each time that a stretch is joined to an earlier sample, its row is removed. That leaves a "scar"
// inside the joined stretch, which a walk has to step over until the store's files are merged. So
// a stretch with many scars gets a signpost, which says where it starts. Signposts are only for
// speed, and no answer depends on them.
import server/store
import ./signals { Signal }
import ./timeline { Timeline }
import ./units { Period, Time }

// Stepping over this many scars takes about as long as looking for a signpost.
pub const many_scars = 32

// How many scars a stretch has and, if that's many, the time that its signpost stands at.
pub data Scars { count: Size = 0, signpost: Time? = none }

pub fn Scars.are_many(self) -> Bool { @count >= many_scars }

// The scars of two stretches, and the one that's left at `seam` when they're joined.
pub fn Scars.join(self, later: Scars, seam: Time) -> Scars {
  count = @count + later.count + 1
  larger = if later.count > @count { later } else { self }
  Scars { count, signpost: if count < many_scars { none } else { larger.signpost else seam } }
}

// No signpost is removed or moved, since that would leave a scar too. When two meet in one stretch,
// the one with fewer scars points to the other. So the scars at least double with each step.
type Sign =
  | covers(Period)  // the stretch, as it was when it got its latest scar
  | see(Time)

// A period that begins where a stretch with a signpost does, or else before any such stretch, and
// in which no other begins. It includes `end`.
pub data Leg { start: Time?, end: Time }

pub fn Leg.has(self, time: Time) -> Bool { (@start else 0) <= time <= @end }

pub type Signposts {
  signs: Timeline<Sign> = store.Table(),
  // A leg in which the signal's next sample is likely to fall. Read it by `recent_leg`.
  recent_legs: store.Table<Size, Leg> = store.Table(),
}

pub Signposts is store.Tables { recent_legs as "bookmarks" }

pub fn Signposts.new() -> Signposts { Signposts {} }

// A signal has a row from its first signpost on. Until then it has just one leg, which is all of
// time, so nothing is ever searched for.
fn Signposts.recent_leg(self, signal: Signal) -> Leg {
  @recent_legs.get(signal.id) else Leg { start: none, end: units.max_time }
}

pub fn Signposts.leg_at(self, signal: Signal, time: Time) -> Leg {
  recent = @recent_leg(signal)
  if recent.has(time) { recent } else { @search(signal, time) }
}

// Like `leg_at`, but this remembers the leg.
pub fn Signposts.turn_to(edit self, signal: Signal, time: Time) -> Leg {
  recent = @recent_leg(signal)
  if recent.has(time) { return recent }

  leg = @search(signal, time)
  @recent_legs.put(signal.id, leg)
  leg
}

// Notes that a sample in `leg` has joined two stretches, with the scars `parts`, into one that
// covers a period.
pub fn Signposts.update(
  edit self,
  signal: Signal,
  leg: Leg,
  covered: Period,
  scars: Scars,
  parts: [Scars],
) {
  signpost = scars.signpost else return
  @signs.put((signal.id, signpost), :covers(covered))
  for part in parts {
    if part.signpost is some(other) and other != signpost {
      @signs.put((signal.id, other), :see(signpost))
    }
  }

  // The leg now ends before this stretch, unless they begin together.
  rest = if leg.start != covered.from and Time.of(covered.from - 1) is some(end) {
    Leg { ..leg, end }
  } else {
    Leg { ..leg, start: covered.from }
  }

  @recent_legs.put(signal.id, rest)
}

fn Signposts.search(self, signal: Signal, time: Time) -> Leg {
  var end = units.max_time
  if timeline.first(@signs, signal.id, time, units.max_time) is some((_, sign)) {
    next = @follow(signal, sign)
    if next.from <= time { return Leg { start: next.from, end: next.to } }
    end = next.from - 1
  }

  (_, sign) = timeline.last(@signs, signal.id, 0, time) else return Leg { start: none, end }
  Leg { start: @follow(signal, sign).from, end }
}

fn Signposts.follow(self, signal: Signal, first: Sign) -> Period {
  var sign = first
  loop {
    match sign {
      :covers(period) => return period
      :see(other) => sign = @signs.get((signal.id, other)) else panic("no signpost is removed")
    }
  }
}
