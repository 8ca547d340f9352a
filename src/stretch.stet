// A stretch is a series of a signal's samples that have one quality and no gap. Lines are only ever
// drawn inside a good one. Each sample starts as a stretch of its own, and `join` is the only way
// to make a longer one, whether the sample is on time or late.
part line, proofs/stretch

import server/store
import ./back_door { BackDoor, back_protected_is_near }
import ./compressor { Compressor, is_between }
import ./door { Door, protected_is_near }
import ./samples { Sample, gap_between }
import ./segment { Point, is_near }
import ./signals { Definition, Kind }
import ./signposts { Scars }
import ./timeline { Timeline, is_vacant }
import ./tolerances { Span, Tuned }
import ./units { Time, Value }

pub type Stretch {
  pub readonly first: Sample,
  pub readonly last: Sample,
  compressor: Compressor?,

  // It's there if an analog line has grown back to `first`, and may grow further. Its hinge is kept
  // for good, so it never swings the same piece of the line as the compressor.
  back_door: BackDoor? = none,
  pub readonly scars: Scars = Scars {},
} where first.time <= last.time and compressor?.tip() == last.point()
  claim @first.boot == @last.boot and @first.quality() == @last.quality()

pub Stretch is store.Row

pub fn Stretch.new(sample: Sample) -> Stretch {
  Stretch {
    first: sample,
    last: sample,
    compressor: sample.point().map(point => Compressor.needed(point)),
  }
}

// Two stretches made into one, and which points at the seam that keeps or drops. The earlier one's
// last sample is only kept if it's `keep`, and the later one's first stays unless it's `drop`.
pub data Joint { stretch: Stretch, keep: Point? = none, drop: Time? = none }

// Which way a line is growing: `:backward` if the later of two stretches was there first.
pub type Growth = forward | backward

// Joins this stretch to the next, or returns none if the line has to break between them. `span` is
// the one that either of their near ends is in.
pub fn Stretch.join(
  self,
  later: Stretch,
  definition: Definition,
  span: Span,
  growth: Growth,
) -> Joint? {
  require @last.time < later.first.time
  spec tuned_kind = definition.kind.tuned_to(span.change.tolerance)
  spec crosses_change = @last.time < span.change.time or span.end < later.first.time

  // **Gaps.** Stretches join exactly when nothing lies between them, and their quality is the same.
  claim (result is not none)
    == (later.first.boot == @last.boot
      and later.first.number == @last.number + 1
      and later.first.time - @last.time <= definition.max_silence
      and later.first.quality() == @last.quality())
  claim if result is some(joint) {
    joint.stretch.first == @first and joint.stretch.last == later.last
  }

  // However quality is worked out, no line runs into or out of a reading that isn't good.
  claim if result is not none {
    (@last.reading is :good(_)) == (later.first.reading is :good(_))
  }

  // **Repairs.** A kept point is only dropped once it turns out that a switch didn't change there,
  // or that an analog line can swing back past it.
  claim if result is some(joint) and joint.drop is some(time) {
    time == later.first.time and match definition.kind {
      :switch => later.first.reading == @last.reading
      :analog(_) => joint.reaches_back(self, later, tuned_kind)
    }
  }

  // Each line's near end is kept, unless a line to the other's can stand in for it.
  claim if result is some(joint) and not crosses_change {
    joint.carries_on(self, later, tuned_kind) or joint.reaches_back(self, later, tuned_kind)
  }

  // **Changes.** Across one, both are kept.
  claim if result is some(joint) and crosses_change { joint.keeps_both_ends(self, later) }

  if gap_between(@last, later.first, definition.max_silence) is not none { return none }
  if @last.quality() != later.first.quality() { return none }

  // A later stretch that was there first has a row, which will be removed.
  scars = if growth is :backward { @scars.join(later.scars, later.first.time) } else { @scars }
  stretch = Stretch { ..later, first: @first, back_door: @back_door, scars }
  seam = later.first.point() else return Joint { stretch }
  var compressor = @compressor else panic("both stretches are good")

  // No door swings across a change, so each has one tolerance for all of its samples.
  if not span.has(@last.time) or not span.has(seam.time) {
    return Joint { stretch, keep: compressor.tip() }
  }

  kind = definition.kind.tuned_to(span.change.tolerance)
  if growth is :backward and @first == @last and kind is :analog(tolerance) {
    start = compressor.tip()
    swung = later.back_door?.swing_to(start)
    return Joint {
      stretch: Stretch { ..stretch, back_door: swung else BackDoor(tolerance, start, seam) },
      keep: start,
      drop: if swung is none { none } else { seam.time },
    }
  }

  keep = compressor.add(kind, seam)
  if later.first == later.last {
    return Joint { stretch: Stretch { ..stretch, compressor }, keep }
  }

  // The later stretch's samples were measured against a line from the seam, and are gone. So an
  // analog signal has to keep the seam even if there's no bend there.
  Joint { stretch, keep, drop: if compressor is :repeat(_) { seam.time } else { none } }
}
