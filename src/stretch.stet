// A stretch is a series of a signal's samples that have one quality and no gap. Lines are only ever
// drawn inside a good one. Each sample starts as a stretch of its own, and `join` is the only way
// to make a longer one, whether the sample is on time or late.
part line, proofs/stretch

import server/store
import ./back_door { BackDoor, back_protected_is_near }
import ./compressor { Compressor, is_between }
import ./door { Door, protected_is_near }
import ./older_data
import ./samples { Sample, gap_between }
import ./segment { Point, is_near }
import ./signals { Definition, Kind }
import ./signposts { Scars }
import ./timeline { Timeline, is_vacant }
import ./tolerances { Span, Tuned }
import ./units { Time, Tolerance, Value }

pub type Stretch {
  pub readonly first: Sample,
  pub readonly last: Sample,
  compressor: Compressor?,

  // It's there if an analog line has grown back to `first`, and may grow further. Its hinge is kept
  // for good, so it never swings the same piece of the line as the compressor.
  back_door: BackDoor? = none,
  pub readonly scars: Scars = Scars {},
} where first.time <= last.time and compressor?.tip() == last.point()
  claim @first.boot == @last.boot and @first.quality() == @last.quality()

pub Stretch is store.Row

pub fn Stretch.new(sample: Sample) -> Stretch {
  Stretch {
    first: sample,
    last: sample,
    compressor: sample.point().map(point => Compressor.needed(point)),
  }
}

// The first and last points of a stretch's line. A lone sample has no line, and nor has a stretch
// that isn't good.
pub fn Stretch.line_start(self) -> Point? {
  if @first == @last { none } else { @first.point() }
}

fn Stretch.line_end(self) -> Point? {
  if @first == @last { none } else { @last.point() }
}

// Two stretches made into one. The end of the earlier line and the start of the later are now
// inside it, so each is either dropped or stored for good. These are the ones to store.
pub data Joint { stretch: Stretch, earlier_end: Point? = none, later_start: Point? = none }

// Which way a line is growing: `:backward` if the later of two stretches was there first.
pub type Growth = forward | backward

// Joins this stretch to the next, or returns none if the line has to break between them. `span` is
// the one that either of their near ends is in.
pub fn Stretch.join(
  self,
  later: Stretch,
  definition: Definition,
  span: Span,
  growth: Growth,
) -> Joint? {
  require @last.time < later.first.time
  spec tuned_kind = definition.kind.tuned_to(span.change.tolerance)
  spec crosses_change = @last.time < span.change.time or span.end < later.first.time

  // **Gaps.** Stretches join exactly when nothing lies between them, and their quality is the same.
  claim (result is not none)
    == (later.first.boot == @last.boot
      and later.first.number == @last.number + 1
      and later.first.time - @last.time <= definition.max_silence
      and later.first.quality() == @last.quality())
  claim if result is some(joint) {
    joint.stretch.first == @first and joint.stretch.last == later.last
  }

  // However quality is worked out, no line runs into or out of a reading that isn't good.
  claim if result is not none {
    (@last.reading is :good(_)) == (later.first.reading is :good(_))
  }

  // **Repairs.** A kept point is only dropped once it turns out that a switch didn't change there,
  // or that an analog line can swing back past it.
  claim if result is some(joint) and joint.later_start != later.unless_lone(later.first.point()) {
    joint.later_start is none and match definition.kind {
      :switch => later.first.reading == @last.reading
      :analog(_) => joint.reaches_back(self, later, tuned_kind)
    }
  }

  // Each line's near end is kept, unless a line to the other's can stand in for it.
  claim if result is some(joint) and not crosses_change {
    joint.carries_on(self, later, tuned_kind) or joint.reaches_back(self, later, tuned_kind)
  }

  // **Changes.** Across one, both are kept.
  claim if result is some(joint) and crosses_change { joint.keeps_both_ends(self, later) }

  if gap_between(@last, later.first, definition.max_silence) is not none { return none }
  if @last.quality() != later.first.quality() { return none }

  // A later stretch that was there first has a row, which will be removed.
  scars = if growth is :backward { @scars.join(later.scars, later.first.time) } else { @scars }
  stretch = Stretch { ..later, first: @first, back_door: @back_door, scars }
  if @last.reading is not :good(_) { return Joint { stretch } }

  // No door swings across a change, so each has one tolerance for all of its samples.
  if not span.has(@last.time) or not span.has(later.first.time) {
    return Joint { stretch, earlier_end: @line_end(), later_start: later.line_start() }
  }

  kind = definition.kind.tuned_to(span.change.tolerance)
  if growth is :backward and @first == @last and kind is :analog(tolerance) {
    reach_back(self, later, stretch, tolerance)
  } else {
    carry_on(self, later, stretch, kind)
  }
}

// Gives the later stretch's first sample to the earlier one's compressor.
fn carry_on(earlier: Stretch, later: Stretch, joined: Stretch, kind: Kind) -> Joint {
  var compressor = earlier.compressor else panic("both stretches are good")
  seam = later.first.point() else panic("both stretches are good")
  is_end_kept = compressor.add(kind, seam) is not none
  earlier_end = if is_end_kept { earlier.line_end() } else { none }
  if later.first == later.last {
    return Joint { stretch: Stretch { ..joined, compressor }, earlier_end }
  }

  // The later stretch's samples were measured against a line from the seam, and are gone. So an
  // analog signal has to keep the seam even if there's no bend there.
  later_start = if compressor is :repeat(_) { none } else { some(seam) }
  Joint { stretch: joined, earlier_end, later_start }
}

// Swings the later stretch's back door to a lone sample, or else opens a new one at the seam.
fn reach_back(lone: Stretch, later: Stretch, joined: Stretch, tolerance: Tolerance) -> Joint {
  start = lone.first.point() else panic("both stretches are good")
  if later.back_door?.swing_to(start) is some(swung) {
    return Joint { stretch: Stretch { ..joined, back_door: swung } }
  }

  seam = later.first.point() else panic("both stretches are good")
  back_door = BackDoor(tolerance, start, seam)
  Joint { stretch: Stretch { ..joined, back_door }, later_start: later.line_start() }
}
