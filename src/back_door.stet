// A door that swings back in time, for samples that arrive newest first. It's an ordinary door that
// sees the time axis in a mirror.
must not panic

import server/store
import ./door { Door, protected_is_near }
import ./segment { Point, is_near }
import ./units { Tolerance }

pub type BackDoor { mirrored: Door }

pub BackDoor is store.Row

fn mirror(point: Point) -> Point { Point { ..point, time: units.max_time - point.time } }

pub spec fn BackDoor.tolerance(self) -> Tolerance { @mirrored.tolerance }

// The oldest sample, where the line starts.
pub fn BackDoor.tip(self) -> Point { mirror(@mirrored.tip) }

// The kept point where it ends.
pub spec fn BackDoor.hinge(self) -> Point { mirror(@mirrored.hinge) }

// Whether the door's line is near `sample`, and will be however it swings.
pub spec fn BackDoor.protects(self, sample: Point) -> Bool { @mirrored.protects(mirror(sample)) }

pub proof fn back_protected_is_near(back_door: BackDoor, sample: Point) {
  require back_door.protects(sample)
  claim is_near(back_door.tip(), back_door.hinge(), sample, back_door.tolerance())

  // A line is as near to a sample in the mirror as it is outside it.
  protected_is_near(back_door.mirrored, mirror(sample))
}

pub fn BackDoor.new(tolerance: Tolerance, tip: Point, hinge: Point) -> BackDoor {
  require tip.time < hinge.time
  claim result.protects(tip)

  BackDoor { mirrored: Door(tolerance, mirror(hinge), mirror(tip)) }
}

// Returns the door with its line stretched back to `previous`, or none if that would stray too far.
pub fn BackDoor.swing_to(self, previous: Point) -> BackDoor? {
  require previous.time < @tip().time
  claim if result is some(swung) { swung.tip() == previous and swung.widens(self) }

  BackDoor { mirrored: try @mirrored.swing_to(mirror(previous)) }
}

// Whether this is the same line as `was`, and protects its own tip and all that `was` did.
pub spec fn BackDoor.widens(self, was: BackDoor) -> Bool {
  @hinge() == was.hinge()
    and @tolerance() == was.tolerance()
    and @protects(@tip())
    and every sample: Point {
      if was.protects(sample) { @protects(sample) }
    }
}
