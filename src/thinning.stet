// Counts the points that would be left if a curve's points were compressed again.
import ./compressor { Compressor }
import ./segment { Point }
import ./units { Tolerance }

pub type Thinning {
  tolerance: Tolerance,
  line: Compressor? = none,
  pub readonly count: Size = 0,  // This includes the end of the current line.
}

pub fn Thinning.new(tolerance: Tolerance) -> Thinning { Thinning { tolerance } }

pub fn Thinning.add(edit self, point: Point, starts_line: Bool) {
  if not starts_line and edit @line is some(line) {
    if line.add(:analog(@tolerance), point) is not none { @count += 1 }
  } else {
    @line = :needed(point)
    @count += 1
  }
}
