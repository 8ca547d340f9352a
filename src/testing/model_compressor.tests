// A slow, plain compressor, for tests to compare the real one with.
import ../segment { Point }

// Whether the line through `from` and `to` is further than `tolerance` from `sample`.
pub fn strays(from: Point, to: Point, sample: Point, tolerance: Int) -> Bool {
  on_line = from.value * (to.time - sample.time) + to.value * (sample.time - from.time)
  (on_line - sample.value * (to.time - from.time)).abs() > tolerance * (to.time - from.time)
}

// Remembers every sample, and tries each line against all those that it passes.
pub fn compress(tolerance: Int, samples: [Point]) -> List<Point> {
  if samples.size <= 2 { return copy samples }
  var kept: List<Point> = [samples[0]], start = 0
  for end in 2..samples.size {
    (from, to) = (samples[start], samples[end])
    if samples[start..end].any(sample => strays(from, to, sample, tolerance)) {
      start = end - 1
      kept.push(samples[start])
    }
  }

  kept + [samples[samples.size - 1]]
}
