// Counts and averages the samples that agree with a pixel's chosen one, again with no branch that
// depends on a sample. A sample agrees if each of its channels is within a tolerance of the
// chosen one's, so a red coat is told apart from pavement that's just as bright.
import ./planes { Plane, Row, count, keep_near, row_of, sum, zeros }
import ./tile { Colors, Samples }

// Makes `agreeing` the set of the samples that agree, and returns their number for each pixel.
pub simd fn poll<bits>(
  samples: Samples<bits>,
  chosen: Colors,
  tolerance: u16,
  edit agreeing: [Plane],
) -> Row {
  agreeing.copy_from(samples.everyone)
  for channel in 0..3 {
    keep_near(samples.channel(channel), chosen[channel], tolerance, edit agreeing)
  }

  count(agreeing)
}

// Returns the mean of the samples in a set, which needs one for every pixel. A half is rounded up.
pub simd fn mean<bits>(samples: Samples<bits>, agreeing: [Plane]) -> Colors {
  counts = count(agreeing)
  var sums = [zeros; 3], means = [zeros; 3]
  for channel in 0..3 { sums[channel] = sum(samples.channel(channel), agreeing) }

  // Divisions take a while, and overlap if they come together.
  for channel in 0..3 {
    means[channel] = row_of(k => divide(sums[channel][k] + counts[k] / 2, counts[k]))
  }

  means
}

// Vectors can divide an i32 but not a u32, so this divides half of the sum, and then what's left.
inline fn divide(sum: u32, count: u32) -> u32 {
  require 1 <= count <= 65_535
  claim result == sum / count

  nearly = 2 * u32(i32(sum / 2) / i32(count))
  nearly + u32(Int(sum - nearly * count >= count))
}
