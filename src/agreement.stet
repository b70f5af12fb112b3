// Counts and averages the samples that agree with a pixel's chosen one, again with no branch that
// depends on a sample. A sample agrees if each of its channels is within a tolerance of the
// chosen one's, so a red coat is told apart from pavement that's just as bright.
import ./color { Color }
import ./strip { FrameCount, lanes }
import ./tile { Row, Samples, total }

// `chosen` has to be one of the samples, so at least one agrees.
pub inline fn count(samples: Samples, padding: [Row], chosen: Color, tolerance: u16) -> FrameCount {
  var counts = [u16(0); lanes]
  for group in 0..padding.size {
    mask = agreeing_lanes(samples, padding, group, chosen, tolerance)
    for k in 0..lanes { counts[k] -%= mask[k] }  // 0xffff is -1.
  }

  total(counts)
}

// Returns the mean of the samples that agree, of which there are `agreeing`. A half is rounded up.
pub inline fn mean(
  samples: Samples,
  padding: [Row],
  chosen: Color,
  tolerance: u16,
  agreeing: FrameCount,
) -> Color {
  // FrameCount's limit keeps these sums from wrapping.
  var reds = [u32(0); lanes], greens = [u32(0); lanes], blues = [u32(0); lanes]
  for group in 0..padding.size {
    mask = agreeing_lanes(samples, padding, group, chosen, tolerance)
    for k in 0..lanes {
      sample = samples.at(group, k)
      reds[k] +%= u32(sample.red & mask[k])
      greens[k] +%= u32(sample.green & mask[k])
      blues[k] +%= u32(sample.blue & mask[k])
    }
  }

  Color {
    red: rounded_mean(reds, agreeing),
    green: rounded_mean(greens, agreeing),
    blue: rounded_mean(blues, agreeing),
  }
}

// Has 0xffff for each of a group's samples that agrees, and 0 for the others and for padding.
inline fn agreeing_lanes(
  samples: Samples,
  padding: [Row],
  group: Size,
  chosen: Color,
  tolerance: u16,
) -> Row {
  var mask = [u16(0); lanes]
  for k in 0..lanes {
    is_near = samples.at(group, k).distance(chosen) <= tolerance
    mask[k] = (if is_near { u16(0xffff) } else { 0 }) & ~padding[group][k]
  }

  mask
}

inline fn rounded_mean(sums: [u32; lanes], count: FrameCount) -> u16 {
  var sum: u32 = 0
  for k in 0..lanes { sum +%= sums[k] }
  u16((Int(sum) + count / 2) / count)
}
