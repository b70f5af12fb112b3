// Counts and averages the samples that agree with a pixel's chosen one, again with no branch that
// depends on a sample. A sample agrees if each of its channels is within a tolerance of the
// chosen one's, so a red coat is told apart from pavement that's just as bright.
import ./color { Color }
import ./planes {
  Plane, Row, count, group_frames, has_frame, is_near, keep_near, lanes, row_of, size_of, sum,
  sum_of, zeros,
}
import ./rules { agreeing_with, agrees, average, rounded }
import ./tile {
  Colors, Samples, among_filters, among_has_size, among_sums, color_in, is_color, samples_fit,
}

// Makes `agreeing` the set of the voters that agree, and returns their number for each pixel.
pub simd fn poll<bits>(
  samples: Samples<bits>,
  voters: [Plane],
  chosen: Colors,
  tolerance: u32,
  edit agreeing: [Plane],
) -> Row {
  proved require voters.size == samples.everyone.size, agreeing.size == voters.size
  claim never panics
  claim every k in 0..lanes {
    color = color_in(chosen, k)
    if is_color(chosen, k, color) and samples.of(k).has(color) {
      samples.among(agreeing, k) == agreeing_with(samples.among(voters, k), color, tolerance)
        and result[k] == agreeing_with(samples.among(voters, k), color, tolerance).size
        and every frame in 0..group_frames * voters.size {
          has_frame(agreeing, k, frame)
            == (has_frame(voters, k, frame) and agrees(samples.color(k, frame), color, tolerance))
        }
    }
  }

  agreeing.copy_from(voters)
  for channel in 0..3 {
    invariant every k in 0..lanes {
      every frame in 0..group_frames * agreeing.size {
        (color, sample) = (color_in(chosen, k), samples.color(k, frame))
        if chosen[0][k] < 1 << bits and chosen[1][k] < 1 << bits and chosen[2][k] < 1 << bits {
          has_frame(agreeing, k, frame)
            == (has_frame(voters, k, frame)
              and (channel < 1 or is_near(sample.red, color.red, tolerance))
              and (channel < 2 or is_near(sample.green, color.green, tolerance))
              and (channel < 3 or is_near(sample.blue, color.blue, tolerance)))
        }
      }
    }

    keep_near(samples.channel(channel), chosen[channel], tolerance, edit agreeing)
  }

  prove every k in 0..lanes {
    color = color_in(chosen, k)
    if is_color(chosen, k, color) and samples.of(k).has(color) {
      samples.among(agreeing, k) == agreeing_with(samples.among(voters, k), color, tolerance)
        and size_of(agreeing, k) == samples.among(agreeing, k).size
        and chosen[0][k] < 1 << bits
        and chosen[1][k] < 1 << bits
        and chosen[2][k] < 1 << bits
    }
  } by {
    color = color_in(chosen, k)
    if is_color(chosen, k, color) and samples.of(k).has(color) {
      samples_fit(samples, samples.everyone, k)
      among_filters(samples, voters, agreeing, k, sample => agrees(sample, color, tolerance))
      among_has_size(samples, agreeing, k)
    }
  }

  count(agreeing)
}

// Returns the mean of the samples in a set, which needs one for every pixel. A half is rounded up.
pub simd fn mean<bits>(samples: Samples<bits>, agreeing: [Plane]) -> Colors {
  proved require agreeing.size == samples.everyone.size
  proved require every k in 0..lanes { 1 <= samples.among(agreeing, k).size <= 65_535 }
  claim never panics
  claim every k in 0..lanes { is_color(result, k, average(samples.among(agreeing, k))) }

  counts = count(agreeing)
  prove every k in 0..lanes { 1 <= counts[k] <= 65_535 } by { among_has_size(samples, agreeing, k) }
  var sums = [zeros; 3], means = [zeros; 3]
  for channel in 0..3 {
    invariant every done in 0..channel {
      every k in 0..lanes { sums[done][k] == sum_of(samples.channel(done), agreeing, k) }
    }

    sums[channel] = sum(samples.channel(channel), agreeing)
  }

  // Divisions take a while, and overlap if they come together.
  for channel in 0..3 {
    invariant every done in 0..channel {
      every k in 0..lanes {
        counts[k] > 0 and means[done][k] == (sums[done][k] + counts[k] / 2) / counts[k]
      }
    }

    means[channel] = row_of(k => divide(sums[channel][k] + counts[k] / 2, counts[k]))
  }

  prove every k in 0..lanes { is_color(means, k, average(samples.among(agreeing, k))) } by {
    among_has_size(samples, agreeing, k)
    among_sums(samples, agreeing, k)
    colors = samples.among(agreeing, k)
    rounds(colors, color => Int(color.red))
    rounds(colors, color => Int(color.green))
    rounds(colors, color => Int(color.blue))
  }

  means
}

// Adding half of the count rounds as the rules say, even if the count is odd.
proof fn rounds(colors: [Color], channel: fn(Color) -> Int) {
  require colors.size > 0, every color in colors { 0 <= channel(color) <= 65_535 }

  spec (total, size) = (colors.sum(channel), colors.size)
  claim (total + size / 2) / size == rounded(total, size)
}

// Vectors can divide an i32 but not a u32, so this divides half of the sum, and then what's left.
inline fn divide(sum: u32, count: u32) -> u32 {
  require 1 <= count <= 65_535
  claim result == sum / count

  nearly = 2 * u32(i32(sum / 2) / i32(count))
  nearly + u32(Int(sum - nearly * count >= count))
}
