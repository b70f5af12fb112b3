// Finds the commonest color among each pixel's samples, for `--choose commonest`.
//
// Every sample is put to a poll of all the others, so the time grows with the square of the number
// of frames. The polls are on bit planes too, and take a step for 512 pairs of samples at once.
import ./agreement { poll }
import ./choice { Choices }
import ./planes { Lane, Plane, all_or_none, group_frames, lanes, row_of, zeros }
import ./rules { leader }
import ./tile { Samples, color_at }

// Returns the voter that most voters agree with, and their number. Of several, it's the darkest. A
// pixel that has no voters gets a count of 0. `agreeing` is scratch space.
pub simd fn leaders<bits>(
  samples: Samples<bits>,
  voters: [Plane],
  tolerance: u16,
  edit agreeing: [Plane],
) -> Choices {
  proved require voters.size == samples.everyone.size, agreeing.size == voters.size
  claim never panics
  claim every k in 0..lanes {
    pool = samples.among(voters, k)
    result.has(k, leader(pool, tolerance), pool, tolerance)
  }

  var best = Choices { colors: [zeros; 3], agreeing: zeros }
  for frame in 0..samples.frames {
    colors = samples.colors(frame)
    next = Choices { colors, agreeing: poll(samples, voters, colors, tolerance, edit agreeing) }
    (group, slot) = (voters[frame / group_frames], u32(1) << (frame % group_frames))
    wins = row_of(k => all_or_none((group[k] & slot != 0) & is_ahead(next, best, k)))
    best = best.replaced_by(next, wins)
  }

  best
}

// More samples agree with one color than with the other, or as many and it's darker.
inline fn is_ahead(one: Choices, other: Choices, lane: Lane) -> Bool {
  (support, to_beat) = (one.agreeing[lane], other.agreeing[lane])
  is_darker = color_at(one.colors, lane).is_darker_than(color_at(other.colors, lane))
  (support > to_beat) | ((support == to_beat) & is_darker)
}
