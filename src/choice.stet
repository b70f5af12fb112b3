// Chooses the sample that stands for each pixel of a tile.
//
// That's the median, with one exception. At about one busy pixel in a hundred, the brightness of
// somebody's coat falls in the very middle of the pavement's noise, and would leave a colored
// speck. So if most frames disagree with the median, a sample that's just as bright may stand in.
import ./agreement
import ./color { Color }
import ./median { Selector }
import ./policy { majority }
import ./ppm { Depth }
import ./strip { FrameCount, lanes }
import ./tile { Tile }

// A sample, and the number of frames that agree with it.
pub data Choice { color: Color, agreeing: FrameCount }

// `one_level` is a 255th of full brightness. It and `tolerance` are in the frames' units.
pub simd fn choose(
  tile: Tile,
  edit selector: Selector,
  depth: Depth,
  tolerance: u16,
  one_level: u16,
) -> [Choice; lanes] {
  medians = selector.medians(tile, depth)
  var choices = [Choice { color: medians[0], agreeing: 1 }; lanes]
  for pixel in 0..lanes {
    choices[pixel] = poll(tile, pixel, medians[pixel], tolerance)
  }

  if not choices.any(choice => choice.is_doubtful(tile.frames)) { return choices }

  window = min(one_level, tolerance)
  stand_ins = selector.stand_ins(tile, depth, medians, window)
  for pixel in 0..lanes {
    stand_in = poll(tile, pixel, stand_ins[pixel], tolerance)
    choices[pixel] = better(choices[pixel], stand_in, tile.frames, window)
  }

  choices
}

inline fn poll(tile: Tile, pixel: Size, color: Color, tolerance: u16) -> Choice {
  Choice { color, agreeing: agreement.count(tile.samples(pixel), tile.padding, color, tolerance) }
}

fn Choice.is_doubtful(self, frames: FrameCount) -> Bool { @agreeing < majority(frames) }

// The stand-in has to have more support, and be another color: not just the median's, made lighter
// or darker within the window that it came from.
fn better(median: Choice, stand_in: Choice, frames: FrameCount, window: u16) -> Choice {
  claim result == median or result == stand_in
  claim result.agreeing >= median.agreeing

  // So `choose` can skip a tile with no doubts, and a pixel never depends on its neighbors.
  claim if 2 * median.agreeing > frames { result == median }

  is_better = median.is_doubtful(frames)
    and stand_in.agreeing > median.agreeing
    and stand_in.color.distance(median.color) > window
  if is_better { stand_in } else { median }
}
