// Finds each pixel's sample of middle brightness, with no branch that depends on a sample.
//
// Samples are ordered by brightness, then red, then blue. Those three determine green, so only
// equal colors tie, and the frames' order can't matter.
import ./brightness { weigh }
import ./color { green_for }
import ./planes { Plane, Row, Values, count, group_frames, keep_near, lanes, row_of, zeros }
import ./selection { break_tie, select }
import ./strip { FrameCount }
import ./tile { Colors, Samples }

// Scratch space for selecting from a batch of pixels.
pub type Selector<bits> {
  brightness: List<Values<bits + 8>>,
  // The samples that could still be the one that's sought.
  candidates: List<Plane>,
  median_brightness: Row = zeros,
}

pub fn Selector.new<bits>(frames: FrameCount) -> Selector<bits> {
  groups = frames.ceil_div(group_frames)
  Selector {
    brightness: List.filled(groups, [zeros; bits + 8]),
    candidates: List.filled(groups, zeros),
  }
}

// Returns each pixel's median. Of the two middle samples of an even number, that's the darker.
pub simd fn Selector.medians<bits>(edit self, samples: Samples<bits>) -> Colors {
  weigh(samples.channel(0), samples.channel(1), samples.channel(2), edit @brightness)
  @candidates.copy_from(samples.everyone)
  var ranks = [u32((samples.frames - 1) / 2); lanes]
  brightness = select(@brightness, edit @candidates, edit ranks)
  red = break_tie(samples.channel(0), edit @candidates, edit ranks)
  blue = break_tie(samples.channel(2), edit @candidates, edit ranks)
  @median_brightness = brightness
  [red, row_of(k => green_for(brightness[k], red[k], blue[k])), blue]
}

// Returns, for each pixel, the middle one by red, then green, then blue, of the samples whose
// brightness is within `window` of its median's. The window is in a channel's units. Call it after
// `medians`, with the same samples.
pub simd fn Selector.stand_ins<bits>(edit self, samples: Samples<bits>, window: u16) -> Colors {
  @candidates.copy_from(samples.everyone)
  keep_near(@brightness, @median_brightness, 256 * u32(window), edit @candidates)
  peers = count(@candidates)
  var ranks = row_of(k => (peers[k] - 1) / 2), colors = [zeros; 3]
  for channel in 0..3 {
    colors[channel] = select(samples.channel(channel), edit @candidates, edit ranks)
  }

  colors
}
