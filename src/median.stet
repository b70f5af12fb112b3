// Finds each pixel's sample of middle brightness, with no branch that depends on a sample.
//
// Samples are ordered by brightness, then red, then blue. Those three determine green, so only
// equal colors tie, and the frames' order can't matter.
part proofs/median

import ./brightness { weigh }
import ./color { Color, green_for }
import ./planes {
  Lane, Plane, Row, Values, count, frames_of, group_frames, has_frame, is_near, keep_near, lanes,
  row_of, size_of, value_of, zeros,
}
import ./rules {
  Order, is_within, luma, median, median_exists, median_in, median_is, median_is_its_own_peer,
  peers_of, place, stand_in,
}
import ./selection { break_tie, is_selection, select }
import ./strip { FrameCount }
import ./tile {
  Colors, Samples, among_counts, among_filters, among_has_size, everyone_is_each_frame, is_color,
  samples_fit,
}

// Scratch space for selecting from a batch of pixels.
pub type Selector<bits> {
  brightness: List<Values<bits + 8>>,
  // The samples that could still be the one that's sought.
  candidates: List<Plane>,
  median_brightness: Row = zeros,
}
  claim @brightness.size == @candidates.size

pub spec fn Selector.groups<bits>(self) -> Int { @candidates.size }

pub fn Selector.new<bits>(frames: FrameCount) -> Selector<bits> {
  claim result.groups() == (frames + group_frames - 1) / group_frames

  groups = frames.ceil_div(group_frames)
  Selector {
    brightness: List.filled(groups, [zeros; bits + 8]),
    candidates: List.filled(groups, zeros),
  }
}

// Whether the selector has these samples' brightness, and that of each pixel's median.
pub spec fn Selector.has_weighed<bits>(self, samples: Samples<bits>) -> Bool {
  opaque

  every k in 0..lanes {
    is_key(samples, @brightness, k, :brightness)
      and @median_brightness[k] == luma(median(samples.of(k)))
  }
}

// Returns each pixel's median. Of the two middle samples of an even number, that's the darker.
pub inline fn Selector.medians<bits>(edit self, samples: Samples<bits>) -> Colors {
  proved require @groups() == samples.everyone.size
  claim never panics
  claim @groups() == old @groups()
  claim every k in 0..lanes { is_color(result, k, median(samples.of(k))) }
  claim @has_weighed(samples)

  prove every k in 0..lanes { samples.of(k).size == samples.frames } by {
    everyone_is_each_frame(samples, k)
  }

  @medians_among(samples, samples.everyone, [u32(samples.frames); lanes])
}

// Returns the median of each pixel's samples that are in a set. `sizes` has how many those are.
pub simd fn Selector.medians_among<bits>(
  edit self,
  samples: Samples<bits>,
  set: [Plane],
  sizes: Row,
) -> Colors {
  proved require @groups() == samples.everyone.size, set.size == @groups()
  proved require every k in 0..lanes { sizes[k] == samples.among(set, k).size > 0 }
  claim never panics
  claim @groups() == old @groups()
  claim every k in 0..lanes { is_color(result, k, median(samples.among(set, k))) }
  claim if set == samples.everyone { @has_weighed(samples) }

  weigh(samples.channel(0), samples.channel(1), samples.channel(2), edit @brightness)
  @candidates.copy_from(set)
  var ranks = row_of(k => (sizes[k] - 1) / 2)
  spec start = Search { candidates: @candidates, ranks }
  brightness = select(@brightness, edit @candidates, edit ranks)
  spec first = Search { candidates: @candidates, ranks }
  red = break_tie(samples.channel(0), edit @candidates, edit ranks)
  spec second = Search { candidates: @candidates, ranks }
  blue = break_tie(samples.channel(2), edit @candidates, edit ranks)
  spec third = Search { candidates: @candidates, ranks }
  prove every k in 0..lanes {
    color = median(samples.among(set, k))
    brightness[k] == luma(color) and red[k] == color.red and blue[k] == color.blue
  } by {
    among_has_size(samples, set, k)
    narrows_colors(samples, @brightness, k, :brightness, start, brightness[k], first)
    narrows_colors(samples, samples.channel(0), k, :red, first, red[k], second)
    narrows_colors(samples, samples.channel(2), k, :blue, second, blue[k], third)
    finds_median(
      :by_brightness,
      [start.at(samples, k), first.at(samples, k), second.at(samples, k), third.at(samples, k)],
      [brightness[k], red[k], blue[k]],
    )
  }

  @median_brightness = brightness
  [red, row_of(k => green_for(brightness[k], red[k], blue[k])), blue]
}

// Returns, for each pixel, the middle one by red, then green, then blue, of the samples whose
// brightness is within `window` of its median's. The window is in a channel's units. Call it after
// `medians`, with the same samples.
pub simd fn Selector.stand_ins<bits>(edit self, samples: Samples<bits>, window: u16) -> Colors {
  proved require @groups() == samples.everyone.size, @has_weighed(samples)
  claim never panics
  claim @groups() == old @groups()
  claim every k in 0..lanes { is_color(result, k, stand_in(samples.of(k), window)) }

  @candidates.copy_from(samples.everyone)
  keep_near(@brightness, @median_brightness, 256 * u32(window), edit @candidates)
  peers = count(@candidates)
  prove every k in 0..lanes {
    samples.among(@candidates, k) == peers_of(samples.of(k), median(samples.of(k)), window)
      and peers[k] == samples.among(@candidates, k).size > 0
  } by {
    near_are_peers(samples, @brightness, k, @median_brightness[k], window, @candidates)
  }

  var ranks = row_of(k => (peers[k] - 1) / 2)
  spec start = Search { candidates: @candidates, ranks }
  red = select(samples.channel(0), edit @candidates, edit ranks)
  spec first = Search { candidates: @candidates, ranks }
  green = select(samples.channel(1), edit @candidates, edit ranks)
  spec second = Search { candidates: @candidates, ranks }
  blue = select(samples.channel(2), edit @candidates, edit ranks)
  spec third = Search { candidates: @candidates, ranks }
  prove every k in 0..lanes {
    is_color([red, green, blue], k, stand_in(samples.of(k), window))
  } by {
    narrows_colors(samples, samples.channel(0), k, :red, start, red[k], first)
    narrows_colors(samples, samples.channel(1), k, :green, first, green[k], second)
    narrows_colors(samples, samples.channel(2), k, :blue, second, blue[k], third)
    finds_median(
      :by_channels,
      [start.at(samples, k), first.at(samples, k), second.at(samples, k), third.at(samples, k)],
      [red[k], green[k], blue[k]],
    )
  }

  [red, green, blue]
}
