// Makes the first choice of a sample for each pixel of a batch.
//
// That's the median, with one exception. At about one busy pixel in a hundred, the brightness of
// somebody's coat falls in the very middle of the pavement's noise, and would leave a colored
// speck. So if most frames disagree with the median, a sample that's just as bright may stand in.
//
// With `--choose middle`, that choice is final. Otherwise src/commonest.stet may replace it.
import ./agreement { poll }
import ./color { Color }
import ./median { Selector }
import ./planes { Lane, Plane, Row, all_or_none, group_frames, lanes, pick, row_of, zeros }
import ./policy { majority }
import ./rules { agreeing_with, agrees, first_choice_is_a_peer, median_or_stand_in }
import ./strip { FrameCount }
import ./tile { Colors, Samples, color_at, color_in, everyone_is_each_frame, is_color }

// A color for each pixel of a batch, and the number of frames that agree with its chosen sample.
pub data Choices { colors: Colors, agreeing: Row }

pub type Chooser<bits> {
  pub readonly tolerance: u16,
  // How far a stand-in's brightness may be from the median's.
  pub readonly window: u16,
  selector: Selector<bits>,
  // The samples that agree with the latest choices.
  pub readonly agreeing: List<Plane>,
}
  claim @agreeing.size == @selector.groups()

// `one_level` is a 255th of full brightness. It and `tolerance` are in the frames' units.
pub fn Chooser.new<bits>(frames: FrameCount, tolerance: u16, one_level: u16) -> Chooser<bits> {
  claim result.tolerance == tolerance and result.window == min(one_level, tolerance)
  claim result.agreeing.size == (frames + group_frames - 1) / group_frames

  Chooser {
    tolerance,
    window: min(one_level, tolerance),
    selector: Selector.new<bits>(frames),
    agreeing: List.filled(frames.ceil_div(group_frames), zeros),
  }
}

// Whether a lane has this color, and the number of its samples that agree with it.
pub spec fn Choices.has(self, lane: Lane, color: Color, samples: [Color], tolerance: Int) -> Bool {
  is_color(@colors, lane, color)
    and @agreeing[lane] == agreeing_with(samples, color, tolerance).size
}

// Whether more than half of the frames agree with every pixel's color.
pub inline fn Choices.have_majorities(self, frames: FrameCount) -> Bool {
  claim if result {
    every k in 0..lanes { 2 * @agreeing[k] > frames }
  }

  var fewest = @agreeing[0]
  for k in 0..lanes { fewest = min(fewest, @agreeing[k]) }

  fewest >= majority(frames)
}

// Whether the other's color has no majority in this lane, and more frames agree with this one's.
pub inline fn Choices.outvotes(self, other: Choices, lane: Lane, frames: FrameCount) -> Bool {
  // So no pixel loses support, and a batch that has all of its majorities can be left as it is.
  claim result == (2 * other.agreeing[lane] <= frames and @agreeing[lane] > other.agreeing[lane])

  (other.agreeing[lane] < u32(majority(frames))) & (@agreeing[lane] > other.agreeing[lane])
}

// Takes the other's color and count in each lane where `wins` isn't 0.
pub inline fn Choices.replaced_by(self, other: Choices, wins: Row) -> Choices {
  claim every k in 0..lanes {
    winner = if wins[k] != 0 { other } else { self }
    color_in(result.colors, k) == color_in(winner.colors, k)
      and result.agreeing[k] == winner.agreeing[k]
  }

  Choices {
    colors: [
      pick(wins, other.colors[0], @colors[0]),
      pick(wins, other.colors[1], @colors[1]),
      pick(wins, other.colors[2], @colors[2]),
    ],
    agreeing: pick(wins, other.agreeing, @agreeing),
  }
}

// Returns each pixel's median, or its stand-in.
pub simd fn Chooser.first_choices<bits>(edit self, samples: Samples<bits>) -> Choices {
  proved require @agreeing.size == samples.everyone.size
  claim never panics
  claim @tolerance == old @tolerance and @window == old @window
  claim @agreeing.size == old @agreeing.size

  // Each pixel's answer depends on its own samples, and not on the rest of the batch.
  claim every k in 0..lanes {
    color = median_or_stand_in(samples.of(k), @tolerance, @window)
    result.has(k, color, samples.of(k), @tolerance)
      and samples.among(@agreeing, k) == agreeing_with(samples.of(k), color, @tolerance)
  }

  prove every k in 0..lanes {
    all = samples.of(k)
    all.size == samples.frames
      and all.has(rules.median(all))
      and all.has(rules.stand_in(all, @window))
      and all.has(median_or_stand_in(all, @tolerance, @window))
  } by {
    everyone_is_each_frame(samples, k)
    first_choice_is_a_peer(samples.of(k), @tolerance, @window)
  }

  medians = @poll(samples, @selector.medians(samples))
  prove every k in 0..lanes {
    medians.has(k, rules.median(samples.of(k)), samples.of(k), @tolerance)
  }

  if medians.have_majorities(samples.frames) { return medians }

  stand_ins = @poll(samples, @selector.stand_ins(samples, @window))
  prove every k in 0..lanes {
    stand_ins.has(k, rules.stand_in(samples.of(k), @window), samples.of(k), @tolerance)
  }

  wins =
    row_of(k => all_or_none(is_better_stand_in(stand_ins, medians, k, samples.frames, @window)))
  colors = medians.replaced_by(stand_ins, wins).colors
  prove every k in 0..lanes {
    is_color(colors, k, median_or_stand_in(samples.of(k), @tolerance, @window))
  }

  @poll(samples, colors)
}

// A lane has this color, which is one of its samples, and the chooser has those that agree with it.
pub spec fn Chooser.has_chosen<bits>(
  self,
  samples: Samples<bits>,
  choices: Choices,
  lane: Lane,
  color: Color,
) -> Bool {
  samples.of(lane).has(color)
    and choices.has(lane, color, samples.of(lane), @tolerance)
    and samples.among(@agreeing, lane) == agreeing_with(samples.of(lane), color, @tolerance)
}

// Makes these colors the latest choices, and counts the samples that agree with them.
pub inline fn Chooser.poll<bits>(edit self, samples: Samples<bits>, colors: Colors) -> Choices {
  proved require @agreeing.size == samples.everyone.size

  Choices { colors, agreeing: poll(samples, samples.everyone, colors, @tolerance, edit @agreeing) }
}

// Returns the median of the samples that agree with each pixel's color.
pub inline fn Chooser.medians_near<bits>(
  edit self,
  samples: Samples<bits>,
  colors: Colors,
) -> Colors {
  proved require @agreeing.size == samples.everyone.size
  proved require every k in 0..lanes {
    color = color_in(colors, k)
    is_color(colors, k, color)
      and samples.of(k).has(color)
      and rules.support(samples.of(k), color, @tolerance) > 0
  }

  near = @poll(samples, colors)
  @selector.medians_among(samples, @agreeing, near.agreeing)
}

// Lends the space of `agreeing`, to save allocating more. The next poll fills it again.
pub inline fn Chooser.scratch<bits>(self) -> edit [Plane] { @agreeing[..] }

// The stand-in has to have more support, and be another color: not just the median's, made lighter
// or darker within the window that it came from.
inline fn is_better_stand_in(
  stand_ins: Choices,
  medians: Choices,
  lane: Lane,
  frames: FrameCount,
  window: u16,
) -> Bool {
  claim result
    == (stand_ins.outvotes(medians, lane, frames)
      and not agrees(color_in(stand_ins.colors, lane), color_in(medians.colors, lane), window))

  distance = color_at(stand_ins.colors, lane).distance(color_at(medians.colors, lane))
  stand_ins.outvotes(medians, lane, frames) & (distance > window)
}
