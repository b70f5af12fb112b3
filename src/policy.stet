// What the photographer asks for, and what the map says about a pixel.
import ./color { Color }
import ./ppm { MaxValue }
import ./rules { mark_for }
import ./strip { FrameCount }

pub type Mode =
  | median  // the chosen sample
  | mean    // the average of the samples that agree with it

pub type ChoiceRule =
  | middle     // the sample of middle brightness
  | commonest  // the commonest color, where no majority agrees with that sample

// `tolerance` is in levels out of 255, whatever the frames' depth.
pub data Policy { mode: Mode, tolerance: u8, min_agreeing: FrameCount, choose: ChoiceRule }

// The map is an 8-bit picture.
pub const map_max_value = 255
pub const flag_color = Color { red: 255, green: 0, blue: 0 }
pub const close_call_color = Color { red: 255, green: 255, blue: 0 }

// The fewest frames that are more than half of them.
pub fn majority(frames: FrameCount) -> FrameCount {
  claim 2 * result > frames and 2 * (result - 1) <= frames

  frames / 2 + 1
}

// How many frames have to agree, unless the user says otherwise. A sample always agrees with
// itself, so 1 would flag nothing.
pub fn ChoiceRule.usual_min_agreeing(self, frames: FrameCount) -> FrameCount {
  match self {
    :middle => majority(frames)
    :commonest => if frames == 1 { 1 } else { max(frames / 5 + 1, 2) }
  }
}

// The tolerance in the frames' own units.
pub fn Policy.tolerance_for(self, max_value: MaxValue) -> u16 {
  claim every difference: u16 {
    (difference <= result) == (255 * difference <= @tolerance * max_value)
  }

  u16(Int(@tolerance) * max_value / 255)
}

// A pixel is red if too few frames agree. Otherwise, unless it's a close call, it's gray: the more
// disagree, the lighter.
pub fn Policy.map_color(self, agreeing: FrameCount, frames: FrameCount) -> Color {
  require agreeing <= frames
  claim result == mark_for(agreeing, frames, self)
  claim (result == flag_color) == (agreeing < @min_agreeing)
  claim result == flag_color or result.red == result.green == result.blue

  // Black means that every frame agreed, so even one dissenter among thousands shows.
  claim (result.red == 0) == (agreeing == frames and agreeing >= @min_agreeing)

  if agreeing < @min_agreeing { return flag_color }
  gray = u16((map_max_value * (frames - agreeing)).ceil_div(frames))
  Color { red: gray, green: gray, blue: gray }
}
