// Colors, and how bright they are.

// A color, in the units of the frames that it comes from.
pub data Color { red: u16, green: u16, blue: u16 }

// Rec. 709's weights, in 256ths.
pub const red_weight = 54
pub const green_weight = 183
pub const blue_weight = 19

// It isn't rounded, so it takes 8 more bits than a channel does.
pub inline fn Color.brightness(self) -> u32 {
  // The weights add up to 256, so a gray is as bright as its value, and 8-bit colors fit in 16
  // bits.
  claim 256 * min(@red, min(@green, @blue)) <= result <= 256 * max(@red, max(@green, @blue))

  red_weight * u32(@red) + green_weight * u32(@green) + blue_weight * u32(@blue)
}

// Compares by brightness, then red, then blue, with no branch.
pub inline fn Color.is_darker_than(self, other: Color) -> Bool {
  claim result == ((@brightness(), @red, @blue) < (other.brightness(), other.red, other.blue))

  breaks_tie = (@red < other.red) | ((@red == other.red) & (@blue < other.blue))
  (@brightness() < other.brightness()) | ((@brightness() == other.brightness()) & breaks_tie)
}

// Returns the green of the one color that has this brightness, red and blue. There has to be one.
pub inline fn green_for(brightness: u32, red: u32, blue: u32) -> u32 {
  (brightness - red_weight * red - blue_weight * blue) / green_weight
}

// So two different colors never tie in the order that the median is taken in.
pub proof fn brightness_red_and_blue_determine_green(color: Color, other: Color) {
  claim if (color.brightness(), color.red, color.blue)
      == (other.brightness(), other.red, other.blue) {
    color == other
  }

  claim green_for(color.brightness(), color.red, color.blue) == color.green
}

// The largest difference in any channel.
pub inline fn Color.distance(self, other: Color) -> u16 {
  max(gap(@red, other.red), max(gap(@green, other.green), gap(@blue, other.blue)))
}

inline fn gap(a: u16, b: u16) -> u16 { max(a, b) - min(a, b) }
