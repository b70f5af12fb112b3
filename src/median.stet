// Finds each pixel's sample of middle brightness, with no branch that depends on a sample.
//
// Samples are ordered by brightness, then red, then blue. Those three determine green, so only
// equal colors tie, and the frames' order can't matter. That key is cut into digits of up to 16
// bits, and the median's key is found a bit at a time, from the top: a bit is set if that leaves no
// more samples below the key than belong below the median.
import ./color { Color }
import ./ppm { Depth }
import ./strip { lanes }
import ./tile { Row, Tile, total }

// AVX2 only compares signed numbers, so digits are stored with their top bit flipped.
type SignedRow = [i16; lanes]

// Scratch space for selecting from a tile. Each list has a run of rows for each pixel.
pub type Selector {
  // The digit that's being selected on.
  digits: List<SignedRow>,
  // Has 0xffff for padding, and for a sample whose earlier digits aren't the median's.
  ruled_out: List<Row>,
  // How many of the samples that are left belong below each pixel's median.
  ranks: Row = [0; lanes],
}

pub fn Selector.new(tile: Tile) -> Selector {
  size = lanes * Int(tile.groups)
  Selector { digits: List.filled(size, [0; lanes]), ruled_out: List.filled(size, [0; lanes]) }
}

// Returns each pixel's median. Of the two middle samples of an even number, that's the darker.
pub simd fn Selector.medians(edit self, tile: Tile, depth: Depth) -> [Color; lanes] {
  groups = Int(tile.groups)
  for pixel in 0..lanes {
    @ruled_out[pixel * groups..][..groups].copy_from(tile.padding)
  }

  @ranks = [u16((tile.frames - 1) / 2); lanes]

  match depth {
    :one_byte => @medians_of_bytes(tile)
    :two_bytes => @medians_of_words(tile)
  }
}

// With 8 bits a channel, the key has two digits.
inline fn Selector.medians_of_bytes(edit self, tile: Tile) -> [Color; lanes] {
  brightness = @select(tile, 16, sample => u16.wrap(sample.brightness()))
  @narrow(tile.groups, brightness)
  red_and_blue = @select(tile, 16, sample => (sample.red <<% 8) | sample.blue)

  var medians = [Color { red: 0, green: 0, blue: 0 }; lanes]
  for pixel in 0..lanes {
    (red, blue) = (red_and_blue[pixel] >> 8, red_and_blue[pixel] & 0xff)
    medians[pixel] = Color.with_brightness(brightness[pixel], red, blue)
  }

  medians
}

// With 16 bits a channel, it has four.
inline fn Selector.medians_of_words(edit self, tile: Tile) -> [Color; lanes] {
  high = @select(tile, 16, sample => u16(sample.brightness() >> 8))
  @narrow(tile.groups, high)
  low = @select(tile, 8, sample => u16.wrap(sample.brightness()) & 0xff)
  @narrow(tile.groups, low)
  red = @select(tile, 16, sample => sample.red)
  @narrow(tile.groups, red)
  blue = @select(tile, 16, sample => sample.blue)

  var medians = [Color { red: 0, green: 0, blue: 0 }; lanes]
  for pixel in 0..lanes {
    brightness = u32(high[pixel]) * 256 + low[pixel]
    medians[pixel] = Color.with_brightness(brightness, red[pixel], blue[pixel])
  }

  medians
}

// Returns, for each pixel, the middle one by red, then green, then blue, of the samples whose
// brightness is within `window` of its median's. The window is in a channel's units.
pub simd fn Selector.stand_ins(
  edit self,
  tile: Tile,
  depth: Depth,
  medians: [Color; lanes],
  window: u16,
) -> [Color; lanes] {
  for pixel in 0..lanes {
    @keep_as_bright(tile, pixel, medians[pixel].brightness(), window)
  }

  bits = 8 * depth.channel_bytes
  red = @select(tile, bits, sample => sample.red)
  @narrow(tile.groups, red)
  green = @select(tile, bits, sample => sample.green)
  @narrow(tile.groups, green)
  blue = @select(tile, bits, sample => sample.blue)

  var stand_ins = medians
  for k in 0..lanes {
    stand_ins[k] = Color { red: red[k], green: green[k], blue: blue[k] }
  }

  stand_ins
}

// Starts a pixel's selection over, for the middle of the samples that are about this bright.
inline fn Selector.keep_as_bright(edit self, tile: Tile, pixel: Size, target: u32, window: u16) {
  groups = Int(tile.groups)
  samples = tile.samples(pixel)
  edit ruled_out = @ruled_out[pixel * groups..][..groups]
  var counts = [u16(0); lanes]
  for group in 0..groups {
    var row = tile.padding[group]
    for k in 0..lanes {
      brightness = samples.at(group, k).brightness()
      gap = max(brightness, target) - min(brightness, target)
      row[k] |= if gap <= 256 * u32(window) { 0 } else { 0xffff }
    }

    for k in 0..lanes { counts[k] -%= ~row[k] }
    ruled_out[group] = row
  }

  @ranks[pixel] = (total(counts) - 1) / 2
}

// Returns the next digit of each pixel's median.
inline fn Selector.select(edit self, tile: Tile, bits: Size, digit_of: fn(Color) -> u16) -> Row {
  groups = Int(tile.groups)
  for pixel in 0..lanes {
    samples = tile.samples(pixel)
    ruled_out = @ruled_out[pixel * groups..][..groups]
    edit digits = @digits[pixel * groups..][..groups]
    for group in 0..groups {
      // A sample that's ruled out gets the largest digit, which is never below anything.
      var row = [i16(0); lanes]
      for k in 0..lanes {
        row[k] = signed(digit_of(samples.at(group, k)) | ruled_out[group][k])
      }

      digits[group] = row
    }
  }

  select_ranks(@digits, tile.groups, @ranks, bits)
}

// Returns the digit of each pixel's run that would be at its rank if the run were sorted.
simd fn select_ranks(digits: [SignedRow], groups: u16, ranks: Row, bits: Size) -> Row {
  require digits.size == lanes * Int(groups), bits <= 16

  // A pixel's passes each wait for the one before, so the pixels take turns.
  var found = [u16(0); lanes]
  for bit in reverse 0..bits {
    for pixel in 0..lanes {
      below = count_below(digits[pixel * groups..][..groups], found[pixel] | (u16(1) << bit))
      found[pixel] |= u16(Int(below <= ranks[pixel])) << bit
    }
  }

  found
}

// Rules out the samples whose digit isn't the one that was found.
inline fn Selector.narrow(edit self, groups: u16, found: Row) {
  for pixel in 0..lanes {
    digits = @digits[pixel * groups..][..groups]
    edit ruled_out = @ruled_out[pixel * groups..][..groups]
    @ranks[pixel] -= count_below(digits, found[pixel])
    kept = signed(found[pixel])
    for group in 0..Int(groups) {
      var row = ruled_out[group]
      for k in 0..lanes {
        row[k] |= if digits[group][k] == kept { 0 } else { 0xffff }
      }

      ruled_out[group] = row
    }
  }
}

// A comparison gives -1 in each lane where it's true, which is subtracted as it is.
inline fn count_below(digits: [SignedRow], limit: u16) -> u16 {
  signed_limit = signed(limit)
  var counts = [u16(0); lanes]
  for row in digits {
    for k in 0..lanes {
      counts[k] -%= if row[k] < signed_limit { 0xffff } else { 0 }
    }
  }

  total(counts)
}

inline fn signed(digit: u16) -> i16 { i16.wrap(digit ^ 0x8000) }
