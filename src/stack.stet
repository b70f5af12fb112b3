// Turns a strip of every frame into the same strip of the picture and of the map.
import ./agreement
import ./choice { Choices, Chooser }
import ./color { Color }
import ./planes { lanes, zeros }
import ./policy { Policy, flag }
import ./ppm { MaxValue }
import ./strip { Strip, tile_bytes }
import ./tile { Tile, batches, color_at }

// The picture's and the map's pixels, as their files store them, and how many are flagged.
pub data Stacked { picture: List<u8>, map: List<u8>, flagged: Size }

pub fn stack(strip: Strip, max_value: MaxValue, policy: Policy) -> Stacked {
  match strip.depth {
    :one_byte => stack_tiles<8>(strip, max_value, policy)
    :two_bytes => stack_tiles<16>(strip, max_value, policy)
  }
}

// A pixel is stored as a whole word, which is up to this much too long. The next pixel overwrites
// the spare bytes.
const spare_bytes = 2

// This isn't `simd`, so that the large vector loops aren't all inlined into it, which makes them
// slow to compile.
fn stack_tiles<bits>(strip: Strip, max_value: MaxValue, policy: Policy) -> Stacked {
  var tile = Tile.new<bits>(strip.frames)
  var chooser = Chooser.new<bits>(strip.frames, policy.tolerance_for(max_value), max_value / 255)
  marks = List.filled_by(strip.frames, index => word_of(policy.map_color(index + 1, strip.frames)))
  tile_pixels = lanes * batches(bits)
  padded_pixels = strip.pixels.round_up(tile_pixels)
  var stacked = Stacked {
    picture: List.filled(padded_pixels * strip.depth.pixel_bytes + spare_bytes, 0),
    map: List.filled(padded_pixels * 3 + spare_bytes, 0),
    flagged: 0,
  }

  var finished = [Choices { colors: [zeros; 3], agreeing: zeros }; 32 / bits]
  for first_pixel in 0..strip.pixels by tile_pixels {
    tile.load(strip, first_pixel)
    for batch in 0..batches(bits) {
      samples = tile.samples(batch)
      finished[batch] = chooser.choose(samples)
      if policy.mode is :mean {
        finished[batch].colors = agreement.mean(samples, chooser.agreeing)
      }
    }

    stacked.put_tile<bits>(first_pixel, strip.pixels - first_pixel, finished, marks)
  }

  stacked.picture.truncate(strip.pixels * strip.depth.pixel_bytes)
  stacked.map.truncate(strip.pixels * 3)
  stacked
}

// `marks` has the map's pixel for each number of frames that could agree, from 1 up. Pixels from
// `pixels_left` on are padding, so their flags aren't counted.
simd fn Stacked.put_tile<bits>(
  edit self,
  first_pixel: Size,
  pixels_left: Size,
  finished: [Choices; 32 / bits],
  marks: [u32],
) {
  edit picture = @picture[first_pixel * 3 * bits / 8..][..tile_bytes + spare_bytes]
  edit map = @map[first_pixel * 3..][..3 * lanes * batches(bits) + spare_bytes]
  var flagged = 0
  for k in 0..lanes {
    for batch in 0..batches(bits) {
      pixel = k * batches(bits) + batch
      put_pixel<bits>(edit picture, pixel, color_at(finished[batch].colors, k))
      mark = marks[Int(finished[batch].agreeing[k]) - 1]
      map.store_le32(3 * pixel, mark)
      flagged += Int((mark == word_of(flag)) & (pixel < pixels_left))
    }
  }

  @flagged += flagged
}

inline fn put_pixel<bits>(edit raster: [u8], pixel: Size, color: Color) {
  if bits == 8 {
    raster.store_le32(3 * pixel, word_of(color))
  } else {
    word = (u64(color.red) << 48) | (u64(color.green) << 32) | (u64(color.blue) << 16)
    raster.store_be64(6 * pixel, word)
  }
}

// Returns the bytes of an 8-bit color, with red lowest.
inline fn word_of(color: Color) -> u32 {
  u32(color.red) | (u32(color.green) << 8) | (u32(color.blue) << 16)
}
