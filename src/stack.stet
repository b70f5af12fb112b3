// Turns a strip of every frame into the same strip of the picture and of the map.
import cpu/simd512
import ./agreement
import ./choice { Chooser }
import ./color { Color }
import ./planes { lanes, zeros }
import ./policy { Policy, flag }
import ./ppm { MaxValue }
import ./strip { Strip, tile_bytes }
import ./tile { Tile, batches, color_at }

// The picture's and the map's pixels, as their files store them, and how many are flagged.
pub data Stacked { picture: List<u8>, map: List<u8>, flagged: Size }

pub fn stack(strip: Strip, max_value: MaxValue, policy: Policy) -> Stacked {
  match strip.depth {
    :one_byte => stack_tiles<8>(strip, max_value, policy)
    :two_bytes => stack_tiles<16>(strip, max_value, policy)
  }
}

// A pixel is stored as a whole word, which is up to this much too long. The next pixel overwrites
// the spare bytes.
const spare_bytes = 2

simd fn stack_tiles<bits>(strip: Strip, max_value: MaxValue, policy: Policy) -> Stacked {
  simd512.enable()
  var tile = Tile.new<bits>(strip.frames)
  var chooser = Chooser.new<bits>(strip.frames, policy.tolerance_for(max_value), max_value / 255)

  // The map's pixel for each number of frames that could agree, from 1 up.
  marks = List.filled_by(strip.frames, index => word_of(policy.map_color(index + 1, strip.frames)))

  (pixel_bytes, tile_pixels) = (3 * bits / 8, lanes * batches(bits))
  padded_pixels = strip.pixels.round_up(tile_pixels)
  var picture = List.filled(padded_pixels * pixel_bytes + spare_bytes, u8(0))
  var map = List.filled(padded_pixels * 3 + spare_bytes, u8(0))
  var flagged: Size = 0
  var clean = [[zeros; 3]; 32 / bits], agreeing = [zeros; 32 / bits]
  for first_pixel in 0..strip.pixels by tile_pixels {
    tile.load(strip, first_pixel)
    for batch in 0..batches(bits) {
      samples = tile.samples(batch)
      choices = chooser.choose(samples)
      agreeing[batch] = choices.agreeing
      clean[batch] = match policy.mode {
        :median => choices.colors
        :mean => agreement.mean(samples, chooser.agreeing)
      }
    }

    edit picture_part = picture[first_pixel * pixel_bytes..][..tile_bytes + spare_bytes]
    edit map_part = map[first_pixel * 3..][..tile_pixels * 3 + spare_bytes]
    for k in 0..lanes {
      for batch in 0..batches(bits) {
        pixel = k * batches(bits) + batch
        put_pixel<bits>(edit picture_part, pixel, color_at(clean[batch], k))
        mark = marks[Int(agreeing[batch][k]) - 1]
        map_part.store_le32(3 * pixel, mark)
        flagged += Int((mark == word_of(flag)) & (first_pixel + pixel < strip.pixels))
      }
    }
  }

  picture.truncate(strip.pixels * pixel_bytes)
  map.truncate(strip.pixels * 3)
  Stacked { picture, map, flagged }
}

inline fn put_pixel<bits>(edit raster: [u8], pixel: Size, color: Color) {
  if bits == 8 {
    raster.store_le32(3 * pixel, word_of(color))
  } else {
    word = (u64(color.red) << 48) | (u64(color.green) << 32) | (u64(color.blue) << 16)
    raster.store_be64(6 * pixel, word)
  }
}

// Returns the bytes of an 8-bit color, with red lowest.
inline fn word_of(color: Color) -> u32 {
  u32(color.red) | (u32(color.green) << 8) | (u32(color.blue) << 16)
}
