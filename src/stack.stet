// Turns a strip of every frame into the same strip of the picture and of the map.
import cpu/simd512
import ./agreement
import ./choice { Chooser }
import ./color { Color }
import ./planes { lanes }
import ./policy { Policy, flag }
import ./ppm { MaxValue }
import ./strip { Strip }
import ./tile { Tile, batches, color_at }

// The picture's and the map's pixels, as their files store them, and how many are flagged.
pub data Stacked { picture: List<u8>, map: List<u8>, flagged: Size }

pub fn stack(strip: Strip, max_value: MaxValue, policy: Policy) -> Stacked {
  match strip.depth {
    :one_byte => stack_tiles<8>(strip, max_value, policy)
    :two_bytes => stack_tiles<16>(strip, max_value, policy)
  }
}

simd fn stack_tiles<bits>(strip: Strip, max_value: MaxValue, policy: Policy) -> Stacked {
  simd512.enable()
  var tile = Tile.new<bits>(strip.frames)
  var chooser = Chooser.new<bits>(strip.frames, policy.tolerance_for(max_value), max_value / 255)
  var stacked = Stacked {
    picture: List.filled(strip.pixels * strip.depth.pixel_bytes, 0),
    map: List.filled(strip.pixels * 3, 0),
    flagged: 0,
  }

  for first_pixel in 0..strip.pixels by lanes * batches(bits) {
    tile.load(strip, first_pixel)
    for batch in 0..batches(bits) {
      samples = tile.samples(batch)
      choices = chooser.choose(samples)
      clean = match policy.mode {
        :median => choices.colors
        :mean => agreement.mean(samples, chooser.agreeing)
      }

      for k in 0..lanes {
        pixel = first_pixel + k * batches(bits) + batch
        if pixel >= strip.pixels { break }
        mark = policy.map_color(choices.agreeing[k], strip.frames)
        put_pixel<bits>(edit stacked.picture, pixel, color_at(clean, k))
        put_pixel<8>(edit stacked.map, pixel, mark)
        stacked.flagged += Int(mark == flag)
      }
    }
  }

  stacked
}

inline fn put_pixel<bits>(edit raster: [u8], pixel: Size, color: Color) {
  for channel, value in [color.red, color.green, color.blue] {
    at = 3 * pixel + channel
    if bits == 8 { raster[at] = u8(value) } else { raster.store_be16(2 * at, value) }
  }
}
