// Turns a strip of every frame into the same strip of the picture and of the map.
import ./agreement
import ./choice { Choice, choose }
import ./color { Color }
import ./median { Selector }
import ./ppm { Depth, MaxValue }
import ./policy { Policy, flag }
import ./strip { Strip, lanes }
import ./tile { Tile }

// The picture's and the map's pixels, as their files store them, and how many are flagged.
pub data Stacked { picture: List<u8>, map: List<u8>, flagged: Size }

pub simd fn stack(strip: Strip, max_value: MaxValue, policy: Policy) -> Stacked {
  var tile = Tile.new(strip.frames)
  var selector = Selector.new(tile)
  var stacked = Stacked { picture: [], map: [], flagged: 0 }
  stacked.picture.reserve(strip.pixels * strip.depth.pixel_bytes)
  stacked.map.reserve(strip.pixels * Depth.one_byte.pixel_bytes)
  tolerance = policy.tolerance_for(max_value)

  for first_pixel in 0..strip.pixels by lanes {
    tile.load(strip, first_pixel)
    choices = choose(tile, edit selector, strip.depth, tolerance, one_level: max_value / 255)
    for pixel in 0..min(lanes, strip.pixels - first_pixel) {
      Choice { color, agreeing } = choices[pixel]
      clean = match policy.mode {
        :median => color
        :mean => agreement.mean(tile.samples(pixel), tile.padding, color, tolerance, agreeing)
      }

      mark = policy.map_color(agreeing, strip.frames)
      put_pixel(edit stacked.picture, clean, strip.depth)
      put_pixel(edit stacked.map, mark, :one_byte)
      stacked.flagged += Int(mark == flag)
    }
  }

  stacked
}

inline fn put_pixel(edit raster: List<u8>, color: Color, depth: Depth) {
  for value in [color.red, color.green, color.blue] {
    match depth {
      :one_byte => raster.push(u8(value))
      :two_bytes => raster.put_be16(value)
    }
  }
}
