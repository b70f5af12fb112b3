// Transposes a few pixels of a strip, from frame-by-frame order into pixel-by-pixel order.
import ./color { Color }
import ./ppm { Depth }
import ./strip { FrameCount, Strip, lanes }

// One vector: a value for each frame of a group, or for each pixel of a tile.
pub type Row = [u16; lanes]

// Adds up a count of samples from each lane. That can't pass the number of frames, so it fits.
pub inline fn total(counts: Row) -> u16 {
  var sum: u16 = 0
  for k in 0..lanes { sum +%= counts[k] }
  sum
}

// How far ahead of the tile each frame is fetched, in bytes. The processor can't follow hundreds of
// streams by itself.
const prefetch_distance = 128

// All the samples of 16 neighboring pixels, which is few enough to stay in the nearest cache.
// `rows` has the first pixel's reds from every frame, then its greens and its blues, and then the
// next pixel's. Each of those runs is `groups` rows long.
pub type Tile {
  pub readonly frames: FrameCount,
  pub readonly groups: u16,
  rows: List<Row>,
  // Has 0xffff in each lane of a run that's past the last frame, and 0 in the others.
  pub readonly padding: List<Row>,
}

// One pixel's samples.
pub data Samples { reds: [Row], greens: [Row], blues: [Row] }

pub inline fn Samples.at(self, group: Size, lane: Size) -> Color {
  Color { red: @reds[group][lane], green: @greens[group][lane], blue: @blues[group][lane] }
}

pub fn Tile.new(frames: FrameCount) -> Tile {
  groups = u16(frames.ceil_div(lanes))
  var padding = List.filled(groups, [u16(0); lanes])
  for frame in frames..Int(groups) * lanes { padding[frame / lanes][frame % lanes] = 0xffff }
  Tile { frames, groups, rows: List.filled(3 * lanes * Int(groups), [0; lanes]), padding }
}

pub inline fn Tile.samples(self, pixel: Size) -> Samples {
  groups = Int(@groups)
  rows = @rows[3 * pixel * groups..][..3 * groups]
  Samples { reds: rows[..groups], greens: rows[groups..2 * groups], blues: rows[2 * groups..] }
}

// Fills the tile with the strip's pixels from `first_pixel` on.
pub simd fn Tile.load(edit self, strip: Strip, first_pixel: Size) {
  require strip.frames == @frames, first_pixel < strip.pixels, first_pixel % lanes == 0

  // Each depth gets its own copy of the loops, with the choice folded away.
  match strip.depth {
    :one_byte => @transpose(strip, first_pixel, :one_byte)
    :two_bytes => @transpose(strip, first_pixel, :two_bytes)
  }
}

// A tile has 48 values from each frame, so a group of frames makes three squares of 16 by 16.
inline fn Tile.transpose(edit self, strip: Strip, first_pixel: Size, depth: Depth) {
  groups = Int(@groups)
  for group in 0..groups {
    start = group * lanes * strip.stride + first_pixel * depth.pixel_bytes
    for frame in 0..lanes {
      strip.bytes.prefetch(start + frame * strip.stride + prefetch_distance)
    }

    for third in 0..3 {
      corner = start + third * lanes * depth.channel_bytes
      square = read_square(strip.bytes[corner..], strip.stride, depth)
      for column in 0..lanes {
        var row = [u16(0); lanes]
        for frame in 0..lanes { row[frame] = square[frame][column] }
        @rows[(third * lanes + column) * groups + group] = row
      }
    }
  }
}

// Reads 16 values from each of 16 frames, which are `stride` bytes apart.
inline fn read_square(bytes: [u8], stride: Size, depth: Depth) -> [Row; lanes] {
  var square = [[u16(0); lanes]; lanes]
  for frame in 0..lanes {
    values = bytes[frame * stride..][..lanes * depth.channel_bytes]
    for k in 0..lanes {
      square[frame][k] = if depth is :one_byte { values[k] } else { values.load_be16(2 * k) }
    }
  }

  square
}
