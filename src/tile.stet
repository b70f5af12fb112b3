// Transposes a few pixels of a strip, from frame-by-frame order into pixel-by-pixel order.
//
// In the strip, a word has 32 neighboring bits of one frame. In the tile, it has one bit of one
// pixel's samples in 32 frames. Each lane of a vector transposes its own square of 32 by 32 bits:
// frame f's word is rotated left by f, each bit then moves to another word without changing its
// place, and word b is rotated back by b. Moving the bits takes five rounds of blends.
part proofs/samples, proofs/tile

import ./color { Color }
import ./planes {
  Lane, Plane, Row, Values, frames_of, group_frames, has_frame, lanes, number_in, row_of, same_bits,
  size_of, sum_of, value_of, values_in, zeros,
}
import ./ppm { byte_at }
import ./strip { FrameCount, Strip, block_frames, tile_bytes }

// A tile has three rows of each frame, which makes three words for each lane.
const thirds = 3
const blocks_in_group = group_frames / block_frames

type Block = Int where 0 <= it < blocks_in_group

// How many frames ahead the strip is fetched. The processor can't follow hundreds of streams.
const prefetch_frames = 16

// All the samples of 64 neighboring pixels, or of 32 if a channel has 16 bits. They're worked on in
// batches, each of which has one of every lane's 4 or 2 pixels. `values` has the first batch's reds
// from every frame, then its greens and its blues, and then the next batch's.
pub type Tile<bits> {
  pub readonly frames: FrameCount,
  values: List<Values<bits>>,
  // The set of all the frames, which leaves out the padding in the last group.
  everyone: List<Plane>,
  // A group that's partly transposed, with a plane for each of its blocks, thirds and bits.
  halfway: List<[[Plane; 8]; thirds]>,
}
  claim is_everyone(@everyone, @frames)
  claim @values.size == 3 * batches(bits) * @everyone.size
  claim @halfway.size == blocks_in_group

// The samples of one batch of pixels.
pub type Samples<bits> {
  pub readonly frames: FrameCount,
  pub readonly everyone: [Plane],
  pub readonly values: [Values<bits>],
}
  claim is_everyone(@everyone, @frames)
  claim @values.size == 3 * @everyone.size

pub spec fn is_everyone(set: [Plane], frames: Int) -> Bool {
  set.size == (frames + group_frames - 1) / group_frames and every k in 0..lanes {
    every frame in 0..group_frames * set.size { has_frame(set, k, frame) == (frame < frames) }
  }
}

// The color that a pixel has in this frame.
pub spec fn Samples.color<bits>(self, lane: Lane, frame: Int) -> Color {
  groups = @everyone.size
  Color {
    red: u16(value_of(@values[..groups], lane, frame)),
    green: u16(value_of(@values[groups..2 * groups], lane, frame)),
    blue: u16(value_of(@values[2 * groups..], lane, frame)),
  }
}

// The colors of a pixel's samples that are in a set, in the frames' order.
pub spec fn Samples.among<bits>(self, set: [Plane], lane: Lane) -> [Color] {
  opaque

  among_first(self, set, lane, group_frames * set.size)
}

// The colors of all of a pixel's samples.
pub spec fn Samples.of<bits>(self, lane: Lane) -> [Color] { @among(@everyone, lane) }

// A color for each of a batch's pixels, as a row each of red, green and blue.
pub type Colors = [Row; 3]

// Whether a lane has just this color.
pub spec fn is_color(colors: Colors, lane: Lane, color: Color) -> Bool {
  colors[0][lane] == color.red and colors[1][lane] == color.green and colors[2][lane] == color.blue
}

// The color in a lane, if it has one.
pub spec fn color_in(colors: Colors, lane: Lane) -> Color {
  Color {
    red: u16.wrap(colors[0][lane]),
    green: u16.wrap(colors[1][lane]),
    blue: u16.wrap(colors[2][lane]),
  }
}

pub inline fn color_at(colors: Colors, lane: Size) -> Color {
  Color { red: u16(colors[0][lane]), green: u16(colors[1][lane]), blue: u16(colors[2][lane]) }
}

pub inline fn Samples.channel<bits>(self, channel: Size) -> [Values<bits>] {
  @values[channel * @everyone.size..][..@everyone.size]
}

// Returns the color that each pixel has in one frame.
pub inline fn Samples.colors<bits>(self, frame: Size) -> Colors {
  require frame < @frames
  claim every k in 0..lanes { is_color(result, k, @color(k, frame)) }

  [values_in(@channel(0), frame), values_in(@channel(1), frame), values_in(@channel(2), frame)]
}

// The pixel in lane k of batch b is the tile's pixel `k * batches(bits) + b`.
pub inline fn batches(bits: Size) -> Size { 32 / bits }

pub fn Tile.new<bits>(frames: FrameCount) -> Tile<bits> {
  claim result.frames == frames

  groups = frames.ceil_div(group_frames)
  everyone = List.filled_by(groups, group => {
    [u32((1 << min(frames - group * group_frames, group_frames)) - 1); lanes]
  })

  prove every k in 0..lanes {
    every frame in 0..group_frames * groups { has_frame(everyone, k, frame) == (frame < frames) }
  } by {
    mask_has_low_bits(min(frames - frame / 32 * 32, 32), frame % 32)
  }

  Tile {
    frames,
    values: List.filled(3 * batches(bits) * groups, [zeros; bits]),
    everyone,
    halfway: List.filled(blocks_in_group, [[zeros; 8]; thirds]),
  }
}

// The colors of all the samples of the pixel in this batch and lane.
pub spec fn Tile.of<bits>(self, batch: Int, lane: Lane) -> [Color] {
  opaque

  if 0 <= batch < batches(bits) { batch_of(self, batch).of(lane) } else { [] }
}

pub inline fn Tile.samples<bits>(self, batch: Size) -> Samples<bits> {
  require batch < batches(bits)
  claim never panics
  claim result.frames == @frames
  claim every k in 0..lanes { result.of(k) == @of(batch, k) }

  size = 3 * @everyone.size
  Samples { frames: @frames, everyone: @everyone, values: @values[batch * size..][..size] }
}

// Fills the tile with the strip's pixels from `first_pixel` on.
pub simd fn Tile.load<bits>(edit self, strip: Strip, first_pixel: Size) {
  require strip.frames == @frames, 8 * strip.depth.channel_bytes == bits
  require first_pixel < strip.pixels, first_pixel % (lanes * batches(bits)) == 0
  claim never panics
  claim @frames == old @frames

  // Each pixel has just the frames' colors, whatever the strip's padding or the tile held before.
  claim every batch in 0..batches(bits) {
    every k in 0..lanes {
      @of(batch, k) == strip.samples(first_pixel + k * batches(bits) + batch)
    }
  }

  (groups, stride) = (@everyone.size, strip.stride)
  bytes = strip.bytes[first_pixel * strip.depth.pixel_bytes..]
  spec source = Source { bytes, stride, frames: strip.frames, groups }
  edit halfway = @halfway[..blocks_in_group]
  for group in 0..groups {
    invariant @values.size == 3 * batches(bits) * groups
    invariant is_loaded(@values, source, group, 0, 0)

    for block in 0..blocks_in_group {
      invariant every done in 0..block { has_block(halfway[done], source, group, done) }

      first_frame = group * group_frames + block * block_frames
      if first_frame >= strip.frames { break }
      proof block_fits(strip, first_pixel, first_frame)
      transpose_bits(bytes[first_frame * stride..], stride, block, edit halfway[block])
    }

    for bit in 0..8 {
      invariant @values.size == 3 * batches(bits) * groups
      invariant is_loaded(@values, source, group, bit, 0)

      planes = transpose_bytes(halfway, bit)
      for column in 0..4 * thirds {
        invariant is_loaded(@values, source, group, bit, column)

        spec before = @values

        // A value of two bytes has its high byte first.
        place = if bits == 16 and column % 2 == 0 { bit + 8 } else { bit }
        @values[column / (bits / 8) * groups + group][place] = gather(planes, column)
        proof {
          gathers_column(halfway, planes, gather(planes, column), source, group, bit, column)
          loads_plane(before, @values, gather(planes, column), source, group, bit, column)
        }
      }
    }
  }

  prove every batch in 0..batches(bits) {
    every k in 0..lanes {
      @of(batch, k) == strip.samples(first_pixel + k * batches(bits) + batch)
    }
  } by {
    has_pixel(@samples(batch), @values, source, strip, first_pixel, batch, k)
  }
}

// The first three rounds sort a block's bits by their place in a byte.
inline fn transpose_bits(
  bytes: [u8],
  stride: Size,
  block: Block,
  edit halfway: [[Plane; 8]; thirds],
) {
  require bytes.size >= (block_frames - 1) * stride + tile_bytes
  claim every third in 0..thirds { has_third(halfway[third], bytes, stride, block, third) }

  for third in 0..thirds {
    invariant every done in 0..third { has_third(halfway[done], bytes, stride, block, done) }

    var rows = [zeros; 8]
    for frame in 0..block_frames {
      at = frame * stride + 64 * third
      bytes.prefetch(at + prefetch_frames * stride)
      turn = block * block_frames + frame
      rows[(8 - frame) % 8] = row_of(k => bytes.load_le32(at + 4 * k).rotate_left(turn))
    }

    // Stored all at once, the planes would take a trip through the stack.
    moved = blend(blend(blend(rows, 1, 0xaaaa_aaaa), 2, 0xcccc_cccc), 4, 0xf0f0_f0f0)
    proof sorts_bits(rows, moved, bytes, stride, block, third)
    for bit in 0..8 {
      invariant every done in 0..bit { halfway[third][done] == moved[done] }

      halfway[third][bit] = moved[bit]
    }
  }
}

// The last two bring the blocks together. Returns this bit's plane for each third of the tile, and
// each byte of a word.
inline fn transpose_bytes(halfway: [[[Plane; 8]; thirds]], bit: Size) -> [[Plane; 4]; thirds] {
  require halfway.size == blocks_in_group, bit < 8
  claim every third in 0..thirds { has_bytes(result[third], halfway, bit, third) }

  var planes = [[zeros; 4]; thirds]
  for third in 0..thirds {
    invariant every done in 0..third { has_bytes(planes[done], halfway, bit, done) }

    var rows = [zeros; 4]
    for block in 0..blocks_in_group { rows[(4 - block) % 4] = halfway[block][third][bit] }
    paired = blend(rows, 1, u32(0xff00_ff00).rotate_left(bit))
    moved = blend(paired, 2, u32(0xffff_0000).rotate_left(bit))
    spec before = planes
    for byte in 0..4 {
      invariant every done in 0..third { planes[done] == before[done] }

      planes[third][byte] = row_of(k => moved[byte][k].rotate_right(8 * byte + bit))
    }

    proof joins_blocks(halfway, rows, paired, moved, planes[third], bit, third)
  }

  planes
}

// Moves the bits that `mask` has to the row that's `distance` further on, around the end.
inline fn blend<n>(rows: [Row; n], distance: Size, mask: u32) -> [Row; n] {
  require distance <= n
  claim is_blend(rows, distance, mask, result)

  var blended = [zeros; n]
  for i in 0..n {
    blended[i] = row_of(k => (rows[(i + n - distance) % n][k] & mask) | (rows[i][k] & ~mask))
  }

  blended
}

// Gives each lane three words in a row, which are 12 bytes of whole pixels. Returns the plane for
// one of those bytes, so all of its lanes have the same channel.
inline fn gather(planes: [[Plane; 4]; thirds], column: Size) -> Plane {
  require column < 4 * thirds
  claim is_gathered(planes, column, result)

  row_of(k => {
    word = thirds * k + column / 4
    planes[word / lanes][column % 4][word % lanes]
  })
}
