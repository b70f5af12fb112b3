// The same run of pixels from every frame, as they're stored in the files.
import ./color { Color }
import ./ppm { Depth, color_from }

// A tile has this much of each frame, which is three vectors and a whole number of pixels.
pub const tile_bytes = 192

// A tile is read from a block of this many frames at a time.
pub const block_frames = 8

// Samples are added up in 32 bits, and 65,535 of the brightest still make less than 2^32.
pub type FrameCount = Int where 1 <= it <= 65_535

const cache_line = 64

// Frame f's pixels begin at `bytes[f * stride]`. Each frame's are padded to whole tiles, and the
// frames to whole blocks, so that the hot loops need no code for what's left over. The padding may
// hold anything.
pub type Strip {
  pub readonly frames: FrameCount,
  pub readonly pixels: Size,
  pub readonly capacity: Size,
  pub readonly depth: Depth,
  pub readonly stride: Size,
  pub readonly bytes: List<u8>,
}
  // So one frame's pixels never run into the next's.
  claim @pixels <= @capacity and @capacity * @depth.pixel_bytes <= @stride
  // And a whole tile of a whole block can be read anywhere.
  claim (@capacity * @depth.pixel_bytes + tile_bytes - 1) / tile_bytes * tile_bytes <= @stride
  claim @bytes.size == (@frames + block_frames - 1) / block_frames * block_frames * @stride

// The colors that the frames have at one of the strip's pixels.
pub spec fn Strip.samples(self, pixel: Int) -> [Color] {
  opaque

  claim result.size == @frames
  claim every frame in 0..@frames {
    result[frame] == color_from(@bytes, frame * @stride + pixel * @depth.pixel_bytes, @depth)
  }

  range_list(0, @frames).map(frame => {
    color_from(@bytes, frame * @stride + pixel * @depth.pixel_bytes, @depth)
  })
}

// Makes a black strip that has `pixels` of each frame.
pub fn Strip.new(frames: FrameCount, pixels: Size, depth: Depth) -> Strip {
  // An odd number of cache lines spreads one pixel's samples over the whole cache. With a power of
  // two, they would all compete for the same few places in it.
  lines = ((pixels * depth.pixel_bytes).round_up(tile_bytes) / cache_line) | 1
  stride = lines * cache_line
  bytes = List.filled(frames.round_up(block_frames) * stride, u8(0))
  Strip { frames, pixels, capacity: pixels, depth, stride, bytes }
}

pub fn Strip.resize(edit self, pixels: Size) {
  require pixels <= @capacity

  @pixels = pixels
}

// Lets `fill` write one frame's pixels.
pub inline fn Strip.load<E>(edit self, frame: Size, fill: fn(edit [u8]) fails E) fails E {
  require frame < @frames

  start = frame * @stride
  fill(edit @bytes[start..start + @pixels * @depth.pixel_bytes])
}
