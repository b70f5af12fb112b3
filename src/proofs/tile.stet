// Where each bit is after each round of the transposition.
part of tile

// A strip's bytes, from a tile's first pixel on.
spec data Source { bytes: [u8], stride: Int, frames: Int, groups: Int }

spec fn Source.byte(self, frame: Int, offset: Int) -> u8 {
  opaque

  byte_at(@bytes, frame * @stride + offset)
}

spec fn is_blend(rows: [Row], distance: Int, mask: u32, blended: [Row]) -> Bool {
  n = rows.size
  0 <= distance <= n and blended.size == n and every i in 0..n {
    every k in 0..lanes {
      blended[i][k] == (rows[(i + n - distance) % n][k] & mask) | (rows[i][k] & ~mask)
    }
  }
}

proof fn blend_moves_bit(
  rows: [Row],
  distance: Int,
  mask: u32,
  blended: [Row],
  i: Int,
  k: Lane,
  at: Int,
) {
  require is_blend(rows, distance, mask, blended), 0 <= i < rows.size, 0 <= at < 32

  spec from = if has_bit(mask, at) { (i + rows.size - distance) % rows.size } else { i }
  claim has_bit(blended[i][k], at) == has_bit(rows[from][k], at)
}

proof fn rotation_moves_bit(word: u32, turn: Int, at: Int) {
  require 0 <= turn < 32, 0 <= at < 32
  claim has_bit(word.rotate_left(turn), (at + turn) % 32) == has_bit(word, at)
  claim has_bit(word.rotate_right(turn), at) == has_bit(word, (at + turn) % 32)
}

proof fn word_has_bytes(bytes: [u8], at: Size, byte: Int, bit: Int) {
  require at + 4 <= bytes.size <= 1 << 56, 0 <= byte < 4, 0 <= bit < 8
  claim has_bit(bytes.load_le32(at), 8 * byte + bit) == has_bit(bytes[at + byte], bit)
}

// The row has the words that begin at `at`, each rotated left.
spec fn is_turned(row: Row, bytes: [u8], at: Int, turn: Int) -> Bool {
  0 <= at
    and at + 64 <= bytes.size <= 1 << 56
    and 0 <= turn < 32
    and every k in 0..lanes { row[k] == bytes.load_le32(at + 4 * k).rotate_left(turn) }
}

// Where a halfway plane has the bit of one byte of a word, for one of the group's frames.
spec fn halfway_place(byte: Int, bit: Int, slot: Int) -> Int { (8 * byte + bit + slot) % 32 }

// Plane `bit` has that bit of each of 64 bytes, from each of a block's frames.
spec fn has_third(planes: [Plane; 8], bytes: [u8], stride: Int, block: Int, third: Int) -> Bool {
  opaque

  every bit in 0..8 {
    every k in 0..lanes {
      every frame in 0..8 {
        every byte in 0..4 {
          has_bit(planes[bit][k], halfway_place(byte, bit, 8 * block + frame))
            == has_bit(byte_at(bytes, frame * stride + 64 * third + 4 * k + byte), bit)
        }
      }
    }
  }
}

// Three blends move each bit on by as many rows as its place in a byte.
proof fn three_blends(rows: [Row; 8], moved: [Row; 8], i: Int, k: Lane, at: Int) {
  spec once = blend(rows, 1, 0xaaaa_aaaa)
  spec twice = blend(once, 2, 0xcccc_cccc)

  require 0 <= i < 8, 0 <= at < 32, moved == blend(twice, 4, 0xf0f0_f0f0)

  claim has_bit(moved[i][k], at) == has_bit(rows[(i + 8 - at % 8) % 8][k], at)

  prove has_bit(0xaaaa_aaaa, at) == (at % 2 == 1)
  prove has_bit(0xcccc_cccc, at) == (at % 4 >= 2)
  prove has_bit(0xf0f0_f0f0, at) == (at % 8 >= 4)
  second = if at % 8 >= 4 { (i + 4) % 8 } else { i }
  first = if at % 4 >= 2 { (second + 6) % 8 } else { second }
  blend_moves_bit(twice, 4, 0xf0f0_f0f0, moved, i, k, at)
  blend_moves_bit(once, 2, 0xcccc_cccc, twice, second, k, at)
  blend_moves_bit(rows, 1, 0xaaaa_aaaa, once, first, k, at)
}

proof fn sorts_bits(
  rows: [Row; 8],
  moved: [Row; 8],
  bytes: [u8],
  stride: Int,
  block: Block,
  third: Int,
) {
  require moved == blend(blend(blend(rows, 1, 0xaaaa_aaaa), 2, 0xcccc_cccc), 4, 0xf0f0_f0f0)
  require every frame in 0..8 {
    is_turned(rows[(8 - frame) % 8], bytes, frame * stride + 64 * third, 8 * block + frame)
  }

  claim has_third(moved, bytes, stride, block, third)

  prove every bit in 0..8 {
    every k in 0..lanes {
      every frame in 0..8 {
        every byte in 0..4 {
          has_bit(moved[bit][k], halfway_place(byte, bit, 8 * block + frame))
            == has_bit(byte_at(bytes, frame * stride + 64 * third + 4 * k + byte), bit)
        }
      }
    }
  } by {
    (start, turn) = (frame * stride + 64 * third, 8 * block + frame)
    at = halfway_place(byte, bit, turn)
    prove is_turned(rows[(8 - frame) % 8], bytes, start, turn)
    three_blends(rows, moved, bit, k, at)
    prove (bit + 8 - at % 8) % 8 == (8 - frame) % 8
    rotation_moves_bit(bytes.load_le32(start + 4 * k), turn, 8 * byte + bit)
    word_has_bytes(bytes, start + 4 * k, byte, bit)
  }
}

// The same, in terms of the strip's frames. A block that's all padding may hold anything.
spec fn has_block(planes: [[Plane; 8]; thirds], source: Source, group: Int, block: Int) -> Bool {
  opaque

  first = 32 * group + 8 * block
  first >= source.frames
    or (0 <= first * source.stride <= source.bytes.size and every third in 0..thirds {
      has_third(planes[third], source.bytes[first * source.stride..], source.stride, block, third)
    })
}

// Plane `byte` has the bits that the blocks' halfway planes have for that byte of a word.
spec fn has_bytes(
  planes: [Plane; 4],
  halfway: [[[Plane; 8]; thirds]],
  bit: Int,
  third: Int,
) -> Bool {
  opaque

  halfway.size == 4 and 0 <= bit < 8 and 0 <= third < thirds and every byte in 0..4 {
    every k in 0..lanes {
      every slot in 0..32 {
        has_bit(planes[byte][k], slot)
          == has_bit(halfway[slot / 8][third][bit][k], halfway_place(byte, bit, slot))
      }
    }
  }
}

proof fn joins_blocks(
  halfway: [[[Plane; 8]; thirds]],
  rows: [Row; 4],
  paired: [Row; 4],
  moved: [Row; 4],
  planes: [Plane; 4],
  bit: Int,
  third: Int,
) {
  require halfway.size == 4, 0 <= bit < 8, 0 <= third < thirds
  require every block in 0..4 { rows[(4 - block) % 4] == halfway[block][third][bit] }
  require is_blend(rows, 1, u32(0xff00_ff00).rotate_left(bit), paired)
  require is_blend(paired, 2, u32(0xffff_0000).rotate_left(bit), moved)
  require every byte in 0..4 {
    every k in 0..lanes {
      planes[byte][k] == moved[byte][k].rotate_right(8 * byte + bit)
    }
  }

  claim has_bytes(planes, halfway, bit, third)

  prove every byte in 0..4 {
    every k in 0..lanes {
      every slot in 0..32 {
        has_bit(planes[byte][k], slot)
          == has_bit(halfway[slot / 8][third][bit][k], halfway_place(byte, bit, slot))
      }
    }
  } by {
    (at, block) = (halfway_place(byte, bit, slot), slot / 8)
    steps = (byte + block) % 4
    masks_count_bytes(byte, bit, slot)
    first = if steps >= 2 { (byte + 2) % 4 } else { byte }
    rotation_moves_bit(moved[byte][k], 8 * byte + bit, slot)
    blend_moves_bit(paired, 2, u32(0xffff_0000).rotate_left(bit), moved, byte, k, at)
    blend_moves_bit(rows, 1, u32(0xff00_ff00).rotate_left(bit), paired, first, k, at)
  }
}

proof fn masks_count_bytes(byte: Int, bit: Int, slot: Int) {
  require 0 <= byte < 4, 0 <= bit < 8, 0 <= slot < 32

  spec (at, steps) = (halfway_place(byte, bit, slot), (byte + slot / 8) % 4)
  claim has_bit(u32(0xff00_ff00).rotate_left(bit), at) == (steps % 2 == 1)
  claim has_bit(u32(0xffff_0000).rotate_left(bit), at) == (steps >= 2)
}

spec fn is_gathered(planes: [[Plane; 4]; thirds], column: Int, plane: Plane) -> Bool {
  0 <= column < 12 and every k in 0..lanes {
    word = 3 * k + column / 4
    plane[k] == planes[word / 16][column % 4][word % 16]
  }
}

// The plane has this bit of one of each lane's 12 bytes, from each of a group's frames.
spec fn is_column(plane: Plane, source: Source, group: Int, bit: Int, column: Int) -> Bool {
  opaque

  every k in 0..lanes {
    every slot in 0..32 {
      32 * group + slot >= source.frames
        or has_bit(plane[k], slot) == has_bit(source.byte(32 * group + slot, 12 * k + column), bit)
    }
  }
}

proof fn gathers_column(
  halfway: [[[Plane; 8]; thirds]],
  planes: [[Plane; 4]; thirds],
  plane: Plane,
  source: Source,
  group: Int,
  bit: Int,
  column: Int,
) {
  require halfway.size == 4, 0 <= bit < 8, source.stride >= 0, is_gathered(planes, column, plane)
  require every block in 0..4 { has_block(halfway[block], source, group, block) }
  require every third in 0..thirds { has_bytes(planes[third], halfway, bit, third) }
  claim is_column(plane, source, group, bit, column)

  prove every k in 0..lanes {
    every slot in 0..32 {
      32 * group + slot >= source.frames
        or has_bit(plane[k], slot) == has_bit(source.byte(32 * group + slot, 12 * k + column), bit)
    }
  } by {
    if 32 * group + slot < source.frames {
      word = 3 * k + column / 4
      (third, lane, byte, block, frame) = (word / 16, word % 16, column % 4, slot / 8, slot % 8)
      prove 64 * third + 4 * lane + byte == 12 * k + column
      unfold has_bytes(planes[third], halfway, bit, third)
      block_has_bit(halfway[block], source, group, block, frame, third, lane, byte, bit)
    }
  }
}

proof fn byte_of_block(source: Source, first: Int, frame: Int, offset: Int) {
  spec start = first * source.stride

  require 0 <= start <= source.bytes.size, source.stride >= 0, frame >= 0, offset >= 0

  claim byte_at(source.bytes[start..], frame * source.stride + offset)
    == source.byte(first + frame, offset)

  // These keep the search short.
  unfold source.byte(first + frame, offset)
  prove (first + frame) * source.stride == start + frame * source.stride
  prove frame * source.stride >= 0
}

proof fn block_has_bit(
  planes: [[Plane; 8]; thirds],
  source: Source,
  group: Int,
  block: Int,
  frame: Int,
  third: Int,
  lane: Lane,
  byte: Int,
  bit: Int,
) {
  spec first = 32 * group + 8 * block

  require has_block(planes, source, group, block), first < source.frames, source.stride >= 0
  require 0 <= frame < 8, 0 <= third < thirds, 0 <= byte < 4, 0 <= bit < 8

  claim has_bit(planes[third][bit][lane], halfway_place(byte, bit, 8 * block + frame))
    == has_bit(source.byte(first + frame, 64 * third + 4 * lane + byte), bit)

  // These keep the search short.
  unfold has_block(planes, source, group, block)
  bytes = source.bytes[first * source.stride..]
  unfold has_third(planes[third], bytes, source.stride, block, third)
  prove has_bit(planes[third][bit][lane], halfway_place(byte, bit, 8 * block + frame))
    == has_bit(byte_at(bytes, frame * source.stride + 64 * third + 4 * lane + byte), bit)
  byte_of_block(source, first, frame, 64 * third + 4 * lane + byte)
}

// Where a tile keeps the planes of one of a lane's 12 bytes.
spec fn index_for(bits: Int, groups: Int, group: Int, column: Int) -> Int {
  (if bits == 16 { column / 2 } else { column }) * groups + group
}

spec fn place_for(bits: Int, bit: Int, column: Int) -> Int {
  if bits == 16 and column % 2 == 0 { bit + 8 } else { bit }
}

spec fn plane_for<bits>(
  values: [Values<bits>],
  groups: Int,
  group: Int,
  bit: Int,
  column: Int,
) -> Plane {
  opaque

  (at, place) = (index_for(bits, groups, group, column), place_for(bits, bit, column))
  if 0 <= at < values.size and 0 <= place < bits { values[at][place] } else { zeros }
}

// The tile has each plane that `load` stores before this one.
spec fn is_loaded<bits>(
  values: [Values<bits>],
  source: Source,
  group: Int,
  bit: Int,
  column: Int,
) -> Bool {
  are_loaded(values, source, (8 * group + bit) * 12 + column)
}

spec fn are_loaded<bits>(values: [Values<bits>], source: Source, planes: Int) -> Bool {
  opaque

  every group in 0..source.groups {
    every bit in 0..8 {
      every column in 0..12 {
        (8 * group + bit) * 12 + column >= planes
          or is_column(
            plane_for(values, source.groups, group, bit, column),
            source,
            group,
            bit,
            column,
          )
      }
    }
  }
}

proof fn loads_plane<bits>(
  before: [Values<bits>],
  after: [Values<bits>],
  plane: Plane,
  source: Source,
  group: Int,
  bit: Int,
  column: Int,
) {
  spec groups = source.groups
  spec (at, place) = (index_for(bits, groups, group, column), place_for(bits, bit, column))

  require 0 <= group < groups, 0 <= bit < 8, 0 <= column < 12, 0 <= at < before.size
  require is_loaded(before, source, group, bit, column)
  require is_column(plane, source, group, bit, column)
  require after.size == before.size, after[at][place] == plane
  require every other in 0..before.size { other == at or after[other] == before[other] }
  require every other in 0..bits { other == place or after[at][other] == before[at][other] }

  claim is_loaded(after, source, group, bit, column + 1)

  done = (8 * group + bit) * 12 + column
  unfold are_loaded(before, source, done)
  prove every g in 0..groups {
    every b in 0..8 {
      every c in 0..12 {
        (8 * g + b) * 12 + c >= done + 1
          or is_column(plane_for(after, groups, g, b, c), source, g, b, c)
      }
    }
  }
}

proof fn two_bytes_have_bits(high: u8, low: u8, bit: Int) {
  require 0 <= bit < 16
  claim has_bit(u32(256 * Int(high) + low), bit)
    == if bit < 8 { has_bit(low, bit) } else { has_bit(high, bit - 8) }
}

// The value in one of a lane's 12 bytes, or of its 6 pairs of them.
spec fn Source.value(self, bits: Int, frame: Int, lane: Int, index: Int) -> u32 {
  if bits == 8 { return u32(@byte(frame, 12 * lane + index)) }
  at = 12 * lane + 2 * index
  u32(256 * Int(@byte(frame, at)) + @byte(frame, at + 1))
}

proof fn has_value<bits>(values: [Values<bits>], source: Source, index: Int, k: Lane, frame: Int) {
  spec groups = source.groups

  require values.size == 96 / bits * groups, is_loaded(values, source, groups, 0, 0)
  require 0 <= index < 96 / bits, 0 <= frame < source.frames <= 32 * groups

  claim 0 <= index * groups + frame / 32 < values.size
  claim number_in(values[index * groups + frame / 32], k, frame % 32, bits)
    == source.value(bits, frame, k, index)

  (group, slot) = (frame / 32, frame % 32)
  planes = values[index * groups + group]
  unfold are_loaded(values, source, 96 * groups)
  prove every place in 0..bits {
    has_bit(planes[place][k], slot) == has_bit(source.value(bits, frame, k, index), place)
  } by {
    (bit, column) = (place % 8, if bits == 8 { index } else { 2 * index + Int(place < 8) })
    prove is_column(plane_for(values, groups, group, bit, column), source, group, bit, column)
    prove plane_for(values, groups, group, bit, column) == planes[place]
    at = 12 * k + 2 * index
    two_bytes_have_bits(source.byte(frame, at), source.byte(frame, at + 1), place)
  }

  same_bits(number_in(planes, k, slot, bits), source.value(bits, frame, k, index), bits)
}

spec fn batch_of<bits>(tile: Tile<bits>, batch: Int) -> Samples<bits> {
  require 0 <= batch < 32 / bits

  size = 3 * tile.everyone.size
  Samples {
    frames: tile.frames,
    everyone: tile.everyone,
    values: tile.values[batch * size..][..size],
  }
}

proof fn has_color<bits>(
  samples: Samples<bits>,
  values: [Values<bits>],
  source: Source,
  batch: Int,
  k: Lane,
  frame: Int,
) {
  spec groups = source.groups

  require values.size == 96 / bits * groups, is_loaded(values, source, groups, 0, 0)
  require 0 <= batch < 32 / bits, 0 <= frame < source.frames <= 32 * groups
  require samples.everyone.size == groups
  require samples.values == values[batch * (3 * groups)..][..3 * groups]

  claim samples.color(k, frame).red == source.value(bits, frame, k, 3 * batch)
  claim samples.color(k, frame).green == source.value(bits, frame, k, 3 * batch + 1)
  claim samples.color(k, frame).blue == source.value(bits, frame, k, 3 * batch + 2)

  has_value(values, source, 3 * batch, k, frame)
  has_value(values, source, 3 * batch + 1, k, frame)
  has_value(values, source, 3 * batch + 2, k, frame)
}

proof fn has_pixel<bits>(
  samples: Samples<bits>,
  values: [Values<bits>],
  source: Source,
  strip: Strip,
  first_pixel: Size,
  batch: Int,
  k: Lane,
) {
  spec (groups, start) = (source.groups, first_pixel * strip.depth.pixel_bytes)

  require values.size == 96 / bits * groups, is_loaded(values, source, groups, 0, 0)
  require 0 <= batch < 32 / bits, samples.everyone.size == groups
  require samples.values == values[batch * (3 * groups)..][..3 * groups]
  require 8 * strip.depth.channel_bytes == bits, start <= strip.bytes.size
  require source.bytes == strip.bytes[start..], source.stride == strip.stride
  require source.frames == strip.frames, samples.frames == strip.frames

  spec pixel = first_pixel + k * (32 / bits) + batch
  claim samples.of(k) == strip.samples(pixel)

  everyone_is_each_frame(samples, k)
  prove every frame in 0..strip.frames { samples.of(k)[frame] == strip.samples(pixel)[frame] } by {
    has_color(samples, values, source, batch, k, frame)
    prove every offset in 0..192 {
      source.byte(frame, offset) == byte_at(strip.bytes, frame * strip.stride + start + offset)
    }
  }
}

proof fn block_fits(strip: Strip, first_pixel: Size, first_frame: Int) {
  spec start = first_pixel * strip.depth.pixel_bytes

  require first_pixel < strip.pixels, start % tile_bytes == 0
  require 0 <= first_frame < strip.frames, first_frame % block_frames == 0

  claim start + first_frame * strip.stride + 7 * strip.stride + tile_bytes <= strip.bytes.size
}
