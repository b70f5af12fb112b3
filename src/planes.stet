// Counts, compares and adds up the samples of 16 pixels in 32 frames at once.
//
// The samples are kept as bit planes. A plane has a word for each pixel, and that word has the same
// bit of the pixel's sample in each of a group of frames. So one logical operation takes a step of
// a comparison or a sum for 512 samples, and no branch depends on any of them.
part proofs/planes

// The pixels that are worked on side by side, one in each lane of a vector.
pub const lanes = 16

// The frames whose samples share a word.
pub const group_frames = 32

// One vector, with a number for each pixel.
pub type Row = [u32; lanes]

// A row whose words have a bit for each of a group's frames. A list with a plane for each group
// stands for a set of each pixel's samples.
pub type Plane = Row

// A group's values, such as its reds, with the plane of their lowest bits first.
pub type Values<bits> = [Plane; bits]

pub const zeros: Row = [0; lanes]

// The groups that the most frames fill.
pub const max_groups = 2048

pub type Lane = Int where 0 <= it < lanes

// The frames that some groups have room for, which includes any padding in the last.
pub spec fn frames_of(groups: Int) -> [Int] { range_list(0, group_frames * groups) }

// Whether a set has this frame's sample of a pixel.
pub spec fn has_frame(set: [Plane], lane: Lane, frame: Int) -> Bool {
  0 <= frame < group_frames * set.size
    and has_bit(set[frame / group_frames][lane], frame % group_frames)
}

// How many of a pixel's samples a set has.
pub spec fn size_of(set: [Plane], lane: Lane) -> Int {
  frames_of(set.size).count(frame => has_frame(set, lane, frame))
}

// The value that a pixel has in this frame.
pub spec fn value_of<bits>(values: [Values<bits>], lane: Lane, frame: Int) -> u32 {
  if frame < 0 or frame >= group_frames * values.size { return 0 }
  number_in(values[frame / group_frames], lane, frame % group_frames, bits)
}

// The number that the first few planes spell, with one bit of each of a pixel's words.
pub spec fn number_in(planes: [Plane], lane: Lane, slot: Int, bits: Int) -> u32 {
  opaque

  require 0 <= bits <= planes.size, bits <= 24
  claim result < 1 << bits
  claim every bit in 0..bits { has_bit(result, bit) == has_bit(planes[bit][lane], slot) }

  if bits == 0 { return 0 }
  lower = number_in(planes, lane, slot, bits - 1)
  if has_bit(planes[bits - 1][lane], slot) { lower | (u32(1) << (bits - 1)) } else { lower }
}

pub inline fn row_of(value: fn(Int) -> u32) -> Row {
  var row = zeros
  for lane in 0..lanes { row[lane] = value(lane) }
  row
}

// Returns a word that gives the same answer for every frame.
pub inline fn all_or_none(is_set: Bool) -> u32 {
  if is_set { 0xffff_ffff } else { 0 }
}

// Returns the first row's number where `wanted` isn't 0, and the second's where it is.
pub inline fn pick(wanted: Row, first: Row, second: Row) -> Row {
  claim every k in 0..lanes {
    result[k] == if wanted[k] != 0 { first[k] } else { second[k] }
  }

  row_of(k => if wanted[k] != 0 { first[k] } else { second[k] })
}

// Returns the value that each pixel has in one frame.
pub inline fn values_in<bits>(values: [Values<bits>], frame: Size) -> Row {
  require frame < group_frames * values.size
  claim every k in 0..lanes { result[k] == value_of(values, k, frame) }

  (group, slot) = (frame / group_frames, u32(1) << (frame % group_frames))
  var found = zeros
  for bit in 0..bits {
    invariant every k in 0..lanes {
      found[k] == number_in(values[group], k, frame % group_frames, bit)
    }

    plane = values[group][bit]
    found = row_of(k => if plane[k] & slot != 0 { found[k] | (u32(1) << bit) } else { found[k] })
  }

  found
}

// Returns the bits that are set in at least two of the words.
pub inline fn most_of(a: u32, b: u32, c: u32) -> u32 { (a & b) | (c & (a | b)) }

// Adds a word's frames to a count. Each caller proves that it can't wrap, so it needs no guard.
pub inline fn tally(count: u32, word: u32) -> u32 {
  proved require count <= group_frames * max_groups
  claim result == count + word.count_ones()

  count +% u32(word.count_ones())
}

// Returns how many of each pixel's samples are in the set.
pub inline fn count(set: [Plane]) -> Row {
  require set.size <= max_groups
  claim every k in 0..lanes { result[k] == size_of(set, k) }

  var counts = zeros
  for group, plane in set {
    invariant every k in 0..lanes { counts[k] == ones_in(set, k, group) }

    counts = row_of(k => tally(counts[k], plane[k]))
  }

  prove every k in 0..lanes { counts[k] == size_of(set, k) } by {
    ones_count_frames(set, k, set.size)
  }

  counts
}

// Returns the samples that are in the first set, and not in the second.
pub inline fn without(set: [Plane], others: [Plane]) -> List<Plane> {
  require others.size == set.size
  claim result.size == set.size
  claim every k in 0..lanes {
    every frame in 0..group_frames * set.size {
      has_frame(result, k, frame) == (has_frame(set, k, frame) and not has_frame(others, k, frame))
    }
  }

  List.filled_by(set.size, group => row_of(k => set[group][k] & ~others[group][k]))
}

pub spec fn is_near(value: Int, center: Int, reach: Int) -> Bool {
  center - reach <= value <= center + reach
}

// Removes from the set each sample whose value is more than `reach` from its pixel's `center`.
pub simd fn keep_near<bits>(values: [Values<bits>], center: Row, reach: u32, edit set: [Plane]) {
  require set.size == values.size
  claim every k in 0..lanes {
    every frame in 0..group_frames * values.size {
      if center[k] < 1 << bits {
        has_frame(set, k, frame)
          == (has_frame(old set, k, frame)
            and is_near(value_of(values, k, frame), center[k], reach))
      }
    }
  }

  largest = (u32(1) << bits) - 1
  low = row_of(k => center[k].saturating_sub(reach))
  high = row_of(k => min(center[k].saturating_add(reach), largest))
  var lows = [zeros; bits], not_highs = [zeros; bits]
  for bit in 0..bits {
    invariant every done in 0..bit {
      every k in 0..lanes {
        lows[done][k] == all_or_none(has_bit(low[k], done))
          and not_highs[done][k] == all_or_none(not has_bit(high[k], done))
      }
    }

    lows[bit] = row_of(k => all_or_none(low[k] & (u32(1) << bit) != 0))
    not_highs[bit] = row_of(k => all_or_none(high[k] & (u32(1) << bit) == 0))
  }

  for group in 0..values.size {
    invariant every later in group..set.size { set[later] == (old set)[later] }

    // These are the borrows of `value - low` and of `high - value`.
    var below = zeros, above = zeros
    for bit in 0..bits {
      invariant every k in 0..lanes {
        are_borrows(values[group], k, low[k], high[k], bit, below[k], above[k])
      }

      plane = values[group][bit]
      spec (was_below, was_above) = (below, above)
      below = row_of(k => most_of(~plane[k], lows[bit][k], below[k]))
      above = row_of(k => most_of(plane[k], not_highs[bit][k], above[k]))
      prove every k in 0..lanes {
        are_borrows(values[group], k, low[k], high[k], bit + 1, below[k], above[k])
      } by {
        borrows_go_up(values[group], k, low[k], high[k], bit, was_below[k], was_above[k])
      }
    }

    spec before = set[group]
    set[group] = row_of(k => set[group][k] & ~(below[k] | above[k]))
    prove every k in 0..lanes {
      keeps_range(values[group], k, low[k], high[k], before[k], set[group][k])
    } by {
      borrows_compare(values[group], k, low[k], high[k], below[k], above[k], before[k])
    }
  }
}

pub spec fn sum_of<bits>(values: [Values<bits>], set: [Plane], lane: Lane) -> Int {
  frames_of(set.size).sum(frame => {
    if has_frame(set, lane, frame) { Int(value_of(values, lane, frame)) } else { 0 }
  })
}

// Adds up the values of each pixel's samples that are in the set.
pub simd fn sum<bits>(values: [Values<bits>], set: [Plane]) -> Row {
  require set.size == values.size, set.size <= max_groups
  claim every k in 0..lanes { result[k] == sum_of(values, set, k) }

  var counts = [zeros; bits]
  for group in 0..values.size {
    for bit in 0..bits {
      invariant every other in 0..bits {
        every k in 0..lanes {
          counts[other][k] == ones_at(values, set, k, other, group + Int(other < bit))
        }
      }

      counts[bit] = row_of(k => tally(counts[bit][k], values[group][bit][k] & set[group][k]))
    }
  }

  // The claim is about the exact sum, so this never wraps.
  var sums = zeros
  for bit in 0..bits {
    invariant every k in 0..lanes { sums[k] == low_sum(values, set, k, bit) }

    spec before = sums
    sums = row_of(k => sums[k] +% (counts[bit][k] <<% bit))
    prove every k in 0..lanes { sums[k] == low_sum(values, set, k, bit + 1) } by {
      low_sum_goes_up(values, set, k, bit, before[k], counts[bit][k])
    }
  }

  prove every k in 0..lanes { sums[k] == sum_of(values, set, k) } by {
    low_sum_ends(values, set, k)
  }

  sums
}
