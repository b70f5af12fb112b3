// Counts, compares and adds up the samples of 16 pixels in 32 frames at once.
//
// The samples are kept as bit planes. A plane has a word for each pixel, and that word has the same
// bit of the pixel's sample in each of a group of frames. So one logical operation takes a step of
// a comparison or a sum for 512 samples, and no branch depends on any of them.

// The pixels that are worked on side by side, one in each lane of a vector.
pub const lanes = 16

// The frames whose samples share a word.
pub const group_frames = 32

// One vector, with a number for each pixel.
pub type Row = [u32; lanes]

// A row whose words have a bit for each of a group's frames. A list with a plane for each group
// stands for a set of each pixel's samples.
pub type Plane = Row

// A group's values, such as its reds, with the plane of their lowest bits first.
pub type Values<bits> = [Plane; bits]

pub const zeros: Row = [0; lanes]

pub inline fn row_of(value: fn(Int) -> u32) -> Row {
  var row = zeros
  for lane in 0..lanes { row[lane] = value(lane) }
  row
}

// Returns a word that gives the same answer for every frame.
pub inline fn all_or_none(is_set: Bool) -> u32 {
  if is_set { 0xffff_ffff } else { 0 }
}

// Returns the bits that are set in at least two of the words.
pub inline fn most_of(a: u32, b: u32, c: u32) -> u32 { (a & b) | (c & (a | b)) }

// Adds a word's frames to a count. No count can pass the number of frames, so it can't wrap.
pub inline fn tally(count: u32, word: u32) -> u32 { count +% u32(word.count_ones()) }

// Returns how many of each pixel's samples are in the set.
pub inline fn count(set: [Plane]) -> Row {
  var counts = zeros
  for plane in set { counts = row_of(k => tally(counts[k], plane[k])) }
  counts
}

// Removes from the set each sample whose value is more than `reach` from its pixel's `center`.
pub simd fn keep_near<bits>(values: [Values<bits>], center: Row, reach: u32, edit set: [Plane]) {
  require set.size == values.size

  largest = (u32(1) << bits) - 1
  low = row_of(k => center[k].saturating_sub(reach))
  high = row_of(k => min(center[k].saturating_add(reach), largest))
  var lows = [zeros; bits], not_highs = [zeros; bits]
  for bit in 0..bits {
    lows[bit] = row_of(k => all_or_none(low[k] & (u32(1) << bit) != 0))
    not_highs[bit] = row_of(k => all_or_none(high[k] & (u32(1) << bit) == 0))
  }

  for group in 0..values.size {
    // These are the borrows of `value - low` and of `high - value`.
    var below = zeros, above = zeros
    for bit in 0..bits {
      plane = values[group][bit]
      below = row_of(k => most_of(~plane[k], lows[bit][k], below[k]))
      above = row_of(k => most_of(plane[k], not_highs[bit][k], above[k]))
    }

    set[group] = row_of(k => set[group][k] & ~(below[k] | above[k]))
  }
}

// Adds up the values of each pixel's samples that are in the set.
pub simd fn sum<bits>(values: [Values<bits>], set: [Plane]) -> Row {
  require set.size == values.size

  var counts = [zeros; bits]
  for group in 0..values.size {
    for bit in 0..bits {
      counts[bit] = row_of(k => tally(counts[bit][k], values[group][bit][k] & set[group][k]))
    }
  }

  // FrameCount's limit keeps a sum of 16-bit values from wrapping.
  var sums = zeros
  for bit in 0..bits { sums = row_of(k => sums[k] +% (counts[bit][k] <<% bit)) }
  sums
}
