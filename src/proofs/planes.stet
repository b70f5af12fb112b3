// Why a word's bits can stand for 32 samples.
part of planes

// The bits that are set in a pixel's words, in the first few groups.
pub spec fn ones_in(set: [Plane], lane: Lane, groups: Int) -> Int {
  require 0 <= groups <= set.size
  claim 0 <= result <= group_frames * groups

  if groups == 0 {
    0
  } else {
    ones_in(set, lane, groups - 1) + set[groups - 1][lane].count_ones()
  }
}

proof fn ones_are_bits(word: u32) {
  claim word.count_ones() == range_list(0, 32).count(slot => has_bit(word, slot))
}

// If a word has a bit for each of a group's frames that passes a test, its ones count those frames.
pub proof fn word_counts_group(word: u32, group: Int, test: fn(Int) -> Bool) {
  require group >= 0, every slot in 0..32 { has_bit(word, slot) == test(32 * group + slot) }
  claim frames_of(group + 1).count(test) == frames_of(group).count(test) + word.count_ones()

  ones_are_bits(word)
  prove every n in 0..=32 {
    range_list(0, 32 * group + n).count(test)
      == frames_of(group).count(test) + range_list(0, n).count(slot => has_bit(word, slot))
  }
}

pub proof fn ones_count_frames(set: [Plane], lane: Lane, groups: Int) {
  require 0 <= groups <= set.size
  claim ones_in(set, lane, groups) == frames_of(groups).count(frame => has_frame(set, lane, frame))

  if groups > 0 {
    ones_count_frames(set, lane, groups - 1)
    word_counts_group(set[groups - 1][lane], groups - 1, frame => has_frame(set, lane, frame))
  }
}

pub spec fn low_bits(number: u32, bits: Int) -> u32 {
  require 0 <= bits <= 24

  number & ((u32(1) << bits) - 1)
}

// `below` and `above` compare the first few bits of each value with those of `low` and `high`.
spec fn are_borrows<bits>(
  planes: Values<bits>,
  lane: Lane,
  low: u32,
  high: u32,
  done: Int,
  below: u32,
  above: u32,
) -> Bool {
  require 0 <= done <= bits

  every slot in 0..32 {
    value = low_bits(number_in(planes, lane, slot, bits), done)
    has_bit(below, slot) == (value < low_bits(low, done))
      and has_bit(above, slot) == (value > low_bits(high, done))
  }
}

pub proof fn most_of_votes(a: u32, b: u32, c: u32, slot: Int) {
  require 0 <= slot < 32
  claim has_bit(most_of(a, b, c), slot)
    == (Int(has_bit(a, slot)) + Int(has_bit(b, slot)) + Int(has_bit(c, slot)) >= 2)
}

proof fn higher_bit_decides(a: u32, b: u32, bit: Int) {
  require 0 <= bit < 24
  claim (low_bits(a, bit + 1) < low_bits(b, bit + 1))
    == if has_bit(a, bit) == has_bit(b, bit) {
      low_bits(a, bit) < low_bits(b, bit)
    } else {
      has_bit(b, bit)
    }
}

proof fn borrows_go_up<bits>(
  planes: Values<bits>,
  lane: Lane,
  low: u32,
  high: u32,
  bit: Int,
  below: u32,
  above: u32,
) {
  require 0 <= bit < bits, are_borrows(planes, lane, low, high, bit, below, above)

  spec next_below = most_of(~planes[bit][lane], all_or_none(has_bit(low, bit)), below)
  spec next_above = most_of(planes[bit][lane], all_or_none(not has_bit(high, bit)), above)
  claim are_borrows(planes, lane, low, high, bit + 1, next_below, next_above)

  prove every slot in 0..32 {
    value = low_bits(number_in(planes, lane, slot, bits), bit + 1)
    has_bit(next_below, slot) == (value < low_bits(low, bit + 1))
      and has_bit(next_above, slot) == (value > low_bits(high, bit + 1))
  } by {
    higher_bit_decides(number_in(planes, lane, slot, bits), low, bit)
    higher_bit_decides(high, number_in(planes, lane, slot, bits), bit)
  }
}

// `after` has the samples of `before` whose values are from `low` to `high`, if those are values.
spec fn keeps_range<bits>(
  planes: Values<bits>,
  lane: Lane,
  low: u32,
  high: u32,
  before: u32,
  after: u32,
) -> Bool {
  low >= 1 << bits or high >= 1 << bits or every slot in 0..32 {
    has_bit(after, slot)
      == (has_bit(before, slot) and low <= number_in(planes, lane, slot, bits) <= high)
  }
}

proof fn borrows_compare<bits>(
  planes: Values<bits>,
  lane: Lane,
  low: u32,
  high: u32,
  below: u32,
  above: u32,
  before: u32,
) {
  require are_borrows(planes, lane, low, high, bits, below, above)
  claim keeps_range(planes, lane, low, high, before, before & ~(below | above))
}

// How many of a set's samples have a 1 in this bit, in the first few groups.
spec fn ones_at<bits>(
  values: [Values<bits>],
  set: [Plane],
  lane: Lane,
  bit: Int,
  groups: Int,
) -> Int {
  require 0 <= groups <= set.size, set.size == values.size, 0 <= bit < bits
  claim 0 <= result <= group_frames * groups

  if groups == 0 { return 0 }
  word = values[groups - 1][bit][lane] & set[groups - 1][lane]
  ones_at(values, set, lane, bit, groups - 1) + word.count_ones()
}

proof fn ones_at_counts<bits>(
  values: [Values<bits>],
  set: [Plane],
  lane: Lane,
  bit: Int,
  groups: Int,
) {
  require 0 <= groups <= set.size, set.size == values.size, 0 <= bit < bits
  claim ones_at(values, set, lane, bit, groups) == frames_of(groups).count(frame => {
    has_frame(set, lane, frame) and has_bit(value_of(values, lane, frame), bit)
  })

  if groups > 0 {
    ones_at_counts(values, set, lane, bit, groups - 1)
    word_counts_group(
      values[groups - 1][bit][lane] & set[groups - 1][lane],
      groups - 1,
      frame => has_frame(set, lane, frame) and has_bit(value_of(values, lane, frame), bit),
    )
  }
}

// The sum of the first few bits of a set's values.
spec fn low_sum<bits>(values: [Values<bits>], set: [Plane], lane: Lane, done: Int) -> Int {
  require 0 <= done <= bits

  low_sum_to(values, set, lane, done, group_frames * set.size)
}

spec fn low_sum_to<bits>(
  values: [Values<bits>],
  set: [Plane],
  lane: Lane,
  done: Int,
  frames: Int,
) -> Int {
  require 0 <= done <= bits
  claim if done == 0 { result == 0 }
  claim if done <= 16 { 0 <= result <= 65_535 * max(frames, 0) }

  if frames <= 0 { return 0 }
  value = low_bits(value_of(values, lane, frames - 1), done)
  low_sum_to(values, set, lane, done, frames - 1)
    + if has_frame(set, lane, frames - 1) { Int(value) } else { 0 }
}

pub proof fn one_more_bit(number: u32, bit: Int) {
  require 0 <= bit < 24
  claim low_bits(number, bit + 1)
    == low_bits(number, bit) + if has_bit(number, bit) { 1 << bit } else { 0 }
}

proof fn low_sum_adds_bit<bits>(
  values: [Values<bits>],
  set: [Plane],
  lane: Lane,
  bit: Int,
  frames: Int,
) {
  require 0 <= bit < bits, frames >= 0
  claim low_sum_to(values, set, lane, bit + 1, frames)
    == low_sum_to(values, set, lane, bit, frames)
      + (1 << bit) * range_list(0, frames).count(frame => {
        has_frame(set, lane, frame) and has_bit(value_of(values, lane, frame), bit)
      })

  if frames > 0 {
    low_sum_adds_bit(values, set, lane, bit, frames - 1)
    one_more_bit(value_of(values, lane, frames - 1), bit)
  }
}

proof fn low_sum_goes_up<bits>(
  values: [Values<bits>],
  set: [Plane],
  lane: Lane,
  bit: Int,
  sum: u32,
  ones: u32,
) {
  require 0 <= bit < bits, bits <= 16, set.size == values.size, set.size <= max_groups
  require sum == low_sum(values, set, lane, bit), ones == ones_at(values, set, lane, bit, set.size)
  claim sum +% (ones <<% bit) == low_sum(values, set, lane, bit + 1)

  ones_at_counts(values, set, lane, bit, set.size)
  low_sum_adds_bit(values, set, lane, bit, group_frames * set.size)
}

proof fn low_sum_ends<bits>(values: [Values<bits>], set: [Plane], lane: Lane) {
  claim low_sum(values, set, lane, bits) == sum_of(values, set, lane)

  prove every frames in 0..=group_frames * set.size {
    low_sum_to(values, set, lane, bits, frames) == range_list(0, frames).sum(frame => {
      if has_frame(set, lane, frame) { Int(value_of(values, lane, frame)) } else { 0 }
    })
  }
}

pub proof fn same_bits(a: u32, b: u32, bits: Int) {
  require 0 <= bits <= 24, a < 1 << bits, b < 1 << bits
  require every bit in 0..bits { has_bit(a, bit) == has_bit(b, bit) }
  claim a == b

  prove every bit in 0..32 { has_bit(a, bit) == has_bit(b, bit) }
}
