// Why finding a value a bit at a time gives the one at the rank.
part of selection

// How many of a set's samples have a 0 in this bit, in the first few groups.
spec fn zeros_at<bits>(
  values: [Values<bits>],
  set: [Plane],
  lane: Lane,
  bit: Int,
  groups: Int,
) -> Int {
  require 0 <= groups <= set.size, set.size == values.size, 0 <= bit < bits
  claim 0 <= result <= group_frames * groups

  if groups == 0 { return 0 }
  word = set[groups - 1][lane] & ~values[groups - 1][bit][lane]
  zeros_at(values, set, lane, bit, groups - 1) + word.count_ones()
}

proof fn zeros_at_counts<bits>(
  values: [Values<bits>],
  set: [Plane],
  lane: Lane,
  bit: Int,
  groups: Int,
) {
  require 0 <= groups <= set.size, set.size == values.size, 0 <= bit < bits
  claim zeros_at(values, set, lane, bit, groups) == frames_of(groups).count(frame => {
    has_frame(set, lane, frame) and not has_bit(value_of(values, lane, frame), bit)
  })

  if groups > 0 {
    zeros_at_counts(values, set, lane, bit, groups - 1)
    word_counts_group(
      set[groups - 1][lane] & ~values[groups - 1][bit][lane],
      groups - 1,
      frame => has_frame(set, lane, frame) and not has_bit(value_of(values, lane, frame), bit),
    )
  }
}

// What's left of a set after a pass of `matching`.
spec fn all_matching<bits>(
  values: [Values<bits>],
  set: [Plane],
  bit: Int,
  wanted: Plane,
) -> [Plane] {
  opaque

  claim if set.size == values.size and 0 <= bit < bits {
    result.size == set.size and every group in 0..set.size {
      result[group] == matching(set[group], values[group][bit], wanted)
    }
  }

  if set.size != values.size or bit < 0 or bit >= bits { return [] }
  range_list(0, set.size).map(group => matching(set[group], values[group][bit], wanted))
}

// With `open` bits still to find, the value is one of the next 2^open from `found`. `left` has the
// candidates in that range, and `left_rank` is the rank among them.
spec fn is_narrowed<bits>(
  values: [Values<bits>],
  lane: Lane,
  candidates: [Plane],
  rank: Int,
  open: Int,
  found: u32,
  left: [Plane],
  left_rank: Int,
) -> Bool {
  opaque

  require 0 <= open <= bits

  rank >= size_of(candidates, lane)
    or (found & ((u32(1) << open) - 1) == 0
      and rank == count_below(values, candidates, lane, found) + left_rank
      and 0 <= left_rank < size_of(left, lane)
      and every frame in 0..group_frames * candidates.size {
        has_frame(left, lane, frame)
          == (has_frame(candidates, lane, frame)
            and found <= value_of(values, lane, frame) < found + (1 << open))
      })
}

proof fn bit_halves_range(found: u32, bit: Int) {
  require 0 <= bit < 24, found & ((u32(1) << (bit + 1)) - 1) == 0
  claim 1 << (bit + 1) == 2 * (1 << bit)
  claim found | (u32(1) << bit) == found + (1 << bit)
  claim found & ((u32(1) << bit) - 1) == 0
  claim (found | (u32(1) << bit)) & ((u32(1) << bit) - 1) == 0
  claim every value: u32 {
    if found <= value < found + (1 << (bit + 1)) {
      has_bit(value, bit) == (value >= found + (1 << bit))
    }
  }
}

proof fn matching_keeps_bit<bits>(
  values: [Values<bits>],
  lane: Lane,
  set: [Plane],
  bit: Int,
  wanted: Plane,
  is_one: Bool,
  frame: Int,
) {
  require set.size == values.size, 0 <= bit < bits, wanted[lane] == all_or_none(is_one)
  require 0 <= frame < group_frames * set.size
  claim has_frame(all_matching(values, set, bit, wanted), lane, frame)
    == (has_frame(set, lane, frame) and has_bit(value_of(values, lane, frame), bit) == is_one)

  group = frame / 32
  prove all_matching(values, set, bit, wanted)[group][lane]
    == set[group][lane] & ~(values[group][bit][lane] ^ all_or_none(is_one))
  prove has_bit(value_of(values, lane, frame), bit) == has_bit(values[group][bit][lane], frame % 32)
}

proof fn narrows<bits>(
  values: [Values<bits>],
  lane: Lane,
  candidates: [Plane],
  rank: u32,
  bit: Int,
  found: u32,
  left: [Plane],
  left_rank: u32,
  wanted: Plane,
) {
  require 0 <= bit < bits, candidates.size == values.size, left.size == values.size
  require is_narrowed(values, lane, candidates, rank, bit + 1, found, left, left_rank)

  spec with_zero = zeros_at(values, left, lane, bit, values.size)
  spec is_one = left_rank >= with_zero
  spec next = all_matching(values, left, bit, wanted)
  spec next_found = if is_one { found | (u32(1) << bit) } else { found }
  spec next_rank = if is_one { left_rank - with_zero } else { Int(left_rank) }

  require wanted[lane] == all_or_none(is_one)

  claim is_narrowed(values, lane, candidates, rank, bit, next_found, next, next_rank)

  if rank < size_of(candidates, lane) {
    unfold is_narrowed(values, lane, candidates, rank, bit + 1, found, left, left_rank)
    bit_halves_range(found, bit)
    zeros_at_counts(values, left, lane, bit, values.size)
    frames = frames_of(values.size)
    middle = found + (1 << bit)
    prove every frame in 0..group_frames * values.size {
      has_frame(next, lane, frame)
        == (has_frame(left, lane, frame) and has_bit(value_of(values, lane, frame), bit) == is_one)
    } by {
      matching_keeps_bit(values, lane, left, bit, wanted, is_one, frame)
    }

    count_splits(
      frames,
      frame => has_frame(candidates, lane, frame) and value_of(values, lane, frame) < middle,
      frame => has_frame(candidates, lane, frame) and value_of(values, lane, frame) < found,
      frame => has_frame(left, lane, frame) and not has_bit(value_of(values, lane, frame), bit),
    )
    if is_one {
      count_splits(
        frames,
        frame => has_frame(left, lane, frame),
        frame => has_frame(next, lane, frame),
        frame => has_frame(left, lane, frame) and not has_bit(value_of(values, lane, frame), bit),
      )
    } else {
      count_same(
        frames,
        frame => has_frame(next, lane, frame),
        frame => has_frame(left, lane, frame) and not has_bit(value_of(values, lane, frame), bit),
      )
    }
  }
}

proof fn count_splits<T: Exact>(
  items: [T],
  whole: fn(T) -> Bool,
  one: fn(T) -> Bool,
  other: fn(T) -> Bool,
) {
  require every item in items { Int(whole(item)) == Int(one(item)) + Int(other(item)) }
  claim items.count(whole) == items.count(one) + items.count(other)
}

// `with_one` and `with_zero` are 0 only if no candidate of the first few groups has that bit.
spec fn has_seen<bits>(
  values: [Values<bits>],
  set: [Plane],
  lane: Lane,
  bit: Int,
  groups: Int,
  with_one: u32,
  with_zero: u32,
) -> Bool {
  require 0 <= groups <= set.size, set.size == values.size, 0 <= bit < bits

  every group in 0..groups {
    (with_one != 0 or set[group][lane] & values[group][bit][lane] == 0)
      and (with_zero != 0 or set[group][lane] & ~values[group][bit][lane] == 0)
  }
}

// Unless there's a conflict, every candidate has the same first few bits as `found`.
spec fn is_read_off<bits>(
  values: [Values<bits>],
  set: [Plane],
  lane: Lane,
  done: Int,
  found: u32,
  conflicts: u32,
) -> Bool {
  require 0 <= done <= bits

  found < 1 << done
    and (conflicts != 0 or every frame in 0..group_frames * set.size {
      not has_frame(set, lane, frame) or low_bits(value_of(values, lane, frame), done) == found
    })
}

proof fn reads_bit<bits>(
  values: [Values<bits>],
  set: [Plane],
  lane: Lane,
  bit: Int,
  found: u32,
  conflicts: u32,
  with_one: u32,
  with_zero: u32,
) {
  require set.size == values.size, 0 <= bit < bits
  require has_seen(values, set, lane, bit, set.size, with_one, with_zero)
  require is_read_off(values, set, lane, bit, found, conflicts)

  spec next_found = if with_one != 0 { found | (u32(1) << bit) } else { found }
  claim is_read_off(values, set, lane, bit + 1, next_found, conflicts | min(with_one, with_zero))

  prove found | (u32(1) << bit) == found + (1 << bit)
  if conflicts | min(with_one, with_zero) == 0 {
    prove conflicts == 0 and (with_one == 0 or with_zero == 0)
    prove every frame in 0..group_frames * set.size {
      if has_frame(set, lane, frame) {
        low_bits(value_of(values, lane, frame), bit + 1) == next_found
      }
    } by {
      (word, plane) = (set[frame / 32][lane], values[frame / 32][bit][lane])
      prove has_bit(plane, frame % 32) == (with_one != 0)
      one_more_bit(value_of(values, lane, frame), bit)
    }
  }
}

proof fn read_off_value_is_selected<bits>(
  values: [Values<bits>],
  set: [Plane],
  lane: Lane,
  rank: u32,
  found: u32,
) {
  require is_read_off(values, set, lane, bits, found, 0), rank < size_of(set, lane)
  claim is_selection(values, lane, set, rank, found, set, rank)

  prove every frame in 0..group_frames * set.size {
    if has_frame(set, lane, frame) { value_of(values, lane, frame) == found }
  }
}
