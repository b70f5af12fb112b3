// Finds the value at a given rank among each pixel's samples, with no branch that depends on one.
//
// The value is found a bit at a time, from the top. If the samples that have a 0 in that bit reach
// past the rank, the value has a 0 there too. Otherwise it has a 1, and they all come before it.
// Either way, the samples with the other bit drop out.
part proofs/selection

import ./planes {
  Lane, Plane, Row, Values, all_or_none, frames_of, group_frames, has_frame, lanes, low_bits,
  max_groups, one_more_bit, row_of, size_of, tally, value_of, word_counts_group, zeros,
}

// How many of a pixel's samples in a set have a value below the limit.
pub spec fn count_below<bits>(values: [Values<bits>], set: [Plane], lane: Lane, limit: Int) -> Int {
  frames_of(set.size).count(frame => {
    has_frame(set, lane, frame) and value_of(values, lane, frame) < limit
  })
}

// `found` is the value at `rank` among a pixel's candidates. `ties` has those with that value, and
// `tie_rank` is the rank among them.
pub spec fn is_selection<bits>(
  values: [Values<bits>],
  lane: Lane,
  candidates: [Plane],
  rank: Int,
  found: u32,
  ties: [Plane],
  tie_rank: Int,
) -> Bool {
  rank == count_below(values, candidates, lane, found) + tie_rank
    and 0 <= tie_rank < size_of(ties, lane)
    and ties.size == candidates.size
    and every frame in 0..group_frames * candidates.size {
      has_frame(ties, lane, frame)
        == (has_frame(candidates, lane, frame) and value_of(values, lane, frame) == found)
    }
}

// Returns the value that would be at each pixel's rank if its candidates were sorted. That leaves
// just the candidates that have this value, and the rank among them, so another call breaks the
// tie.
pub simd fn select<bits>(values: [Values<bits>], edit candidates: [Plane], edit ranks: Row) -> Row {
  require candidates.size == values.size, values.size <= max_groups
  claim every k in 0..lanes {
    if (old ranks)[k] < size_of(old candidates, k) {
      is_selection(values, k, old candidates, (old ranks)[k], result[k], candidates, ranks[k])
    }
  }

  spec (start, start_ranks) = (candidates, ranks)
  var found = zeros, with_zero = zeros
  for group in 0..values.size {
    invariant every k in 0..lanes { with_zero[k] == zeros_at(values, start, k, bits - 1, group) }

    with_zero = row_of(k => tally(with_zero[k], candidates[group][k] & ~values[group][bits - 1][k]))
  }

  // One pass drops the candidates by this bit, and counts those that are left by the next.
  for bit in reverse 1..bits {
    invariant every k in 0..lanes {
      is_narrowed(values, k, start, start_ranks[k], bit, found[k], candidates, ranks[k])
    }

    invariant every k in 0..lanes {
      with_zero[k] == zeros_at(values, candidates, k, bit - 1, values.size)
    }

    spec (before, was_found, was_ranks) = (candidates, found, ranks)
    wanted = decide(with_zero, bit, edit ranks, edit found)
    spec after = all_matching(values, before, bit, wanted)
    prove every k in 0..lanes {
      is_narrowed(values, k, start, start_ranks[k], bit, found[k], after, ranks[k])
    } by {
      narrows(values, k, start, start_ranks[k], bit, was_found[k], before, was_ranks[k], wanted)
    }

    with_zero = zeros
    for group in 0..values.size {
      invariant candidates == after[..group] + before[group..]
      invariant every k in 0..lanes { with_zero[k] == zeros_at(values, after, k, bit - 1, group) }

      left = matching(candidates[group], values[group][bit], wanted)
      candidates[group] = left
      with_zero = row_of(k => tally(with_zero[k], left[k] & ~values[group][bit - 1][k]))
    }
  }

  spec (before, was_found, was_ranks) = (candidates, found, ranks)
  wanted = decide(with_zero, 0, edit ranks, edit found)
  spec after = all_matching(values, before, 0, wanted)
  prove every k in 0..lanes {
    if start_ranks[k] < size_of(start, k) {
      is_selection(values, k, start, start_ranks[k], found[k], after, ranks[k])
    }
  } by {
    narrows(values, k, start, start_ranks[k], 0, was_found[k], before, was_ranks[k], wanted)
  }

  for group in 0..values.size {
    invariant candidates == after[..group] + before[group..]

    candidates[group] = matching(candidates[group], values[group][0], wanted)
  }

  found
}

// Does what `select` does, for candidates that are few and nearly always have the same value.
// Reading that value takes a quarter of the time, so it selects only if some pixel of the batch
// needs it.
pub simd fn break_tie<bits>(
  values: [Values<bits>],
  edit candidates: [Plane],
  edit ranks: Row,
) -> Row {
  require candidates.size == values.size, values.size <= max_groups
  claim every k in 0..lanes {
    if (old ranks)[k] < size_of(old candidates, k) {
      is_selection(values, k, old candidates, (old ranks)[k], result[k], candidates, ranks[k])
    }
  }

  var found = zeros, conflicts = zeros

  // Eight planes at a time fit in the registers.
  for byte in 0..bits / 8 {
    // A pixel with no conflict so far has the same low bits in all of its candidates.
    invariant every k in 0..lanes {
      is_read_off(values, candidates, k, 8 * byte, found[k], conflicts[k])
    }

    low = 8 * byte
    var with_one = [zeros; 8], with_zero = [zeros; 8]
    for group in 0..values.size {
      invariant every bit in 0..8 {
        every k in 0..lanes {
          has_seen(values, candidates, k, low + bit, group, with_one[bit][k], with_zero[bit][k])
        }
      }

      set = candidates[group]
      for bit in 0..8 {
        invariant every other in 0..8 {
          seen = group + Int(other < bit)
          every k in 0..lanes {
            has_seen(
              values,
              candidates,
              k,
              low + other,
              seen,
              with_one[other][k],
              with_zero[other][k],
            )
          }
        }

        plane = values[group][low + bit]
        with_one[bit] = row_of(k => with_one[bit][k] | (set[k] & plane[k]))
        with_zero[bit] = row_of(k => with_zero[bit][k] | (set[k] & ~plane[k]))
      }
    }

    for bit in 0..8 {
      invariant every k in 0..lanes {
        is_read_off(values, candidates, k, low + bit, found[k], conflicts[k])
      }

      spec (was_found, had_conflicts) = (found, conflicts)
      mark = u32(1) << (low + bit)
      found = row_of(k => if with_one[bit][k] != 0 { found[k] | mark } else { found[k] })
      conflicts = row_of(k => conflicts[k] | min(with_one[bit][k], with_zero[bit][k]))
      prove every k in 0..lanes {
        is_read_off(values, candidates, k, low + bit + 1, found[k], conflicts[k])
      } by {
        (ones, noughts) = (with_one[bit][k], with_zero[bit][k])
        reads_bit(values, candidates, k, low + bit, was_found[k], had_conflicts[k], ones, noughts)
      }
    }
  }

  prove every k in 0..lanes {
    if conflicts[k] == 0 and ranks[k] < size_of(candidates, k) {
      is_selection(values, k, candidates, ranks[k], found[k], candidates, ranks[k])
    }
  } by {
    read_off_value_is_selected(values, candidates, k, ranks[k], found[k])
  }

  if conflicts == zeros { found } else { select(values, edit candidates, edit ranks) }
}

type Bit = Int where 0 <= it < 24

// Adds the next bit to `found`, and returns the plane that samples with that bit have.
inline fn decide(with_zero: Row, bit: Bit, edit ranks: Row, edit found: Row) -> Plane {
  claim every k in 0..lanes {
    is_one = (old ranks)[k] >= with_zero[k]
    result[k] == all_or_none(is_one)
      and ranks[k] == (if is_one { (old ranks)[k] - with_zero[k] } else { (old ranks)[k] })
      and found[k] == (if is_one { (old found)[k] | (u32(1) << bit) } else { (old found)[k] })
  }

  wanted = row_of(k => all_or_none(ranks[k] >= with_zero[k]))
  ranks = row_of(k => if ranks[k] >= with_zero[k] { ranks[k] - with_zero[k] } else { ranks[k] })
  found = row_of(k => found[k] | (wanted[k] & (u32(1) << bit)))
  wanted
}

inline fn matching(candidates: Plane, plane: Plane, wanted: Plane) -> Plane {
  claim every k in 0..lanes { result[k] == candidates[k] & ~(plane[k] ^ wanted[k]) }

  row_of(k => candidates[k] & ~(plane[k] ^ wanted[k]))
}
