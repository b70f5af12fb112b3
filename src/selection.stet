// Finds the value at a given rank among each pixel's samples, with no branch that depends on one.
//
// The value is found a bit at a time, from the top. If the samples that have a 0 in that bit reach
// past the rank, the value has a 0 there too. Otherwise it has a 1, and they all come before it.
// Either way, the samples with the other bit drop out.
import ./planes { Plane, Row, Values, all_or_none, row_of, tally, zeros }

// Returns the value that would be at each pixel's rank if its candidates were sorted. That leaves
// just the candidates that have this value, and the rank among them, so another call breaks the
// tie.
pub simd fn select<bits>(values: [Values<bits>], edit candidates: [Plane], edit ranks: Row) -> Row {
  require candidates.size == values.size

  var found = zeros, with_zero = zeros
  for group in 0..values.size {
    with_zero = row_of(k => tally(with_zero[k], candidates[group][k] & ~values[group][bits - 1][k]))
  }

  // One pass drops the candidates by this bit, and counts those that are left by the next.
  for bit in reverse 1..bits {
    wanted = decide(with_zero, bit, edit ranks, edit found)
    with_zero = zeros
    for group in 0..values.size {
      left = matching(candidates[group], values[group][bit], wanted)
      candidates[group] = left
      with_zero = row_of(k => tally(with_zero[k], left[k] & ~values[group][bit - 1][k]))
    }
  }

  wanted = decide(with_zero, 0, edit ranks, edit found)
  for group in 0..values.size {
    candidates[group] = matching(candidates[group], values[group][0], wanted)
  }

  found
}

// Does what `select` does, for candidates that are few and nearly always have the same value.
// Reading that value takes a quarter of the time, so it selects only if some pixel of the batch
// needs it.
pub simd fn break_tie<bits>(
  values: [Values<bits>],
  edit candidates: [Plane],
  edit ranks: Row,
) -> Row {
  require candidates.size == values.size

  var found = zeros, conflicts = zeros

  // Eight planes at a time fit in the registers.
  for low in 0..bits by 8 {
    var with_one = [zeros; 8], with_zero = [zeros; 8]
    for group in 0..values.size {
      set = candidates[group]
      for bit in 0..8 {
        plane = values[group][low + bit]
        with_one[bit] = row_of(k => with_one[bit][k] | (set[k] & plane[k]))
        with_zero[bit] = row_of(k => with_zero[bit][k] | (set[k] & ~plane[k]))
      }
    }

    for bit in 0..8 {
      mark = u32(1) << (low + bit)
      found = row_of(k => if with_one[bit][k] != 0 { found[k] | mark } else { found[k] })
      conflicts = row_of(k => conflicts[k] | min(with_one[bit][k], with_zero[bit][k]))
    }
  }

  if conflicts == zeros { found } else { select(values, edit candidates, edit ranks) }
}

// Adds the next bit to `found`, and returns the plane that samples with that bit have.
inline fn decide(with_zero: Row, bit: Size, edit ranks: Row, edit found: Row) -> Plane {
  wanted = row_of(k => all_or_none(ranks[k] >= with_zero[k]))
  ranks = row_of(k => if ranks[k] >= with_zero[k] { ranks[k] - with_zero[k] } else { ranks[k] })
  found = row_of(k => found[k] | (wanted[k] & (u32(1) << bit)))
  wanted
}

inline fn matching(candidates: Plane, plane: Plane, wanted: Plane) -> Plane {
  row_of(k => candidates[k] & ~(plane[k] ^ wanted[k]))
}
