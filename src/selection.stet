// Finds the value at a given rank among each pixel's samples, with no branch that depends on one.
//
// The value is found a bit at a time, from the top. If the samples that have a 0 in that bit reach
// past the rank, the value has a 0 there too. Otherwise it has a 1, and they all come before it.
// Either way, the samples with the other bit drop out.
import cpu/simd512
import ./planes { Plane, Row, Values, all_or_none, row_of, tally, zeros }

// Returns the value that would be at each pixel's rank if its candidates were sorted. That leaves
// just the candidates that have this value, and the rank among them, so another call breaks the
// tie.
pub simd fn select<bits>(values: [Values<bits>], edit candidates: [Plane], edit ranks: Row) -> Row {
  require candidates.size == values.size

  simd512.enable()
  var found = zeros, with_zero = zeros
  for group in 0..values.size {
    with_zero = row_of(k => tally(with_zero[k], candidates[group][k] & ~values[group][bits - 1][k]))
  }

  // One pass drops the candidates by this bit, and counts those that are left by the next.
  for bit in reverse 1..bits {
    wanted = decide(with_zero, bit, edit ranks, edit found)
    with_zero = zeros
    for group in 0..values.size {
      left = matching(candidates[group], values[group][bit], wanted)
      candidates[group] = left
      with_zero = row_of(k => tally(with_zero[k], left[k] & ~values[group][bit - 1][k]))
    }
  }

  wanted = decide(with_zero, 0, edit ranks, edit found)
  for group in 0..values.size {
    candidates[group] = matching(candidates[group], values[group][0], wanted)
  }

  found
}

// Adds the next bit to `found`, and returns the plane that samples with that bit have.
inline fn decide(with_zero: Row, bit: Size, edit ranks: Row, edit found: Row) -> Plane {
  wanted = row_of(k => all_or_none(ranks[k] >= with_zero[k]))
  ranks = row_of(k => if ranks[k] >= with_zero[k] { ranks[k] - with_zero[k] } else { ranks[k] })
  found = row_of(k => found[k] | (wanted[k] & (u32(1) << bit)))
  wanted
}

inline fn matching(candidates: Plane, plane: Plane, wanted: Plane) -> Plane {
  row_of(k => candidates[k] & ~(plane[k] ^ wanted[k]))
}
