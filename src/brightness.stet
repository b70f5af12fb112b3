// Works out `Color.brightness` on bit planes, with seven adders and no multiplication.
part proofs/brightness

import ./color { blue_weight, green_weight, red_weight }
import ./planes {
  Lane, Plane, Values, group_frames, lanes, most_of, most_of_votes, number_in, row_of, same_bits,
  value_of, zeros,
}

// The adders in `weigh_group` are wired for these weights.
expect (red_weight, green_weight, blue_weight) == (18 * 3, 18 * 3 + 1 + 128, 18 + 1)

pub simd fn weigh<bits>(
  reds: [Values<bits>],
  greens: [Values<bits>],
  blues: [Values<bits>],
  edit brightness: [Values<bits + 8>],
) {
  require greens.size == reds.size, blues.size == reds.size, brightness.size == reds.size
  claim every k in 0..lanes {
    every frame in 0..group_frames * reds.size {
      value_of(brightness, k, frame)
        == red_weight * value_of(reds, k, frame)
          + green_weight * value_of(greens, k, frame)
          + blue_weight * value_of(blues, k, frame)
    }
  }

  for group in 0..reds.size {
    weigh_group(reds[group], greens[group], blues[group], edit brightness[group])
  }
}

// With yellow = red + green, and mix = 3 yellow + blue, the brightness is
// (green + blue + 2 mix) + (16 mix + 128 green). All seven sums go up a bit at a time together, so
// that their planes stay in registers.
inline fn weigh_group<bits>(
  red: Values<bits>,
  green: Values<bits>,
  blue: Values<bits>,
  edit brightness: Values<bits + 8>,
) {
  claim is_brightness(red, green, blue, brightness)

  var carries = [zeros; 7], yellow = [zeros; bits + 8], mix = [zeros; bits + 8]
  proof weighing_starts(red, green, blue, Wires { carries, yellow, mix, brightness })
  for bit in 0..bits + 8 {
    // Each adder has spelled its sum up to this bit, and holds the carry into it.
    invariant is_weighed(red, green, blue, bit, Wires { carries, yellow, mix, brightness })

    spec before = Wires { carries, yellow, mix, brightness }
    (r, g, b) = (plane(red, bit), plane(green, bit), plane(blue, bit))
    yellow[bit] = add(r, g, edit carries[0], bit, 0, bits)
    white = add(yellow[bit], b, edit carries[1], bit, 0, bits + 1)
    mix[bit] = add(white, plane(yellow, bit - 1), edit carries[2], bit, 1, bits + 2)
    cyan = add(g, b, edit carries[3], bit, 0, bits)
    low = add(cyan, plane(mix, bit - 1), edit carries[4], bit, 1, bits + 4)
    high = add(plane(mix, bit - 4), plane(green, bit - 7), edit carries[5], bit, 7, bits + 7)
    brightness[bit] = add(low, high, edit carries[6], bit, 4, bits + 8)
    proof {
      after = Wires { carries, yellow, mix, brightness }
      weighs_bit(red, green, blue, bit, before, after, (white, cyan, low, high))
    }
  }

  proof weighing_ends(red, green, blue, Wires { carries, yellow, mix, brightness })
}

inline fn plane<bits>(values: Values<bits>, bit: Int) -> Plane {
  if 0 <= bit < bits { values[bit] } else { zeros }
}

// Returns one bit of a sum, given that bit of its two terms. No work is spent below bit `first`,
// where `b` is all zeros, or from bit `end` up, where both are.
inline fn add(a: Plane, b: Plane, edit carry: Plane, bit: Int, first: Int, end: Int) -> Plane {
  claim is_added(a, b, old carry, result, carry, bit, first, end)

  if bit < first { return a }
  if bit >= end {
    return if bit == end { carry } else { zeros }
  }

  sum = row_of(k => a[k] ^ b[k] ^ carry[k])
  carry = row_of(k => most_of(a[k], b[k], carry[k]))
  sum
}
