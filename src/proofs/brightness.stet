// Why the adders give the brightness: each of them spells the sum of two numbers, a bit at a time.
part of brightness

spec fn is_brightness<bits>(
  red: Values<bits>,
  green: Values<bits>,
  blue: Values<bits>,
  brightness: [Plane],
) -> Bool {
  brightness.size == bits + 8 and every k in 0..lanes {
    every slot in 0..32 {
      number_in(brightness, k, slot, bits + 8)
        == red_weight * number_in(red, k, slot, bits)
          + green_weight * number_in(green, k, slot, bits)
          + blue_weight * number_in(blue, k, slot, bits)
    }
  }
}

// What `add` does to its planes.
spec fn is_added(
  a: Plane,
  b: Plane,
  carry: Plane,
  sum: Plane,
  next_carry: Plane,
  bit: Int,
  first: Int,
  end: Int,
) -> Bool {
  opaque

  if bit < first { return sum == a and next_carry == carry }
  if bit >= end {
    return sum == (if bit == end { carry } else { zeros }) and next_carry == carry
  }

  every k in 0..lanes {
    sum[k] == a[k] ^ b[k] ^ carry[k] and next_carry[k] == most_of(a[k], b[k], carry[k])
  }
}

// What the adders keep from one bit to the next.
spec data Wires { carries: [Plane; 7], yellow: [Plane], mix: [Plane], brightness: [Plane] }

// One sample's channels, and the seven sums that are made of them.
spec data Sums {
  red: u32,
  green: u32,
  blue: u32,
  yellow: u32,
  white: u32,
  mix: u32,
  cyan: u32,
  low: u32,
  high: u32,
  brightness: u32,
}

spec fn sums_of(red: u32, green: u32, blue: u32) -> Sums {
  require red < 1 << 16, green < 1 << 16, blue < 1 << 16

  yellow = u32(red + green)
  white = u32(yellow + blue)
  mix = u32(white + 2 * yellow)
  cyan = u32(green + blue)
  low = u32(cyan + 2 * mix)
  high = u32(16 * mix + 128 * green)
  Sums { red, green, blue, yellow, white, mix, cyan, low, high, brightness: u32(low + high) }
}

spec fn sums_at<bits>(
  red: Values<bits>,
  green: Values<bits>,
  blue: Values<bits>,
  lane: Lane,
  slot: Int,
) -> Sums {
  sums_of(
    number_in(red, lane, slot, bits),
    number_in(green, lane, slot, bits),
    number_in(blue, lane, slot, bits),
  )
}

// What's carried into this bit of `a + b`.
spec fn carry_into(a: u32, b: u32, bit: Int) -> Bool {
  opaque

  has_bit((a +% b) ^ a ^ b, bit)
}

spec fn spells(planes: [Plane], lane: Lane, slot: Int, done: Int, number: u32) -> Bool {
  done <= planes.size
    and every bit in 0..done { has_bit(planes[bit][lane], slot) == has_bit(number, bit) }
}

// The wires have the first few bits of one sample's sums. An adder's carry stops at its `end`.
spec fn has_sums(wires: Wires, lane: Lane, slot: Int, bits: Int, done: Int, sums: Sums) -> Bool {
  Sums { red, green, blue, yellow, white, mix, cyan, low, high, brightness } = sums
  carried = wires.carries
  spells(wires.yellow, lane, slot, done, yellow)
    and spells(wires.mix, lane, slot, done, mix)
    and spells(wires.brightness, lane, slot, done, brightness)
    and has_bit(carried[0][lane], slot) == carry_into(red, green, min(done, bits))
    and has_bit(carried[1][lane], slot) == carry_into(yellow, blue, min(done, bits + 1))
    and has_bit(carried[2][lane], slot) == carry_into(white, yellow <<% 1, min(done, bits + 2))
    and has_bit(carried[3][lane], slot) == carry_into(green, blue, min(done, bits))
    and has_bit(carried[4][lane], slot) == carry_into(cyan, mix <<% 1, min(done, bits + 4))
    and has_bit(carried[5][lane], slot) == carry_into(mix <<% 4, green <<% 7, min(done, bits + 7))
    and has_bit(carried[6][lane], slot) == carry_into(low, high, min(done, bits + 8))
}

spec fn is_weighed<bits>(
  red: Values<bits>,
  green: Values<bits>,
  blue: Values<bits>,
  done: Int,
  wires: Wires,
) -> Bool {
  opaque

  every k in 0..lanes {
    every slot in 0..32 {
      has_sums(wires, k, slot, bits, done, sums_at(red, green, blue, k, slot))
    }
  }
}

proof fn weighing_starts<bits>(
  red: Values<bits>,
  green: Values<bits>,
  blue: Values<bits>,
  wires: Wires,
) {
  require wires.carries == [zeros; 7]
  claim is_weighed(red, green, blue, 0, wires)

  prove every a: u32 {
    every b: u32 { not carry_into(a, b, 0) }
  }
}

proof fn weighing_ends<bits>(
  red: Values<bits>,
  green: Values<bits>,
  blue: Values<bits>,
  wires: Wires,
) {
  require wires.brightness.size == bits + 8, is_weighed(red, green, blue, bits + 8, wires)
  claim is_brightness(red, green, blue, wires.brightness)

  prove every k in 0..lanes {
    every slot in 0..32 {
      number_in(wires.brightness, k, slot, bits + 8)
        == sums_at(red, green, blue, k, slot).brightness
    }
  } by {
    sums = sums_at(red, green, blue, k, slot)
    same_bits(number_in(wires.brightness, k, slot, bits + 8), sums.brightness, bits + 8)
  }
}

proof fn full_adder(x: u32, y: u32, bit: Int, first: Int, end: Int) {
  require 0 <= bit < 24, 0 <= first <= end <= 24
  require x < 1 << end, y < 1 << end, y & ((u32(1) << first) - 1) == 0

  spec total = Int(has_bit(x, bit)) + Int(has_bit(y, bit)) + Int(carry_into(x, y, bit))
  claim has_bit(x +% y, bit) == (total == 1 or total == 3)
  claim carry_into(x, y, bit + 1) == (total >= 2)
  claim if bit < first { not has_bit(y, bit) and not carry_into(x, y, bit) }
  claim if bit >= end { not has_bit(x, bit) and not has_bit(y, bit) }
  claim if bit > end { not carry_into(x, y, bit) }
}

// An adder that's given this bit of `x` and of `y` makes that bit of their sum.
proof fn adds(
  planes: (Plane, Plane, Plane, Plane, Plane),
  lane: Lane,
  slot: Int,
  x: u32,
  y: u32,
  bit: Int,
  first: Int,
  end: Int,
) {
  spec (a, b, carry, sum, next_carry) = (planes.0, planes.1, planes.2, planes.3, planes.4)

  require 0 <= slot < 32, 0 <= bit < 24, 0 <= first <= end <= 24
  require x < 1 << end, y < 1 << end, y & ((u32(1) << first) - 1) == 0
  require is_added(a, b, carry, sum, next_carry, bit, first, end)
  require has_bit(a[lane], slot) == has_bit(x, bit), has_bit(b[lane], slot) == has_bit(y, bit)
  require has_bit(carry[lane], slot) == carry_into(x, y, min(bit, end))

  claim has_bit(sum[lane], slot) == has_bit(x +% y, bit)
  claim has_bit(next_carry[lane], slot) == carry_into(x, y, min(bit + 1, end))

  full_adder(x, y, bit, first, end)
  most_of_votes(a[lane], b[lane], carry[lane], slot)
}

spec fn plane_at(planes: [Plane], bit: Int) -> Plane {
  if 0 <= bit < planes.size { planes[bit] } else { zeros }
}

// Reading a number's planes a few bits late multiplies it by a power of two.
proof fn delays(planes: [Plane], lane: Lane, slot: Int, number: u32, bit: Int, delay: Int) {
  require 0 <= delay <= 7, 0 <= bit < 24, planes.size <= 24, number < 1 << planes.size
  require spells(planes, lane, slot, min(bit + 1 - delay, planes.size), number)
  claim has_bit(plane_at(planes, bit - delay)[lane], slot) == has_bit(number <<% delay, bit)

  prove has_bit(number <<% delay, bit) == has_bit(number, bit - delay)
}

// The wiring of one pass of `weigh_group`'s loop.
spec fn is_pass<bits>(
  colors: (Values<bits>, Values<bits>, Values<bits>),
  bit: Int,
  before: Wires,
  after: Wires,
  planes: (Plane, Plane, Plane, Plane),
) -> Bool {
  (red, green, blue) = colors
  (white, cyan, low, high) = planes
  (r, g, b) = (plane_at(red, bit), plane_at(green, bit), plane_at(blue, bit))
  Wires { carries, yellow, mix, brightness } = after
  had = before.carries
  0 <= bit < bits + 8
    and yellow.size == bits + 8
    and mix.size == bits + 8
    and brightness.size == bits + 8
    and before.yellow.size == bits + 8
    and before.mix.size == bits + 8
    and before.brightness.size == bits + 8
    and (every done in 0..bit {
      yellow[done] == before.yellow[done]
        and mix[done] == before.mix[done]
        and brightness[done] == before.brightness[done]
    })
    and is_added(r, g, had[0], yellow[bit], carries[0], bit, 0, bits)
    and is_added(yellow[bit], b, had[1], white, carries[1], bit, 0, bits + 1)
    and is_added(white, plane_at(yellow, bit - 1), had[2], mix[bit], carries[2], bit, 1, bits + 2)
    and is_added(g, b, had[3], cyan, carries[3], bit, 0, bits)
    and is_added(cyan, plane_at(mix, bit - 1), had[4], low, carries[4], bit, 1, bits + 4)
    and is_added(
      plane_at(mix, bit - 4),
      plane_at(green, bit - 7),
      had[5],
      high,
      carries[5],
      bit,
      7,
      bits + 7,
    )
    and is_added(low, high, had[6], brightness[bit], carries[6], bit, 4, bits + 8)
}

proof fn spells_more(before: [Plane], after: [Plane], k: Lane, slot: Int, bit: Int, number: u32) {
  require 0 <= bit < after.size, spells(before, k, slot, bit, number)
  require every done in 0..bit { after[done] == before[done] }
  require has_bit(after[bit][k], slot) == has_bit(number, bit)
  claim spells(after, k, slot, bit + 1, number)
}

proof fn weighs_sample<bits>(
  colors: (Values<bits>, Values<bits>, Values<bits>),
  bit: Int,
  before: Wires,
  after: Wires,
  planes: (Plane, Plane, Plane, Plane),
  k: Lane,
  slot: Int,
  sums: Sums,
) {
  require 0 <= slot < 32, is_pass(colors, bit, before, after, planes)
  require sums == sums_at(colors.0, colors.1, colors.2, k, slot)
  require has_sums(before, k, slot, bits, bit, sums)
  claim has_sums(after, k, slot, bits, bit + 1, sums)

  (reds, greens, blues) = colors
  (whites, cyans, lows, highs) = planes
  Sums { red, green, blue, yellow, white, mix, cyan, low, high, brightness } = sums
  (r, g, b) = (plane_at(reds, bit), plane_at(greens, bit), plane_at(blues, bit))
  (had, has) = (before.carries, after.carries)
  prove yellow <<% 1 == 2 * yellow and mix <<% 1 == 2 * mix
  prove mix <<% 4 == 16 * mix and green <<% 7 == 128 * green
  delays(reds, k, slot, red, bit, 0)
  delays(greens, k, slot, green, bit, 0)
  delays(blues, k, slot, blue, bit, 0)
  delays(greens, k, slot, green, bit, 7)
  prove spells(after.yellow, k, slot, bit, yellow) and spells(after.mix, k, slot, bit, mix)
  adds((r, g, had[0], after.yellow[bit], has[0]), k, slot, red, green, bit, 0, bits)
  adds((after.yellow[bit], b, had[1], whites, has[1]), k, slot, yellow, blue, bit, 0, bits + 1)
  mixing = (whites, plane_at(after.yellow, bit - 1), had[2], after.mix[bit], has[2])
  adds(mixing, k, slot, white, yellow <<% 1, bit, 1, bits + 2)
  adds((g, b, had[3], cyans, has[3]), k, slot, green, blue, bit, 0, bits)
  lower = (cyans, plane_at(after.mix, bit - 1), had[4], lows, has[4])
  adds(lower, k, slot, cyan, mix <<% 1, bit, 1, bits + 4)
  higher = (plane_at(after.mix, bit - 4), plane_at(greens, bit - 7), had[5], highs, has[5])
  adds(higher, k, slot, mix <<% 4, green <<% 7, bit, 7, bits + 7)
  adds((lows, highs, had[6], after.brightness[bit], has[6]), k, slot, low, high, bit, 4, bits + 8)

  // These spare the prover a long search.
  prove red +% green == yellow and white +% (yellow <<% 1) == mix and low +% high == brightness
  spells_more(before.yellow, after.yellow, k, slot, bit, yellow)
  spells_more(before.mix, after.mix, k, slot, bit, mix)
  spells_more(before.brightness, after.brightness, k, slot, bit, brightness)
}

proof fn weighs_bit<bits>(
  red: Values<bits>,
  green: Values<bits>,
  blue: Values<bits>,
  bit: Int,
  before: Wires,
  after: Wires,
  planes: (Plane, Plane, Plane, Plane),
) {
  require is_weighed(red, green, blue, bit, before)
  require is_pass((red, green, blue), bit, before, after, planes)
  claim is_weighed(red, green, blue, bit + 1, after)

  prove every k in 0..lanes {
    every slot in 0..32 {
      has_sums(after, k, slot, bits, bit + 1, sums_at(red, green, blue, k, slot))
    }
  } by {
    sums = sums_at(red, green, blue, k, slot)
    weighs_sample((red, green, blue), bit, before, after, planes, k, slot, sums)
  }
}
