// What a pixel of the picture and of the map should be, given that pixel's samples and nothing
// else.
//
// None of this runs. src/stack.stet claims that the vector code gives these answers, and the lemmas
// at the end say what follows for the photographer. It calls none of the program's code.
part proofs/leader, proofs/rules

import ./color { Color }
import ./policy { Policy }

// Brightness, in 256ths of a channel's unit.
pub spec fn luma(color: Color) -> Int {
  54 * Int(color.red) + 183 * Int(color.green) + 19 * Int(color.blue)
}

pub type Order =
  | by_brightness  // by brightness, then red, then blue
  | by_channels    // by red, then green, then blue

pub spec fn place(color: Color, order: Order) -> Int {
  (first, second) = match order {
    :by_brightness => (luma(color), Int(color.red))
    :by_channels => (Int(color.red), Int(color.green))
  }

  (first * 65_536 + second) * 65_536 + color.blue
}

// Whether sorting the samples would put this color in the middle, or first of the two middle ones.
pub spec fn is_median_in(samples: [Color], order: Order, color: Color) -> Bool {
  samples.has(color)
    and samples.count(sample => place(sample, order) < place(color, order))
      <= (samples.size - 1) / 2
    and samples.count(sample => place(sample, order) <= place(color, order))
      > (samples.size - 1) / 2
}

// Unless there are no samples, just one color is in the middle.
pub spec fn median_in(samples: [Color], order: Order) -> Color {
  opaque

  samples.first_where(color => is_median_in(samples, order, color))
    else Color { red: 0, green: 0, blue: 0 }
}

pub spec fn median(samples: [Color]) -> Color { median_in(samples, :by_brightness) }

pub spec fn is_within(a: Int, b: Int, reach: Int) -> Bool { b - reach <= a <= b + reach }

pub spec fn agrees(sample: Color, color: Color, tolerance: Int) -> Bool {
  is_within(sample.red, color.red, tolerance)
    and is_within(sample.green, color.green, tolerance)
    and is_within(sample.blue, color.blue, tolerance)
}

pub spec fn agreeing_with(samples: [Color], color: Color, tolerance: Int) -> [Color] {
  samples.filter(sample => agrees(sample, color, tolerance))
}

// How many of the samples agree with a color.
pub spec fn support(samples: [Color], color: Color, tolerance: Int) -> Int {
  agreeing_with(samples, color, tolerance).size
}

// The samples that are as bright as a color, to within the window.
pub spec fn peers_of(samples: [Color], color: Color, window: Int) -> [Color] {
  samples.filter(sample => is_within(luma(sample), luma(color), 256 * window))
}

pub spec fn stand_in(samples: [Color], window: Int) -> Color {
  median_in(peers_of(samples, median(samples), window), :by_channels)
}

// The median, unless it has no majority, and its stand-in is another color with more support.
// src/choice.stet says why.
pub spec fn median_or_stand_in(samples: [Color], tolerance: Int, window: Int) -> Color {
  (usual, other) = (median(samples), stand_in(samples, window))
  is_better = 2 * support(samples, usual, tolerance) <= samples.size
    and support(samples, other, tolerance) > support(samples, usual, tolerance)
    and not agrees(other, usual, window)
  if is_better { other } else { usual }
}

// More samples agree with this color than with the other, or as many and it's no brighter.
pub spec fn leads(samples: [Color], color: Color, other: Color, tolerance: Int) -> Bool {
  (own, others) = (support(samples, color, tolerance), support(samples, other, tolerance))
  own > others or (own == others and place(color, :by_brightness) <= place(other, :by_brightness))
}

pub spec fn is_leader(samples: [Color], color: Color, tolerance: Int) -> Bool {
  samples.has(color) and every other in samples { leads(samples, color, other, tolerance) }
}

// The sample that most samples agree with, and the darkest of several. Unless there are no samples,
// just one color is.
pub spec fn leader(samples: [Color], tolerance: Int) -> Color {
  opaque

  samples.first_where(color => is_leader(samples, color, tolerance))
    else Color { red: 0, green: 0, blue: 0 }
}

pub spec fn candidate(samples: [Color], tolerance: Int) -> Color {
  median(agreeing_with(samples, leader(samples, tolerance), tolerance))
}

// The first choice, unless it has no majority, and the candidate has more support.
pub spec fn commonest(samples: [Color], first: Color, tolerance: Int) -> Color {
  opaque

  second = candidate(samples, tolerance)
  is_better = 2 * support(samples, first, tolerance) <= samples.size
    and support(samples, second, tolerance) > support(samples, first, tolerance)
  if is_better { second } else { first }
}

// The samples that are more than twice the tolerance from a color, in some channel.
pub spec fn far_from(samples: [Color], color: Color, tolerance: Int) -> [Color] {
  samples.filter(sample => not agrees(sample, color, 2 * tolerance))
}

// Among those, one has at least half of the support that the color has among all the samples.
pub spec fn has_rival(samples: [Color], color: Color, tolerance: Int) -> Bool {
  opaque

  far = far_from(samples, color, tolerance)
  any rival in far {
    2 * support(far, rival, tolerance) >= support(samples, color, tolerance)
  }
}

// The mean, to the nearest whole number, with a half rounded up.
pub spec fn rounded(sum: Int, count: Int) -> u16 {
  if count <= 0 { 0 } else { u16(((2 * sum + count) / (2 * count)).clamp(0, 65_535)) }
}

pub spec fn average(samples: [Color]) -> Color {
  Color {
    red: rounded(samples.sum(sample => Int(sample.red)), samples.size),
    green: rounded(samples.sum(sample => Int(sample.green)), samples.size),
    blue: rounded(samples.sum(sample => Int(sample.blue)), samples.size),
  }
}

// The tolerance, in the units of frames whose full brightness is `top`.
pub spec fn tolerance_of(policy: Policy, top: u16) -> Int { Int(policy.tolerance) * top / 255 }

// The first step, which is the only one with `--choose middle`.
pub spec fn first_choice(samples: [Color], policy: Policy, top: u16) -> Color {
  tolerance = tolerance_of(policy, top)
  median_or_stand_in(samples, tolerance, min(Int(top) / 255, tolerance))
}

// The sample that stands for a pixel, which is also called its chosen one.
pub spec fn final_choice(samples: [Color], policy: Policy, top: u16) -> Color {
  first = first_choice(samples, policy, top)
  match policy.choose {
    :middle => first
    :commonest => commonest(samples, first, tolerance_of(policy, top))
  }
}

// Whether `--choose commonest` took another color. A stand-in doesn't count.
pub spec fn is_replaced(samples: [Color], policy: Policy, top: u16) -> Bool {
  final_choice(samples, policy, top) != first_choice(samples, policy, top)
}

pub spec fn inliers(samples: [Color], policy: Policy, top: u16) -> [Color] {
  agreeing_with(samples, final_choice(samples, policy, top), tolerance_of(policy, top))
}

pub spec fn picture_pixel(samples: [Color], policy: Policy, top: u16) -> Color {
  match policy.mode {
    :median => final_choice(samples, policy, top)
    :mean => average(inliers(samples, policy, top))
  }
}

pub spec fn mark_for(agreeing: Int, frames: Int, policy: Policy) -> Color {
  if agreeing < policy.min_agreeing or agreeing > frames {
    return Color { red: 255, green: 0, blue: 0 }
  }

  gray = u16(255 - 255 * agreeing / frames)
  Color { red: gray, green: gray, blue: gray }
}

pub spec fn is_close_call(samples: [Color], policy: Policy, top: u16) -> Bool {
  agreeing = inliers(samples, policy, top).size
  policy.choose is :commonest
    and agreeing >= policy.min_agreeing
    and 2 * agreeing <= samples.size
    and has_rival(samples, final_choice(samples, policy, top), tolerance_of(policy, top))
}

pub spec fn map_pixel(samples: [Color], policy: Policy, top: u16) -> Color {
  if is_close_call(samples, policy, top) { return Color { red: 255, green: 255, blue: 0 } }
  mark_for(inliers(samples, policy, top).size, samples.size, policy)
}

// In median mode, a pixel is a color that some frame had there. With `--choose middle`, no more
// than half of the samples are darker than it by over a level in 255, and no more than half are
// brighter by that much.
pub proof fn median_mode_gives_a_middling_sample(samples: [Color], policy: Policy, top: u16) {
  require samples.size > 0, policy.mode is :median

  spec pixel = picture_pixel(samples, policy, top)
  spec level = 256 * (Int(top) / 255)
  claim samples.has(pixel)
  claim if policy.choose is :middle {
    2 * samples.count(sample => luma(sample) < luma(pixel) - level) < samples.size
      and 2 * samples.count(sample => luma(sample) > luma(pixel) + level) <= samples.size
  }

  some_sample_agrees(samples, policy, top)
  tolerance = tolerance_of(policy, top)
  first_choice_is_a_peer(samples, tolerance, min(Int(top) / 255, tolerance))
  if policy.choose is :middle {
    median_splits(samples, luma(pixel) - level, luma(pixel) + level)
  }
}

pub proof fn frame_order_changes_nothing(a: [Color], b: [Color], policy: Policy, top: u16) {
  require is_permutation(a, b)
  claim picture_pixel(a, policy, top) == picture_pixel(b, policy, top)
  claim map_pixel(a, policy, top) == map_pixel(b, policy, top)
  claim is_replaced(a, policy, top) == is_replaced(b, policy, top)

  tolerance = tolerance_of(policy, top)
  first_choice_ignores_order(a, b, tolerance, min(Int(top) / 255, tolerance))
  commonest_ignores_order(a, b, first_choice(a, policy, top), tolerance)
  rivals_ignore_order(a, b, final_choice(a, policy, top), tolerance)
  agreement_ignores_order(a, b, final_choice(a, policy, top), tolerance)
  average_ignores_order(inliers(a, policy, top), inliers(b, policy, top))
}

// A pixel is flagged exactly when too few samples agree with the chosen one.
pub proof fn flags_are_for_too_few(samples: [Color], policy: Policy, top: u16) {
  spec color = final_choice(samples, policy, top)
  spec agreeing = samples.count(sample => agrees(sample, color, tolerance_of(policy, top)))
  claim (map_pixel(samples, policy, top) == Color { red: 255, green: 0, blue: 0 })
    == (agreeing < policy.min_agreeing)
}

// A pixel where no two frames agree is red, unless one frame is enough.
pub proof fn no_agreement_is_flagged(samples: [Color], policy: Policy, top: u16) {
  spec tolerance = tolerance_of(policy, top)

  require samples.size > 0, policy.min_agreeing >= 2
  require every i in 0..samples.size {
    every j in 0..i { not agrees(samples[i], samples[j], tolerance) }
  }

  claim map_pixel(samples, policy, top) == Color { red: 255, green: 0, blue: 0 }

  some_sample_agrees(samples, policy, top)
  color = final_choice(samples, policy, top)
  if samples.find(color) is some(at) {
    // No sample before the chosen one agrees with it,
    count_range(samples[..at], sample => agrees(sample, color, tolerance))

    // and nor does any after it.
    count_range(samples[at + 1..], sample => agrees(sample, color, tolerance))
    prove samples.count(sample => agrees(sample, color, tolerance)) <= 1
  }
}

// Yellow is only for close calls, so it's never mistaken for a shade of gray.
pub proof fn yellow_is_for_close_calls(samples: [Color], policy: Policy, top: u16) {
  claim (map_pixel(samples, policy, top) == Color { red: 255, green: 255, blue: 0 })
    == is_close_call(samples, policy, top)
}

// Asking for the commonest color never loses a frame's agreement, nor changes a majority's pixel.
pub proof fn commonest_does_no_harm(samples: [Color], usual: Policy, asked: Policy, top: u16) {
  require usual.choose is :middle, asked.choose is :commonest
  require asked.mode == usual.mode, asked.tolerance == usual.tolerance

  spec (before, after) = (inliers(samples, usual, top).size, inliers(samples, asked, top).size)
  claim after >= before
  claim is_replaced(samples, asked, top) == (after > before)
  claim if 2 * before > samples.size {
    picture_pixel(samples, asked, top) == picture_pixel(samples, usual, top)
  }
}

// No passer-by replaces a color that more than half of the frames have.
pub proof fn majority_is_chosen(samples: [Color], color: Color, policy: Policy, top: u16) {
  require 2 * samples.count(sample => sample == color) > samples.size
  claim final_choice(samples, policy, top) == color

  majority_is_median(samples, color)
  count_grows(
    samples,
    sample => sample == color,
    sample => agrees(sample, color, tolerance_of(policy, top)),
  )
}

// However far off the outliers are, they can't pull a pixel away from the chosen sample.
pub proof fn outliers_never_tint(samples: [Color], policy: Policy, top: u16) {
  require samples.size > 0

  spec tolerance = tolerance_of(policy, top)
  claim agrees(picture_pixel(samples, policy, top), final_choice(samples, policy, top), tolerance)

  some_sample_agrees(samples, policy, top)
  average_agrees(inliers(samples, policy, top), final_choice(samples, policy, top), tolerance)
}

// No channel of the picture is above a limit that all of the samples keep to.
pub proof fn picture_stays_in_range(samples: [Color], policy: Policy, top: u16, limit: Int) {
  spec black = Color { red: 0, green: 0, blue: 0 }

  require samples.size > 0, every sample in samples { agrees(sample, black, limit) }

  claim agrees(picture_pixel(samples, policy, top), black, limit)

  some_sample_agrees(samples, policy, top)
  average_agrees(inliers(samples, policy, top), black, limit)
}
