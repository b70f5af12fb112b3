// Why there's just one leader, and what follows from that.
part of rules

// The leader among the first few samples, going by their support among all of them.
spec fn leader_so_far(samples: [Color], tolerance: Int, done: Int) -> Color {
  require 1 <= done <= samples.size
  claim samples.has(result)
  claim every index in 0..done { leads(samples, result, samples[index], tolerance) }

  last = samples[done - 1]
  if done == 1 { return last }
  earlier = leader_so_far(samples, tolerance, done - 1)
  if leads(samples, earlier, last, tolerance) { earlier } else { last }
}

pub proof fn leader_exists(samples: [Color], tolerance: Int) {
  require samples.size > 0
  claim is_leader(samples, leader(samples, tolerance), tolerance)

  prove is_leader(samples, leader_so_far(samples, tolerance, samples.size), tolerance)
}

pub proof fn leader_is(samples: [Color], color: Color, tolerance: Int) {
  require is_leader(samples, color, tolerance)
  claim leader(samples, tolerance) == color

  // Each leads the other, and different colors never tie.
  leader_exists(samples, tolerance)
  found = leader(samples, tolerance)
  prove leads(samples, color, found, tolerance) and leads(samples, found, color, tolerance)
}

pub proof fn candidate_is_a_sample(samples: [Color], tolerance: Int) {
  require samples.size > 0, tolerance >= 0
  claim samples.has(leader(samples, tolerance))
  claim support(samples, leader(samples, tolerance), tolerance) > 0
  claim samples.has(candidate(samples, tolerance))

  leader_exists(samples, tolerance)
  median_exists(agreeing_with(samples, leader(samples, tolerance), tolerance), :by_brightness)
}

pub proof fn commonest_is_a_sample(samples: [Color], first: Color, tolerance: Int) {
  require samples.has(first), tolerance >= 0
  claim samples.has(commonest(samples, first, tolerance))

  candidate_is_a_sample(samples, tolerance)
}

// If any of the far samples is a rival, their leader is.
pub proof fn leader_is_the_best_rival(samples: [Color], color: Color, tolerance: Int) {
  require samples.has(color), tolerance >= 0

  spec far = far_from(samples, color, tolerance)
  claim has_rival(samples, color, tolerance)
    == (2 * support(far, leader(far, tolerance), tolerance) >= support(samples, color, tolerance))

  if far.size > 0 { leader_exists(far, tolerance) }
}

proof fn leader_ignores_order(a: [Color], b: [Color], tolerance: Int) {
  require is_permutation(a, b)
  claim leader(a, tolerance) == leader(b, tolerance)

  if a.size > 0 {
    leader_exists(a, tolerance)
    color = leader(a, tolerance)
    agreement_ignores_order(a, b, color, tolerance)
    leader_is(b, color, tolerance)
  }
}

proof fn commonest_ignores_order(a: [Color], b: [Color], first: Color, tolerance: Int) {
  require is_permutation(a, b)
  claim commonest(a, first, tolerance) == commonest(b, first, tolerance)

  leader_ignores_order(a, b, tolerance)
  color = leader(a, tolerance)
  agreement_ignores_order(a, b, color, tolerance)
  median_ignores_order(
    agreeing_with(a, color, tolerance),
    agreeing_with(b, color, tolerance),
    :by_brightness,
  )
}

proof fn rivals_ignore_order(a: [Color], b: [Color], color: Color, tolerance: Int) {
  require is_permutation(a, b)
  claim has_rival(a, color, tolerance) == has_rival(b, color, tolerance)

  (of_a, of_b) = (far_from(a, color, tolerance), far_from(b, color, tolerance))
  prove is_permutation(of_a, of_b)
  agreement_ignores_order(a, b, color, tolerance)
}
