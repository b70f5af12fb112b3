// Why there's just one median, and what follows from that.
part of rules

pub proof fn count_grows<T: Exact>(items: [T], fewer: fn(T) -> Bool, more: fn(T) -> Bool) {
  require every item in items { not fewer(item) or more(item) }
  claim items.count(fewer) <= items.count(more)
}

proof fn one_median(samples: [Color], order: Order, a: Color, b: Color) {
  require is_median_in(samples, order, a), is_median_in(samples, order, b)
  claim place(a, order) >= place(b, order)
}

pub proof fn median_is(samples: [Color], order: Order, color: Color) {
  require is_median_in(samples, order, color)
  claim median_in(samples, order) == color

  found = median_in(samples, order)

  // Neither comes before the other, and different colors never tie.
  one_median(samples, order, color, found)
  one_median(samples, order, found, color)
}

// Lowers the limit until no more than half of the samples are below it.
proof fn median_is_below(samples: [Color], order: Order, limit: Int) {
  require samples.size > 0
  require samples.count(sample => place(sample, order) < limit) > (samples.size - 1) / 2
  decreases max(limit, 0)
  claim is_median_in(samples, order, median_in(samples, order))

  count_range(samples, sample => place(sample, order) < limit)
  prove limit > 0
  if samples.count(sample => place(sample, order) < limit - 1) > (samples.size - 1) / 2 {
    median_is_below(samples, order, limit - 1)
  } else if samples.first_where(sample => place(sample, order) == limit - 1) is some(color) {
    count_same(
      samples,
      sample => place(sample, order) < limit,
      sample => place(sample, order) <= place(color, order),
    )
    count_same(
      samples,
      sample => place(sample, order) < limit - 1,
      sample => place(sample, order) < place(color, order),
    )
  }
}

pub proof fn median_exists(samples: [Color], order: Order) {
  require samples.size > 0
  claim is_median_in(samples, order, median_in(samples, order))

  median_is_below(samples, order, 1 << 56)
}

pub proof fn median_is_its_own_peer(samples: [Color], window: Int) {
  require samples.size > 0, window >= 0
  claim peers_of(samples, median(samples), window).size > 0

  median_exists(samples, :by_brightness)
}

pub proof fn first_choice_is_a_peer(samples: [Color], tolerance: Int, window: Int) {
  require samples.size > 0, window >= 0
  claim samples.has(median(samples)) and samples.has(stand_in(samples, window))
  claim samples.has(median_or_stand_in(samples, tolerance, window))
  claim is_within(
    luma(median_or_stand_in(samples, tolerance, window)),
    luma(median(samples)),
    256 * window,
  )

  median_exists(peers_of(samples, median(samples), window), :by_channels)
}

proof fn median_splits(samples: [Color], low: Int, high: Int) {
  require samples.size > 0, low <= luma(median(samples)) <= high
  claim 2 * samples.count(sample => luma(sample) < low) < samples.size
  claim 2 * samples.count(sample => luma(sample) > high) <= samples.size

  median_exists(samples, :by_brightness)
  center = place(median(samples), :by_brightness)
  count_grows(
    samples,
    sample => luma(sample) < low,
    sample => place(sample, :by_brightness) < center,
  )
}

proof fn majority_is_median(samples: [Color], color: Color) {
  require 2 * samples.count(sample => sample == color) > samples.size
  claim median(samples) == color

  median_is(samples, :by_brightness, color)
}

proof fn median_ignores_order(a: [Color], b: [Color], order: Order) {
  require is_permutation(a, b)
  claim median_in(a, order) == median_in(b, order)

  if a.size > 0 {
    median_exists(a, order)
    color = median_in(a, order)
    median_is(b, order, color)
  }
}

proof fn agreement_ignores_order(a: [Color], b: [Color], color: Color, tolerance: Int) {
  require is_permutation(a, b)

  spec (of_a, of_b) = (agreeing_with(a, color, tolerance), agreeing_with(b, color, tolerance))
  claim is_permutation(of_a, of_b) and of_a.size == of_b.size
}

proof fn first_choice_ignores_order(a: [Color], b: [Color], tolerance: Int, window: Int) {
  require is_permutation(a, b)
  claim median_or_stand_in(a, tolerance, window) == median_or_stand_in(b, tolerance, window)

  color = median(a)
  median_ignores_order(peers_of(a, color, window), peers_of(b, color, window), :by_channels)
  agreement_ignores_order(a, b, color, tolerance)
}

proof fn average_ignores_order(a: [Color], b: [Color]) {
  require is_permutation(a, b)
  claim average(a) == average(b)
}

proof fn channel_agrees(samples: [Color], channel: fn(Color) -> Int, center: u16, tolerance: Int) {
  require samples.size > 0
  require every sample in samples {
    0 <= channel(sample) <= 65_535 and is_within(channel(sample), center, tolerance)
  }

  claim is_within(rounded(samples.sum(channel), samples.size), center, tolerance)
}

proof fn average_agrees(samples: [Color], color: Color, tolerance: Int) {
  require samples.size > 0, every sample in samples { agrees(sample, color, tolerance) }
  claim agrees(average(samples), color, tolerance)

  channel_agrees(samples, sample => Int(sample.red), color.red, tolerance)
  channel_agrees(samples, sample => Int(sample.green), color.green, tolerance)
  channel_agrees(samples, sample => Int(sample.blue), color.blue, tolerance)
}

pub proof fn some_sample_agrees(samples: [Color], policy: Policy, top: u16) {
  require samples.size > 0
  claim samples.has(final_choice(samples, policy, top))
  claim 1 <= inliers(samples, policy, top).size <= samples.size

  tolerance = tolerance_of(policy, top)
  first_choice_is_a_peer(samples, tolerance, min(Int(top) / 255, tolerance))
  commonest_is_a_sample(samples, first_choice(samples, policy, top), tolerance)
}
