// Why three selections in a row find the median.
part of median

// What a selection goes by.
type Key = brightness | red | green | blue

spec fn key_of(color: Color, key: Key) -> Int {
  match key {
    :brightness => luma(color)
    :red => color.red
    :green => color.green
    :blue => color.blue
  }
}

spec fn is_key<bits, width>(
  samples: Samples<bits>,
  values: [Values<width>],
  lane: Lane,
  key: Key,
) -> Bool {
  every frame in 0..group_frames * samples.everyone.size {
    value_of(values, lane, frame) == key_of(samples.color(lane, frame), key)
  }
}

// A batch's state between two selections, and what that means for one pixel.
spec data Search { candidates: [Plane], ranks: Row }
spec data Pool { colors: [Color], rank: Int }

spec fn Search.at<bits>(self, samples: Samples<bits>, lane: Lane) -> Pool {
  Pool { colors: samples.among(@candidates, lane), rank: @ranks[lane] }
}

spec fn with_key(colors: [Color], key: Key, value: Int) -> [Color] {
  colors.filter(color => key_of(color, key) == value)
}

spec fn count_before(colors: [Color], key: Key, value: Int) -> Int {
  colors.count(color => key_of(color, key) < value)
}

spec fn is_narrowing(before: Pool, key: Key, found: Int, after: Pool) -> Bool {
  after.colors == with_key(before.colors, key, found)
    and before.rank == count_before(before.colors, key, found) + after.rank
    and 0 <= after.rank < after.colors.size
}

proof fn narrows_colors<bits, width>(
  samples: Samples<bits>,
  values: [Values<width>],
  lane: Lane,
  key: Key,
  before: Search,
  found: u32,
  after: Search,
) {
  require before.candidates.size == samples.everyone.size, is_key(samples, values, lane, key)
  require is_selection(
    values,
    lane,
    before.candidates,
    before.ranks[lane],
    found,
    after.candidates,
    after.ranks[lane],
  )
  claim is_narrowing(before.at(samples, lane), key, found, after.at(samples, lane))

  set = before.candidates
  among_filters(samples, set, after.candidates, lane, color => key_of(color, key) == found)
  among_has_size(samples, after.candidates, lane)
  among_counts(samples, set, lane, color => key_of(color, key) < found)
  count_same(
    frames_of(set.size),
    frame => has_frame(set, lane, frame) and key_of(samples.color(lane, frame), key) < found,
    frame => has_frame(set, lane, frame) and value_of(values, lane, frame) < found,
  )
}

spec fn keys_of(order: Order) -> [Key; 3] {
  match order {
    :by_brightness => [:brightness, :red, :blue]
    :by_channels => [:red, :green, :blue]
  }
}

// A color comes before another if its first key does, or that ties and its second does, and so on.
proof fn counts_by_keys(colors: [Color], order: Order, keys: [Key; 3], last: Color) {
  require keys == keys_of(order)

  spec once = with_key(colors, keys[0], key_of(last, keys[0]))
  spec twice = with_key(once, keys[1], key_of(last, keys[1]))
  spec before = colors.count(color => place(color, order) < place(last, order))
  claim before
    == count_before(colors, keys[0], key_of(last, keys[0]))
      + count_before(once, keys[1], key_of(last, keys[1]))
      + count_before(twice, keys[2], key_of(last, keys[2]))
  claim colors.count(color => place(color, order) <= place(last, order))
    == before + with_key(twice, keys[2], key_of(last, keys[2])).size

  if colors.size > 0 {
    counts_by_keys(colors[..colors.size - 1], order, keys, last)
    prove colors == colors[..colors.size - 1] + [colors[colors.size - 1]]
    compares_by_keys(colors[colors.size - 1], last, order)
  }
}

proof fn compares_by_keys(a: Color, b: Color, order: Order) {
  spec keys = keys_of(order)
  spec of_a = (key_of(a, keys[0]), key_of(a, keys[1]), key_of(a, keys[2]))
  spec of_b = (key_of(b, keys[0]), key_of(b, keys[1]), key_of(b, keys[2]))
  claim (place(a, order) < place(b, order)) == (of_a < of_b)
  claim (place(a, order) == place(b, order)) == (of_a == of_b)
}

proof fn finds_median(order: Order, pools: [Pool], found: [Int]) {
  spec keys = keys_of(order)

  require pools.size == 4, found.size == 3, pools[0].rank == (pools[0].colors.size - 1) / 2
  require is_narrowing(pools[0], keys[0], found[0], pools[1])
  require is_narrowing(pools[1], keys[1], found[1], pools[2])
  require is_narrowing(pools[2], keys[2], found[2], pools[3])

  spec color = median_in(pools[0].colors, order)
  claim key_of(color, keys[0]) == found[0]
    and key_of(color, keys[1]) == found[1]
    and key_of(color, keys[2]) == found[2]

  last = pools[3].colors[0]
  prove pools[2].colors.has(last) and key_of(last, keys[2]) == found[2]
  prove pools[1].colors.has(last) and key_of(last, keys[1]) == found[1]
  counts_by_keys(pools[0].colors, order, keys, last)
  median_is(pools[0].colors, order, last)
}

proof fn near_are_peers<bits, width>(
  samples: Samples<bits>,
  brightness: [Values<width>],
  lane: Lane,
  center: u32,
  window: u16,
  near: [Plane],
) {
  spec color = median(samples.of(lane))

  require is_key(samples, brightness, lane, :brightness), center == luma(color)
  require near.size == samples.everyone.size
  require center >= 1 << (bits + 8) or every frame in 0..group_frames * near.size {
    has_frame(near, lane, frame)
      == (has_frame(samples.everyone, lane, frame)
        and is_near(value_of(brightness, lane, frame), center, 256 * window))
  }

  claim samples.among(near, lane) == peers_of(samples.of(lane), color, window)
  claim size_of(near, lane) == samples.among(near, lane).size > 0

  everyone_is_each_frame(samples, lane)
  median_exists(samples.of(lane), :by_brightness)
  samples_fit(samples, samples.everyone, lane)
  among_filters(
    samples,
    samples.everyone,
    near,
    lane,
    sample => is_within(luma(sample), luma(color), 256 * window),
  )
  among_has_size(samples, near, lane)
  median_is_its_own_peer(samples.of(lane), window)
}
