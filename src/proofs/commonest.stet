// Why a running best over the frames is the leader.
part of commonest

// A set has none of the padding in its last group.
spec fn has_only_frames(set: [Plane], frames: Int) -> Bool {
  every k in 0..lanes {
    every frame in frames..group_frames * set.size { not has_frame(set, k, frame) }
  }
}

// This color and count lead the voters in the first few frames, or are black and 0 if there are
// none.
spec fn leads_first<bits>(
  samples: Samples<bits>,
  voters: [Plane],
  lane: Lane,
  tolerance: Int,
  frames: Int,
  color: Color,
  count: Int,
) -> Bool {
  opaque

  pool = samples.among(voters, lane)
  if count == 0 {
    return color == Color { red: 0, green: 0, blue: 0 }
      and every frame in 0..frames { not has_frame(voters, lane, frame) }
  }

  pool.has(color) and count == support(pool, color, tolerance) and every frame in 0..frames {
    not has_frame(voters, lane, frame) or leads(pool, color, samples.color(lane, frame), tolerance)
  }
}

proof fn darker_comes_first(one: Color, other: Color) {
  claim one.is_darker_than(other) == (place(one, :by_brightness) < place(other, :by_brightness))
}

proof fn leads_one_more<bits>(
  samples: Samples<bits>,
  voters: [Plane],
  lane: Lane,
  tolerance: u16,
  frame: Size,
  color: Color,
  count: Int,
) {
  spec (pool, next) = (samples.among(voters, lane), samples.color(lane, frame))
  spec votes = support(pool, next, tolerance)

  require leads_first(samples, voters, lane, tolerance, frame, color, count)

  claim if has_frame(voters, lane, frame)
      and (votes > count
        or (votes == count and place(next, :by_brightness) < place(color, :by_brightness))) {
    leads_first(samples, voters, lane, tolerance, frame + 1, next, votes)
  } else {
    leads_first(samples, voters, lane, tolerance, frame + 1, color, count)
  }

  if has_frame(voters, lane, frame) { among_has_frame(samples, voters, lane, frame) }
}

proof fn leads_all<bits>(
  samples: Samples<bits>,
  voters: [Plane],
  lane: Lane,
  tolerance: u16,
  color: Color,
  count: Int,
) {
  spec pool = samples.among(voters, lane)

  require has_only_frames(voters, samples.frames)
  require leads_first(samples, voters, lane, tolerance, samples.frames, color, count)

  claim color == leader(pool, tolerance) and count == support(pool, color, tolerance)

  if count == 0 {
    among_all(samples, voters, lane, _ => false)
  } else {
    among_all(samples, voters, lane, other => leads(pool, color, other, tolerance))
    leader_is(pool, color, tolerance)
  }
}
