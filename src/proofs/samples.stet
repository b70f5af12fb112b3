// How sets of frames stand for lists of colors.
part of tile

proof fn mask_has_low_bits(count: Int, slot: Int) {
  require 1 <= count <= 32, 0 <= slot < 32
  claim has_bit(u32((1 << count) - 1), slot) == (slot < count)
}

spec fn among_first<bits>(
  samples: Samples<bits>,
  set: [Plane],
  lane: Lane,
  frames: Int,
) -> [Color] {
  if frames <= 0 { return [] }
  earlier = among_first(samples, set, lane, frames - 1)
  if has_frame(set, lane, frames - 1) {
    earlier + [samples.color(lane, frames - 1)]
  } else {
    earlier
  }
}

// The padding is left out, and each frame is there once.
pub proof fn everyone_is_each_frame<bits>(samples: Samples<bits>, lane: Lane) {
  claim samples.of(lane).size == samples.frames
  claim every frame in 0..samples.frames { samples.of(lane)[frame] == samples.color(lane, frame) }

  prove every frames in 0..=group_frames * samples.everyone.size {
    colors = among_first(samples, samples.everyone, lane, frames)
    colors.size == min(frames, samples.frames)
      and every frame in 0..colors.size { colors[frame] == samples.color(lane, frame) }
  }
}

pub proof fn samples_fit<bits>(samples: Samples<bits>, set: [Plane], lane: Lane) {
  claim every color in samples.among(set, lane) {
    color.red < 1 << bits and color.green < 1 << bits and color.blue < 1 << bits
  }

  unfold samples.among(set, lane)
}

pub proof fn among_has_size<bits>(samples: Samples<bits>, set: [Plane], lane: Lane) {
  claim samples.among(set, lane).size == size_of(set, lane)

  prove every frames in 0..=group_frames * set.size {
    among_first(samples, set, lane, frames).size
      == range_list(0, frames).count(frame => has_frame(set, lane, frame))
  }
}

pub proof fn among_filters<bits>(
  samples: Samples<bits>,
  set: [Plane],
  subset: [Plane],
  lane: Lane,
  test: fn(Color) -> Bool,
) {
  require subset.size == set.size
  require every frame in 0..group_frames * set.size {
    has_frame(subset, lane, frame)
      == (has_frame(set, lane, frame) and test(samples.color(lane, frame)))
  }

  claim samples.among(subset, lane) == samples.among(set, lane).filter(test)

  prove every frames in 0..=group_frames * set.size {
    among_first(samples, subset, lane, frames)
      == among_first(samples, set, lane, frames).filter(test)
  }
}

proof fn among_sums_channel<bits>(
  samples: Samples<bits>,
  set: [Plane],
  lane: Lane,
  values: [Values<bits>],
  channel: fn(Color) -> Int,
) {
  require every frame in 0..group_frames * set.size {
    value_of(values, lane, frame) == channel(samples.color(lane, frame))
  }

  claim samples.among(set, lane).sum(channel) == sum_of(values, set, lane)

  prove every frames in 0..=group_frames * set.size {
    among_first(samples, set, lane, frames).sum(channel) == range_list(0, frames).sum(frame => {
      if has_frame(set, lane, frame) { Int(value_of(values, lane, frame)) } else { 0 }
    })
  }
}

pub proof fn among_sums<bits>(samples: Samples<bits>, set: [Plane], lane: Lane) {
  spec colors = samples.among(set, lane)
  claim colors.sum(color => Int(color.red)) == sum_of(samples.channel(0), set, lane)
  claim colors.sum(color => Int(color.green)) == sum_of(samples.channel(1), set, lane)
  claim colors.sum(color => Int(color.blue)) == sum_of(samples.channel(2), set, lane)

  among_sums_channel(samples, set, lane, samples.channel(0), color => Int(color.red))
  among_sums_channel(samples, set, lane, samples.channel(1), color => Int(color.green))
  among_sums_channel(samples, set, lane, samples.channel(2), color => Int(color.blue))
}

pub proof fn among_counts<bits>(
  samples: Samples<bits>,
  set: [Plane],
  lane: Lane,
  test: fn(Color) -> Bool,
) {
  claim samples.among(set, lane).count(test) == frames_of(set.size).count(frame => {
    has_frame(set, lane, frame) and test(samples.color(lane, frame))
  })

  prove every frames in 0..=group_frames * set.size {
    among_first(samples, set, lane, frames).count(test) == range_list(0, frames).count(frame => {
      has_frame(set, lane, frame) and test(samples.color(lane, frame))
    })
  }
}

pub proof fn among_has_frame<bits>(samples: Samples<bits>, set: [Plane], lane: Lane, frame: Int) {
  require has_frame(set, lane, frame)
  claim samples.among(set, lane).has(samples.color(lane, frame))
}

pub proof fn among_all<bits>(
  samples: Samples<bits>,
  set: [Plane],
  lane: Lane,
  test: fn(Color) -> Bool,
) {
  require every frame in 0..group_frames * set.size {
    not has_frame(set, lane, frame) or test(samples.color(lane, frame))
  }

  claim every color in samples.among(set, lane) { test(color) }

  prove every frames in 0..=group_frames * set.size {
    every color in among_first(samples, set, lane, frames) { test(color) }
  }
}
