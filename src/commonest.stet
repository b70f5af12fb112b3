// Finds the commonest color among each pixel's samples, and its rivals, for `--choose commonest`.
//
// Every sample is put to a poll of all the others, so the time grows with the square of the number
// of frames. The polls are on bit planes too, and take a step for 512 pairs of samples at once.
part proofs/commonest

import ./agreement { poll }
import ./choice { Choices, Chooser }
import ./color { Color }
import ./planes {
  Lane, Plane, Row, all_or_none, group_frames, has_frame, lanes, row_of, without, zeros,
}
import ./policy { majority }
import ./rules {
  agrees, far_from, has_rival, leader, leader_is, leader_is_the_best_rival, leads, place, support,
}
import ./strip { FrameCount }
import ./tile {
  Samples, among_all, among_filters, among_has_frame, color_at, color_in, everyone_is_each_frame,
  is_color,
}

// Where no majority agrees with a pixel's first choice, replaces it with the median of the samples
// that agree with their leader, if more agree with that. `firsts` is what the chooser just
// returned.
pub simd fn prefer_commonest<bits>(
  samples: Samples<bits>,
  firsts: Choices,
  edit chooser: Chooser<bits>,
) -> Choices {
  proved require chooser.agreeing.size == samples.everyone.size
  proved require every k in 0..lanes {
    chooser.has_chosen(samples, firsts, k, color_in(firsts.colors, k))
  }

  claim never panics
  claim chooser.tolerance == old chooser.tolerance and chooser.window == old chooser.window
  claim chooser.agreeing.size == old chooser.agreeing.size
  claim every k in 0..lanes {
    color = rules.commonest(samples.of(k), color_in(firsts.colors, k), chooser.tolerance)
    chooser.has_chosen(samples, result, k, color)
  }

  prove every k in 0..lanes {
    first = color_in(firsts.colors, k)
    samples.of(k).size == samples.frames
      and (2 * firsts.agreeing[k] <= samples.frames
        or rules.commonest(samples.of(k), first, chooser.tolerance) == first)
  } by {
    everyone_is_each_frame(samples, k)
  }

  if firsts.have_majorities(samples.frames) { return firsts }

  prove every k in 0..lanes {
    all = samples.of(k)
    all.has(leader(all, chooser.tolerance))
      and support(all, leader(all, chooser.tolerance), chooser.tolerance) > 0
      and all.has(rules.candidate(all, chooser.tolerance))
  } by {
    rules.candidate_is_a_sample(samples.of(k), chooser.tolerance)
  }

  led = leaders(samples, samples.everyone, chooser.tolerance, edit chooser.scratch())
  candidates = chooser.poll(samples, chooser.medians_near(samples, led.colors))
  prove every k in 0..lanes {
    candidates.has(
      k,
      rules.candidate(samples.of(k), chooser.tolerance),
      samples.of(k),
      chooser.tolerance,
    )
  }

  wins = row_of(k => all_or_none(candidates.outvotes(firsts, k, samples.frames)))
  colors = firsts.replaced_by(candidates, wins).colors
  prove every k in 0..lanes {
    color = rules.commonest(samples.of(k), color_in(firsts.colors, k), chooser.tolerance)
    is_color(colors, k, color) and samples.of(k).has(color)
  }

  chooser.poll(samples, colors)
}

// Returns the voter that most voters agree with, and their number. Of several, it's the darkest. A
// pixel that has no voters gets a count of 0. `agreeing` is scratch space.
simd fn leaders<bits>(
  samples: Samples<bits>,
  voters: [Plane],
  tolerance: u16,
  edit agreeing: [Plane],
) -> Choices {
  proved require voters.size == samples.everyone.size, agreeing.size == voters.size
  proved require has_only_frames(voters, samples.frames)
  claim never panics
  claim every k in 0..lanes {
    pool = samples.among(voters, k)
    result.has(k, leader(pool, tolerance), pool, tolerance)
  }

  var best = Choices { colors: [zeros; 3], agreeing: zeros }
  for frame in 0..samples.frames {
    invariant every k in 0..lanes {
      color = color_in(best.colors, k)
      is_color(best.colors, k, color)
        and leads_first(samples, voters, k, tolerance, frame, color, best.agreeing[k])
    }

    colors = samples.colors(frame)
    next = Choices { colors, agreeing: poll(samples, voters, colors, tolerance, edit agreeing) }
    prove every k in 0..lanes {
      next.has(k, samples.color(k, frame), samples.among(voters, k), tolerance)
    } by {
      everyone_is_each_frame(samples, k)
    }

    spec before = best
    (group, slot) = (voters[frame / group_frames], u32(1) << (frame % group_frames))
    wins = row_of(k => all_or_none((group[k] & slot != 0) & is_ahead(next, best, k)))
    best = best.replaced_by(next, wins)
    prove every k in 0..lanes {
      color = color_in(best.colors, k)
      is_color(best.colors, k, color)
        and leads_first(samples, voters, k, tolerance, frame + 1, color, best.agreeing[k])
    } by {
      prove (group[k] & slot != 0) == has_frame(voters, k, frame)
      darker_comes_first(color_in(colors, k), color_in(before.colors, k))
      leads_one_more(
        samples,
        voters,
        k,
        tolerance,
        frame,
        color_in(before.colors, k),
        before.agreeing[k],
      )
    }
  }

  prove every k in 0..lanes {
    pool = samples.among(voters, k)
    best.has(k, leader(pool, tolerance), pool, tolerance)
  } by {
    leads_all(samples, voters, k, tolerance, color_in(best.colors, k), best.agreeing[k])
  }

  best
}

// Returns a row that isn't 0 for each pixel whose choice has enough frames agreeing, but no
// majority, and a rival.
pub simd fn close_calls<bits>(
  samples: Samples<bits>,
  choices: Choices,
  tolerance: u16,
  min_agreeing: FrameCount,
) -> Row {
  proved require every k in 0..lanes {
    color = color_in(choices.colors, k)
    samples.of(k).has(color) and choices.has(k, color, samples.of(k), tolerance)
  }

  claim never panics
  claim every k in 0..lanes {
    (result[k] != 0)
      == (choices.agreeing[k] >= min_agreeing
        and 2 * choices.agreeing[k] <= samples.frames
        and has_rival(samples.of(k), color_in(choices.colors, k), tolerance))
  }

  (fewest, enough) = (u32(min_agreeing), u32(majority(samples.frames)))
  is_open =
    row_of(k => all_or_none((choices.agreeing[k] >= fewest) & (choices.agreeing[k] < enough)))
  if is_open == zeros { return zeros }

  var near = List.filled(samples.everyone.size, zeros)
  _ = poll(samples, samples.everyone, choices.colors, 2 * u32(tolerance), edit near)
  far = without(samples.everyone, near)
  prove every k in 0..lanes {
    samples.among(far, k) == far_from(samples.of(k), color_in(choices.colors, k), tolerance)
  } by {
    color = color_in(choices.colors, k)
    among_filters(
      samples,
      samples.everyone,
      far,
      k,
      sample => not agrees(sample, color, 2 * Int(tolerance)),
    )
  }

  // If any of the far samples is a rival, their leader is.
  rivals = leaders(samples, far, tolerance, edit near)
  prove every k in 0..lanes {
    has_rival(samples.of(k), color_in(choices.colors, k), tolerance)
        == (2 * rivals.agreeing[k] >= choices.agreeing[k])
      and rivals.agreeing[k] <= samples.frames
  } by {
    everyone_is_each_frame(samples, k)
    leader_is_the_best_rival(samples.of(k), color_in(choices.colors, k), tolerance)
  }

  row_of(k => is_open[k] & all_or_none(2 * rivals.agreeing[k] >= choices.agreeing[k]))
}

// More samples agree with one color than with the other, or as many and it's darker.
inline fn is_ahead(one: Choices, other: Choices, lane: Lane) -> Bool {
  (votes, to_beat) = (one.agreeing[lane], other.agreeing[lane])
  is_darker = color_at(one.colors, lane).is_darker_than(color_at(other.colors, lane))
  (votes > to_beat) | ((votes == to_beat) & is_darker)
}
