// What the program should make, worked out the slow and obvious way. It calls none of the
// program's code.
import ./color { Color }
import ./policy { Policy }
import ./scenes { Scene, rgb }
import ./stack { Counts }

pub data Expected { picture: List<Color>, map: List<Color>, counts: Counts }

pub fn plain_stack(scene: Scene, policy: Policy) -> Expected {
  var expected = Expected { picture: [], map: [], counts: Counts {} }
  for pixel in 0..scene.format.width * scene.format.height {
    samples = scene.samples(pixel)
    tolerance = Int(policy.tolerance) * scene.format.max_value / 255
    first = plain_choice(samples, tolerance, scene.format.max_value / 255)
    replacement = match policy.choose {
      :middle => none
      :commonest => plain_replacement(samples, first, tolerance)
    }

    if replacement is not none { expected.counts.replaced += 1 }
    chosen = replacement else first
    agreeing = plain_agreeing(samples, chosen, tolerance)
    expected.picture.push(match policy.mode {
      :median => chosen
      :mean => plain_mean(agreeing)
    })

    if agreeing.size < policy.min_agreeing {
      expected.map.push(rgb(255, 0, 0))
      expected.counts.flagged += 1
    } else if policy.choose is :commonest
        and 2 * agreeing.size <= samples.size
        and has_plain_rival(samples, chosen, tolerance) {
      expected.map.push(rgb(255, 255, 0))
      expected.counts.close_calls += 1
    } else {
      gray = 255 - 255 * agreeing.size / samples.size
      expected.map.push(rgb(gray, gray, gray))
    }
  }

  expected
}

pub fn plain_median(samples: [Color]) -> Color { darkest_first(samples)[(samples.size - 1) / 2] }

fn darkest_first(samples: [Color]) -> List<Color> {
  samples.sorted_by(sample => (luma(sample), sample.red, sample.blue, sample.green))
}

// The sort is stable, so of those that most samples agree with, the darkest stays first.
pub fn plain_leader(samples: [Color], tolerance: Int) -> Color {
  darkest_first(samples)
    .map(sample => (sample, plain_agreeing(samples, sample, tolerance).size))
    .sorted_by(((_, support)) => -support)[0].0
}

// Brightness, in 256ths of a channel's unit.
pub fn luma(color: Color) -> Int {
  54 * Int(color.red) + 183 * Int(color.green) + 19 * Int(color.blue)
}

fn plain_choice(samples: [Color], tolerance: Int, one_level: Int) -> Color {
  median = plain_median(samples)
  with_median = plain_agreeing(samples, median, tolerance)
  if 2 * with_median.size > samples.size { return median }

  window = min(one_level, tolerance)
  peers = samples.filter(sample => (luma(sample) - luma(median)).abs() <= 256 * window)
  stand_in =
    peers.sorted_by(sample => (sample.red, sample.green, sample.blue))[(peers.size - 1) / 2]
  with_stand_in = plain_agreeing(samples, stand_in, tolerance)
  is_another_color = plain_agreeing([stand_in], median, window).is_empty()
  if is_another_color and with_stand_in.size > with_median.size { stand_in } else { median }
}

fn plain_replacement(samples: [Color], first: Color, tolerance: Int) -> Color? {
  support = plain_agreeing(samples, first, tolerance).size
  if 2 * support > samples.size { return none }

  candidate = plain_median(plain_agreeing(samples, plain_leader(samples, tolerance), tolerance))
  if plain_agreeing(samples, candidate, tolerance).size > support { candidate } else { none }
}

fn has_plain_rival(samples: [Color], chosen: Color, tolerance: Int) -> Bool {
  support = plain_agreeing(samples, chosen, tolerance).size
  far = samples.filter(sample => plain_agreeing([sample], chosen, 2 * tolerance).is_empty())
  far.any(sample => 2 * plain_agreeing(far, sample, tolerance).size >= support)
}

pub fn plain_agreeing(samples: [Color], chosen: Color, tolerance: Int) -> List<Color> {
  samples.filter(sample => {
    (Int(sample.red) - chosen.red).abs() <= tolerance
      and (Int(sample.green) - chosen.green).abs() <= tolerance
      and (Int(sample.blue) - chosen.blue).abs() <= tolerance
  })
}

pub fn plain_mean(samples: [Color]) -> Color {
  Color {
    red: nearest(samples.sum(sample => Int(sample.red)), samples.size),
    green: nearest(samples.sum(sample => Int(sample.green)), samples.size),
    blue: nearest(samples.sum(sample => Int(sample.blue)), samples.size),
  }
}

fn nearest(sum: Int, count: Int) -> u16 { u16(sum / count + Int(2 * (sum % count) >= count)) }
