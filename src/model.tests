// What the program should make, worked out the slow and obvious way. It calls none of the
// program's code.
import ./color { Color }
import ./policy { Policy }
import ./scenes { Scene, rgb }

pub data Expected { picture: List<Color>, map: List<Color>, flagged: Size }

pub fn plain_stack(scene: Scene, policy: Policy) -> Expected {
  var expected = Expected { picture: [], map: [], flagged: 0 }
  for pixel in 0..scene.format.width * scene.format.height {
    samples = scene.samples(pixel)
    agreeing = plain_agreeing(samples, Int(policy.tolerance) * scene.format.max_value / 255)
    expected.picture.push(match policy.mode {
      :median => plain_median(samples)
      :mean => plain_mean(agreeing)
    })

    if agreeing.size < policy.min_agreeing {
      expected.map.push(rgb(255, 0, 0))
      expected.flagged += 1
    } else {
      gray = 255 - 255 * agreeing.size / samples.size
      expected.map.push(rgb(gray, gray, gray))
    }
  }

  expected
}

pub fn plain_median(samples: [Color]) -> Color {
  in_order = samples.sorted_by(sample => {
    (red, green, blue) = (Int(sample.red), Int(sample.green), Int(sample.blue))
    (54 * red + 183 * green + 19 * blue, red, blue, green)
  })

  in_order[(samples.size - 1) / 2]
}

pub fn plain_agreeing(samples: [Color], tolerance: Int) -> List<Color> {
  median = plain_median(samples)
  samples.filter(sample => {
    (Int(sample.red) - median.red).abs() <= tolerance
      and (Int(sample.green) - median.green).abs() <= tolerance
      and (Int(sample.blue) - median.blue).abs() <= tolerance
  })
}

pub fn plain_mean(samples: [Color]) -> Color {
  Color {
    red: nearest(samples.sum(sample => Int(sample.red)), samples.size),
    green: nearest(samples.sum(sample => Int(sample.green)), samples.size),
    blue: nearest(samples.sum(sample => Int(sample.blue)), samples.size),
  }
}

fn nearest(sum: Int, count: Int) -> u16 { u16(sum / count + Int(2 * (sum % count) >= count)) }
