// What the program should make, worked out the slow and obvious way. It calls none of the
// program's code.
import ./color { Color }

pub fn plain_median(samples: [Color]) -> Color {
  in_order = samples.sorted_by(sample => {
    (red, green, blue) = (Int(sample.red), Int(sample.green), Int(sample.blue))
    (54 * red + 183 * green + 19 * blue, red, blue, green)
  })

  in_order[(samples.size - 1) / 2]
}
