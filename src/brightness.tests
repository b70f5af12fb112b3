import random
import ./color { Color }
import ./planes { lanes }
import ./sliced { any_rows, to_planes, value_at }

fn check_weigh<bits>(seed: u32) {
  var rng = random.new(seed), brightness = List.filled(2, [zeros; bits + 8])
  (reds, greens, blues) =
    (any_rows(edit rng, 2, bits), any_rows(edit rng, 2, bits), any_rows(edit rng, 2, bits))
  weigh(to_planes<bits>(reds), to_planes<bits>(greens), to_planes<bits>(blues), edit brightness)
  for frame in 0..reds.size {
    for k in 0..lanes {
      color = Color {
        red: u16(reds[frame][k]),
        green: u16(greens[frame][k]),
        blue: u16(blues[frame][k]),
      }

      expect value_at(brightness, frame, k) == color.brightness()
    }
  }
}

test "the adders give each color's brightness" (seed: u32) {
  check_weigh<8>(seed)
  check_weigh<16>(seed)
}
