// Turns plain numbers into bit planes and back, a bit at a time, for the other tests.
import random
import ./planes { Plane, Row, Values, lanes, row_of, zeros }

// How many groups a test has.
pub type Groups = Int where 1 <= it <= 5

// `rows` has a row for each frame of some whole groups.
pub fn to_planes<bits>(rows: [Row]) -> List<Values<bits>> {
  var values = List.filled(rows.size / 32, [zeros; bits])
  for frame, row in rows {
    for bit in 0..bits {
      for k in 0..lanes {
        values[frame / 32][bit][k] |= ((row[k] >> bit) & 1) << (frame % 32)
      }
    }
  }

  values
}

pub fn value_at<bits>(values: [Values<bits>], frame: Size, lane: Size) -> u32 {
  var value: u32 = 0
  for bit in 0..bits {
    value |= ((values[frame / 32][bit][lane] >> (frame % 32)) & 1) << bit
  }

  value
}

// The frames that a set has for one pixel.
pub fn members(set: [Plane], lane: Size) -> List<Int> {
  List
    .filled_by(32 * set.size, frame => frame)
    .filter(frame => (set[frame / 32][lane] >> (frame % 32)) & 1 == 1)
}

// A set of some of the frames, which has each pixel's first and none of the padding.
pub fn any_subset(edit rng: random.Rng, everyone: [Plane]) -> List<Plane> {
  set = any_set(edit rng, everyone.size)
  List.filled_by(set.size, group => row_of(k => set[group][k] & everyone[group][k]))
}

// Half of the values are at or next to the ends of their range, and so tie.
pub fn any_rows(edit rng: random.Rng, groups: Size, bits: Size) -> List<Row> {
  top = (1 << bits) - 1
  List.filled_by(32 * groups, _ => row_of(_ => {
    u32(if rng.below(2) == 0 { rng.below(top + 1) } else { [0, 1, top - 1, top][rng.below(4)] })
  }))
}

// Each pixel has its first frame, and about half of the others.
pub fn any_set(edit rng: random.Rng, groups: Size) -> List<Plane> {
  List.filled_by(groups, group => row_of(_ => u32(rng.below(1 << 32) | Int(group == 0))))
}
