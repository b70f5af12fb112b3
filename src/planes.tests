import random
import ./sliced { Groups, any_rows, any_set, members, to_planes }

fn check_keep_near<bits>(groups: Groups, reach: u32, seed: u32) {
  var rng = random.new(seed)
  (rows, before) = (any_rows(edit rng, groups, bits), any_set(edit rng, groups))
  var after = copy before
  keep_near(to_planes<bits>(rows), rows[0], reach, edit after)
  for k in 0..lanes {
    near = members(before, k).filter(frame => (Int(rows[frame][k]) - rows[0][k]).abs() <= reach)
    expect members(after, k) == near
    expect count(after)[k] == near.size
  }
}

test "the samples that are near are those of a plain filter" (
  groups: Groups,
  reach: u16,
  seed: u32,
) {
  check_keep_near<8>(groups, reach >> 8, seed)
  check_keep_near<16>(groups, reach, seed)
  check_keep_near<24>(groups, u32(reach) << 8, seed)
}

test "a sum has just the samples in the set" (groups: Groups, seed: u32) {
  var rng = random.new(seed)
  (rows, set) = (any_rows(edit rng, groups, 16), any_set(edit rng, groups))
  expect sum(to_planes<16>(rows), set)
    == row_of(k => u32(members(set, k).sum(frame => Int(rows[frame][k]))))
}
