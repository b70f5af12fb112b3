import random
import ./planes { lanes }
import ./sliced { Groups, any_rows, any_set, members, to_planes }

fn check_select<bits>(groups: Groups, seed: u32) {
  var rng = random.new(seed)
  (rows, before) = (any_rows(edit rng, groups, bits), any_set(edit rng, groups))
  ranks = row_of(k => u32(rng.below(members(before, k).size)))
  var after = copy before, ranks_after = copy ranks
  found = select(to_planes<bits>(rows), edit after, edit ranks_after)
  for k in 0..lanes {
    values = members(before, k).map(frame => rows[frame][k])
    expect found[k] == values.sorted()[ranks[k]]
    expect members(after, k) == members(before, k).filter(frame => rows[frame][k] == found[k])
    expect ranks_after[k] == ranks[k] - values.count(value => value < found[k])
  }
}

test "selection finds what sorting does, and leaves the samples that tie" (
  groups: Groups,
  seed: u32,
) {
  check_select<8>(groups, seed)
  check_select<16>(groups, seed)
  check_select<24>(groups, seed)
}

fn check_break_tie<bits>(groups: Groups, differing_lane: u8, seed: u32) {
  var rng = random.new(seed)
  var rows = any_rows(edit rng, groups, bits)
  before = any_set(edit rng, groups)

  // Each pixel's candidates are the same, but half the time one of them differs in one bit.
  for k in 0..lanes {
    for frame in members(before, k) { rows[frame][k] = rows[0][k] }
  }

  if differing_lane % 32 < lanes { rows[0][differing_lane % 32] ^= u32(1) << rng.below(bits) }
  values = to_planes<bits>(rows)
  start = row_of(k => u32([0, members(before, k).size - 1][rng.below(2)]))
  var (quick, quick_ranks, full, full_ranks) = (copy before, copy start, copy before, copy start)
  expect break_tie(values, edit quick, edit quick_ranks)
    == select(values, edit full, edit full_ranks)
  expect (quick, quick_ranks) == (full, full_ranks)
}

test "breaking a tie does what selection does" (groups: Groups, differing_lane: u8, seed: u32) {
  check_break_tie<8>(groups, differing_lane, seed)
  check_break_tie<16>(groups, differing_lane, seed)
}
