import random
import ./planes { lanes }
import ./sliced { Groups, any_rows, any_set, members, to_planes }

fn check_select<bits>(groups: Groups, seed: u32) {
  var rng = random.new(seed)
  (rows, before) = (any_rows(edit rng, groups, bits), any_set(edit rng, groups))
  ranks = row_of(k => u32(rng.below(members(before, k).size)))
  var after = copy before, ranks_after = copy ranks
  found = select(to_planes<bits>(rows), edit after, edit ranks_after)
  for k in 0..lanes {
    values = members(before, k).map(frame => rows[frame][k])
    expect found[k] == values.sorted()[ranks[k]]
    expect members(after, k) == members(before, k).filter(frame => rows[frame][k] == found[k])
    expect ranks_after[k] == ranks[k] - values.count(value => value < found[k])
  }
}

test "selection finds what sorting does, and leaves the samples that tie" (
  groups: Groups,
  seed: u32,
) {
  check_select<8>(groups, seed)
  check_select<16>(groups, seed)
  check_select<24>(groups, seed)
}
