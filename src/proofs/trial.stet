// Why a list of names has only one shooting order.
part of trial

proof fn only_one_order(a: [Str], b: [Str]) {
  require is_permutation(a, b), a.sorted(shot_before), b.sorted(shot_before)
  require every name in b { shooting_order(name) returns _ }
  claim a == b

  // Different names never tie, since each is a part of its own key.
  prove every index in 1..b.size {
    shot_before(b[index - 1], b[index]) or b[index - 1] == b[index]
  } by {
    prove not shot_before(b[index], b[index - 1])
  }
}
