// Which of the shoot's frames a trial uses.
part proofs/trial

import cli

// A trial uses one frame in this many.
pub type Step = Int where it >= 1

// Returns the shoot's first frame, and one in `step` after it. The frames may be in any order.
pub fn used_frames(frames: [cli.File], step: Step) -> List<cli.File> {
  claim result.size == frames.size.ceil_div(step)
  claim if step == 1 { identical(result, frames) }
  claim if step > 1 {
    every index, frame in result { identical(frame, as_shot(frames)[index * step]) }
  }

  // An ordinary run uses them all, so it needn't know their order.
  if step == 1 { return copy frames }

  shoot = as_shot(frames)
  List.filled_by(shoot.size.ceil_div(step), index => shoot[index * step])
}

// However the frames are listed, the same ones are used.
pub proof fn listing_changes_nothing(a: [cli.File], b: [cli.File], step: Step) {
  require is_permutation(names(a), names(b))

  // This only rules out a name whose key wouldn't fit in a list.
  require every frame in b { shooting_order(frame.text()) returns _ }
  claim is_permutation(names(used_frames(a, step)), names(used_frames(b, step)))

  if as_shot(a) returns of_a and as_shot(b) returns of_b {
    permutation_map(of_a, a, frame => frame.text())
    permutation_map(of_b, b, frame => frame.text())
    only_one_order(names(of_a), names(of_b))
    prove if step > 1 { names(used_frames(a, step)) == names(used_frames(b, step)) }
  }
}

spec fn names(frames: [cli.File]) -> [Str] { frames.map(frame => frame.text()) }

spec fn shot_before(a: Str, b: Str) -> Bool { shooting_order(a) < shooting_order(b) }

fn as_shot(frames: [cli.File]) -> List<cli.File> {
  claim is_permutation(result, frames)
  claim result.sorted((a, b) => shot_before(a.text(), b.text()))

  frames.sorted_by(frame => shooting_order(frame.text()))
}

// Sorts names in the order that the camera shot them. A run of digits counts as a number, and the
// name itself breaks a tie, as between 7 and 07.
fn shooting_order(name: Str) -> (List<u8>, Text) {
  claim result.1 == name

  (with_sortable_numbers(name), name)
}

// Rewrites each number as a 0, its length and its digits, so that a longer number sorts later.
fn with_sortable_numbers(name: [u8]) -> List<u8> {
  var key = List<u8>()
  for run in name.chunks_by(byte => byte.is_digit()) {
    if run[0].is_digit() {
      digits = run[run.skip(0, "0")..]
      key.push('0')
      key.put_be64(u64(digits.size))
      key.extend(digits)
    } else {
      key.extend(run)
    }
  }

  key
}
