// Which of the shoot's frames a run uses. An ordinary run uses them all, and a trial skips some.
part proofs/trial

import cli
import io
import ./frames { Frames, room_for_open_files }

// A trial uses one frame in this many.
pub type Step = Int where it >= 1

// These are the listed frames that a run with this step should use, in order.
pub spec fn are_used(opened: Frames, listed: [cli.File], step: Step) -> Bool {
  used = used_frames(listed, step)
  opened.count == used.size
    and every index, frame in used { opened.name(index) == frame.path().display() }
}

// Every name leads to something. Either all of the frames were opened, or each was looked up.
pub spec fn are_all_there(listed: [cli.File], opened: Frames) -> Bool {
  opened.count == listed.size or every frame in listed { io.stat(frame.path()) returned some(_) }
}

// Opens the frames that a run uses, and fails if any listed name leads to nothing.
pub fn open_used(listed: [cli.File], step: Step) -> Frames {
  // An ordinary run finds that out as it opens each frame. A trial has to look the names up, or a
  // stray word could pass for a frame that it skips.
  is_trial = step > 1
  if is_trial { refuse_missing(listed) }

  Frames.open(used_frames(listed, step).map(frame => frame.path()), room_for_open_files())
}

fn refuse_missing(frames: [cli.File]) {
  for frame in frames {
    if io.stat(frame.path()) is none { fail io.error(frame.path(), :missing) }
  }
}

// Returns the shoot's first frame, and one in `step` after it. The frames may be in any order.
fn used_frames(frames: [cli.File], step: Step) -> List<cli.File> {
  claim result.size == frames.size.ceil_div(step)
  claim if step == 1 { identical(result, frames) }
  claim if step > 1 {
    every index, frame in result { identical(frame, as_shot(frames)[index * step]) }
  }

  // An ordinary run uses them all, so it needn't know their order.
  if step == 1 { return copy frames }

  shoot = as_shot(frames)
  List.filled_by(shoot.size.ceil_div(step), index => shoot[index * step])
}

// However the frames are listed, the same ones are used.
pub proof fn listing_changes_nothing(a: [cli.File], b: [cli.File], step: Step) {
  require is_permutation(names(a), names(b))

  // This only rules out a name whose key wouldn't fit in a list.
  require every frame in b { shooting_order(frame.text()) returns _ }
  claim is_permutation(names(used_frames(a, step)), names(used_frames(b, step)))

  if as_shot(a) returns of_a and as_shot(b) returns of_b {
    permutation_map(of_a, a, frame => frame.text())
    permutation_map(of_b, b, frame => frame.text())
    only_one_order(names(of_a), names(of_b))
    prove if step > 1 { names(used_frames(a, step)) == names(used_frames(b, step)) }
  }
}

spec fn names(frames: [cli.File]) -> [Str] { frames.map(frame => frame.text()) }

spec fn shot_before(a: Str, b: Str) -> Bool { shooting_order(a) < shooting_order(b) }

fn as_shot(frames: [cli.File]) -> List<cli.File> {
  claim is_permutation(result, frames)
  claim result.sorted((a, b) => shot_before(a.text(), b.text()))

  frames.sorted_by(frame => shooting_order(frame.text()))
}

// Sorts names in the order that the camera shot them. A run of digits counts as a number, and the
// name itself breaks a tie, as between 7 and 07.
fn shooting_order(name: Str) -> (List<u8>, Text) {
  claim result.1 == name

  (with_sortable_numbers(name), name)
}

// Rewrites each number as a 0, its length and its digits, so that a longer number sorts later.
fn with_sortable_numbers(name: [u8]) -> List<u8> {
  var key = List<u8>()
  for run in name.chunks_by(byte => byte.is_digit()) {
    if run[0].is_digit() {
      digits = run[run.skip(0, "0")..]
      key.push('0')
      key.put_be64(u64(digits.size))
      key.extend(digits)
    } else {
      key.extend(run)
    }
  }

  key
}
