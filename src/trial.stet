// Which of the shoot's frames a trial uses.
import cli

// A trial uses one frame in this many.
pub type Step = Int where it >= 1

// Returns the shoot's first frame, and one in `step` after it. The frames may be in any order.
pub fn used_frames(frames: [cli.File], step: Step) -> List<cli.File> {
  // An ordinary run uses them all, so it needn't know their order.
  if step == 1 { return copy frames }

  shoot = frames.sorted_by(frame => shooting_order(frame.text()))
  List.filled_by(shoot.size.ceil_div(step), index => shoot[index * step])
}

// Sorts names in the order that the camera shot them. A run of digits counts as a number, and the
// name itself breaks a tie, as between 7 and 07.
fn shooting_order(name: Str) -> (List<u8>, Text) { (with_sortable_numbers(name), name) }

// Rewrites each number as a 0, its length and its digits, so that a longer number sorts later.
fn with_sortable_numbers(name: [u8]) -> List<u8> {
  var key = List<u8>()
  for run in name.chunks_by(byte => byte.is_digit()) {
    if run[0].is_digit() {
      digits = run[run.skip(0, "0")..]
      key.push('0')
      key.put_be64(u64(digits.size))
      key.extend(digits)
    } else {
      key.extend(run)
    }
  }

  key
}
