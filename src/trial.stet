// Which of the shoot's frames a trial uses.

// Sorts names in the order that the camera shot them. A run of digits counts as a number, and the
// name itself breaks a tie, as between 7 and 07.
pub fn shooting_order(name: Str) -> (List<u8>, Text) { (with_sortable_numbers(name), name) }

// Rewrites each number as a 0, its length and its digits, so that a longer number sorts later.
fn with_sortable_numbers(name: [u8]) -> List<u8> {
  var key = List<u8>()
  for run in name.chunks_by(byte => byte.is_digit()) {
    if run[0].is_digit() {
      digits = run[run.skip(0, "0")..]
      key.push('0')
      key.put_be64(u64(digits.size))
      key.extend(digits)
    } else {
      key.extend(run)
    }
  }

  key
}
