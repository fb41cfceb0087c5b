// The numbers in a label, which are its runs of the digits 0 to 9. They may be of any length.

const digits = ascii_set("0123456789")
const zeros = ascii_set("0")

// The digits of the number that starts at `at`, without leading zeros. Leaves `at` just past it.
fn read_number(label: [u8], edit at: Size) -> [u8] {
  require at <= label.size
  claim never panics

  start = label.skip(at, zeros)
  at = label.skip(start, digits)
  label[start..at]
}

// Whether `a` has the lower number, at the first place where their values differ. It's none if
// there's no such place, or if the labels differ in anything but their numbers.
pub fn is_lower(a: [u8], b: [u8]) -> Bool? {
  claim never panics
  claim terminates

  var in_a: Size = 0, in_b: Size = 0, verdict: Bool? = none
  while in_a < a.size and in_b < b.size {
    decreases a.size - in_a

    if a[in_a].is_digit() and b[in_b].is_digit() {
      (left, right) = (read_number(a, edit in_a), read_number(b, edit in_b))
      if verdict is none and left != right { verdict = (left.size, left) < (right.size, right) }
    } else if a[in_a] == b[in_b] {
      in_a += 1
      in_b += 1
    } else {
      return none
    }
  }

  if in_a == a.size and in_b == b.size { verdict } else { none }
}
