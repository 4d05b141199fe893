// Finds things in a text that a script has made up, so that no offset is counted by hand.

// Returns the start and the end of each place where the part is.
pub fn ranges_of(part: Str, text: Str) -> List<(Int, Int)> {
  var ranges = List<(Int, Int)>(), done = 0
  while text.bytes[done..].find_bytes(part) is some(distance) {
    start = done + distance
    done = start + part.size
    ranges.push((start, done))
  }

  ranges
}
