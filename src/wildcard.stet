// Matches a text against a script's, in which a run of four or more stars stands for anything.
//
// It compares bytes. That's the same as comparing characters, since in UTF-8 no character's bytes
// can be found inside another's.

const shortest_run: Str = "****"

// Whether the pattern matches the whole text. It takes linear time, since it never backtracks: the
// first place where a piece fits leaves the most room for the pieces after it.
pub fn matches(pattern: [u8], text: [u8]) -> Bool {
  first_run = pattern.find_bytes(shortest_run) else return pattern == text
  var unmatched = text.strip_prefix(pattern[..first_run]) else return false
  var rest = without_leading_stars(pattern[first_run..])
  while rest.find_bytes(shortest_run) is some(run) {
    at = unmatched.find_bytes(rest[..run]) else return false
    unmatched = unmatched[at + run..]
    rest = without_leading_stars(rest[run..])
  }

  unmatched.ends_with(rest)
}

fn without_leading_stars(pattern: [u8]) -> [u8] {
  pattern[pattern.find_where(byte => byte != '*') else pattern.size..]
}
