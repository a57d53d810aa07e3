// Matches a text against a script's, in which a run of four or more stars stands for anything.
//
// It compares bytes. That's the same as comparing characters, since in UTF-8 no character's bytes
// can be found inside another's.

part proofs/wildcard

const shortest_run: Str = "****"

// Whether the pattern matches the whole text. It takes linear time, since it never backtracks: the
// first place where a piece fits leaves the most room for the pieces after it.
pub fn matches(pattern: [u8], text: [u8]) -> Bool {
  claim result == fits(pattern, text, 0)

  first_run = pattern.find_bytes(shortest_run) else return pattern == text
  if not text.starts_with(pattern[..first_run]) { return false }
  var rest = without_leading_stars(pattern[first_run..]), from = first_run
  while rest.find_bytes(shortest_run) is some(run) {
    invariant 0 <= from <= text.size, fits(pattern, text, 0) == fits_later(rest, text, from)

    proof first_place_will_do(rest, text, from, run)
    gap = text[from..].find_bytes(rest[..run]) else return false
    from += gap + run
    rest = without_leading_stars(rest[run..])
  }

  proof last_piece_is_the_end(rest, text, from)
  text[from..].ends_with(rest)
}

fn without_leading_stars(pattern: [u8]) -> [u8] {
  claim result == after_stars(pattern)

  pattern[pattern.find_where(byte => byte != '*') else pattern.size..]
}
