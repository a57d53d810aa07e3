// Proves that taking each piece at its first place gives the same answer as trying every length for
// every run of stars.
part of wildcard

spec fn after_stars(pattern: [u8]) -> [u8] {
  pattern[pattern.find_where(byte => byte != '*') else pattern.size..]
}

// Whether the pattern matches all of the text from this position on.
pub spec fn fits(pattern: [u8], text: [u8], start: Int) -> Bool {
  decreases 2 * pattern.size

  if pattern.find_bytes("****") is some(run) {
    appears_at(text, pattern[..run], start)
      and fits_later(after_stars(pattern[run..]), text, start + run)
  } else {
    appears_at(text, pattern, start) and start + pattern.size == text.size
  }
}

// The same, after a run of stars has taken any number of bytes.
spec fn fits_later(pattern: [u8], text: [u8], from: Int) -> Bool {
  decreases 2 * pattern.size + 1

  any start in from..=text.size { fits(pattern, text, start) }
}

proof fn first_place_will_do(pattern: [u8], text: [u8], from: Int, run: Int) {
  require 0 <= from <= text.size, pattern.find_bytes("****") == run

  claim fits_later(pattern, text, from)
    == (text[from..].find_bytes(pattern[..run]) is some(gap)
      and fits_later(after_stars(pattern[run..]), text, from + gap + run))

  if text[from..].find_bytes(pattern[..run]) is some(gap) {
    prove fits(pattern, text, from + gap)
      == fits_later(after_stars(pattern[run..]), text, from + gap + run)
  }
}

proof fn last_piece_is_the_end(piece: [u8], text: [u8], from: Int) {
  require 0 <= from <= text.size, piece.find_bytes("****") is none

  claim fits_later(piece, text, from) == text[from..].ends_with(piece)

  prove text[from..].ends_with(piece)
    == (from <= text.size - piece.size and fits(piece, text, text.size - piece.size))
}
