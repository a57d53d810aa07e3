// What the customer enters, and which forms of a hidden entry are masked.
//
// The SIM may repeat an entry a little changed, so `Entry.hide` makes each of these a secret:
// - The entry as it's read, and without a last @ that may be a fill of zeros.
// - Each of those two readings without an end that its echo may lose.
// - At a `digits` question, its digits alone, both whole and cut to the greatest length.
import ./alphabet
import ./limits
import ./prompt { Prompt }
import ./secrets { Secrets }

// Masking fewer of a PIN's digits than this would hide too many other numbers.
const fewest_masked_digits = 4

// A visible entry keeps its second reading too, in case `check` has to hide it.
pub data Entry {
  text: Text,
  unfilled: Text? = none,  // The text without its last @, if that may be a fill of zeros.
}

// Reads the value of a response's text field.
pub fn read(bytes: [u8]) -> Entry {
  text = alphabet.read_text(bytes)
  if not alphabet.may_be_filled_with_zeros(bytes) { return Entry { text } }
  Entry { unfilled: text.trim_suffix("@"), text }
}

// The greatest length of an entry, if the prompt is a `digits` question.
pub fn max_digits_at(shown: Prompt) -> u8? {
  :question(question) = shown else return none
  if question.is_digits_only { question.max_length } else { none }
}

// Makes every form of the entry a secret. `max_digits` has an item for each question that the entry
// may be answering, which is none unless that question is `digits`.
pub fn Entry.hide(self, edit known: Secrets, max_digits: [u8?]) {
  claim is_remembered(self, known)
  claim every length in max_digits {
    if length is some(most) { has_digit_forms(known, @text, most) }
  }

  claim known.include(old known), known.is_incomplete == old known.is_incomplete

  hide_reading(edit known, @text)
  if @unfilled is some(reading) { hide_reading(edit known, reading) }
  for length in max_digits {
    if length is some(most) { hide_digits(edit known, @text, most) }
  }
}

// At the end of an echo, packed text can lose a carriage return as fill, and a label loses its
// padding.
fn hide_reading(edit known: Secrets, reading: Str) {
  known.add(reading.char_list())
  echo = reading.strip_suffix("\r") else alphabet.without_ucs2_padding(reading)
  if echo != reading { known.add(echo.char_list()) }
}

// A SIM may keep just a PIN's digits, or as many of them as fit.
fn hide_digits(edit known: Secrets, text: Str, most: u8) {
  claim has_digit_forms(known, text, most)
  claim known.include(old known), known.is_incomplete == old known.is_incomplete

  digits = text.char_list().filter(char => char is '0'..='9')
  if digits.size < fewest_masked_digits { return }
  if most != limits.unlimited and fewest_masked_digits <= most < digits.size {
    known.add(digits[..most])
  }

  known.add(digits)
}

// Whether each reading of the entry is a secret.
pub spec fn is_remembered(entered: Entry?, known: Secrets) -> Bool {
  if entered is some(entry) {
    known.remember(entry.text) and known.remember(entry.unfilled else "")
  }
}

// Whether the entry's digits are a secret, both whole and cut, wherever that leaves at least four.
spec fn has_digit_forms(known: Secrets, entry: Str, most: u8) -> Bool {
  digits = entry.char_list().filter(char => char is '0'..='9')
  (digits.size < 4 or known.has(digits))
    and if 4 <= most < 255 and most < digits.size { known.has(digits[..most]) }
}

pub spec fn has_digits_of(known: Secrets, entry: Str, shown: Prompt) -> Bool {
  if shown is :question(question) and question.is_digits_only {
    has_digit_forms(known, entry, question.max_length)
  }
}
