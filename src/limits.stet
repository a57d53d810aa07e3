// The limits that a question sets on its entry.
import ./prompt { Question }

// As a question's greatest length, this means that there's none.
pub const unlimited: u8 = 255

pub type Limit = least(u8) | most(u8) | digits

fn is_on_keypad(char: Char) -> Bool { char is '0'..='9' | '*' | '#' | '+' }

// The characters that `digits` doesn't allow, in order and with repeats.
pub fn non_digits(entry: [Char]) -> List<Char> { entry.filter(char => not is_on_keypad(char)) }

pub spec fn has_non_digit(entry: [Char]) -> Bool {
  any char in entry { char is not ('0'..='9' | '*' | '#' | '+') }
}

// Whether the question sets this limit, and the entry breaks it.
pub spec fn breaks(entry: [Char], question: Question, limit: Limit) -> Bool {
  match limit {
    :least(least) => least == question.min_length and entry.size < least
    :most(most) => most == question.max_length and most < 255 and entry.size > most
    :digits => question.is_digits_only and has_non_digit(entry)
  }
}

// They're in the order in which they're pointed out.
pub fn broken_by(entry: Str, question: Question) -> List<Limit> {
  claim every limit: Limit {
    result.has(limit) == breaks(entry.char_list(), question, limit)
  }

  chars = entry.char_list()
  var broken = List<Limit>()
  if chars.size < question.min_length { broken.push(:least(question.min_length)) }
  if question.max_length != unlimited and chars.size > question.max_length {
    broken.push(:most(question.max_length))
  }

  if question.is_digits_only and not chars.all(is_on_keypad) { broken.push(:digits) }
  broken
}
