test "a text has to match whole, and case and spaces count" {
  expect matches("Paid 50", "Paid 50") and matches("", "")
  expect not matches("Paid 50", each("Paid 500", " Paid 50", "paid 50", "Paid  50", ""))
}

test "four or more stars stand for any characters, or none" {
  run = "*".repeat(each(4, 5, 7, 8, 9))
  expect matches("Ref {run}.", "Ref {each("", "7", "GH₵5\nsent.", "*")}.")
  expect not matches("Ref {run}2", "Ref 12.")
}

test "shorter runs are just stars" {
  expect matches("Dial *170# ***", "Dial *170# ***")
  expect not matches("Paid ***", each("Paid 50", "Paid 500", "Paid ****"))
}

test "the pieces around a run can't share a character" {
  expect not matches("ab****bc", "abc")
  expect not matches("****aba****aba****", "ababa")
  expect not matches("****ab****b", "ab")
}

// README.md's rule for stars, a character at a time, trying every length for each run.
fn slowly_matches(pattern: [Char], text: [Char]) -> Bool {
  stars = pattern.find_where(char => char != '*') else pattern.size
  if stars >= 4 {
    for taken in 0..=text.size {
      if slowly_matches(pattern[stars..], text[taken..]) { return true }
    }

    return false
  }

  if pattern.is_empty() { return text.is_empty() }
  text.first() == pattern[0] and slowly_matches(pattern[1..], text[1..])
}

// Every text that's made of at most `most` of the parts.
fn all_texts(parts: [Str], most: Int) -> List<Text> {
  if most == 0 { return [""] }
  all_texts(parts, most - 1).flat_map(start => parts.map(part => "{start}{part}")) + [""]
}

// The two letters end in the same byte.
test "every short pattern and text agree with trying every length for each run" {
  set_time_limit(120s)
  texts = all_texts(["ɔ", "Ô", "*"], 5)
  for pattern in all_texts(["ɔ", "Ô", "*", "****"], 5) {
    for text in texts {
      expect matches(pattern, text) == slowly_matches(pattern.char_list(), text.char_list())
    }
  }
}
