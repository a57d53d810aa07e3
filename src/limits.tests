fn asking(min_length: u8, max_length: u8, is_digits_only: Bool = false) -> Question {
  Question { text: "", is_hidden: false, is_digits_only, min_length, max_length }
}

test "a length counts characters, and may equal either limit" {
  char = each("7", "€", "₵", "😀")
  expect broken_by(char, asking(2, 3)) == [:least(2)]
  expect broken_by(char.repeat(each(2, 3)), asking(2, 3)) == []
  expect broken_by(char.repeat(4), asking(2, 3)) == [:most(3)]
}

test "255 is no limit as a greatest length, but is one as a least length" {
  expect broken_by("7".repeat(256), asking(0, 255)) == []
  expect broken_by("7".repeat(each(255, 256)), asking(0, 254)) == [:most(254)]
  expect broken_by("7".repeat(254), asking(255, 255)) == [:least(255)]
}

test "digits allows just what a keypad has" {
  for code in 0..=255 {
    entry = "{Char(u8(code))}"
    expect broken_by(entry, asking(1, 1, is_digits_only: true)).is_empty()
      == "0123456789*#+".contains(entry)
  }

  expect non_digits("1,000,٣.5".char_list()) == ",,٣.".char_list()
}

test "an entry can break every limit at once" {
  expect broken_by("12a45", asking(6, 4, is_digits_only: true)) == [:least(6), :most(4), :digits]
}
