fn masked(text: Str, entries: [Str]) -> Text {
  var secrets = Secrets(), out = ""
  for entry in entries { secrets.add(entry.char_list()) }
  for char in secrets.masked(text.char_list()) { out.push_char(char) }
  out
}

expect masked("PIN 4821, again 4821.", ["4821"]) == "PIN ****, again ****."
expect masked("ɛyɛ kɔkɔɔ", ["kɔkɔɔ"]) == "ɛyɛ ****"
expect masked("dial 7*3#, or 7*3", ["7*3#"]) == "dial ****, or 7*3"
expect masked("482", ["4821", ""]) == "482"

test "entries that overlap or hold each other leave no part showing" {
  expect masked("a123456b", ["1234", "3456"]) == "a****b"
  expect masked("a123456b", ["123", "123456"]) == "a****b"
  expect masked("a11111b", ["1111"]) == "a****b"
}

test "an entry of any length is masked, at the end of a text too" {
  entry = "0123456789abcdef"[..each(1..=16)]
  expect masked("{entry}, {entry}", [entry, "01234567x", "0x"]) == "****, ****"
}

// With so few letters, entries often occur and overlap.
type Letter = a | b | c

fn spelled(letters: [Letter]) -> Text { letters.map(letter => letter.name).join("") }

test "masking agrees with marking every occurrence" (
  letters: List<Letter>,
  pins: List<List<Letter>>,
) {
  text = spelled(letters)
  entries = pins.map(pin => spelled(pin))
  var marked = copy text.bytes
  for entry in entries {
    for at in 0..text.size {
      if text[at..].starts_with(entry) { marked[at..at + entry.size].fill('*') }
    }
  }

  var expected = copy (marked.utf8() else panic("it's ASCII"))
  while expected.contains("**") { expected = expected.replace("**", "*") }
  expect masked(text, entries.map(entry => entry[..])) == expected.replace("*", "****")
}
