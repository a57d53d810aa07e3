// The comments on an entry that breaks its limits: against a model, and where they meet the
// masking.
import ./dialogue { Event }
import ./entries { Entry }
import ./helpers { checked, decoded, encoded, withheld }
import ./secrets { Secrets }

fn asking(limits: Str, entry: Str) -> Text {
  "SIM: ask \"\" {limits}\n{Event.answered(:entered(Entry { text: entry })).text(Secrets())}\n"
}

// What's printed for a visible entry, if the PIN is only entered later.
fn before_pin(limits: Str, entry: Str, pin: Str) -> List<Text> {
  output = decoded(encoded(asking(limits, entry) + asking("hidden 0-255", pin)))
  lines = output.lines()
  lines[1..lines.size - 2].map(line => copy line)
}

// Each is one character, written as it is between quotes.
table Key         | text: Str | is_digit: Bool {
  zero            | "0"       | true
  nine            | "9"       | true
  star            | "*"       | true
  hash            | "#"       | true
  plus            | "+"       | true
  comma           | ","       | false
  space           | " "       | false
  euro            | "€"       | false
  cedi            | "₵"       | false
  quote           | `\"`      | false
  carriage_return | `\u{d}`   | false
}

type Length = Int where 0 <= it <= 8
type Keys = List<Key> where it.size <= 8
type Attempt { keys: Keys, least: Length, most: Length?, wants_digits: Bool }

fn Attempt.steps(self) -> Text {
  "SIM:   ask \"\"{if @wants_digits { " digits" } else { "" }} {@least}-{@most else 255}\n"
    + "Phone: enter \"{@keys.map(key => key.text).join("")}\"\n"
}

fn Attempt.comments(self) -> List<Text> {
  var out = List<Text>()
  length = @keys.size
  if length < @least {
    out.push("the entry's length is {length}, and the least is {@least}")
  }

  if @most is some(most) and length > most {
    out.push("the entry's length is {length}, and the most is {most}")
  }

  others = @keys.filter(key => not key.is_digit).map(key => key.text).join("")
  if @wants_digits and others != "" {
    out.push("the entry has \"{others}\" where only digits are allowed")
  }

  out
}

test "each entry gets the comments that the model gives for its own question" (
  attempts: List<Attempt>,
) {
  var expected = ""
  for at, attempt in attempts {
    expected.add(attempt.steps())
    for comment in attempt.comments() {
      expected.add("# lines {4 * at + 5}-{4 * at + 6}: {comment}\n")
    }
  }

  expect decoded(encoded(attempts.map(attempt => attempt.steps()).join(""))) == expected
}

test "a hidden entry gets no comment, whichever limit it breaks" {
  expect decoded(encoded(asking("hidden digits 4-6", each("", "482", "4821937", "48k1"))))
    == "SIM:   ask \"\" hidden digits 4-6\nPhone: enter ****\n"
}

test "a PIN that's entered at a visible question gets no comment" {
  pin = each("k4w8e", "4821", "****")
  expect before_pin(each("digits 1-3", "digits 5-5", "digits 9-9"), pin, pin)
    == [`Phone: enter "****"`]
}

test "an entry with a PIN in it gets a comment on just the characters that show" {
  expect before_pin(each("digits 1-3", "digits 20-20"), "1,k4w8e.5", "k4w8e")
    == [`Phone: enter "1,****.5"`, `# lines 5-6: the entry has ",." where only digits are allowed`]
}

test "a comment's characters are masked if they spell a PIN" {
  expect before_pin("digits 1-3", "k4w8e.", "kwe") == [
    `Phone: enter "k4w8e."`,
    "# lines 5-6: the entry's length is 6, and the most is 3",
    `# lines 5-6: the entry has "****." where only digits are allowed`,
  ]
}

test "stars that were really entered aren't taken for a mask" {
  expect before_pin("digits 1-3", "****", "4821")
    == [`Phone: enter "****"`, "# lines 5-6: the entry's length is 4, and the most is 3"]
}

test "if a fault masks every text, no entry gets a comment" {
  captured = encoded(asking("digits 9-3", each("", "****", "k4w8e"))) + "< 90 00"
  expect decoded(captured)
    == "SIM:   ask \"****\" digits 9-3\nPhone: enter \"****\"\n{withheld}"
      + "line 7: the SIM sent a message, but the phone must start every exchange"
}

test "a fault that leaves the texts showing leaves the comments too" {
  captured = encoded(asking("1-3", "1250")) + "> 80F2000000\n< 9110"
  expect decoded(captured).lines()[2] == "# lines 5-6: the entry's length is 4, and the most is 3"
}

// None of these is in the text around a PIN, and the sizes keep each response to one exchange.
type PinKey = Char where it is '4' | '8' | 'k' | 'ɔ' | '"' | '#'
type Pin = List<PinKey> where 1 <= it.size <= 20

test "the output is the same whatever the PIN is, even if a visible entry holds it" (
  pins: [Pin; 2],
  least: u8,
  most: u8,
) {
  around = each("", "1", "1,0")
  limits = "digits {least % 25}-{most % 25}"
  outputs = pins.map(keys => {
    pin = keys.map(key => "{key}").join("")
    visible = asking(limits, "{around}{pin}{around}")
    decoded(encoded(visible + asking("hidden {limits}", pin) + visible))
  })

  expect outputs[0] == outputs[1]
}

test "a dialogue with comments is still a script for its trace" (entry: Text) {
  captured = encoded(asking("digits 9-0", entry + each("", "\r\n\"\\#")))
  expect decoded(captured).contains("the entry's length")
  expect encoded(decoded(captured)) == captured
  expect checked(decoded(captured), captured) == "matched 2, differed 0\n"
}
