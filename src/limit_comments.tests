// The comments on an entry that breaks its limits: through the real main, against a model, and
// where they meet the masking.
import server/scenarios
import ./entries { Entry }
import ./helpers { checked, decoded, encoded, expect_output, withheld }
import ./secrets { Secrets }

test "an amount is too long, and has more than digits" with scenarios {
  trace = """
    > 80 F2 00 00 00
    < 91 18
    > 80 12 00 00 18
    < D0 16 81 03 01 23 00 82 02 81 82 8D 07 04 41 6D 6F 75 6E 74 91 02 01 06 90 00
    > 80 14 00 00 17 81 03 01 23 00 82 02 82 81 83 01 00 8D 09 04 31 2C 30 30 30 2E 35 30
    < 90 00

    """
  stdout = """
    SIM:   ask "Amount" digits 1-6
    Phone: enter "1,000.50"
    # lines 5-6: the entry's length is 8, and the most is 6
    # lines 5-6: the entry has ",." where only digits are allowed

    """
  expect_output("decode", trace, stdout)
}

test "a number may be too short, right or too long" with scenarios {
  trace = """
    > 80 F2 00 00 00
    < 91 1F
    > 80 12 00 00 1F
    < D0 1D 81 03 01 23 00 82 02 81 82 8D 0E 04 4D 6F 62 69 6C 65 20 6E 75 6D 62 65 72 91 02 0A 0A 90 00
    > 80 14 00 00 18 81 03 01 23 00 82 02 82 81 83 01 00 8D 0A 04 30 32 34 31 32 33 34 35 36
    < 91 1F
    > 80 12 00 00 1F
    < D0 1D 81 03 02 23 00 82 02 81 82 8D 0E 04 4D 6F 62 69 6C 65 20 6E 75 6D 62 65 72 91 02 0A 0A 90 00
    > 80 14 00 00 19 81 03 02 23 00 82 02 82 81 83 01 00 8D 0B 04 30 32 34 31 32 33 34 35 36 37
    < 91 1F
    > 80 12 00 00 1F
    < D0 1D 81 03 03 23 00 82 02 81 82 8D 0E 04 4D 6F 62 69 6C 65 20 6E 75 6D 62 65 72 91 02 0A 0A 90 00
    > 80 14 00 00 1A 81 03 03 23 00 82 02 82 81 83 01 00 8D 0C 04 30 32 34 31 32 33 34 35 36 37 38
    < 91 1F
    > 80 12 00 00 1F
    < D0 1D 81 03 04 23 00 82 02 81 82 8D 0E 04 4D 6F 62 69 6C 65 20 6E 75 6D 62 65 72 91 02 0A 0A 90 00
    > 80 14 00 00 0F 81 03 04 23 00 82 02 82 81 83 01 00 8D 01 04
    < 90 00

    """
  stdout = """
    SIM:   ask "Mobile number" digits 10-10
    Phone: enter "024123456"
    # lines 5-6: the entry's length is 9, and the least is 10
    SIM:   ask "Mobile number" digits 10-10
    Phone: enter "0241234567"
    SIM:   ask "Mobile number" digits 10-10
    Phone: enter "02412345678"
    # lines 13-14: the entry's length is 11, and the most is 10
    SIM:   ask "Mobile number" digits 10-10
    Phone: enter ""
    # lines 17-18: the entry's length is 0, and the least is 10

    """
  expect_output("decode", trace, stdout)
}

test "digits allows a keypad's keys, and other characters are escaped" with scenarios {
  trace = """
    > 80 F2 00 00 00
    < 91 16
    > 80 12 00 00 16
    < D0 14 81 03 01 23 00 82 02 81 82 8D 05 04 43 6F 64 65 91 02 00 14 90 00
    > 80 14 00 00 18 81 03 01 23 00 82 02 82 81 83 01 00 8D 0A 04 2B 32 33 33 2A 31 37 30 23
    < 91 16
    > 80 12 00 00 16
    < D0 14 81 03 02 23 00 82 02 81 82 8D 05 04 43 6F 64 65 91 02 00 14 90 00
    > 80 14 00 00 0F 81 03 02 23 00 82 02 82 81 83 01 00 8D 01 04
    < 91 16
    > 80 12 00 00 16
    < D0 14 81 03 03 23 00 82 02 81 82 8D 05 04 43 6F 64 65 91 02 00 14 90 00
    > 80 14 00 00 1F 81 03 03 23 00 82 02 82 81 83 01 00 8D 11 08 20 B5 00 20 00 35 00 20 00 22 00 78 00 22 00 0A
    < 90 00

    """
  stdout = """
    SIM:   ask "Code" digits 0-20
    Phone: enter "+233*170#"
    SIM:   ask "Code" digits 0-20
    Phone: enter ""
    SIM:   ask "Code" digits 0-20
    Phone: enter "₵ 5 \\"x\\"\\n"
    # lines 13-14: the entry has "₵  \\"x\\"\\n" where only digits are allowed

    """
  expect_output("decode", trace, stdout)
}

test "a length counts characters, not bytes" with scenarios {
  trace = """
    > 80 F2 00 00 00
    < 91 1B
    > 80 12 00 00 1B
    < D0 19 81 03 01 23 01 82 02 81 82 8D 0A 04 52 65 66 65 72 65 6E 63 65 91 02 04 04 90 00
    > 80 14 00 00 16 81 03 01 23 01 82 02 82 81 83 01 00 8D 08 04 1B 65 1B 3C 35 1B 3E
    < 91 1B
    > 80 12 00 00 1B
    < D0 19 81 03 02 23 01 82 02 81 82 8D 0A 04 52 65 66 65 72 65 6E 63 65 91 02 04 04 90 00
    > 80 14 00 00 17 81 03 02 23 01 82 02 82 81 83 01 00 8D 09 08 00 47 00 48 20 B5 00 35
    < 91 1B
    > 80 12 00 00 1B
    < D0 19 81 03 03 23 01 82 02 81 82 8D 0A 04 52 65 66 65 72 65 6E 63 65 91 02 04 04 90 00
    > 80 14 00 00 19 81 03 03 23 01 82 02 82 81 83 01 00 8D 0B 08 01 86 00 66 00 6F 00 72 00 69
    < 90 00

    """
  stdout = """
    SIM:   ask "Reference" 4-4
    Phone: enter "€[5]"
    SIM:   ask "Reference" 4-4
    Phone: enter "GH₵5"
    SIM:   ask "Reference" 4-4
    Phone: enter "Ɔfori"
    # lines 13-14: the entry's length is 5, and the most is 4

    """
  expect_output("decode", trace, stdout)
}

test "255 is no upper limit, but 254 is" with scenarios {
  trace = """
    > 80 F2 00 00 00
    < 91 16
    > 80 12 00 00 16
    < D0 14 81 03 01 23 01 82 02 81 82 8D 05 04 4E 6F 74 65 91 02 01 FF 90 00
    > 90 14 00 00 FF 81 03 01 23 01 82 02 82 81 83 01 00 8D 82 01 01 04{" 61".repeat(238)}
    < 90 00
    > 80 14 00 00 12 61 61 61 61 61 61 61 61 61 61 61 61 61 61 61 61 61 61
    < 91 16
    > 80 12 00 00 16
    < D0 14 81 03 02 23 01 82 02 81 82 8D 05 04 4E 6F 74 65 91 02 01 FE 90 00
    > 90 14 00 00 FF 81 03 02 23 01 82 02 82 81 83 01 00 8D 82 01 01 04{" 61".repeat(238)}
    < 90 00
    > 80 14 00 00 12 61 61 61 61 61 61 61 61 61 61 61 61 61 61 61 61 61 61
    < 90 00

    """
  stdout = """
    SIM:   ask "Note" 1-255
    Phone: enter "{"a".repeat(256)}"
    SIM:   ask "Note" 1-254
    Phone: enter "{"a".repeat(256)}"
    # lines 11-14: the entry's length is 256, and the most is 254

    """
  expect_output("decode", trace, stdout)
}

test "all three comments come in order, with the joined command's lines" with scenarios {
  trace = """
    > 80 F2 00 00 00
    < 91 16
    > 80 12 00 00 16
    < D0 14 81 03 01 23 00 82 02 81 82 8D 05 04 54 69 6C 6C 91 02 06 04 90 00
    > 90 14 00 00 10 81 03 01 23 00 82 02 82 81 83 01 00 8D 06 04 31
    < 90 00
    > 80 14 00 00 04 32 61 34 35
    < 91 14
    > 80 12 00 00 14
    < D0 12 81 03 02 21 80 82 02 81 82 8D 07 04 46 61 69 6C 65 64 90 00
    > 80 14 00 00 0C 81 03 02 21 80 82 02 82 81 83 01 00
    < 90 00

    """
  stdout = """
    # lines 1-2: STATUS
    # lines 3-4: FETCH
    SIM:   ask "Till" digits 6-4
    # lines 5-8: TERMINAL RESPONSE
    Phone: enter "12a45"
    # lines 5-8: the entry's length is 5, and the least is 6
    # lines 5-8: the entry's length is 5, and the most is 4
    # lines 5-8: the entry has "a" where only digits are allowed
    # lines 9-10: FETCH
    SIM:   show "Failed"
    # lines 11-12: TERMINAL RESPONSE
    Phone: ok

    """
  expect_output("decode --commands", trace, stdout)
}

test "a refused or declined response gets no comment" with scenarios {
  trace = """
    > 80 F2 00 00 00
    < 91 18
    > 80 12 00 00 18
    < D0 16 81 03 01 23 00 82 02 81 82 8D 07 04 41 6D 6F 75 6E 74 91 02 01 03 90 00
    > 80 14 00 00 14 81 03 01 23 00 82 02 82 81 83 01 00 8D 06 04 31 32 2E 35 30
    < 6A 80
    > 80 14 00 00 11 81 03 01 23 00 82 02 82 81 83 01 00 8D 03 04 31 32
    < 91 18
    > 80 12 00 00 18
    < D0 16 81 03 02 23 00 82 02 81 82 8D 07 04 41 6D 6F 75 6E 74 91 02 01 03 90 00
    > 80 14 00 00 14 81 03 02 23 00 82 02 82 81 83 01 11 8D 06 04 31 32 2E 35 30
    < 90 00

    """
  stdout = """
    SIM:   ask "Amount" digits 1-3
    # lines 5-6: the SIM refused TERMINAL RESPONSE (6A 80, wrong data)
    Phone: enter "12"
    SIM:   ask "Amount" digits 1-3
    Phone: back

    """
  expect_output("decode", trace, stdout)
}

fn asking(limits: Str, entry: Str) -> Text {
  "SIM: ask \"\" {limits}\n{Event.answered(:entered(Entry { text: entry })).text(Secrets())}\n"
}

// What's printed for a visible entry, if the PIN is only entered later.
fn before_pin(limits: Str, entry: Str, pin: Str) -> List<Text> {
  output = decoded(encoded(asking(limits, entry) + asking("hidden 0-255", pin)))
  lines = output.lines()
  lines[1..lines.size - 2].map(line => copy line)
}

// Each is one character, written as it is between quotes.
table Key         | text: Str | is_digit: Bool {
  zero            | "0"       | true
  nine            | "9"       | true
  star            | "*"       | true
  hash            | "#"       | true
  plus            | "+"       | true
  comma           | ","       | false
  space           | " "       | false
  euro            | "€"       | false
  cedi            | "₵"       | false
  quote           | `\"`      | false
  carriage_return | `\u{d}`   | false
}

type Length = Int where 0 <= it <= 8
type Keys = List<Key> where it.size <= 8
type Attempt { keys: Keys, least: Length, most: Length?, wants_digits: Bool }

fn Attempt.steps(self) -> Text {
  "SIM:   ask \"\"{if @wants_digits { " digits" } else { "" }} {@least}-{@most else 255}\n"
    + "Phone: enter \"{@keys.map(key => key.text).join("")}\"\n"
}

fn Attempt.comments(self) -> List<Text> {
  var out = List<Text>()
  length = @keys.size
  if length < @least {
    out.push("the entry's length is {length}, and the least is {@least}")
  }

  if @most is some(most) and length > most {
    out.push("the entry's length is {length}, and the most is {most}")
  }

  others = @keys.filter(key => not key.is_digit).map(key => key.text).join("")
  if @wants_digits and others != "" {
    out.push("the entry has \"{others}\" where only digits are allowed")
  }

  out
}

test "each entry gets the comments that the model gives for its own question" (
  attempts: List<Attempt>,
) {
  var expected = ""
  for at, attempt in attempts {
    expected.add(attempt.steps())
    for comment in attempt.comments() {
      expected.add("# lines {4 * at + 5}-{4 * at + 6}: {comment}\n")
    }
  }

  expect decoded(encoded(attempts.map(attempt => attempt.steps()).join(""))) == expected
}

test "a hidden entry gets no comment, whichever limit it breaks" {
  expect decoded(encoded(asking("hidden digits 4-6", each("", "482", "4821937", "48k1"))))
    == "SIM:   ask \"\" hidden digits 4-6\nPhone: enter ****\n"
}

test "a PIN that's entered at a visible question gets no comment" {
  pin = each("k4w8e", "4821", "****")
  expect before_pin(each("digits 1-3", "digits 5-5", "digits 9-9"), pin, pin)
    == [`Phone: enter "****"`]
}

test "an entry with a PIN in it gets a comment on just the characters that show" {
  expect before_pin(each("digits 1-3", "digits 20-20"), "1,k4w8e.5", "k4w8e")
    == [`Phone: enter "1,****.5"`, `# lines 5-6: the entry has ",." where only digits are allowed`]
}

test "a comment's characters are masked if they spell a PIN" {
  expect before_pin("digits 1-3", "k4w8e.", "kwe") == [
    `Phone: enter "k4w8e."`,
    "# lines 5-6: the entry's length is 6, and the most is 3",
    `# lines 5-6: the entry has "****." where only digits are allowed`,
  ]
}

test "stars that were really entered aren't taken for a mask" {
  expect before_pin("digits 1-3", "****", "4821")
    == [`Phone: enter "****"`, "# lines 5-6: the entry's length is 4, and the most is 3"]
}

test "if a fault masks every text, no entry gets a comment" {
  captured = encoded(asking("digits 9-3", each("", "****", "k4w8e"))) + "< 90 00"
  expect decoded(captured)
    == "SIM:   ask \"****\" digits 9-3\nPhone: enter \"****\"\n{withheld}"
      + "line 7: the SIM sent a message, but the phone must start every exchange"
}

test "a fault that leaves the texts showing leaves the comments too" {
  captured = encoded(asking("1-3", "1250")) + "> 80F2000000\n< 9110"
  expect decoded(captured).lines()[2] == "# lines 5-6: the entry's length is 4, and the most is 3"
}

// None of these is in the text around a PIN, and the sizes keep each response to one exchange.
type PinKey = Char where it is '4' | '8' | 'k' | 'ɔ' | '"' | '#'
type Pin = List<PinKey> where 1 <= it.size <= 20

test "the output is the same whatever the PIN is, even if a visible entry holds it" (
  pins: [Pin; 2],
  least: u8,
  most: u8,
) {
  around = each("", "1", "1,0")
  limits = "digits {least % 25}-{most % 25}"
  outputs = pins.map(keys => {
    pin = keys.map(key => "{key}").join("")
    visible = asking(limits, "{around}{pin}{around}")
    decoded(encoded(visible + asking("hidden {limits}", pin) + visible))
  })

  expect outputs[0] == outputs[1]
}

test "a dialogue with comments is still a script for its trace" (entry: Text) {
  captured = encoded(asking("digits 9-0", entry + each("", "\r\n\"\\#")))
  expect decoded(captured).contains("the entry's length")
  expect encoded(decoded(captured)) == captured
  expect checked(decoded(captured), captured) == "matched 2, differed 0\n"
}
