// A PIN that the SIM repeats without its other characters, or cut to its question's length.
import server/scenarios { CommandResult }
import ./helpers { checked, decoded, encoded, expect_check, expect_output, hex }
import ./wire { Carrier, Wire }

test "a PIN's digits are masked, whole and cut, if there are four" with scenarios {
  trace = """
    > 80 F2 00 00 00
    < 91 15
    > 80 12 00 00 15
    < D0 13 81 03 01 23 04 82 02 81 82 8D 04 04 50 49 4E 91 02 04 04 90 00
    > 80 14 00 00 14 81 03 01 23 04 82 02 82 81 83 01 00 8D 06 04 34 38 32 31 00
    < 91 1D
    > 80 12 00 00 1D
    < D0 1B 81 03 02 21 80 82 02 81 82 8D 10 04 50 49 4E 20 73 65 74 20 74 6F 20 34 38 32 31 90 00
    > 80 14 00 00 0C 81 03 02 21 80 82 02 82 81 83 01 00
    < 91 15
    > 80 12 00 00 15
    < D0 13 81 03 03 23 04 82 02 81 82 8D 04 04 50 49 4E 91 02 04 06 90 00
    > 80 14 00 00 14 81 03 03 23 04 82 02 82 81 83 01 00 8D 06 04 37 33 39 35 23
    < 91 1D
    > 80 12 00 00 1D
    < D0 1B 81 03 04 21 80 82 02 81 82 8D 10 04 50 49 4E 20 73 65 74 20 74 6F 20 37 33 39 35 90 00
    > 80 14 00 00 0C 81 03 04 21 80 82 02 82 81 83 01 00
    < 91 15
    > 80 12 00 00 15
    < D0 13 81 03 05 23 04 82 02 81 82 8D 04 04 50 49 4E 91 02 04 04 90 00
    > 80 14 00 00 15 81 03 05 23 04 82 02 82 81 83 01 00 8D 07 04 36 30 20 35 31 37
    < 93 00
    > 80 14 00 00 12 81 03 05 23 04 82 02 82 81 83 01 00 8D 04 04 39 33 23
    < 91 3C
    > 80 12 00 00 3C
    < D0 3A 81 03 06 21 80 82 02 81 82 8D 2F 04 4E 6F 74 20 36 30 20 35 31 37 2C 20 36 30 35 31 37 2C 20 36 30 35 31 20 6F 72 20 39 33 23 2E 20 43 61 6C 6C 20 36 30 35 20 6F 72 20 39 33 90 00
    > 80 14 00 00 0C 81 03 06 21 80 82 02 82 81 83 01 00
    < 91 16
    > 80 12 00 00 16
    < D0 14 81 03 07 23 05 82 02 81 82 8D 05 04 57 6F 72 64 91 02 04 08 90 00
    > 80 14 00 00 17 81 03 07 23 05 82 02 82 81 83 01 00 8D 09 04 6B 6F 66 69 32 30 32 37
    < 91 24
    > 80 12 00 00 24
    < D0 22 81 03 08 21 80 82 02 81 82 8D 17 04 6B 6F 66 69 32 30 32 37 20 73 61 76 65 64 20 69 6E 20 32 30 32 37 90 00
    > 80 14 00 00 0C 81 03 08 21 80 82 02 82 81 83 01 00
    < 90 00

    """
  stdout = """
    SIM:   ask "PIN" hidden digits 4-4
    Phone: enter ****
    SIM:   show "PIN set to ****"
    Phone: ok
    SIM:   ask "PIN" hidden digits 4-6
    Phone: enter ****
    SIM:   show "PIN set to ****"
    Phone: ok
    SIM:   ask "PIN" hidden digits 4-4
    # lines 21-22: the SIM refused TERMINAL RESPONSE (93 00, busy)
    Phone: enter ****
    SIM:   show "Not ****, ****, **** or ****. Call 605 or 93"
    Phone: ok
    SIM:   ask "Word" hidden 4-8
    Phone: enter ****
    SIM:   show "**** saved in 2027"
    Phone: ok

    """
  expect_output("decode", trace, stdout)
}

test "check masks the digits of both files' PINs" with scenarios {
  script = """
    SIM: ask "PIN" hidden digits 4-4
    Phone: enter "48217"
    SIM: show "PIN set to 4821"
    Phone: ok

    """
  trace = """
    > 80 F2 00 00 00
    < 91 15
    > 80 12 00 00 15
    < D0 13 81 03 01 23 00 82 02 81 82 8D 04 04 50 49 4E 91 02 04 04 90 00
    > 80 14 00 00 14 81 03 01 23 00 82 02 82 81 83 01 00 8D 06 04 37 33 39 35 23
    < 91 19
    > 80 12 00 00 19
    < D0 17 81 03 02 21 80 82 02 81 82 8D 0C 04 50 49 4E 20 69 73 20 37 33 39 35 90 00
    > 80 14 00 00 0C 81 03 02 21 80 82 02 82 81 83 01 00
    < 90 00

    """
  stdout = """
    script line 1, trace line 3
    - SIM:   ask "PIN" hidden digits 4-4
    + SIM:   ask "PIN" digits 4-4
    script line 3, trace line 7
    - SIM:   show "PIN set to ****"
    + SIM:   show "PIN is ****"
    matched 2, differed 2

    """
  expect_check("want.script", script, trace, CommandResult { exit_code: 3, stdout })
}

// What a phone may send after a digit.
table Extra | text: Str {
  nothing   | ""
  hash      | "#"
  zero_byte | "@"
  space     | " "
  arabic    | "٣"
}

type Digit = Int where 0 <= it <= 9
type Pin { keys: [(Digit, Extra); 8], wants_digits: Bool }

// An entry and its question. The echo has the entry, and each way to cut its digits.
data Attempt { entry: Text, wants_digits: Bool, most: u8, echo: Text, masked_echo: Text }

fn slowly_masked(text: Str, forms: [Text]) -> Text {
  chars = text.char_list()
  var is_covered = List.filled(chars.size, false), out = ""
  for at, char in chars {
    for form in forms.map(form => form.char_list()) {
      if chars[at..].first_items(form.size) != form { continue }
      for i in at..at + form.size { is_covered[i] = true }
    }

    if not is_covered[at] {
      out.push_char(char)
    } else if at == 0 or not is_covered[at - 1] {
      out.add("****")
    }
  }

  out
}

fn Pin.attempt(self, count: Size, most: u8) -> Attempt {
  entry = @keys[..count].map(((digit, extra)) => "{digit}{extra.text}").join("")
  cuts = List.filled_by(count + 1, size => @keys[..size].map(key => "{key.0}").join(""))
  var forms: List<Text> = [entry]
  if @wants_digits and count >= 4 { forms.push(cuts[count]) }
  if @wants_digits and 4 <= most < count { forms.push(cuts[most]) }
  echo = "{entry}{cuts.join("x")}"
  Attempt {
    entry,
    wants_digits: @wants_digits,
    most,
    echo,
    masked_echo: slowly_masked(echo, forms),
  }
}

fn Pin.attempts(self) -> List<Attempt> {
  [3, 4, 5, 8].flat_map(count => [0, 3, 4, 5, 255].map(most => @attempt(count, u8(most))))
}

// The ways in which an entry can reach the SIM. The first two columns are the bits of the qualifier
// that are damaged. A late response comes when the next question is already open.
table Route    | in_prompt: u8 | in_response: u8 | outcome: u8 | carrier: Carrier {
  accepted     | 0x00          | 0x00            | 0x00        | :response
  gone_back    | 0x00          | 0x00            | 0x11        | :response
  refused      | 0x00          | 0x00            | 0x00        | :refused
  late         | 0x00          | 0x00            | 0x00        | :refused
  unknown      | 0x00          | 0x00            | 0x00        | :unknown
  bad_prompt   | 0x05          | 0x00            | 0x00        | :refused
  bad_response | 0x00          | 0x05            | 0x00        | :refused
}

fn Attempt.captured(self, route: Route) -> Text {
  qualifier: u8 = if @wants_digits { 0x04 } else { 0x05 }
  var out = Wire()
  out.restart_and_fetch(concat([
    hex("81030123"),
    [qualifier ^ route.in_prompt],
    hex("8D00 910200"),
    [@most],
  ]))
  if route is :late { out.restart_and_fetch(hex("8103022301 8D00 91020006")) }
  sent = concat([hex("81030123"), [qualifier ^ route.in_response], hex("8301"), [route.outcome]])
  out.respond(sent + wire.text_field(@entry, :gsm), route.carrier)
  out.restart_and_fetch(hex("8103032180") + wire.text_field(@echo, :gsm))
  out.trace()
}

test "decode masks just a PIN and its two forms, however it reaches the SIM" (pin: Pin) {
  for route in Route.all {
    // After damage, one of the prompt and the response still says that it's hidden and digits.
    wants_digits = pin.wants_digits or route is :bad_prompt | :bad_response
    for attempt in Pin { ..pin, wants_digits }.attempts() {
      expect decoded(attempt.captured(route)).lines().last()
        == "SIM:   show \"{attempt.masked_echo}\""
    }
  }
}

test "check masks just a PIN and its two forms, by its own question in either file" (pin: Pin) {
  other = "SIM: ask \"\" hidden {each("0-9", "digits 0-6")}\nPhone: enter \"\"\nSIM: show \"\""
  hidden = each("", "hidden")
  for attempt in pin.attempts() {
    own =
      "SIM: ask \"\" {hidden} {if attempt.wants_digits { "digits" } else { "" }} 0-{attempt.most}\n"
        + "Phone: enter \"{attempt.entry}\"\nSIM: show \"{attempt.echo}\""
    expect checked(own, encoded(other)).contains("- SIM:   show \"{attempt.masked_echo}\"")
    expect checked(other, encoded(own)).contains("+ SIM:   show \"{attempt.masked_echo}\"")
  }
}

test "a PIN's digits are masked, and not cut, if the capture lacks its question" {
  var out = Wire()
  out.respond(hex("8103012304 830100") + wire.text_field("48217#", :gsm), :refused)
  out.restart_and_fetch(hex("8103022180") + wire.text_field("48217 4821", :gsm))
  expect decoded(out.trace()).lines().last() == `SIM:   show "**** 4821"`
}

test "a greatest length of 255 cuts nothing" {
  (most, is_cut) = each((254, true), (255, false))
  echo = "7".repeat(most)
  script = "SIM: ask \"\" hidden digits 0-{most}\nPhone: enter \"{echo}4\"\nSIM: show \"{echo}\""
  expect decoded(encoded(script)).lines().last()
    == "SIM:   show \"{if is_cut { "****" } else { echo }}\""
}

test "a late PIN is cut to the length of the latest question with its number" with scenarios {
  trace = """
    > 80 F2 00 00 00
    < 91 18
    > 80 12 00 00 18
    < D0 16 81 03 01 23 00 82 02 81 82 8D 07 04 41 6D 6F 75 6E 74 91 02 01 06 90 00
    > 80 14 00 00 11 81 03 01 23 00 82 02 82 81 83 01 00 8D 03 04 35 30
    < 90 00
    > 80 10 00 00 04 FF FF FF FF
    < 91 15
    > 80 12 00 00 15
    < D0 13 81 03 01 23 04 82 02 81 82 8D 04 04 50 49 4E 91 02 04 04 90 00
    > 80 10 00 00 04 FF FF FF FF
    < 90 00
    > 80 14 00 00 14 81 03 01 23 04 82 02 82 81 83 01 00 8D 06 04 37 33 39 35 32
    < 93 00
    > 80 F2 00 00 00
    < 91 16
    > 80 12 00 00 16
    < D0 14 81 03 02 21 80 82 02 81 82 8D 09 04 4E 6F 74 20 37 33 39 35 90 00
    > 80 14 00 00 0C 81 03 02 21 80 82 02 82 81 83 01 00
    < 90 00

    """
  stdout = """
    SIM:   ask "Amount" digits 1-6
    Phone: enter "50"
    Phone: start
    SIM:   ask "PIN" hidden digits 4-4
    Phone: start
    # lines 13-14: the SIM refused TERMINAL RESPONSE (93 00, busy)
    SIM:   show "Not ****"
    Phone: ok

    """
  expect_output("decode", trace, stdout)
}
