// Characters that take no room on a terminal.
import server/scenarios { CommandResult }
import ./dialogue { Event }
import ./helpers { checked, decoded, encoded, expect_check, expect_output }
import ./secrets { Secrets }

test "invisible characters are escaped in an entry, its comment and a notice" with scenarios {
  trace = """
    > 80 F2 00 00 00
    < 91 18
    > 80 12 00 00 18
    < D0 16 81 03 01 23 00 82 02 81 82 8D 07 04 41 6D 6F 75 6E 74 91 02 01 06 90 00
    > 80 14 00 00 15 81 03 01 23 00 82 02 82 81 83 01 00 8D 07 08 FE FF 00 35 00 30
    < 91 34
    > 80 12 00 00 34
    < D0 32 81 03 02 21 80 82 02 81 82 8D 27 08 00 53 00 65 00 6E 00 64 00 20 00 6D 00 6F 00 AD 00 6E 00 65 00 79 20 0B 20 0C 20 0D 20 60 00 20 00 47 00 48 20 B5 90 00
    > 80 14 00 00 0C 81 03 02 21 80 82 02 82 81 83 01 00
    < 90 00

    """
  stdout = """
    SIM:   ask "Amount" digits 1-6
    Phone: enter "\\u\{feff}50"
    # lines 5-6: the entry has "\\u\{feff}" where only digits are allowed
    SIM:   show "Send mo\\u\{ad}ney\\u\{200b}\\u\{200c}\\u\{200d}\\u\{2060} GH₵"
    Phone: ok

    """
  expect_output("decode", trace, stdout)
}

test "check shows the soft hyphen by which two texts differ" with scenarios {
  script = """
    # every text is checked
    SIM: show "Send money"
    Phone: ok

    """
  trace = """
    > 80 F2 00 00 00
    < 91 24
    > 80 12 00 00 24
    < D0 22 81 03 01 21 80 82 02 81 82 8D 17 08 00 53 00 65 00 6E 00 64 00 20 00 6D 00 6F 00 AD 00 6E 00 65 00 79 90 00
    > 80 14 00 00 0C 81 03 01 21 80 82 02 82 81 83 01 00
    < 90 00

    """
  stdout = """
    script line 2, trace line 3
    - SIM:   show "Send money"
    + SIM:   show "Send mo\\u\{ad}ney"
    matched 1, differed 1

    """
  expect_check("want.script", script, trace, CommandResult { exit_code: 3, stdout })
}

const invisible: List<Char> = "\u{ad}\u{200b}\u{200c}\u{200d}\u{2060}\u{feff}".char_list()

fn escaped(char: Char) -> Text { "\\u\{{Int(char).hex(1)}}" }

test "a character is escaped by its code exactly when it's invisible or unsafe" {
  for code in 0..=0xffff {
    char = Char.of(u32(code)) else continue
    if char is '"' | '\\' | '\n' { continue }
    expected = if invisible.has(char) or char.is_unsafe_to_print() {
      escaped(char)
    } else {
      "{char}"
    }

    expect Event.shown(:notice("{char}")).text(Secrets()) == "SIM:   show \"{expected}\""
  }
}

// Each place where a text is printed has a ~.
const every_text = """
  SIM:   ask "~" digits 0-9
  Phone: enter "~"
  # lines 5-6: the entry has "~" where only digits are allowed
  SIM:   main-menu "~"
           1 "~"
  Phone: ok
  Phone: open 1 "~"
  SIM:   menu "~"
           1 "~"
  Phone: select 1 "~"
  SIM:   command 22 "~"
  Phone: enter "~"
  SIM:   command 13 "~"
  Phone: ok
  SIM:   show "~"

  """

test "each invisible character is escaped in every text that decode or check prints" {
  for char in invisible {
    script = every_text.replace("~", "{char}")
    expect decoded(encoded(script)) == every_text.replace("~", escaped(char))

    other = every_text.replace("~", "")
    expect checked(script, encoded(other))
      == checked(every_text, encoded(other)).replace("~", escaped(char))
    expect checked(other, encoded(script))
      == checked(other, encoded(every_text)).replace("~", escaped(char))
  }
}

test "an echo with an invisible character inside counts as reworded" {
  script = "SIM: ask \"\" hidden digits 4-4\nPhone: enter \"4821\"\n"
    + `SIM: show "48\u{200b}21 \u{200b}4821"`
  expect decoded(encoded(script)).lines().last() == `SIM:   show "48\u{200b}21 \u{200b}****"`
}
