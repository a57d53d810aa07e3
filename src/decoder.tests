import codec
import server/scenarios
import ./helpers { change_pin, decoded, expect_output, hex, withheld }
import ./wire { Framing, Wire }

fn sized(bytes: Str) -> Text { "{hex(bytes).size.hex(2)} {bytes}" }

// The phone polls, learns of this prompt, and fetches it. That takes four lines.
fn fetching(fields: Str) -> Text {
  var out = Wire()
  out.receive(0xf2, [], 0x9100, Framing {})
  out.fetch(hex(fields))
  out.trace() + "\n"
}

fn responding(fields: Str, status: Str = "9000") -> Text {
  "> 80140000 {sized(fields)}\n< {status}\n"
}

fn showing(text: Str) -> Text {
  fetching("8103012100 8D {sized("04 {codec.hex(text)}")}") + responding("8103012100 830100")
}

const ask_pin = fetching("8103022304 8D040450494E 91020404")
const pin = "8103022304 830100 8D050434383231"
const asked = "SIM:   ask \"PIN\" hidden digits 4-4\n"
const asked_unread = "SIM:   ask \"****\" hidden digits 4-4\n"
const entered = "Phone: enter ****\n"
const shown = "SIM:   show \"is ****\"\nPhone: ok\n"
const shown_unread = "SIM:   show \"****\"\nPhone: ok\n"

fn fault_of(trace: Str) -> Fault? { decode(trace).fault }

test "an entry is masked in text that comes before it, and after a restart" {
  expect decoded(showing("is 4821") + ask_pin + responding(pin)) == shown + asked + entered
  expect decoded(ask_pin + responding(pin) + "> 8010000001FF\n< 9000\n" + showing("is 4821"))
    == asked + entered + "Phone: start\n" + shown
}

test "an entry is masked when the SIM repeats it in another coding" {
  ucs2_pin = "8103022304 830100 8D0908 0034 0038 0032 0031"
  expect decoded(ask_pin + responding(ucs2_pin) + showing("is 4821")) == asked + entered + shown
}

test "a packed PIN that's filled with zeros is masked both ways, and a visible entry keeps its @" {
  trace = fetching("8103012300 8D0504 54696C6C 91020707")
    + responding("8103012300 830100 8D0800 B71B0C268BD500")
    + fetching("8103022304 8D0404 50494E 91020408")
    + responding("8103022304 830100 8D0800 349C2C969BDD00")
    + showing("PIN 4821937 or 4821937\u{0} set")
  expect decoded(trace).lines() == [
    `SIM:   ask "Till" digits 7-7`,
    `Phone: enter "7700215@"`,
    "# lines 5-6: the entry's length is 8, and the most is 7",
    `# lines 5-6: the entry has "@" where only digits are allowed`,
    `SIM:   ask "PIN" hidden digits 4-8`,
    "Phone: enter ****",
    `SIM:   show "PIN **** or **** set"`,
    "Phone: ok",
  ]
}

test "a long packed entry loses its fill, and a short packed notice keeps its carriage return" {
  trace = fetching("8103012304 8D0804 566F7563686572 91020F0F")
    + responding("8103012304 830100 8D0F00 B5DB2C1783D964381AAC16BBCD1A")
    + showing("Loaded 573910628405173.")
    + fetching("8103032180 8D0400 C87403")
    + responding("8103032180 830100")
  expect decoded(trace).lines() == [
    `SIM:   ask "Voucher" hidden digits 15-15`,
    "Phone: enter ****",
    `SIM:   show "Loaded ****."`,
    "Phone: ok",
    `SIM:   show "Hi\u{d}"`,
    "Phone: ok",
  ]
}

test "a refused entry is masked too, and its prompt stays open" {
  go_back = responding("8103022304 830111")
  expect decoded(ask_pin + responding(pin, "9300") + go_back + showing("is 4821"))
    == asked + "# lines 5-6: the SIM refused TERMINAL RESPONSE (93 00, busy)\nPhone: back\n" + shown
}

// The SIM is busy at the first part of a chain, which ends with the PIN's first digit.
const interrupted = "> 90140000 {sized("8103022304 830100 8D050434")}\n< 9300\n"

test "an entry that's refused partway through its chain can be sent again" {
  refusal = "# lines 5-6: the SIM refused TERMINAL RESPONSE (93 00, busy)\n"
  expect decoded(ask_pin + interrupted + responding(pin) + showing("is 4821"))
    == asked + refusal + entered + shown
}

test "polls, refusals and other commands may come before the entry is sent again" {
  between = each("> 80F2000000\n< 9000\n", "> 8010000001FF\n< 9300\n", "> 00A4000001 3F\n< 9000\n")
  output = decoded(ask_pin + interrupted + between + responding(pin) + showing("is 4821"))
  expect output.ends_with(entered + shown)
}

test "a part of an entry is a fault, unless the same entry is sent again" {
  instead = each(
    "",
    interrupted.replace("050434", "050439") + responding(pin),
    responding("8103022304 830100", "9300"),
    responding("8103022304 830111"),
    responding(pin.replace("34383231", "39393939")),
    "> 8010000001FF\n< 9000\n" + ask_pin + responding(pin),
  )

  expect fault_of(ask_pin + interrupted + instead) == Fault { line: 5, problem: :unreadable_entry }
}

test "nothing is printed after a hidden entry that can't be read" {
  cut = "8103022304 830100 8D060434383231"
  expect decoded(ask_pin + responding(cut) + showing("is 4821"))
    == asked_unread + withheld + "line 5: a field is longer than the data that holds it"
  expect fault_of(ask_pin + responding(cut, "6700") + showing("is 4821"))
    == Fault { line: 5, problem: :unreadable_entry }
}

test "a hidden entry that can't be read stops the decoding, even if it answers no prompt" {
  no_result = "8103022304 8D050434383231"
  restart = "> 8010000001FF\n< 9000\n"
  late = ask_pin + restart + responding(no_result, "6A80") + showing("is 4821")
  expect not decoded(late).contains("4821")
  expect fault_of(late) == Fault { line: 7, problem: :unreadable_entry }

  unknown = showing("is 4821") + ask_pin + responding("{pin} FF").replace("> 8014", "> 8015")
  expect not decoded(unknown).contains("4821")
  expect fault_of(unknown) == Fault { line: 11, problem: :unreadable_entry }
}

test "an entry for a hidden prompt isn't taken as the answer to a visible one" {
  expect decoded(fetching("8103022300 8D02043F 91020009") + responding(pin))
    == "SIM:   ask \"****\" digits 0-9\n{withheld}line 5: the response's details aren't those of the open prompt"
}

test "an entry in a response with the wrong details is still masked" {
  output = decoded(showing("is 4821") + ask_pin + responding(pin.replace("810302", "810309")))
  expect output.starts_with(shown_unread + asked_unread + withheld + "line 11: ")
}

test "an entry is masked if damage makes its response look like a restart" {
  restart = responding(pin).replace("> 8014", "> 8010")
  expect decoded(ask_pin + restart + showing("is 4821")) == asked + "Phone: start\n" + shown
}

test "a refused entry is masked if only its prompt, or only its response, says that it's hidden" {
  refusal = "# lines 11-12: the SIM refused TERMINAL RESPONSE (93 00, busy)\n"
  expect decoded(showing("is 4821") + ask_pin + responding(pin.replace("2304", "2300"), "9300"))
    == shown + asked + refusal
  ask_visibly = fetching("8103022300 8D040450494E 91020404")
  expect decoded(showing("is 4821") + ask_visibly + responding(pin, "9300"))
    == shown + asked.replace(" hidden", "") + refusal
}

test "a text before a fault doesn't show an entry that comes after the fault" {
  expect decoded(showing("is 4821") + "?\n" + ask_pin + responding(pin))
    == shown_unread + withheld + "line 7: expected a line that begins with >, < or #"
}

test "texts are shown if every command was read, though a prompt was never fetched" {
  expect decoded(showing("is 4821") + ask_pin + responding(pin, "9109"))
    == shown
      + asked
      + entered
      + "line 12: the SIM said that a prompt is pending, and the trace ends without it"
}

test "the data of other commands, such as VERIFY PIN, is never printed" {
  expect decoded("> 0020000104 34383231\n< 9000")
    == "# lines 1-2: skipped a command that isn't a part of the dialogue\n"
}

test "other commands at a hidden prompt aren't taken for malformed responses" {
  other = "> 00D60000 {sized(each("34383231", "0103AABBCC FF", "8103012100"))}\n< 9000\n"
  expect fault_of(ask_pin + other + responding(pin)) is none
}

test "a malformed response to a visible question may be refused" {
  ask_amount = fetching("8103022300 8D02043F 91020009")
  expect fault_of(ask_amount + responding("8103022300 8D03043530", "6A80")) is none
}

test "codings 0F, F0 and F4 are read in prompts and responses" {
  trace = fetching("8103012304 8D04F4 50494E 91020404")
    + responding("8103012304 830100 8D05F0 349C2C06")
    + fetching("8103021200 8507 53656E64696E67")
    + responding("8103021200 830100 8D050F C4B7BB0C")
    + fetching("8103032180 8D100F D0A41344C3C962A0F0785C86D3CB64")
    + responding("8103032180 830100")
  expect decoded(trace).lines() == [
    `SIM:   ask "PIN" hidden digits 4-4`,
    "Phone: enter ****",
    `SIM:   command 12 "Sending"`,
    "Phone: ok",
    `SIM:   show "PIN **** accepted"`,
    "Phone: ok",
  ]
}

test "titles and labels may be padded with FF, but an item's number is never padding" {
  menu =
    fetching("8103012400 8505 506179FFFF 8F0B01 800047004820B5FFFFFF 8F0502 8000FFFF 8F03FF FFFF")
  expect decoded(menu + responding("8103012400 830100 900101")).lines() == [
    `SIM:   menu "Pay"`,
    `         1 "GH₵"`,
    `         2 "ÿ"`,
    `         255 ""`,
    `Phone: select 1 "GH₵"`,
  ]
}

test "titles and labels may be in the forms 81 and 82" {
  items = "8F0901 820420B0 47488535 8F0802 810404 54D41B65 8F0603 810101 FFFF"
  menu = fetching("8103012400 8508 810404 59DB6461FF {items}")
  expect decoded(menu + responding("8103012400 830100 900102")).lines() == [
    `SIM:   menu "Yɛda"`,
    `         1 "GH₵5"`,
    `         2 "Tɔ€"`,
    `         3 "ÿ"`,
    `Phone: select 2 "Tɔ€"`,
  ]
}

test "a title with fewer bytes than its count is a fault" {
  menu = fetching("8103012400 8507 810504 59DB6461 8F020141")
  expect decoded(menu + responding("8103012400 830100 900101"))
    == "line 3: a text isn't valid in its coding"
}

test "a prompt is fetched once it's pending, and not otherwise" {
  fetch = "> 8012000009\n< D007 8103012100 8D00 9000\n"
  pending = "> 80F2000000\n< 9109\n"
  expect fault_of(fetch) == Fault { line: 1, problem: :nothing_pending }
  expect fault_of(pending) == Fault { line: 2, problem: :never_fetched }
  expect fault_of(pending + pending + fetch) is none
  expect fault_of(pending + "> 8012000009\n< 6F00\n" + fetch) is none
  expect fault_of(pending + fetch + fetch) == Fault { line: 5, problem: :nothing_pending }
  expect fault_of(pending + fetch + pending + fetch)
    == Fault { line: 7, problem: :prompt_unanswered }
}

test "a prompt may be shorter than was announced or asked for" {
  expect decoded("> 80F2000000\n< 9100\n> 8012000000\n< D007 8103012100 8D00 9000")
    == "SIM:   show \"\"\n"
}

test "a trace can't end in the middle of a command" {
  expect fault_of("# cut\n> 9014000001 81\n< 9000\n> 9014000001 03\n< 9000")
    == Fault { line: 2, problem: :unfinished_command }
}

test "the PIN doesn't show if any one line is lost, repeated or cut short" {
  lines = (change_pin.utf8() else panic("it's text")).lines()
  for at, line in lines {
    var changes: List<Text> = ["{line}\n{line}"]
    for size in 0..line.size { changes.push(line[..size]) }
    for change in changes {
      output = decoded("{lines[..at].join("\n")}\n{change}\n{lines[at + 1..].join("\n")}")
      expect not ["48", "82", "34 38", "32 31", "3438"].any(part => output.contains(part))
    }
  }
}

test "a prompt in parts, with two retries, is one command, and so is a chained response"
    with scenarios {
  trace = """
    > 80 F2 00 00 00
    < 91 1E
    > 80 12 00 00 00
    < 6C 10
    > 80 12 00 00 10
    < D0 1C 81 03 01 24 00 82 02 81 82 85 03 50 61 79 9F 0E
    > 00 C0 00 00 10
    < 6C 0E
    > 00 C0 00 00 0E
    < 8F 06 07 57 61 74 65 72 8F 04 01 54 61 78 90 00
    > 90 14 00 00 0A 81 03 01 24 00 82 02 82 81 83
    < 90 00
    > 80 14 00 00 05 01 00 90 01 01
    < 90 00

    """
  stdout = """
    # lines 1-2: STATUS
    # lines 3-10: FETCH
    SIM:   menu "Pay"
             7 "Water"
             1 "Tax"
    # lines 11-14: TERMINAL RESPONSE
    Phone: select 1 "Tax"

    """
  expect_output("decode --commands", trace, stdout)
}

test "texts are shown after an entry was sent again, though a prompt was never fetched" {
  trace = """
    > 80 F2 00 00 00
    < 91 15
    > 80 12 00 00 10
    < D0 13 81 03 01 23 04 82 02 81 82 8D 04 04 50 49 61 05
    > 00 C0 00 00 05
    < 4E 91 02 04 04 90 00
    > 90 14 00 00 10 81 03 01 23 04 82 02 82 81 83 01 00 8D 05 04 34
    < 93 00
    > 90 14 00 00 10 81 03 01 23 04 82 02 82 81 83 01 00 8D 05 04 34
    < 90 00
    > 80 14 00 00 03 38 32 31
    < 91 19
    > 80 12 00 00 19
    < D0 17 81 03 02 21 80 82 02 81 82 8D 0C 04 50 49 4E 20 69 73 20 34 38 32 31 90 00
    > 80 14 00 00 0C 81 03 02 21 80 82 02 82 81 83 01 00
    < 91 10

    """
  dialogue = """
    SIM:   ask "PIN" hidden digits 4-4
    # lines 7-8: the SIM refused TERMINAL RESPONSE (93 00, busy)
    Phone: enter ****
    SIM:   show "PIN is ****"
    Phone: ok

    """
  expect decoded(trace)
    == dialogue + "line 16: the SIM said that a prompt is pending, and the trace ends without it"
}

test "going back after a part of an entry masks every text" {
  trace = """
    > 80 F2 00 00 00
    < 91 1C
    > 80 12 00 00 1C
    < D0 1A 81 03 01 21 80 82 02 81 82 8D 0F 04 46 69 72 73 74 20 50 49 4E 20 34 38 32 31 90 00
    > 80 14 00 00 0C 81 03 01 21 80 82 02 82 81 83 01 00
    < 91 15
    > 80 12 00 00 15
    < D0 13 81 03 02 23 04 82 02 81 82 8D 04 04 50 49 4E 91 02 04 04 90 00
    > 90 14 00 00 10 81 03 02 23 04 82 02 82 81 83 01 00 8D 05 04 34
    < 93 00
    > 80 14 00 00 0C 81 03 02 23 04 82 02 82 81 83 01 11
    < 90 00

    """
  dialogue = """
    SIM:   show "****"
    Phone: ok
    SIM:   ask "****" hidden digits 4-4
    # lines 9-10: the SIM refused TERMINAL RESPONSE (93 00, busy)
    # every text is masked, since a hidden entry may be in the unread part

    """
  expect decoded(trace) == dialogue + "line 9: a hidden entry can't be read, and so can't be masked"
}

test "a main menu that's declined leaves the earlier one, and asking for help opens nothing"
    with scenarios {
  trace = """
    > 80 10 00 00 04 FF FF FF FF
    < 91 18
    > 80 12 00 00 18
    < D0 16 81 03 01 25 00 82 02 81 82 85 04 53 69 6B 61 8F 05 01 53 65 6E 64 90 00
    > 80 14 00 00 0C 81 03 01 25 00 82 02 82 81 83 01 00
    < 91 18
    > 80 12 00 00 18
    < D0 16 81 03 02 25 00 82 02 81 82 85 03 4E 65 77 8F 06 01 4C 6F 61 6E 73 90 00
    > 80 14 00 00 0C 81 03 02 25 00 82 02 82 81 83 01 30
    < 90 00
    > 80 C2 00 00 0B D3 09 82 02 01 81 90 01 01 95 00
    < 90 00
    > 80 C2 00 00 09 D3 07 82 02 01 81 90 01 01
    < 91 15
    > 80 12 00 00 15
    < D0 13 81 03 03 24 00 82 02 81 82 85 02 54 6F 8F 04 01 41 6D 61 90 00
    > 80 14 00 00 0C 81 03 03 24 00 82 02 82 81 83 01 12
    < 90 00

    """
  stdout = """
    Phone: start
    SIM:   main-menu "Sika"
             1 "Send"
    Phone: ok
    SIM:   main-menu "New"
             1 "Loans"
    Phone: unable
    # lines 11-12: skipped a command that isn't a part of the dialogue
    Phone: open 1 "Send"
    SIM:   menu "To"
             1 "Ama"
    Phone: timeout

    """
  expect_output("decode", trace, stdout)
}
