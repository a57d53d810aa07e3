import server/scenarios
import ./helpers { decoded, expect_output }
import ./snippets {
  ask_pin, asked, entered, fault_of, fetching, pin_response, responding, showing, shown,
}

test "an entry is masked in text that comes before it, and after a restart" {
  expect decoded(showing("is 4821") + ask_pin + responding(pin_response)) == shown + asked + entered
  expect decoded(
    ask_pin + responding(pin_response) + "> 8010000001FF\n< 9000\n" + showing("is 4821")
  ) == asked + entered + "Phone: start\n" + shown
}

test "an entry is masked when the SIM repeats it in another coding" {
  ucs2_pin = "8103022304 830100 8D0908 0034 0038 0032 0031"
  expect decoded(ask_pin + responding(ucs2_pin) + showing("is 4821")) == asked + entered + shown
}

test "a packed PIN that's filled with zeros is masked both ways, and a visible entry keeps its @" {
  trace = fetching("8103012300 8D0504 54696C6C 91020707")
    + responding("8103012300 830100 8D0800 B71B0C268BD500")
    + fetching("8103022304 8D0404 50494E 91020408")
    + responding("8103022304 830100 8D0800 349C2C969BDD00")
    + showing("PIN 4821937 or 4821937\u{0} set")
  expect decoded(trace).lines() == [
    `SIM:   ask "Till" digits 7-7`,
    `Phone: enter "7700215@"`,
    "# lines 5-6: the entry's length is 8, and the most is 7",
    `# lines 5-6: the entry has "@" where only digits are allowed`,
    `SIM:   ask "PIN" hidden digits 4-8`,
    "Phone: enter ****",
    `SIM:   show "PIN **** or **** set"`,
    "Phone: ok",
  ]
}

test "a long packed entry loses its fill, and a short packed notice keeps its carriage return" {
  trace = fetching("8103012304 8D0804 566F7563686572 91020F0F")
    + responding("8103012304 830100 8D0F00 B5DB2C1783D964381AAC16BBCD1A")
    + showing("Loaded 573910628405173.")
    + fetching("8103032180 8D0400 C87403")
    + responding("8103032180 830100")
  expect decoded(trace).lines() == [
    `SIM:   ask "Voucher" hidden digits 15-15`,
    "Phone: enter ****",
    `SIM:   show "Loaded ****."`,
    "Phone: ok",
    `SIM:   show "Hi\u{d}"`,
    "Phone: ok",
  ]
}

test "texts are shown if every command was read, though a prompt was never fetched" {
  expect decoded(showing("is 4821") + ask_pin + responding(pin_response, "9109"))
    == shown
      + asked
      + entered
      + "line 12: the SIM said that a prompt is pending, and the trace ends without it"
}

test "the data of other commands, such as VERIFY PIN, is never printed" {
  expect decoded("> 0020000104 34383231\n< 9000")
    == "# lines 1-2: skipped a command that isn't a part of the dialogue\n"
}

test "codings 0F, F0 and F4 are read in prompts and responses" {
  trace = fetching("8103012304 8D04F4 50494E 91020404")
    + responding("8103012304 830100 8D05F0 349C2C06")
    + fetching("8103021200 8507 53656E64696E67")
    + responding("8103021200 830100 8D050F C4B7BB0C")
    + fetching("8103032180 8D100F D0A41344C3C962A0F0785C86D3CB64")
    + responding("8103032180 830100")
  expect decoded(trace).lines() == [
    `SIM:   ask "PIN" hidden digits 4-4`,
    "Phone: enter ****",
    `SIM:   command 12 "Sending"`,
    "Phone: ok",
    `SIM:   show "PIN **** accepted"`,
    "Phone: ok",
  ]
}

test "titles and labels may be padded with FF, but an item's number is never padding" {
  menu =
    fetching("8103012400 8505 506179FFFF 8F0B01 800047004820B5FFFFFF 8F0502 8000FFFF 8F03FF FFFF")
  expect decoded(menu + responding("8103012400 830100 900101")).lines() == [
    `SIM:   menu "Pay"`,
    `         1 "GH₵"`,
    `         2 "ÿ"`,
    `         255 ""`,
    `Phone: select 1 "GH₵"`,
  ]
}

test "titles and labels may be in the forms 81 and 82" {
  items = "8F0901 820420B0 47488535 8F0802 810404 54D41B65 8F0603 810101 FFFF"
  menu = fetching("8103012400 8508 810404 59DB6461FF {items}")
  expect decoded(menu + responding("8103012400 830100 900102")).lines() == [
    `SIM:   menu "Yɛda"`,
    `         1 "GH₵5"`,
    `         2 "Tɔ€"`,
    `         3 "ÿ"`,
    `Phone: select 2 "Tɔ€"`,
  ]
}

test "a title with fewer bytes than its count is a fault" {
  menu = fetching("8103012400 8507 810504 59DB6461 8F020141")
  expect decoded(menu + responding("8103012400 830100 900101"))
    == "line 3: a text isn't valid in its coding"
}

test "a prompt is fetched once it's pending, and not otherwise" {
  fetch = "> 8012000009\n< D007 8103012100 8D00 9000\n"
  pending = "> 80F2000000\n< 9109\n"
  expect fault_of(fetch) == Fault { line: 1, problem: :nothing_pending }
  expect fault_of(pending) == Fault { line: 2, problem: :never_fetched }
  expect fault_of(pending + pending + fetch) is none
  expect fault_of(pending + "> 8012000009\n< 6F00\n" + fetch) is none
  expect fault_of(pending + fetch + fetch) == Fault { line: 5, problem: :nothing_pending }
  expect fault_of(pending + fetch + pending + fetch)
    == Fault { line: 7, problem: :prompt_unanswered }
}

test "a prompt may be shorter than was announced or asked for" {
  expect decoded("> 80F2000000\n< 9100\n> 8012000000\n< D007 8103012100 8D00 9000")
    == "SIM:   show \"\"\n"
}

test "a trace can't end in the middle of a command" {
  expect fault_of("# cut\n> 9014000001 81\n< 9000\n> 9014000001 03\n< 9000")
    == Fault { line: 2, problem: :unfinished_command }
}

test "a prompt in parts, with two retries, is one command, and so is a chained response"
    with scenarios {
  trace = """
    > 80 F2 00 00 00
    < 91 1E
    > 80 12 00 00 00
    < 6C 10
    > 80 12 00 00 10
    < D0 1C 81 03 01 24 00 82 02 81 82 85 03 50 61 79 9F 0E
    > 00 C0 00 00 10
    < 6C 0E
    > 00 C0 00 00 0E
    < 8F 06 07 57 61 74 65 72 8F 04 01 54 61 78 90 00
    > 90 14 00 00 0A 81 03 01 24 00 82 02 82 81 83
    < 90 00
    > 80 14 00 00 05 01 00 90 01 01
    < 90 00

    """
  stdout = """
    # lines 1-2: STATUS
    # lines 3-10: FETCH
    SIM:   menu "Pay"
             7 "Water"
             1 "Tax"
    # lines 11-14: TERMINAL RESPONSE
    Phone: select 1 "Tax"

    """
  expect_output("decode --commands", trace, stdout)
}

test "a main menu that's declined leaves the earlier one, and asking for help opens nothing"
    with scenarios {
  trace = """
    > 80 10 00 00 04 FF FF FF FF
    < 91 18
    > 80 12 00 00 18
    < D0 16 81 03 01 25 00 82 02 81 82 85 04 53 69 6B 61 8F 05 01 53 65 6E 64 90 00
    > 80 14 00 00 0C 81 03 01 25 00 82 02 82 81 83 01 00
    < 91 18
    > 80 12 00 00 18
    < D0 16 81 03 02 25 00 82 02 81 82 85 03 4E 65 77 8F 06 01 4C 6F 61 6E 73 90 00
    > 80 14 00 00 0C 81 03 02 25 00 82 02 82 81 83 01 30
    < 90 00
    > 80 C2 00 00 0B D3 09 82 02 01 81 90 01 01 95 00
    < 90 00
    > 80 C2 00 00 09 D3 07 82 02 01 81 90 01 01
    < 91 15
    > 80 12 00 00 15
    < D0 13 81 03 03 24 00 82 02 81 82 85 02 54 6F 8F 04 01 41 6D 61 90 00
    > 80 14 00 00 0C 81 03 03 24 00 82 02 82 81 83 01 12
    < 90 00

    """
  stdout = """
    Phone: start
    SIM:   main-menu "Sika"
             1 "Send"
    Phone: ok
    SIM:   main-menu "New"
             1 "Loans"
    Phone: unable
    # lines 11-12: skipped a command that isn't a part of the dialogue
    Phone: open 1 "Send"
    SIM:   menu "To"
             1 "Ama"
    Phone: timeout

    """
  expect_output("decode", trace, stdout)
}
