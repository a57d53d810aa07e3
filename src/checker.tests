import server/scenarios { CommandResult }
import ./helpers { checked, decoded, encoded, expect_check }

fn lines_for(script: Str, captured: Str) -> List<Text> {
  checked(script, encoded(captured)).lines().map(line => copy line)
}

fn notice(text: Str) -> Text { "SIM: show \"{text}\"\nPhone: ok\n" }
fn pin(entry: Str) -> Text { "SIM: ask \"PIN\" hidden 4-4\nPhone: enter \"{entry}\"\n" }

expect checked("", "") == "matched 0, differed 0\n"

test "it goes on after a difference, but not after the dialogues part" {
  script = notice("A") + "Phone: start\n" + notice("C")
  expect lines_for(script, notice("B") + notice("C") + notice("D")) == [
    "script line 1, trace line 3",
    `- SIM:   show "A"`,
    `+ SIM:   show "B"`,
    "script line 3, trace line 7",
    "- Phone: start",
    `+ SIM:   show "C"`,
    "# the dialogues part here",
    "matched 1, differed 2",
  ]
}

test "if one dialogue ends first, only the other's next step is reported" {
  ending = "# the dialogues part here\nmatched 0, differed 1\n"
  expect checked(notice("A"), "") == "script line 1, trace end\n- SIM:   show \"A\"\n{ending}"
  expect checked("", encoded(notice("A")))
    == "script end, trace line 3\n+ SIM:   show \"A\"\n{ending}"
}

test "each file's entries are masked in both, even those after the dialogues part" {
  script = notice("4821 7305.") + "Phone: start\n" + pin("4821")
  expect lines_for(script, notice("4821 7305!") + pin("7305"))[1..3]
    == [`- SIM:   show "**** ****."`, `+ SIM:   show "**** ****!"`]
}

test "entries of the two files that overlap leave no part showing" {
  expect lines_for(notice("a123456b") + pin("1234"), notice("") + pin("3456"))[1]
    == `- SIM:   show "a****b"`
}

test "an entry that's paired with a hidden one is masked, earlier and later, in either file" {
  var script = notice("4821.") + pin("4821") + notice("7305.")
  var captured = notice("7305!") + pin("7305") + notice("4821!")
  match each(Side.all) {
    :script => script = script.replace("hidden ", "")
    :trace => captured = captured.replace("hidden ", "")
  }

  output = checked(script, encoded(captured))
  expect output.count("- SIM:   show \"****.\"\n+ SIM:   show \"****!\"\n") == 2
  expect output.ends_with("matched 3, differed 3\n")
}

test "entries that both files show aren't masked" {
  amount = pin("50").replace("hidden ", "")
  expect lines_for(amount + notice("50"), amount)[1] == `- SIM:   show "50"`
}

test "a fault is reported even after the dialogues part, and the script's comes first" {
  faulty_trace = encoded(notice("A")) + "> 80 F2 00 00 00\n< 91 10"
  expect checked("Phone: start", faulty_trace)
    == "trace line 8: the SIM said that a prompt is pending, and the trace ends without it"
  expect checked("Phone: start\n".repeat(9) + "Phone: ok", faulty_trace)
    == "script line 10: there is no prompt to answer"
}

test "a trace passes against its dialogue where masks and real stars meet" {
  captured = encoded(pin(each("7", "*", "*7", "***", "****")) + notice("*7**7***7****7*****a**a7"))
  expect checked(decoded(captured), captured) == "matched 4, differed 0\n"
}

test "a trace passes against its dialogue even if masks make a text longer than a field" {
  captured = encoded(pin("7") + notice("7a".repeat(14_000)))
  expect checked(decoded(captured), captured) == "matched 4, differed 0\n"
}

test "a trace passes against its dialogue even if a counted label ends in U+FFFF" {
  captured = "> 80 F2 00 00 00\n< 91 0E\n> 80 12 00 00 0E\n< D00C 8103011300 8505 8201FF80FF 9000"
  expect decoded(captured) == "SIM:   command 13 \"\u{ffff}\"\n"
  expect checked(decoded(captured), captured) == "matched 1, differed 0\n"
}

test "a transfer passes, whatever its PIN, reference, refusals and skipped commands"
    with scenarios {
  script = """
    # A transfer
    Phone: start
    SIM: main-menu "Sika****"
     1 "Send money"
    Phone: ok
    Phone: open 1
    SIM: ask "Amount" digits 1-6
    Phone: enter "****"
    SIM: ask "PIN" hidden digits 4-4
    Phone: enter "4821"
    SIM: show "GHS 50 sent.*****Ref ****. Dial *170#"
    Phone: ok

    """
  trace = """
    > 80 10 00 00 04 FF FF FF FF
    < 91 1E
    > 80 12 00 00 1E
    < D0 1C 81 03 01 25 00 82 02 81 82 85 04 53 69 6B 61 8F 0B 01 53 65 6E 64 20 6D 6F 6E 65 79 90 00
    > 80 14 00 00 0C 81 03 01 25 00 82 02 82 81 83 01 00
    < 90 00
    > 80 C2 00 00 09 D3 07 82 02 01 81 90 01 01
    < 91 18
    > 80 12 00 00 18
    < D0 16 81 03 02 23 00 82 02 81 82 8D 07 04 41 6D 6F 75 6E 74 91 02 01 06 90 00
    > 80 14 00 00 11 81 03 02 23 00 82 02 82 81 83 01 00 8D 03 04 35 30
    < 91 15
    > 80 12 00 00 15
    < D0 13 81 03 03 23 04 82 02 81 82 8D 04 04 50 49 4E 91 02 04 04 90 00
    > 80 14 00 00 13 81 03 03 23 04 82 02 82 81 83 01 00 8D 05 04 37 33 30 35
    < 93 00
    > 80 14 00 00 13 81 03 03 23 04 82 02 82 81 83 01 00 8D 05 04 37 33 30 35
    < 90 00
    > 80 20 00 00 04 37 33 30 35
    < 91 30
    > 80 12 00 00 20
    < D0 2E 81 03 04 21 80 82 02 81 82 8D 23 04 47 48 53 20 35 30 20 73 65 6E 74 2E 0A 52 65 66 20 37 61 10
    > 00 C0 00 00 10
    < 37 34 35 32 2E 20 44 69 61 6C 20 2A 31 37 30 23 90 00
    > 80 14 00 00 0C 81 03 04 21 80 82 02 82 81 83 01 00
    < 90 00

    """
  stdout = "matched 10, differed 0\n"
  expect_check("want.script got.trace", script, trace, CommandResult { exit_code: 0, stdout })
}

test "the order of items, a question's options and a text's ends all count" with scenarios {
  script = """
    SIM: menu "Pay"
    1 "Power"
    2 "Water"
    Phone: select 1 "Power"
    SIM: ask "Amount" digits 1-6
    Phone: enter "50"
    SIM: show "Paid ***"
    Phone: ok
    SIM: show "Ref ****2"
    Phone: ok

    """
  trace = """
    > 80 F2 00 00 00
    < 91 20
    > 80 12 00 00 20
    < D0 1E 81 03 01 24 00 82 02 81 82 85 03 50 61 79 8F 06 02 57 61 74 65 72 8F 06 01 50 6F 77 65 72 90 00
    > 80 14 00 00 0F 81 03 01 24 00 82 02 82 81 83 01 00 90 01 01
    < 91 18
    > 80 12 00 00 18
    < D0 16 81 03 02 23 01 82 02 81 82 8D 07 04 41 6D 6F 75 6E 74 91 02 01 06 90 00
    > 80 14 00 00 11 81 03 02 23 01 82 02 82 81 83 01 00 8D 03 04 35 30
    < 91 15
    > 80 12 00 00 15
    < D0 13 81 03 03 21 80 82 02 81 82 8D 08 04 50 61 69 64 20 35 30 90 00
    > 80 14 00 00 0C 81 03 03 21 80 82 02 82 81 83 01 00
    < 91 15
    > 80 12 00 00 15
    < D0 13 81 03 04 21 80 82 02 81 82 8D 08 04 52 65 66 20 31 32 2E 90 00
    > 80 14 00 00 0C 81 03 04 21 80 82 02 82 81 83 01 00
    < 90 00

    """
  stdout = """
    script line 1, trace line 3
    - SIM:   menu "Pay"
    -          1 "Power"
    -          2 "Water"
    + SIM:   menu "Pay"
    +          2 "Water"
    +          1 "Power"
    script line 5, trace line 7
    - SIM:   ask "Amount" digits 1-6
    + SIM:   ask "Amount" 1-6
    script line 7, trace line 11
    - SIM:   show "Paid ***"
    + SIM:   show "Paid 50"
    script line 9, trace line 15
    - SIM:   show "Ref ****2"
    + SIM:   show "Ref 12."
    matched 4, differed 4

    """
  expect_check("want.script", script, trace, CommandResult { exit_code: 3, stdout })
}

test "the dialogues part at a selection, and later entries are still masked" with scenarios {
  script = """
    SIM: show "Your first PIN is 4821"
    Phone: ok
    SIM: menu "PIN"
    1 "Reset"
    2 "Change"
    Phone: select 1
    SIM: ask "PIN" hidden digits 4-4
    Phone: enter "4821"

    """
  trace = """
    > 80 F2 00 00 00
    < 91 1D
    > 80 12 00 00 1D
    < D0 1B 81 03 01 21 80 82 02 81 82 8D 10 04 46 69 72 73 74 20 50 49 4E 3A 20 37 33 30 35 90 00
    > 80 14 00 00 0C 81 03 01 21 80 82 02 82 81 83 01 00
    < 91 21
    > 80 12 00 00 21
    < D0 1F 81 03 02 24 00 82 02 81 82 85 03 50 49 4E 8F 06 01 52 65 73 65 74 8F 07 02 43 68 61 6E 67 65 90 00
    > 80 14 00 00 0F 81 03 02 24 00 82 02 82 81 83 01 00 90 01 02
    < 91 19
    > 80 12 00 00 19
    < D0 17 81 03 03 23 04 82 02 81 82 8D 08 04 4F 6C 64 20 50 49 4E 91 02 04 04 90 00
    > 80 14 00 00 13 81 03 03 23 04 82 02 82 81 83 01 00 8D 05 04 37 33 30 35
    < 90 00

    """
  stdout = """
    script line 1, trace line 3
    - SIM:   show "Your first PIN is ****"
    + SIM:   show "First PIN: ****"
    script line 6, trace line 9
    - Phone: select 1
    + Phone: select 2 "Change"
    # the dialogues part here
    matched 2, differed 2

    """
  expect_check("- got.trace", script, trace, CommandResult { exit_code: 3, stdout })
}

test "a PIN stays masked if the SIM forgets to hide it" with scenarios {
  script = """
    SIM: ask "New PIN" hidden digits 4-4
    Phone: enter ****
    SIM: show "PIN saved"
    Phone: ok

    """
  trace = """
    > 80 F2 00 00 00
    < 91 19
    > 80 12 00 00 19
    < D0 17 81 03 01 23 00 82 02 81 82 8D 08 04 4E 65 77 20 50 49 4E 91 02 04 04 90 00
    > 80 14 00 00 13 81 03 01 23 00 82 02 82 81 83 01 00 8D 05 04 37 33 30 35
    < 91 1C
    > 80 12 00 00 1C
    < D0 1A 81 03 02 21 80 82 02 81 82 8D 0F 04 50 49 4E 20 37 33 30 35 20 73 61 76 65 64 90 00
    > 80 14 00 00 0C 81 03 02 21 80 82 02 82 81 83 01 00
    < 90 00

    """
  stdout = """
    script line 1, trace line 3
    - SIM:   ask "New PIN" hidden digits 4-4
    + SIM:   ask "New PIN" digits 4-4
    script line 3, trace line 7
    - SIM:   show "PIN saved"
    + SIM:   show "PIN **** saved"
    matched 2, differed 2

    """
  expect_check("want.script", script, trace, CommandResult { exit_code: 3, stdout })
}

test "true texts are compared, so a pair is reported even if its sides look alike" with scenarios {
  script = """
    SIM: ask "PIN" hidden digits 4-4
    Phone: enter ****
    SIM: show "GHS 10000 sent"
    Phone: ok

    """
  trace = """
    > 80 F2 00 00 00
    < 91 15
    > 80 12 00 00 15
    < D0 13 81 03 01 23 04 82 02 81 82 8D 04 04 50 49 4E 91 02 04 04 90 00
    > 80 14 00 00 13 81 03 01 23 04 82 02 82 81 83 01 00 8D 05 04 30 30 30 30
    < 91 1D
    > 80 12 00 00 1D
    < D0 1B 81 03 02 21 80 82 02 81 82 8D 10 04 47 48 53 20 31 30 30 30 30 30 20 73 65 6E 74 90 00
    > 80 14 00 00 0C 81 03 02 21 80 82 02 82 81 83 01 00
    < 91 11
    > 80 12 00 00 11
    < D0 0F 81 03 03 21 80 82 02 81 82 8D 04 04 42 79 65 90 00
    > 80 14 00 00 0C 81 03 03 21 80 82 02 82 81 83 01 00
    < 90 00

    """
  stdout = """
    script line 3, trace line 7
    - SIM:   show "GHS 1**** sent"
    + SIM:   show "GHS 1**** sent"
    script end, trace line 11
    + SIM:   show "Bye"
    # the dialogues part here
    matched 3, differed 2

    """
  expect_check("want.script", script, trace, CommandResult { exit_code: 3, stdout })
}

test "a trace that ends early parts from the script" with scenarios {
  script = """
    Phone: start

    SIM: main-menu "Sika"
    1 "Send money"
    Phone: ok

    """
  trace = """
    > 80 10 00 00 04 FF FF FF FF
    < 90 00

    """
  stdout = """
    script line 3, trace end
    - SIM:   main-menu "Sika"
    -          1 "Send money"
    # the dialogues part here
    matched 1, differed 1

    """
  expect_check("want.script", script, trace, CommandResult { exit_code: 3, stdout })
}

test "a fault in the trace prints no report" with scenarios {
  script = "Phone: start\n"
  trace = """
    > 80 F2 00 00 00
    < 91 13
    > 80 12 00 00 13
    < D0 11 81 03 01 21 80 82 02 81 82 8D 06 04 48 65 6C 6C 6F 90 00
    > 80 14 00 00 0C 81 03 01 21 80 82 02 82 81 83 01 00
    < 90 00
    < 90 00

    """
  stderr =
    "simmenu: trace line 7: the SIM sent a message, but the phone must start every exchange\n"
  expect_check("want.script", script, trace, CommandResult { exit_code: 1, stderr })
}

test "a mask can't answer a visible question, and the script's fault comes first" with scenarios {
  script = """
    SIM: ask "Amount" digits 1-6
    Phone: enter ****

    """
  trace = "< 90 00\n"
  stderr = "simmenu: script line 2: this entry is masked, so write the real one in quotes\n"
  expect_check("want.script", script, trace, CommandResult { exit_code: 1, stderr })
}

test "a script's comments are passed over, and a menu of ten items is reported whole"
    with scenarios {
  script = """
    SIM:   ask "Amount" digits 1-3
    Phone: enter "12.50"
    # lines 5-6: the entry's length is 5, and the most is 3
    # lines 5-6: the entry has "." where only digits are allowed
    SIM:   menu "Pay"
             1 "Water"
             2 "Power"
             3 "School"
             4 "TV"
             5 "Internet"
             6 "Rent"
             7 "Tax"
             8 "Church"
             9 "Insurance"
             10 "Other"
    Phone: select 1

    """
  trace = """
    > 80 F2 00 00 00
    < 91 18
    > 80 12 00 00 18
    < D0 16 81 03 01 23 00 82 02 81 82 8D 07 04 41 6D 6F 75 6E 74 91 02 01 03 90 00
    > 80 14 00 00 14 81 03 01 23 00 82 02 82 81 83 01 00 8D 06 04 31 32 2E 35 30
    < 91 62
    > 80 12 00 00 62
    < D0 60 81 03 02 24 00 82 02 81 82 85 03 50 61 79 8F 06 01 57 61 74 65 72 8F 06 02 50 6F 77 65 72 8F 07 03 53 63 68 6F 6F 6C 8F 03 04 54 56 8F 09 05 49 6E 74 65 72 6E 65 74 8F 05 06 52 65 6E 74 8F 04 07 54 61 78 8F 07 08 43 68 75 72 63 68 8F 0A 09 49 6E 73 75 72 61 6E 63 65 8F 05 0A 4D 6F 72 65 90 00
    > 80 14 00 00 0F 81 03 02 24 00 82 02 82 81 83 01 00 90 01 01
    < 90 00

    """
  stdout = """
    script line 5, trace line 7
    - SIM:   menu "Pay"
    -          1 "Water"
    -          2 "Power"
    -          3 "School"
    -          4 "TV"
    -          5 "Internet"
    -          6 "Rent"
    -          7 "Tax"
    -          8 "Church"
    -          9 "Insurance"
    -          10 "Other"
    + SIM:   menu "Pay"
    +          1 "Water"
    +          2 "Power"
    +          3 "School"
    +          4 "TV"
    +          5 "Internet"
    +          6 "Rent"
    +          7 "Tax"
    +          8 "Church"
    +          9 "Insurance"
    +          10 "More"
    matched 3, differed 1

    """
  expect_check("want.script", script, trace, CommandResult { exit_code: 3, stdout })
}
