import ./helpers { checked, decoded, encoded }

fn lines_for(script: Str, captured: Str) -> List<Text> {
  checked(script, encoded(captured)).lines().map(line => copy line)
}

fn notice(text: Str) -> Text { "SIM: show \"{text}\"\nPhone: ok\n" }
fn pin(entry: Str) -> Text { "SIM: ask \"PIN\" hidden 4-4\nPhone: enter \"{entry}\"\n" }

expect checked("", "") == "matched 0, differed 0\n"

test "it goes on after a difference, but not after the dialogues part" {
  script = notice("A") + "Phone: start\n" + notice("C")
  expect lines_for(script, notice("B") + notice("C") + notice("D")) == [
    "script line 1, trace line 3",
    `- SIM:   show "A"`,
    `+ SIM:   show "B"`,
    "script line 3, trace line 7",
    "- Phone: start",
    `+ SIM:   show "C"`,
    "# the dialogues part here",
    "matched 1, differed 2",
  ]
}

test "if one dialogue ends first, only the other's next step is reported" {
  ending = "# the dialogues part here\nmatched 0, differed 1\n"
  expect checked(notice("A"), "") == "script line 1, trace end\n- SIM:   show \"A\"\n{ending}"
  expect checked("", encoded(notice("A")))
    == "script end, trace line 3\n+ SIM:   show \"A\"\n{ending}"
}

test "each file's entries are masked in both, even those after the dialogues part" {
  script = notice("4821 7305.") + "Phone: start\n" + pin("4821")
  expect lines_for(script, notice("4821 7305!") + pin("7305"))[1..3]
    == [`- SIM:   show "**** ****."`, `+ SIM:   show "**** ****!"`]
}

test "entries of the two files that overlap leave no part showing" {
  expect lines_for(notice("a123456b") + pin("1234"), notice("") + pin("3456"))[1]
    == `- SIM:   show "a****b"`
}

test "an entry that's paired with a hidden one is masked, earlier and later, in either file" {
  var script = notice("4821.") + pin("4821") + notice("7305.")
  var captured = notice("7305!") + pin("7305") + notice("4821!")
  match each(Side.all) {
    :script => script = script.replace("hidden ", "")
    :trace => captured = captured.replace("hidden ", "")
  }

  output = checked(script, encoded(captured))
  expect output.count("- SIM:   show \"****.\"\n+ SIM:   show \"****!\"\n") == 2
  expect output.ends_with("matched 3, differed 3\n")
}

test "entries that both files show aren't masked" {
  amount = pin("50").replace("hidden ", "")
  expect lines_for(amount + notice("50"), amount)[1] == `- SIM:   show "50"`
}

test "a fault is reported even after the dialogues part, and the script's comes first" {
  faulty_trace = encoded(notice("A")) + "> 80 F2 00 00 00\n< 91 10"
  expect checked("Phone: start", faulty_trace)
    == "trace line 8: the SIM said that a prompt is pending, and the trace ends without it"
  expect checked("Phone: start\n".repeat(9) + "Phone: ok", faulty_trace)
    == "script line 10: there is no prompt to answer"
}

test "a trace passes against its dialogue where masks and real stars meet" {
  captured = encoded(pin(each("7", "*", "*7", "***", "****")) + notice("*7**7***7****7*****a**a7"))
  expect checked(decoded(captured), captured) == "matched 4, differed 0\n"
}

test "a trace passes against its dialogue even if masks make a text longer than a field" {
  captured = encoded(pin("7") + notice("7a".repeat(14_000)))
  expect checked(decoded(captured), captured) == "matched 4, differed 0\n"
}

test "a trace passes against its dialogue even if a counted label ends in U+FFFF" {
  captured = "> 80 F2 00 00 00\n< 91 0E\n> 80 12 00 00 0E\n< D00C 8103011300 8505 8201FF80FF 9000"
  expect decoded(captured) == "SIM:   command 13 \"\u{ffff}\"\n"
  expect checked(decoded(captured), captured) == "matched 1, differed 0\n"
}
