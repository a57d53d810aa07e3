import ./encoder

fn listed(text: Str) -> List<Text> {
  found = transcribe(text)
  found.steps.map(step => "{step.line} {step.text(found.secrets)}")
}

test "each step has its first line, and a label that was left out stays out" {
  text = """
    # A comment
    SIM: main-menu "Sika"
    1 "Send"
    Phone: ok
    Phone: open 1
    Phone: open 1 "Send"
    SIM: menu "To"
    2 "Ama"
    Phone: select 2
    """
  expect listed(text) == [
    "2 SIM:   main-menu \"Sika\"\n         1 \"Send\"",
    "4 Phone: ok",
    "5 Phone: open 1",
    `6 Phone: open 1 "Send"`,
    "7 SIM:   menu \"To\"\n         2 \"Ama\"",
    "9 Phone: select 2",
  ]
}

test "a hidden question is answered by a mask, or by an entry that becomes a secret" {
  (entry, echo) = each(("****", "4821 *****"), (`"4821"`, "**** *****"))
  expect listed("SIM: ask \"\" hidden 4-4\n#\nPhone: enter {entry}\nSIM: show \"4821 *****\"")[1..]
    == ["3 Phone: enter ****", "4 SIM:   show \"{echo}\""]
}

test "a text may be longer than a field, and a label may end in U+FFFF" {
  long = "x".repeat(70_000)
  expect transcribe("SIM: ask \"{long}\" 1-6\nPhone: enter \"{long}\"").steps.size == 2
  expect transcribe(`SIM: command 13 "A\u{ffff}"`).steps.size == 1
}

const samples: List<Text> = [
  "",
  "SIM: main-menu \"\"\n1 \"Send\"",
  "SIM: menu \"\"\n1 \"Send\"",
  `SIM: ask "" 1-6`,
  "SIM: show",
  "Phone: start",
  "Phone: ok",
  "Phone: open 1",
  `Phone: open 1 "S****"`,
  "Phone: select 2",
  `Phone: select 1 "S****"`,
  `Phone: enter "5"`,
  "Phone: enter ****",
]

test "a script with no hidden question has the fault that encode finds, or none" {
  text = [0, 1, 2].map(_ => samples[each(0..samples.size)]).join("\n")
  _ = encoder.encode(text) catch fault {
    expect transcribe(text) fails Fault { line: fault.line, problem: fault.problem }
    return
  }

  expect transcribe(text) succeeds
}

test "a mask can't answer a hidden question that's no longer open" {
  text = "SIM: ask \"\" hidden 4-4\nPhone: {each("start", "back", "enter ****")}\nPhone: enter ****"
  expect transcribe(text) fails Fault { line: 3, problem: :masked_entry }
}

test "encode still refuses a mask at a hidden question" {
  text = "SIM: ask \"\" hidden 4-4\nPhone: enter ****"
  expect encoder.encode(text) fails Fault { line: 2, problem: :masked_entry }
}
