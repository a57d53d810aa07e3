import server/scenarios
import ./helpers { encoded, expect_output }

test "the phone polls for a script's first prompt, and both sides keep to the buffer" {
  expect encoded("SIM: show \"Hi\"\nPhone: ok", 10).lines() == [
    "> 80 F2 00 00 0A",
    "< 91 10",
    "> 80 12 00 00 0A",
    "< D0 0E 81 03 01 21 80 82 02 81 61 06",
    "> 00 C0 00 00 06",
    "< 02 8D 03 04 48 69 90 00",
    "> 90 14 00 00 0A 81 03 01 21 80 82 02 82 81 83",
    "< 90 00",
    "> 80 14 00 00 02 01 00",
    "< 90 00",
  ]
}

test "prompts are numbered from 1 to 254, and then from 1 again" {
  turns = encode("SIM: show \"\"\nPhone: ok\n".repeat(256))
  expect turns[253..].map(turn => turn.data[2]) == [253, 254, 1, 2]
}

test "a script has to be a dialogue that could happen" {
  menu = "SIM: menu \"\"\n1 \"Send\"\n"
  expect encoded("Phone: ok") fails Fault { line: 1, problem: :no_prompt }
  expect encoded("Phone: open 1") fails Fault { line: 1, problem: :no_main_menu }
  expect encoded(menu + menu) fails Fault { line: 3, problem: :prompt_unanswered }
  expect encoded(menu + "Phone: ok") fails Fault { line: 3, problem: :no_selection }
  expect encoded(menu + "Phone: select 2") fails Fault { line: 3, problem: :not_on_menu }
  expect encoded(menu + `Phone: select 1 "Pay"`) fails Fault { line: 3, problem: :wrong_label }
  expect encoded(menu + `Phone: enter "1"`) fails Fault { line: 3, problem: :wrong_action }
  expect encoded("SIM: show \"\"\nPhone: select 1") fails Fault { line: 2, problem: :wrong_action }
  expect encoded("SIM: main-menu \"\"\n1 \"Send\"\nPhone: ok\nPhone: open 1 \"Pay\"") fails Fault {
    line: 4,
    problem: :wrong_label,
  }
}

test "a title or a label that would lose its end as padding is refused" {
  script = each(
    `SIM: command 13 "A\u{ffff}"`,
    `SIM: main-menu "A\u{ffff}"`,
    "SIM: menu \"\"\n1 \"A\u{ffff}\"",
  )

  expect encoded(script) fails Fault { line: 1, problem: :padded_label }
}

test "a PIN and a one-key question are split to fit the buffer" with scenarios {
  script = """
    SIM: ask "PIN" hidden digits 4-4
    Phone: enter "4821"
    SIM: command 22 "Go?"
    Phone: enter "Y"

    """
  stdout = """
    > 80 F2 00 00 10
    < 91 15
    > 80 12 00 00 10
    < D0 13 81 03 01 23 04 82 02 81 82 8D 04 04 50 49 61 05
    > 00 C0 00 00 05
    < 4E 91 02 04 04 90 00
    > 90 14 00 00 10 81 03 01 23 04 82 02 82 81 83 01 00 8D 05 04 34
    < 90 00
    > 80 14 00 00 03 38 32 31
    < 91 11
    > 80 12 00 00 10
    < D0 0F 81 03 02 22 00 82 02 81 82 8D 04 04 47 6F 61 01
    > 00 C0 00 00 01
    < 3F 90 00
    > 80 14 00 00 10 81 03 02 22 00 82 02 82 81 83 01 00 8D 02 04 59
    < 90 00

    """
  expect_output("encode --buffer 16", script, stdout)
}

test "a selection's label is checked against the open menu, and not the main menu" {
  script = """
    SIM: main-menu "Sika"
    1 "Send"
    Phone: ok
    Phone: open 1 "Send"
    SIM: menu "To"
    1 "Ama"
    Phone: select 1 "Send"

    """
  expect encoded(script) fails Fault { line: 7, problem: :wrong_label }
}
