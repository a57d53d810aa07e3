fn statement_of(line: Str) -> Statement { read(line)[0].statement }

test "a menu takes the items below it, and comments are skipped" {
  items = [Item { id: 2, label: "a # b" }, Item { id: 0, label: "" }]
  expect read(
    "\u{feff}# wallet\r\nSIM: menu \"To\"\r\n  2 \"a # b\" # two\n\n0 \"\"\nPhone: select 2"
  )
    == [
      Line { number: 2, statement: :show(:menu(Menu { title: "To", items })) },
      Line { number: 6, statement: :answer(:select(Choice { id: 2, label: none })) },
    ]
}

test "each kind of statement" {
  pin = Question {
    text: "PIN",
    is_hidden: true,
    is_digits_only: true,
    min_length: 4,
    max_length: 6,
  }

  expect statement_of(`SIM: ask "PIN" hidden digits 4-6`) == :show(:question(pin))
  expect statement_of(`SIM: ask "PIN" hidden 4-6`)
    == :show(:question(Question { ..pin, is_digits_only: false }))
  expect statement_of(`SIM: main-menu "Sika"`)
    == :show(:main_menu(Menu { title: "Sika", items: [] }))
  expect statement_of(`SIM: command 22 "Go?"`) == :show(:one_key("Go?"))
  expect statement_of(`SIM: command 13 "Sending"`) == :show(:other(0x13, "Sending"))
  expect statement_of(`SIM: show "\"\\\n\u{20b5}"`) == :show(:notice("\"\\\n₵"))
  expect statement_of("Phone: start") == :start
  expect statement_of(`Phone: open 1 "Send"`) == :open(Choice { id: 1, label: "Send" })
  expect statement_of(`Phone: enter "50"`) == :answer(:enter("50"))
  expect statement_of("Phone: ok") == :answer(:ok)
  expect statement_of("Phone: back") == :answer(:decline(:back))
}

test "a mistake is reported with its line" {
  expect read([0xff]) fails Fault { line: 1, problem: :not_utf8 }
  expect read("\n4821") fails Fault { line: 2, problem: :no_speaker }
  expect read(
    each(`SIM: show "a`, `SIM: show "\q"`, `SIM: show "\u{d800}"`, `SIM: show "\u{41`)
  ) fails Fault { line: 1, problem: :bad_quotes }
  expect read("SIM: show") fails Fault { line: 1, problem: :bad_sim_step }
  expect read("Phone: enter 4821") fails Fault { line: 1, problem: :bad_phone_step }
  expect read(each("Phone: 4821", "Phone: select")) fails Fault {
    line: 1,
    problem: :bad_phone_step,
  }

  expect read("Phone: open one") fails Fault { line: 1, problem: :bad_number }
  expect read(`SIM: ask "PIN" 4`) fails Fault { line: 1, problem: :bad_question }
  expect read(`SIM: command 1313 "PIN"`) fails Fault { line: 1, problem: :bad_kind }
  expect read(`1 "a"`) fails Fault { line: 1, problem: :stray_item }
  expect read("Phone: enter ****") fails Fault { line: 1, problem: :masked_entry }
  expect read("Phone: select 256") fails Fault { line: 1, problem: :bad_number }
  expect read(`SIM: ask "PIN" hiden 4-4`) fails Fault { line: 1, problem: :bad_question }
  expect read(`SIM: command 23 "PIN"`) fails Fault { line: 1, problem: :bad_kind }
  expect read("Phone: ok\n1 \"a\"") fails Fault { line: 2, problem: :stray_item }
  expect read("SIM: menu \"\"\n1 \"a\"\n1 \"b\"") fails Fault { line: 3, problem: :repeated_item }
}
