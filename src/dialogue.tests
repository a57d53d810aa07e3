import ./entries { Entry }

fn printed(event: Event, pin: Str = "4821") -> Text {
  var known = Secrets()
  known.add(pin.char_list())
  event.text(known)
}

const item = Item { id: 7, label: "a4821" }
const menu = Menu { title: "4821b", items: [item] }
const lines = Lines { first: 3, last: 6 }

test "every text of every event is masked" {
  question = Question {
    text: "4821?",
    is_hidden: true,
    is_digits_only: true,
    min_length: 4,
    max_length: 6,
  }

  expect printed(:shown(:main_menu(menu))) == "SIM:   main-menu \"****b\"\n         7 \"a****\""
  expect printed(:shown(:menu(menu))) == "SIM:   menu \"****b\"\n         7 \"a****\""
  expect printed(:shown(:notice("PIN 4821"))) == `SIM:   show "PIN ****"`
  expect printed(:shown(:question(question))) == `SIM:   ask "****?" hidden digits 4-6`
  expect printed(:shown(:one_key("4821?"))) == `SIM:   command 22 "****?"`
  expect printed(:shown(:other(0x1a, "4821"))) == `SIM:   command 1A "****"`
  expect printed(:answered(:selected(item))) == `Phone: select 7 "a****"`
  expect printed(:answered(:entered(Entry { text: "4821" }))) == `Phone: enter "****"`
  expect printed(:answered(:entered_hidden)) == "Phone: enter ****"
  expect printed(:opened(item)) == `Phone: open 7 "a****"`
}

test "a text can't add a line or control the terminal" {
  expect printed(:shown(:notice("\"\\\n\u{1b}\u{202e}₵"))) == `SIM:   show "\"\\\n\u{1b}\u{202e}₵"`
}

test "an entry that needs escaping is masked too" {
  expect printed(:shown(:notice("is a\"b")), pin: "a\"b") == `SIM:   show "is ****"`
}

test "a refusal prints its own status or none, and only nine are printed" {
  var listed = 0
  for status in 0..=0xffff {
    text = refusal_text(u16(status))
    if text == "an unlisted status" { continue }
    expect text.lower_ascii().starts_with("{(status / 256).hex(2)} {(status % 256).hex(2)}, ")
    listed += 1
  }

  expect listed == 9
}

test "only a listed status is printed" {
  expect printed(:refused(lines, :envelope, 0x9300))
    == "# lines 3-6: the SIM refused ENVELOPE (93 00, busy)"
  expect printed(:refused(lines, none, 0x6f6b))
    == "# lines 3-6: the SIM refused an unknown command (an unlisted status)"
}
