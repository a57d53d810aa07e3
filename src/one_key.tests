// One-key questions, which are printed as `command 22`.
import server/scenarios { CommandResult }
import ./dialogue { Event }
import ./entries { Entry }
import ./helpers { checked, decoded, encoded, expect_check, expect_output, hex }
import ./problem { Fault }
import ./secrets { Secrets }
import ./splitter { Buffer }
import ./wire { Coding, Wire, field }

test "a one-key question has its text or its title, and its answer" with scenarios {
  trace = """
    > 80 F2 00 00 00
    < 91 1F
    > 80 12 00 00 1F
    < D0 1D 81 03 01 22 01 82 02 81 82 8D 12 04 53 65 6E 64 20 47 48 53 20 35 30 30 3F 20 59 2F 4E 90 00
    > 80 14 00 00 10 81 03 01 22 01 82 02 82 81 83 01 00 8D 02 04 4E
    < 91 17
    > 80 12 00 00 17
    < D0 15 81 03 02 22 04 82 02 81 82 8D 0A 04 53 61 76 65 20 41 6D 61 3F 90 00
    > 80 14 00 00 10 81 03 02 22 04 82 02 82 81 83 01 00 8D 02 04 00
    < 91 1E
    > 80 12 00 00 1E
    < D0 1C 81 03 03 22 04 82 02 81 82 8D 11 04 53 65 6E 64 20 6E 6F 20 72 65 63 65 69 70 74 3F 90 00
    > 80 14 00 00 10 81 03 03 22 04 82 02 82 81 83 01 00 8D 02 04 01
    < 91 15
    > 80 12 00 00 15
    < D0 13 81 03 04 22 00 82 02 81 82 8D 08 04 41 6E 79 20 6B 65 79 90 00
    > 80 14 00 00 10 81 03 04 22 00 82 02 82 81 83 01 00 8D 02 04 00
    < 91 12
    > 80 12 00 00 12
    < D0 10 81 03 05 22 00 82 02 81 82 85 05 47 6F 20 6F 6E 90 00
    > 80 14 00 00 0C 81 03 05 22 00 82 02 82 81 83 01 00
    < 90 00

    """
  stdout = """
    SIM:   command 22 "Send GHS 500? Y/N"
    Phone: enter "N"
    SIM:   command 22 "Save Ama?"
    Phone: enter "no"
    SIM:   command 22 "Send no receipt?"
    Phone: enter "yes"
    SIM:   command 22 "Any key"
    Phone: enter "@"
    SIM:   command 22 "Go on"
    Phone: ok

    """
  expect_output("decode", trace, stdout)
}

test "check tells one-key questions apart, and their answers" with scenarios {
  script = """
    SIM: command 22 "Send GHS 5? Y/N"
    Phone: enter "Y"

    """
  trace = """
    > 80 F2 00 00 00
    < 91 1F
    > 80 12 00 00 1F
    < D0 1D 81 03 01 22 01 82 02 81 82 8D 12 04 53 65 6E 64 20 47 48 53 20 35 30 30 3F 20 59 2F 4E 90 00
    > 80 14 00 00 10 81 03 01 22 01 82 02 82 81 83 01 00 8D 02 04 4E
    < 90 00

    """
  stdout = """
    script line 1, trace line 3
    - SIM:   command 22 "Send GHS 5? Y/N"
    + SIM:   command 22 "Send GHS 500? Y/N"
    script line 2, trace line 5
    - Phone: enter "Y"
    + Phone: enter "N"
    matched 0, differed 2

    """
  expect_check("want.script", script, trace, CommandResult { exit_code: 3, stdout })
}

table Wording | text: Str {
  empty       | ""
  plain       | "Send GHS 5?"
  cedi        | "Send GH₵500?"
}

// A response's text field, and what's printed for it, without and with the yes/no bit.
table Reply | field: Str    | usual: Str   | yes_or_no: Str {
  absent    | ""            | "ok"         | "ok"
  empty     | "8D00"        | `enter ""`   | `enter ""`
  zero      | "8D02 0400"   | `enter "@"`  | `enter "no"`
  one       | "0D02 0401"   | `enter "£"`  | `enter "yes"`
  two       | "8D02 0402"   | `enter "$"`  | `enter "$"`
  letter    | "8D02 044E"   | `enter "N"`  | `enter "N"`
  longer    | "8D03 040100" | `enter "£@"` | `enter "£@"`
  packed    | "8D02 0001"   | `enter "£"`  | `enter "£"`
  class_one | "8D02 F501"   | `enter "£"`  | `enter "£"`
  ucs2      | "8D03 08025B" | `enter "ɛ"`  | `enter "ɛ"`
}

type Round {
  qualifier: u8,
  text: Wording?,
  title: Wording?,
  coding: Coding,
  reply: Reply,
  goes_back: Bool,
}

fn Round.captured(self) -> Text {
  details = hex("81030122") + [@qualifier]
  var out = Wire(), asked = copy details
  if @title is some(title) { asked += field(0x85, wire.label(title.text, @coding)) }
  if @text is some(text) { asked += wire.text_field(text.text, @coding) }
  out.restart_and_fetch(asked)
  outcome = if @goes_back { "830111" } else { "830100" }
  out.respond(details + hex(outcome) + hex(@reply.field))
  out.trace()
}

fn Round.printed(self) -> Text {
  answer = if @qualifier / 4 % 2 == 1 { @reply.yes_or_no } else { @reply.usual }
  "Phone: start\nSIM:   command 22 \"{(@text else @title)?.text else ""}\"\n"
    + "Phone: {if @goes_back { "back" } else { answer }}\n"
}

test "any one-key question prints what was asked and answered" (drawn: Round) {
  for reply in Reply.all {
    round = Round { ..drawn, reply }
    expect decoded(round.captured()) == round.printed()
  }
}

test "check passes a one-key question exactly when it and its answer are the same" (round: Round) {
  others = Reply.all.map(reply => Round { ..round, reply })
    + Wording.all.map(text => Round { ..round, text })
  for other in others {
    expect (checked(decoded(round.captured()), other.captured()) == "matched 3, differed 0\n")
      == (round.printed() == other.printed())
  }
}

test "any scripted one-key question and entry decode to themselves, and pass" (
  text: Text,
  entry: Text?,
  buffer: Buffer,
) {
  answer: Event = :answered(if entry is some(key) { :entered(Entry { text: key }) } else { :ok })
  script = "{Event.shown(:one_key(text)).text(Secrets())}\n{answer.text(Secrets())}\n"
  expect decoded(encoded(script, buffer)) == script
  expect checked(script, encoded(script, buffer)) == "matched 2, differed 0\n"
}

test "encode writes the question and the entry as ordinary texts" {
  expect encoded("SIM: command 22 \"Go\"\nPhone: enter \"no\"").lines()[3..5] == [
    "< D0 0E 81 03 01 22 00 82 02 81 82 8D 03 04 47 6F 90 00",
    "> 80 14 00 00 11 81 03 01 22 00 82 02 82 81 83 01 00 8D 03 04 6E 6F",
  ]
}

test "enter answers no other command, and a mask doesn't answer this one" {
  expect encoded("SIM: command 13 \"\"\nPhone: enter \"Y\"") fails Fault {
    line: 2,
    problem: :wrong_action,
  }

  expect checked("SIM: command 22 \"\"\nPhone: enter ****", "")
    == "script line 2: this entry is masked, so write the real one in quotes"
}

test "a hidden entry isn't read as yes or no when damage turns its type 23 into 22" {
  var out = Wire()
  out.restart_and_fetch(hex("8103012304 8D00 91020101"))
  out.respond(hex("8103012204 830100 8D020401"), :refused)
  out.restart_and_fetch(hex("8103022180") + wire.text_field("£ yes", :ucs2))
  expect decoded(out.trace()).lines().last() == `SIM:   show "**** yes"`
}

test "an empty text takes a one-key question's title's place, and no other command shows one"
    with scenarios {
  trace = """
    > 80 F2 00 00 00
    < 91 19
    > 80 12 00 00 19
    < D0 17 81 03 01 28 00 82 02 81 82 8D 0C 04 53 69 6B 61 20 77 61 6C 6C 65 74 90 00
    > 80 14 00 00 0C 81 03 01 28 00 82 02 82 81 83 01 00
    < 91 14
    > 80 12 00 00 14
    < D0 12 81 03 02 22 00 82 02 81 82 85 05 54 69 74 6C 65 8D 00 90 00
    > 80 14 00 00 0E 81 03 02 22 00 82 02 82 81 83 01 00 8D 00
    < 90 00

    """
  stdout = """
    SIM:   command 28 ""
    Phone: ok
    SIM:   command 22 ""
    Phone: enter ""

    """
  expect_output("decode", trace, stdout)
}
