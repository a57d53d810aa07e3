// What a failed decoding prints isn't a script, since its masks would match any texts.
import server/scenarios { CommandResult }
import ./helpers { checked, decoded, encoded, expect_check, withheld }
import ./problem { Fault }

const refusal = "this script came from a failed decoding, which masked every text"

test "check refuses a script that came from a failed decoding" with scenarios {
  script = """
    SIM:   show "****"
    Phone: ok
    # every text is masked, since a hidden entry may be in the unread part

    """
  trace = """
    > 80 F2 00 00 00
    < 91 14
    > 80 12 00 00 14
    < D0 12 81 03 01 21 80 82 02 81 82 8D 07 04 46 61 69 6C 65 64 90 00
    > 80 14 00 00 0C 81 03 01 21 80 82 02 82 81 83 01 00
    < 90 00

    """
  stderr = "simmenu: script line 3: {refusal}\n"
  expect_check("want.script", script, trace, CommandResult { exit_code: 1, stderr })
}

// The fault that both `encode` and `check` find in the script.
fn fault_of(script: Str) -> Text? {
  _ = encoded(script) catch Fault(fault) {
    expect checked(script, "") == "script {fault.describe()}"
    return fault.describe()
  }

  expect checked(script, encoded(script)).ends_with("differed 0\n")
  none
}

table Visit | lines: Str {
  notice    | "SIM: show \"Sent 50\"\nPhone: ok\n"
  question  | "SIM: ask \"Amount\" 1-6\nPhone: enter \"50\"\n"
  menu      | "SIM: menu \"To\"\n1 \"Ama\"\nPhone: select 1\n"
  one_key   | "SIM: command 22 \"Send?\"\nPhone: enter \"N\"\n"
}

test "wherever a fault costs a dialogue its texts, what's printed is refused as a script" (
  visits: [Visit; 3],
  kept: u8,
) {
  trace = encoded(visits.map(visit => visit.lines).join(""))
  lines = trace.lines()

  // The first prompt ends at line 4. A later line is cut in the middle of a byte.
  for at in 4..lines.size {
    cut = lines[at][..3 + 3 * (Int(kept) % (lines[at].size / 3))]
    output = decoded("{lines[..at].join("\n")}\n{cut}")
    (saved, _) = output.cut_last('\n')
    expect fault_of(saved) == "line {saved.lines().size}: {refusal}"
  }
}

test "the line is refused with any blanks around it, and with any line end" {
  line = each("", " ", "\t ", "\u{feff}") + withheld.trim() + each("", " \t")
  expect fault_of(line + each("", "\n", "\r", "\r\nPhone: start")) == "line 1: {refusal}"
}

test "it ranks with other lines that can't be read, and so above a step that doesn't fit" {
  expect fault_of("?\n{withheld}") == "line 1: expected SIM:, Phone: or a numbered menu item"
  expect fault_of("{withheld}?") == "line 1: {refusal}"
  expect fault_of("Phone: ok\n{withheld}") == "line 2: {refusal}"
}

test "a line that only has those words in it is no fault" {
  line = withheld.trim()
  expect fault_of(each("{line}.", "# {line}", "Phone: start {line}", "SIM: show \"{line}\""))
    is none
}
