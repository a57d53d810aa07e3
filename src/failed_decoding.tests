// What a failed decoding prints isn't a script, since its masks would match any texts.
import server/scenarios { CommandResult }
import ./main { expect_check }

test "check refuses a script that came from a failed decoding" with scenarios {
  script = """
    SIM:   show "****"
    Phone: ok
    # every text is masked, since a hidden entry may be in the unread part

    """
  trace = """
    > 80 F2 00 00 00
    < 91 14
    > 80 12 00 00 14
    < D0 12 81 03 01 21 80 82 02 81 82 8D 07 04 46 61 69 6C 65 64 90 00
    > 80 14 00 00 0C 81 03 01 21 80 82 02 82 81 83 01 00
    < 90 00

    """
  stderr =
    "simmenu: script line 3: this script came from a failed decoding, which masked every text\n"
  expect_check("want.script", script, trace, CommandResult { exit_code: 1, stderr })
}
