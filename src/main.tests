// These tests run the real main on a simulated machine.
import server/scenarios { CommandResult, run_command, start_command }
import ./helpers { change_pin, send_money, with_tool }

const change_pin_script: [u8] = embed "../examples/change-pin.script"

const change_pin_dialogue = """
  Phone: start
  SIM:   main-menu "Sika"
           1 "Send money"
           2 "My PIN"
  Phone: ok
  Phone: open 2 "My PIN"
  SIM:   menu "My PIN"
           1 "Reset"
           2 "Change"
  Phone: select 2 "Change"
  SIM:   ask "New PIN" hidden digits 4-6
  Phone: enter ****
  SIM:   show "Your PIN is now ****"
  Phone: ok

  """

const change_pin_outline = """
  Phone: start
  SIM:   main-menu "****"
           1 "****"
           2 "****"
  Phone: ok
  Phone: open 2 "****"
  SIM:   menu "****"
           1 "****"
           2 "****"
  Phone: select 2 "****"
  SIM:   ask "****" hidden digits 4-6
  Phone: enter ****
  SIM:   show "****"
  Phone: ok
  # every text is masked, since a hidden entry may be in the unread part

  """

test "decode prints the dialogue, from a file or from standard input" with scenarios {
  with_tool(() => {
    expected = CommandResult { stdout: change_pin_dialogue }
    expect run_command("decode pin.trace") == expected
    expect run_command(each("decode", "decode -"), input: change_pin) == expected
    expect run_command("decode", input: "") == CommandResult {}
  })
}

test "--commands lists a command once, however many exchanges it took" with scenarios {
  with_tool(() => {
    listed = run_command("decode --commands pin.trace").stdout
    expect listed.lines().filter(line => line.starts_with("#")) == [
      "# lines 2-3: TERMINAL PROFILE",
      "# lines 6-9: FETCH",
      "# lines 10-11: TERMINAL RESPONSE",
      "# lines 14-15: ENVELOPE",
      "# lines 16-19: FETCH",
      "# lines 20-21: TERMINAL RESPONSE",
      "# lines 22-23: FETCH",
      "# lines 26-29: TERMINAL RESPONSE",
      "# lines 30-31: FETCH",
      "# lines 32-33: TERMINAL RESPONSE",
    ]
  })
}

test "a fault comes after the dialogue so far, without its texts, and exits with 1" with scenarios {
  with_tool(() => {
    expect run_command("decode", input: concat([change_pin, "< 91 0B"])) == CommandResult {
      exit_code: 1,
      stdout: change_pin_outline,
      stderr: "simmenu: line 34: the SIM sent a message, but the phone must start every exchange\n",
    }
  })
}

test "an encoded script decodes to itself, with its PIN masked" with scenarios {
  with_tool(() => {
    encoded = run_command("encode {each("", "--buffer 1", "--buffer 16")}", input: send_money)
    expect encoded.exit_code == 0
    script = send_money.utf8_lossy()
    expected =
      script.trim_prefix("# A customer sends money to a friend.\n").replace(`"4821"`, "****")
    expect run_command("decode", input: encoded.stdout) == CommandResult { stdout: expected }
  })
}

test "a lone CR ends a trace's line, and its comment" with scenarios {
  with_tool(() => {
    capture = "# capture\r> 80 10 00 00 01 FF\r< 90 00 # on\r\r"
      + "> 80 F2 00 00 00\r< 90 00\r\n> 80 F2 00 00 00\n< 90 00\r"
    expect run_command("decode --commands", input: capture) == CommandResult {
      stdout: "# lines 2-3: TERMINAL PROFILE\nPhone: start\n"
        + "# lines 5-6: STATUS\n# lines 7-8: STATUS\n",
    }
  })
}

test "a lone CR ends a script's line, and one in a text is written as an escape" with scenarios {
  with_tool(() => {
    script = "# hello\rPhone: start\rSIM: show \"A\\u\{d}B\"\rPhone: ok\r"
    expected = """
      > 80 10 00 00 04 FF FF FF FF
      < 91 11
      > 80 12 00 00 11
      < D0 0F 81 03 01 21 80 82 02 81 02 8D 04 04 41 0D 42 90 00
      > 80 14 00 00 0C 81 03 01 21 80 82 02 82 81 83 01 00
      < 90 00

      """
    expect run_command("encode", input: script) == CommandResult { stdout: expected }
  })
}

test "the largest message fills the buffer that's asked for, which is 255 by default"
    with scenarios {
  with_tool(() => {
    (option, buffer) = each(("--buffer 1", 1), ("--buffer 16", 16), ("", 255))
    long = "x".repeat(600)
    script = "SIM: ask \"{long}\" 0-255\nPhone: enter \"{long}\""
    lines = run_command("encode {option}", input: script).stdout.lines()

    // A line has its direction, and then a header of five bytes or a status of two.
    expect lines.filter(line => line.starts_with(">")).map(line => line.words().count() - 6).max()
      == buffer
    expect lines.filter(line => line.starts_with("<")).map(line => line.words().count() - 3).max()
      == buffer
  })
}

test "a faulty script prints no trace, and its error doesn't quote it" with scenarios {
  with_tool(() => {
    expect run_command("encode", input: "SIM: ask \"PIN\" hidden 4-4\nPhone: enter \"4821")
      == CommandResult {
        exit_code: 1,
        stderr: "simmenu: line 2: a quoted text isn't closed, or has an unknown escape\n",
      }
  })
}

test "a file that can't be read, or a wrong command line, exits with 2" with scenarios {
  with_tool(() => {
    expect run_command("decode x")
      == CommandResult { exit_code: 2, stderr: "simmenu: \"x\": no such file or folder\n" }
    expect run_command(each("", "encode --buffer 0", "encode --buffer 256")).exit_code == 2
    expect run_command("--help").stdout.contains("usage")
  })
}

test "a reader that goes away ends the tool with 141" with scenarios {
  with_tool(() => {
    process = start_command("decode pin.trace")
    process.close_output()
    expect process.wait_for_exit(1m) == 141
  })
}

test "check reads either file from standard input, but not both" with scenarios {
  with_tool(() => {
    scenarios.write_file("pin.script", change_pin_dialogue)
    passed = CommandResult { stdout: "matched 10, differed 0\n" }
    expect run_command("check pin.script pin.trace") == passed
    expect run_command("check pin.script", input: change_pin) == passed
    expect run_command("check pin.script -", input: change_pin) == passed
    expect run_command("check - pin.trace", input: change_pin_dialogue) == passed

    refused = run_command(each("check -", "check - -"), input: "")
    expect refused.exit_code == 2 and refused.stdout == ""
    expect refused.stderr.contains("SCRIPT and TRACE can't both be standard input")
  })
}

test "check exits with 3 for a difference, 1 for a fault and 2 for a missing file" with scenarios {
  with_tool(() => {
    expect run_command("check - pin.trace", input: "Phone: start").exit_code == 3
    expect run_command("check - pin.trace", input: "Phone: ok") == CommandResult {
      exit_code: 1,
      stderr: "simmenu: script line 1: there is no prompt to answer\n",
    }

    expect run_command(each("check - x", "check x"), input: "Phone: ok")
      == CommandResult { exit_code: 2, stderr: "simmenu: \"x\": no such file or folder\n" }
    expect run_command("check").exit_code == 2
  })
}

test "README.md's example of check" with scenarios {
  with_tool(() => {
    stdout = """
      script line 14, trace line 30
      - SIM:   show "PIN changed. Ref ****"
      + SIM:   show "Your PIN is now ****"
      matched 9, differed 1

      """
    expect run_command("check - pin.trace", input: change_pin_script)
      == CommandResult { exit_code: 3, stdout }
  })
}
