// The owner's examples of `check`, each run through the real main.
import server/scenarios { CommandResult }
import ./helpers { expect_check }

test "a transfer passes, whatever its PIN, reference, refusals and skipped commands"
    with scenarios {
  script = """
    # A transfer
    Phone: start
    SIM: main-menu "Sika****"
     1 "Send money"
    Phone: ok
    Phone: open 1
    SIM: ask "Amount" digits 1-6
    Phone: enter "****"
    SIM: ask "PIN" hidden digits 4-4
    Phone: enter "4821"
    SIM: show "GHS 50 sent.*****Ref ****. Dial *170#"
    Phone: ok

    """
  trace = """
    > 80 10 00 00 04 FF FF FF FF
    < 91 1E
    > 80 12 00 00 1E
    < D0 1C 81 03 01 25 00 82 02 81 82 85 04 53 69 6B 61 8F 0B 01 53 65 6E 64 20 6D 6F 6E 65 79 90 00
    > 80 14 00 00 0C 81 03 01 25 00 82 02 82 81 83 01 00
    < 90 00
    > 80 C2 00 00 09 D3 07 82 02 01 81 90 01 01
    < 91 18
    > 80 12 00 00 18
    < D0 16 81 03 02 23 00 82 02 81 82 8D 07 04 41 6D 6F 75 6E 74 91 02 01 06 90 00
    > 80 14 00 00 11 81 03 02 23 00 82 02 82 81 83 01 00 8D 03 04 35 30
    < 91 15
    > 80 12 00 00 15
    < D0 13 81 03 03 23 04 82 02 81 82 8D 04 04 50 49 4E 91 02 04 04 90 00
    > 80 14 00 00 13 81 03 03 23 04 82 02 82 81 83 01 00 8D 05 04 37 33 30 35
    < 93 00
    > 80 14 00 00 13 81 03 03 23 04 82 02 82 81 83 01 00 8D 05 04 37 33 30 35
    < 90 00
    > 80 20 00 00 04 37 33 30 35
    < 91 30
    > 80 12 00 00 20
    < D0 2E 81 03 04 21 80 82 02 81 82 8D 23 04 47 48 53 20 35 30 20 73 65 6E 74 2E 0A 52 65 66 20 37 61 10
    > 00 C0 00 00 10
    < 37 34 35 32 2E 20 44 69 61 6C 20 2A 31 37 30 23 90 00
    > 80 14 00 00 0C 81 03 04 21 80 82 02 82 81 83 01 00
    < 90 00

    """
  stdout = "matched 10, differed 0\n"
  expect_check("want.script got.trace", script, trace, CommandResult { exit_code: 0, stdout })
}

test "the order of items, a question's options and a text's ends all count" with scenarios {
  script = """
    SIM: menu "Pay"
    1 "Power"
    2 "Water"
    Phone: select 1 "Power"
    SIM: ask "Amount" digits 1-6
    Phone: enter "50"
    SIM: show "Paid ***"
    Phone: ok
    SIM: show "Ref ****2"
    Phone: ok

    """
  trace = """
    > 80 F2 00 00 00
    < 91 20
    > 80 12 00 00 20
    < D0 1E 81 03 01 24 00 82 02 81 82 85 03 50 61 79 8F 06 02 57 61 74 65 72 8F 06 01 50 6F 77 65 72 90 00
    > 80 14 00 00 0F 81 03 01 24 00 82 02 82 81 83 01 00 90 01 01
    < 91 18
    > 80 12 00 00 18
    < D0 16 81 03 02 23 01 82 02 81 82 8D 07 04 41 6D 6F 75 6E 74 91 02 01 06 90 00
    > 80 14 00 00 11 81 03 02 23 01 82 02 82 81 83 01 00 8D 03 04 35 30
    < 91 15
    > 80 12 00 00 15
    < D0 13 81 03 03 21 80 82 02 81 82 8D 08 04 50 61 69 64 20 35 30 90 00
    > 80 14 00 00 0C 81 03 03 21 80 82 02 82 81 83 01 00
    < 91 15
    > 80 12 00 00 15
    < D0 13 81 03 04 21 80 82 02 81 82 8D 08 04 52 65 66 20 31 32 2E 90 00
    > 80 14 00 00 0C 81 03 04 21 80 82 02 82 81 83 01 00
    < 90 00

    """
  stdout = """
    script line 1, trace line 3
    - SIM:   menu "Pay"
    -          1 "Power"
    -          2 "Water"
    + SIM:   menu "Pay"
    +          2 "Water"
    +          1 "Power"
    script line 5, trace line 7
    - SIM:   ask "Amount" digits 1-6
    + SIM:   ask "Amount" 1-6
    script line 7, trace line 11
    - SIM:   show "Paid ***"
    + SIM:   show "Paid 50"
    script line 9, trace line 15
    - SIM:   show "Ref ****2"
    + SIM:   show "Ref 12."
    matched 4, differed 4

    """
  expect_check("want.script", script, trace, CommandResult { exit_code: 3, stdout })
}

test "the dialogues part at a selection, and later entries are still masked" with scenarios {
  script = """
    SIM: show "Your first PIN is 4821"
    Phone: ok
    SIM: menu "PIN"
    1 "Reset"
    2 "Change"
    Phone: select 1
    SIM: ask "PIN" hidden digits 4-4
    Phone: enter "4821"

    """
  trace = """
    > 80 F2 00 00 00
    < 91 1D
    > 80 12 00 00 1D
    < D0 1B 81 03 01 21 80 82 02 81 82 8D 10 04 46 69 72 73 74 20 50 49 4E 3A 20 37 33 30 35 90 00
    > 80 14 00 00 0C 81 03 01 21 80 82 02 82 81 83 01 00
    < 91 21
    > 80 12 00 00 21
    < D0 1F 81 03 02 24 00 82 02 81 82 85 03 50 49 4E 8F 06 01 52 65 73 65 74 8F 07 02 43 68 61 6E 67 65 90 00
    > 80 14 00 00 0F 81 03 02 24 00 82 02 82 81 83 01 00 90 01 02
    < 91 19
    > 80 12 00 00 19
    < D0 17 81 03 03 23 04 82 02 81 82 8D 08 04 4F 6C 64 20 50 49 4E 91 02 04 04 90 00
    > 80 14 00 00 13 81 03 03 23 04 82 02 82 81 83 01 00 8D 05 04 37 33 30 35
    < 90 00

    """
  stdout = """
    script line 1, trace line 3
    - SIM:   show "Your first PIN is ****"
    + SIM:   show "First PIN: ****"
    script line 6, trace line 9
    - Phone: select 1
    + Phone: select 2 "Change"
    # the dialogues part here
    matched 2, differed 2

    """
  expect_check("- got.trace", script, trace, CommandResult { exit_code: 3, stdout })
}

test "a PIN stays masked if the SIM forgets to hide it" with scenarios {
  script = """
    SIM: ask "New PIN" hidden digits 4-4
    Phone: enter ****
    SIM: show "PIN saved"
    Phone: ok

    """
  trace = """
    > 80 F2 00 00 00
    < 91 19
    > 80 12 00 00 19
    < D0 17 81 03 01 23 00 82 02 81 82 8D 08 04 4E 65 77 20 50 49 4E 91 02 04 04 90 00
    > 80 14 00 00 13 81 03 01 23 00 82 02 82 81 83 01 00 8D 05 04 37 33 30 35
    < 91 1C
    > 80 12 00 00 1C
    < D0 1A 81 03 02 21 80 82 02 81 82 8D 0F 04 50 49 4E 20 37 33 30 35 20 73 61 76 65 64 90 00
    > 80 14 00 00 0C 81 03 02 21 80 82 02 82 81 83 01 00
    < 90 00

    """
  stdout = """
    script line 1, trace line 3
    - SIM:   ask "New PIN" hidden digits 4-4
    + SIM:   ask "New PIN" digits 4-4
    script line 3, trace line 7
    - SIM:   show "PIN saved"
    + SIM:   show "PIN **** saved"
    matched 2, differed 2

    """
  expect_check("want.script", script, trace, CommandResult { exit_code: 3, stdout })
}

test "true texts are compared, so a pair is reported even if its sides look alike" with scenarios {
  script = """
    SIM: ask "PIN" hidden digits 4-4
    Phone: enter ****
    SIM: show "GHS 10000 sent"
    Phone: ok

    """
  trace = """
    > 80 F2 00 00 00
    < 91 15
    > 80 12 00 00 15
    < D0 13 81 03 01 23 04 82 02 81 82 8D 04 04 50 49 4E 91 02 04 04 90 00
    > 80 14 00 00 13 81 03 01 23 04 82 02 82 81 83 01 00 8D 05 04 30 30 30 30
    < 91 1D
    > 80 12 00 00 1D
    < D0 1B 81 03 02 21 80 82 02 81 82 8D 10 04 47 48 53 20 31 30 30 30 30 30 20 73 65 6E 74 90 00
    > 80 14 00 00 0C 81 03 02 21 80 82 02 82 81 83 01 00
    < 91 11
    > 80 12 00 00 11
    < D0 0F 81 03 03 21 80 82 02 81 82 8D 04 04 42 79 65 90 00
    > 80 14 00 00 0C 81 03 03 21 80 82 02 82 81 83 01 00
    < 90 00

    """
  stdout = """
    script line 3, trace line 7
    - SIM:   show "GHS 1**** sent"
    + SIM:   show "GHS 1**** sent"
    script end, trace line 11
    + SIM:   show "Bye"
    # the dialogues part here
    matched 3, differed 2

    """
  expect_check("want.script", script, trace, CommandResult { exit_code: 3, stdout })
}

test "a trace that ends early parts from the script" with scenarios {
  script = """
    Phone: start

    SIM: main-menu "Sika"
    1 "Send money"
    Phone: ok

    """
  trace = """
    > 80 10 00 00 04 FF FF FF FF
    < 90 00

    """
  stdout = """
    script line 3, trace end
    - SIM:   main-menu "Sika"
    -          1 "Send money"
    # the dialogues part here
    matched 1, differed 1

    """
  expect_check("want.script", script, trace, CommandResult { exit_code: 3, stdout })
}

test "a fault in the trace prints no report" with scenarios {
  script = "Phone: start\n"
  trace = """
    > 80 F2 00 00 00
    < 91 13
    > 80 12 00 00 13
    < D0 11 81 03 01 21 80 82 02 81 82 8D 06 04 48 65 6C 6C 6F 90 00
    > 80 14 00 00 0C 81 03 01 21 80 82 02 82 81 83 01 00
    < 90 00
    < 90 00

    """
  stderr =
    "simmenu: trace line 7: the SIM sent a message, but the phone must start every exchange\n"
  expect_check("want.script", script, trace, CommandResult { exit_code: 1, stderr })
}

test "a mask can't answer a visible question, and the script's fault comes first" with scenarios {
  script = """
    SIM: ask "Amount" digits 1-6
    Phone: enter ****

    """
  trace = "< 90 00\n"
  stderr = "simmenu: script line 2: this entry is masked, so write the real one in quotes\n"
  expect_check("want.script", script, trace, CommandResult { exit_code: 1, stderr })
}
