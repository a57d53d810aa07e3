// A PIN that the SIM repeats without its other characters, or cut to its question's length.
import server/scenarios { CommandResult }
import ./main { expect_check, expect_output }

test "a PIN's digits are masked, whole and cut, if there are four" with scenarios {
  trace = """
    > 80 F2 00 00 00
    < 91 15
    > 80 12 00 00 15
    < D0 13 81 03 01 23 04 82 02 81 82 8D 04 04 50 49 4E 91 02 04 04 90 00
    > 80 14 00 00 14 81 03 01 23 04 82 02 82 81 83 01 00 8D 06 04 34 38 32 31 00
    < 91 1D
    > 80 12 00 00 1D
    < D0 1B 81 03 02 21 80 82 02 81 82 8D 10 04 50 49 4E 20 73 65 74 20 74 6F 20 34 38 32 31 90 00
    > 80 14 00 00 0C 81 03 02 21 80 82 02 82 81 83 01 00
    < 91 15
    > 80 12 00 00 15
    < D0 13 81 03 03 23 04 82 02 81 82 8D 04 04 50 49 4E 91 02 04 06 90 00
    > 80 14 00 00 14 81 03 03 23 04 82 02 82 81 83 01 00 8D 06 04 37 33 39 35 23
    < 91 1D
    > 80 12 00 00 1D
    < D0 1B 81 03 04 21 80 82 02 81 82 8D 10 04 50 49 4E 20 73 65 74 20 74 6F 20 37 33 39 35 90 00
    > 80 14 00 00 0C 81 03 04 21 80 82 02 82 81 83 01 00
    < 91 15
    > 80 12 00 00 15
    < D0 13 81 03 05 23 04 82 02 81 82 8D 04 04 50 49 4E 91 02 04 04 90 00
    > 80 14 00 00 15 81 03 05 23 04 82 02 82 81 83 01 00 8D 07 04 36 30 20 35 31 37
    < 93 00
    > 80 14 00 00 12 81 03 05 23 04 82 02 82 81 83 01 00 8D 04 04 39 33 23
    < 91 3C
    > 80 12 00 00 3C
    < D0 3A 81 03 06 21 80 82 02 81 82 8D 2F 04 4E 6F 74 20 36 30 20 35 31 37 2C 20 36 30 35 31 37 2C 20 36 30 35 31 20 6F 72 20 39 33 23 2E 20 43 61 6C 6C 20 36 30 35 20 6F 72 20 39 33 90 00
    > 80 14 00 00 0C 81 03 06 21 80 82 02 82 81 83 01 00
    < 91 16
    > 80 12 00 00 16
    < D0 14 81 03 07 23 05 82 02 81 82 8D 05 04 57 6F 72 64 91 02 04 08 90 00
    > 80 14 00 00 17 81 03 07 23 05 82 02 82 81 83 01 00 8D 09 04 6B 6F 66 69 32 30 32 37
    < 91 24
    > 80 12 00 00 24
    < D0 22 81 03 08 21 80 82 02 81 82 8D 17 04 6B 6F 66 69 32 30 32 37 20 73 61 76 65 64 20 69 6E 20 32 30 32 37 90 00
    > 80 14 00 00 0C 81 03 08 21 80 82 02 82 81 83 01 00
    < 90 00

    """
  stdout = """
    SIM:   ask "PIN" hidden digits 4-4
    Phone: enter ****
    SIM:   show "PIN set to ****"
    Phone: ok
    SIM:   ask "PIN" hidden digits 4-6
    Phone: enter ****
    SIM:   show "PIN set to ****"
    Phone: ok
    SIM:   ask "PIN" hidden digits 4-4
    # lines 21-22: the SIM refused TERMINAL RESPONSE (93 00, busy)
    Phone: enter ****
    SIM:   show "Not ****, ****, **** or ****. Call 605 or 93"
    Phone: ok
    SIM:   ask "Word" hidden 4-8
    Phone: enter ****
    SIM:   show "**** saved in 2027"
    Phone: ok

    """
  expect_output("decode", trace, stdout)
}

test "check masks the digits of both files' PINs" with scenarios {
  script = """
    SIM: ask "PIN" hidden digits 4-4
    Phone: enter "48217"
    SIM: show "PIN set to 4821"
    Phone: ok

    """
  trace = """
    > 80 F2 00 00 00
    < 91 15
    > 80 12 00 00 15
    < D0 13 81 03 01 23 00 82 02 81 82 8D 04 04 50 49 4E 91 02 04 04 90 00
    > 80 14 00 00 14 81 03 01 23 00 82 02 82 81 83 01 00 8D 06 04 37 33 39 35 23
    < 91 19
    > 80 12 00 00 19
    < D0 17 81 03 02 21 80 82 02 81 82 8D 0C 04 50 49 4E 20 69 73 20 37 33 39 35 90 00
    > 80 14 00 00 0C 81 03 02 21 80 82 02 82 81 83 01 00
    < 90 00

    """
  stdout = """
    script line 1, trace line 3
    - SIM:   ask "PIN" hidden digits 4-4
    + SIM:   ask "PIN" digits 4-4
    script line 3, trace line 7
    - SIM:   show "PIN set to ****"
    + SIM:   show "PIN is ****"
    matched 2, differed 2

    """
  expect_check("want.script", script, trace, CommandResult { exit_code: 3, stdout })
}
