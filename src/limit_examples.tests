// The owner's examples of entries that break their limits, each run through the real main.
import server/scenarios
import ./helpers { expect_output }

test "an amount is too long, and has more than digits" with scenarios {
  trace = """
    > 80 F2 00 00 00
    < 91 18
    > 80 12 00 00 18
    < D0 16 81 03 01 23 00 82 02 81 82 8D 07 04 41 6D 6F 75 6E 74 91 02 01 06 90 00
    > 80 14 00 00 17 81 03 01 23 00 82 02 82 81 83 01 00 8D 09 04 31 2C 30 30 30 2E 35 30
    < 90 00

    """
  stdout = """
    SIM:   ask "Amount" digits 1-6
    Phone: enter "1,000.50"
    # lines 5-6: the entry's length is 8, and the most is 6
    # lines 5-6: the entry has ",." where only digits are allowed

    """
  expect_output("decode", trace, stdout)
}

test "a number may be too short, right or too long" with scenarios {
  trace = """
    > 80 F2 00 00 00
    < 91 1F
    > 80 12 00 00 1F
    < D0 1D 81 03 01 23 00 82 02 81 82 8D 0E 04 4D 6F 62 69 6C 65 20 6E 75 6D 62 65 72 91 02 0A 0A 90 00
    > 80 14 00 00 18 81 03 01 23 00 82 02 82 81 83 01 00 8D 0A 04 30 32 34 31 32 33 34 35 36
    < 91 1F
    > 80 12 00 00 1F
    < D0 1D 81 03 02 23 00 82 02 81 82 8D 0E 04 4D 6F 62 69 6C 65 20 6E 75 6D 62 65 72 91 02 0A 0A 90 00
    > 80 14 00 00 19 81 03 02 23 00 82 02 82 81 83 01 00 8D 0B 04 30 32 34 31 32 33 34 35 36 37
    < 91 1F
    > 80 12 00 00 1F
    < D0 1D 81 03 03 23 00 82 02 81 82 8D 0E 04 4D 6F 62 69 6C 65 20 6E 75 6D 62 65 72 91 02 0A 0A 90 00
    > 80 14 00 00 1A 81 03 03 23 00 82 02 82 81 83 01 00 8D 0C 04 30 32 34 31 32 33 34 35 36 37 38
    < 91 1F
    > 80 12 00 00 1F
    < D0 1D 81 03 04 23 00 82 02 81 82 8D 0E 04 4D 6F 62 69 6C 65 20 6E 75 6D 62 65 72 91 02 0A 0A 90 00
    > 80 14 00 00 0F 81 03 04 23 00 82 02 82 81 83 01 00 8D 01 04
    < 90 00

    """
  stdout = """
    SIM:   ask "Mobile number" digits 10-10
    Phone: enter "024123456"
    # lines 5-6: the entry's length is 9, and the least is 10
    SIM:   ask "Mobile number" digits 10-10
    Phone: enter "0241234567"
    SIM:   ask "Mobile number" digits 10-10
    Phone: enter "02412345678"
    # lines 13-14: the entry's length is 11, and the most is 10
    SIM:   ask "Mobile number" digits 10-10
    Phone: enter ""
    # lines 17-18: the entry's length is 0, and the least is 10

    """
  expect_output("decode", trace, stdout)
}

test "digits allows a keypad's keys, and other characters are escaped" with scenarios {
  trace = """
    > 80 F2 00 00 00
    < 91 16
    > 80 12 00 00 16
    < D0 14 81 03 01 23 00 82 02 81 82 8D 05 04 43 6F 64 65 91 02 00 14 90 00
    > 80 14 00 00 18 81 03 01 23 00 82 02 82 81 83 01 00 8D 0A 04 2B 32 33 33 2A 31 37 30 23
    < 91 16
    > 80 12 00 00 16
    < D0 14 81 03 02 23 00 82 02 81 82 8D 05 04 43 6F 64 65 91 02 00 14 90 00
    > 80 14 00 00 0F 81 03 02 23 00 82 02 82 81 83 01 00 8D 01 04
    < 91 16
    > 80 12 00 00 16
    < D0 14 81 03 03 23 00 82 02 81 82 8D 05 04 43 6F 64 65 91 02 00 14 90 00
    > 80 14 00 00 1F 81 03 03 23 00 82 02 82 81 83 01 00 8D 11 08 20 B5 00 20 00 35 00 20 00 22 00 78 00 22 00 0A
    < 90 00

    """
  stdout = """
    SIM:   ask "Code" digits 0-20
    Phone: enter "+233*170#"
    SIM:   ask "Code" digits 0-20
    Phone: enter ""
    SIM:   ask "Code" digits 0-20
    Phone: enter "₵ 5 \\"x\\"\\n"
    # lines 13-14: the entry has "₵  \\"x\\"\\n" where only digits are allowed

    """
  expect_output("decode", trace, stdout)
}

test "a length counts characters, not bytes" with scenarios {
  trace = """
    > 80 F2 00 00 00
    < 91 1B
    > 80 12 00 00 1B
    < D0 19 81 03 01 23 01 82 02 81 82 8D 0A 04 52 65 66 65 72 65 6E 63 65 91 02 04 04 90 00
    > 80 14 00 00 16 81 03 01 23 01 82 02 82 81 83 01 00 8D 08 04 1B 65 1B 3C 35 1B 3E
    < 91 1B
    > 80 12 00 00 1B
    < D0 19 81 03 02 23 01 82 02 81 82 8D 0A 04 52 65 66 65 72 65 6E 63 65 91 02 04 04 90 00
    > 80 14 00 00 17 81 03 02 23 01 82 02 82 81 83 01 00 8D 09 08 00 47 00 48 20 B5 00 35
    < 91 1B
    > 80 12 00 00 1B
    < D0 19 81 03 03 23 01 82 02 81 82 8D 0A 04 52 65 66 65 72 65 6E 63 65 91 02 04 04 90 00
    > 80 14 00 00 19 81 03 03 23 01 82 02 82 81 83 01 00 8D 0B 08 01 86 00 66 00 6F 00 72 00 69
    < 90 00

    """
  stdout = """
    SIM:   ask "Reference" 4-4
    Phone: enter "€[5]"
    SIM:   ask "Reference" 4-4
    Phone: enter "GH₵5"
    SIM:   ask "Reference" 4-4
    Phone: enter "Ɔfori"
    # lines 13-14: the entry's length is 5, and the most is 4

    """
  expect_output("decode", trace, stdout)
}

test "255 is no upper limit, but 254 is" with scenarios {
  trace = """
    > 80 F2 00 00 00
    < 91 16
    > 80 12 00 00 16
    < D0 14 81 03 01 23 01 82 02 81 82 8D 05 04 4E 6F 74 65 91 02 01 FF 90 00
    > 90 14 00 00 FF 81 03 01 23 01 82 02 82 81 83 01 00 8D 82 01 01 04{" 61".repeat(238)}
    < 90 00
    > 80 14 00 00 12 61 61 61 61 61 61 61 61 61 61 61 61 61 61 61 61 61 61
    < 91 16
    > 80 12 00 00 16
    < D0 14 81 03 02 23 01 82 02 81 82 8D 05 04 4E 6F 74 65 91 02 01 FE 90 00
    > 90 14 00 00 FF 81 03 02 23 01 82 02 82 81 83 01 00 8D 82 01 01 04{" 61".repeat(238)}
    < 90 00
    > 80 14 00 00 12 61 61 61 61 61 61 61 61 61 61 61 61 61 61 61 61 61 61
    < 90 00

    """
  stdout = """
    SIM:   ask "Note" 1-255
    Phone: enter "{"a".repeat(256)}"
    SIM:   ask "Note" 1-254
    Phone: enter "{"a".repeat(256)}"
    # lines 11-14: the entry's length is 256, and the most is 254

    """
  expect_output("decode", trace, stdout)
}

test "all three comments come in order, with the joined command's lines" with scenarios {
  trace = """
    > 80 F2 00 00 00
    < 91 16
    > 80 12 00 00 16
    < D0 14 81 03 01 23 00 82 02 81 82 8D 05 04 54 69 6C 6C 91 02 06 04 90 00
    > 90 14 00 00 10 81 03 01 23 00 82 02 82 81 83 01 00 8D 06 04 31
    < 90 00
    > 80 14 00 00 04 32 61 34 35
    < 91 14
    > 80 12 00 00 14
    < D0 12 81 03 02 21 80 82 02 81 82 8D 07 04 46 61 69 6C 65 64 90 00
    > 80 14 00 00 0C 81 03 02 21 80 82 02 82 81 83 01 00
    < 90 00

    """
  stdout = """
    # lines 1-2: STATUS
    # lines 3-4: FETCH
    SIM:   ask "Till" digits 6-4
    # lines 5-8: TERMINAL RESPONSE
    Phone: enter "12a45"
    # lines 5-8: the entry's length is 5, and the least is 6
    # lines 5-8: the entry's length is 5, and the most is 4
    # lines 5-8: the entry has "a" where only digits are allowed
    # lines 9-10: FETCH
    SIM:   show "Failed"
    # lines 11-12: TERMINAL RESPONSE
    Phone: ok

    """
  expect_output("decode --commands", trace, stdout)
}

test "a refused or declined response gets no comment" with scenarios {
  trace = """
    > 80 F2 00 00 00
    < 91 18
    > 80 12 00 00 18
    < D0 16 81 03 01 23 00 82 02 81 82 8D 07 04 41 6D 6F 75 6E 74 91 02 01 03 90 00
    > 80 14 00 00 14 81 03 01 23 00 82 02 82 81 83 01 00 8D 06 04 31 32 2E 35 30
    < 6A 80
    > 80 14 00 00 11 81 03 01 23 00 82 02 82 81 83 01 00 8D 03 04 31 32
    < 91 18
    > 80 12 00 00 18
    < D0 16 81 03 02 23 00 82 02 81 82 8D 07 04 41 6D 6F 75 6E 74 91 02 01 03 90 00
    > 80 14 00 00 14 81 03 02 23 00 82 02 82 81 83 01 11 8D 06 04 31 32 2E 35 30
    < 90 00

    """
  stdout = """
    SIM:   ask "Amount" digits 1-3
    # lines 5-6: the SIM refused TERMINAL RESPONSE (6A 80, wrong data)
    Phone: enter "12"
    SIM:   ask "Amount" digits 1-3
    Phone: back

    """
  expect_output("decode", trace, stdout)
}
