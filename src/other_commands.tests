// Commands whose later titles, and whose responses' texts, are skipped.
import server/scenarios
import ./main { expect_output }

test "a USSD reply with coding 48 and a call with two titles decode" with scenarios {
  trace = """
    > 80 F2 00 00 00
    < 91 18
    > 80 12 00 00 18
    < D0 16 81 03 01 12 00 82 02 81 82 85 0B 50 6C 65 61 73 65 20 77 61 69 74 90 00
    > 80 14 00 00 19 81 03 01 12 00 82 02 82 81 83 01 00 8D 0B 48 00 47 00 48 20 B5 00 20 00 35
    < 91 23
    > 80 12 00 00 23
    < D0 21 81 03 02 10 00 82 02 81 82 85 08 43 61 6C 6C 20 75 73 3F 86 03 81 01 F0 85 07 43 61 6C 6C 69 6E 67 90 00
    > 80 14 00 00 0C 81 03 02 10 00 82 02 82 81 83 01 00
    < 91 17
    > 80 12 00 00 17
    < D0 15 81 03 03 21 80 82 02 81 82 8D 0A 04 54 68 61 6E 6B 20 79 6F 75 90 00
    > 80 14 00 00 0C 81 03 03 21 80 82 02 82 81 83 01 00
    < 90 00

    """
  stdout = """
    SIM:   command 12 "Please wait"
    Phone: ok
    SIM:   command 10 "Call us?"
    Phone: ok
    SIM:   show "Thank you"
    Phone: ok

    """
  expect_output("decode", trace, stdout)
}
