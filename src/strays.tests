// Entries in refused responses, and commands that only resemble a response. damage.tests has the
// entries in damaged commands.
import ./helpers { decoded }
import ./snippets {
  ask_pin, asked, entered, fault_of, fetching, pin_response, responding, showing, shown, sized,
}

test "a refused entry is masked too, and its prompt stays open" {
  go_back = responding("8103022304 830111")
  expect decoded(ask_pin + responding(pin_response, "9300") + go_back + showing("is 4821"))
    == asked + "# lines 5-6: the SIM refused TERMINAL RESPONSE (93 00, busy)\nPhone: back\n" + shown
}

// The SIM is busy at the first part of a chain, which ends with the PIN's first digit.
const interrupted = "> 90140000 {sized("8103022304 830100 8D050434")}\n< 9300\n"

test "an entry that's refused partway through its chain can be sent again" {
  refusal = "# lines 5-6: the SIM refused TERMINAL RESPONSE (93 00, busy)\n"
  expect decoded(ask_pin + interrupted + responding(pin_response) + showing("is 4821"))
    == asked + refusal + entered + shown
}

test "polls, refusals and other commands may come before the entry is sent again" {
  between = each("> 80F2000000\n< 9000\n", "> 8010000001FF\n< 9300\n", "> 00A4000001 3F\n< 9000\n")
  output = decoded(ask_pin + interrupted + between + responding(pin_response) + showing("is 4821"))
  expect output.ends_with(entered + shown)
}

test "a part of an entry is a fault, unless the same entry is sent again" {
  instead = each(
    "",
    interrupted.replace("050434", "050439") + responding(pin_response),
    responding("8103022304 830100", "9300"),
    responding("8103022304 830111"),
    responding(pin_response.replace("34383231", "39393939")),
    "> 8010000001FF\n< 9000\n" + ask_pin + responding(pin_response),
  )

  expect fault_of(ask_pin + interrupted + instead) == Fault { line: 5, problem: :unreadable_entry }
}

test "going back after a part of an entry masks every text" {
  trace = """
    > 80 F2 00 00 00
    < 91 1C
    > 80 12 00 00 1C
    < D0 1A 81 03 01 21 80 82 02 81 82 8D 0F 04 46 69 72 73 74 20 50 49 4E 20 34 38 32 31 90 00
    > 80 14 00 00 0C 81 03 01 21 80 82 02 82 81 83 01 00
    < 91 15
    > 80 12 00 00 15
    < D0 13 81 03 02 23 04 82 02 81 82 8D 04 04 50 49 4E 91 02 04 04 90 00
    > 90 14 00 00 10 81 03 02 23 04 82 02 82 81 83 01 00 8D 05 04 34
    < 93 00
    > 80 14 00 00 0C 81 03 02 23 04 82 02 82 81 83 01 11
    < 90 00

    """
  dialogue = """
    SIM:   show "****"
    Phone: ok
    SIM:   ask "****" hidden digits 4-4
    # lines 9-10: the SIM refused TERMINAL RESPONSE (93 00, busy)
    # every text is masked, since a hidden entry may be in the unread part

    """
  expect decoded(trace) == dialogue + "line 9: a hidden entry can't be read, and so can't be masked"
}

test "texts are shown after an entry was sent again, though a prompt was never fetched" {
  trace = """
    > 80 F2 00 00 00
    < 91 15
    > 80 12 00 00 10
    < D0 13 81 03 01 23 04 82 02 81 82 8D 04 04 50 49 61 05
    > 00 C0 00 00 05
    < 4E 91 02 04 04 90 00
    > 90 14 00 00 10 81 03 01 23 04 82 02 82 81 83 01 00 8D 05 04 34
    < 93 00
    > 90 14 00 00 10 81 03 01 23 04 82 02 82 81 83 01 00 8D 05 04 34
    < 90 00
    > 80 14 00 00 03 38 32 31
    < 91 19
    > 80 12 00 00 19
    < D0 17 81 03 02 21 80 82 02 81 82 8D 0C 04 50 49 4E 20 69 73 20 34 38 32 31 90 00
    > 80 14 00 00 0C 81 03 02 21 80 82 02 82 81 83 01 00
    < 91 10

    """
  dialogue = """
    SIM:   ask "PIN" hidden digits 4-4
    # lines 7-8: the SIM refused TERMINAL RESPONSE (93 00, busy)
    Phone: enter ****
    SIM:   show "PIN is ****"
    Phone: ok

    """
  expect decoded(trace)
    == dialogue + "line 16: the SIM said that a prompt is pending, and the trace ends without it"
}

test "other commands at a hidden prompt aren't taken for malformed responses" {
  other = "> 00D60000 {sized(each("34383231", "0103AABBCC FF", "8103012100"))}\n< 9000\n"
  expect fault_of(ask_pin + other + responding(pin_response)) is none
}

test "a malformed response to a visible question may be refused" {
  ask_amount = fetching("8103022300 8D02043F 91020009")
  expect fault_of(ask_amount + responding("8103022300 8D03043530", "6A80")) is none
}
