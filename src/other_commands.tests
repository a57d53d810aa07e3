// Commands whose later titles, and whose responses' texts, are skipped.
import server/scenarios
import ./decoder
import ./helpers { checked, decoded, expect_output, hex }
import ./problem { Problem }
import ./wire { Carrier, Wire, field }

test "a USSD reply with coding 48 and a call with two titles decode" with scenarios {
  trace = """
    > 80 F2 00 00 00
    < 91 18
    > 80 12 00 00 18
    < D0 16 81 03 01 12 00 82 02 81 82 85 0B 50 6C 65 61 73 65 20 77 61 69 74 90 00
    > 80 14 00 00 19 81 03 01 12 00 82 02 82 81 83 01 00 8D 0B 48 00 47 00 48 20 B5 00 20 00 35
    < 91 23
    > 80 12 00 00 23
    < D0 21 81 03 02 10 00 82 02 81 82 85 08 43 61 6C 6C 20 75 73 3F 86 03 81 01 F0 85 07 43 61 6C 6C 69 6E 67 90 00
    > 80 14 00 00 0C 81 03 02 10 00 82 02 82 81 83 01 00
    < 91 17
    > 80 12 00 00 17
    < D0 15 81 03 03 21 80 82 02 81 82 8D 0A 04 54 68 61 6E 6B 20 79 6F 75 90 00
    > 80 14 00 00 0C 81 03 03 21 80 82 02 82 81 83 01 00
    < 90 00

    """
  stdout = """
    SIM:   command 12 "Please wait"
    Phone: ok
    SIM:   command 10 "Call us?"
    Phone: ok
    SIM:   show "Thank you"
    Phone: ok

    """
  expect_output("decode", trace, stdout)
}

fn captured(details: [u8], asked: [u8], answered: [u8]) -> Text {
  var out = Wire()
  out.restart_and_fetch(concat([details, asked]))
  out.respond(concat([details, hex("830100"), answered]))
  out.trace()
}

type PlainKind = u8 where it is not 0x21..=0x25

test "any command decodes to its first title, whatever its unprinted fields hold" (
  kind: PlainKind,
  qualifier: u8,
  titles: List<List<u8>>,
  texts: List<List<u8>>,
) {
  rest = titles.flat_map(title => field(0x85, title)) + texts.flat_map(text => field(0x8d, text))
  trace = captured(hex("810301") + [kind, qualifier], field(0x05, "Wait") + rest, rest)
  expect decoded(trace)
    == "Phone: start\nSIM:   command {Int(kind).hex(2).upper_ascii()} \"Wait\"\nPhone: ok\n"
  expect checked(decoded(trace), trace) == "matched 3, differed 0\n"
}

test "a one-key question without a text shows its first title" (later: List<u8>) {
  expect decoded(captured(hex("8103012200"), field(0x85, "Go") + field(0x85, later), []))
    == "Phone: start\nSIM:   command 22 \"Go\"\nPhone: ok\n"
}

const any_prompt = hex("8500 8D00 8F020141 91020009")

test "two titles in a menu are a fault" {
  trace = captured(hex("810301 {each("24", "25")} 00"), any_prompt + hex("8500"), hex("900101"))
  expect decoder.decode(trace).fault?.problem == Problem.repeated_field
}

test "a response to any of the five types that are known has to have a readable text" {
  (texts, problem) =
    each(("8D024841", Problem.unknown_coding), ("8D00 8D00", Problem.repeated_field))
  trace = captured(hex("810301 {each(21..26)} 00"), any_prompt, hex("900101 {texts}"))
  expect decoder.decode(trace).fault?.problem == problem
}

test "a text at a hidden prompt is never skipped, whichever type its response gives" {
  carrier = each(Carrier.refused, Carrier.unknown)
  for kind in 0..=255 {
    var out = Wire()
    out.restart_and_fetch(hex("8103012304 8D00 91020404"))
    out.respond(hex("810301 {kind.hex(2)} 04 830100 8D050434383231"), carrier)
    out.restart_and_fetch(hex("8103022180") + wire.text_field("is 4821", :gsm))
    expect decoded(out.trace()).lines().last() == `SIM:   show "is ****"`
  }
}

test "an unreadable text at a hidden prompt is a fault, whichever type its response gives" {
  for kind in 0..=255 {
    var out = Wire()
    out.restart_and_fetch(hex("8103012304 8D00 91020404"))
    out.respond(hex("810301 {kind.hex(2)} 04 830100 8D054834383231"), :refused)
    expect decoder.decode(out.trace()).fault?.problem == Problem.unreadable_entry
  }
}
