// Hidden entries of every length and in every coding, which the SIM repeats in every coding.
import ./helpers { decoded, hex }
import ./wire { Framing, Wire, field }

table Key | text: Str {
  four    | "4"
  seven   | "7"
  hash    | "#"
  at      | "@"  // Its code is the same as a fill of zeros.
  euro    | "€"  // It takes two codes.
}

type Form = filled_with_return | filled_with_zeros | gsm | ucs2

fn Form.field(self, text: Str) -> List<u8> {
  value = match self {
    :filled_with_return => hex("00") + wire.packed(wire.gsm(text))
    :filled_with_zeros => hex("00") + wire.packed(wire.gsm(text), fill: 0)
    :gsm => hex("04") + wire.gsm(text)
    :ucs2 => hex("08") + wire.ucs2(text)
  }

  field(0x8d, value)
}

// The ways in which an entry can reach the SIM.
table Carrier | instruction: u8 | status: u16 {
  response    | 0x14            | 0x9000
  refused     | 0x14            | 0x9300
  unknown     | 0x15            | 0x9000
}

fn Wire.fetch(edit self, fields: [u8]) {
  @send(0x10, [0xff], 0x9100, Framing {})
  @receive(0x12, field(0xd0, fields), 0x9000, Framing {})
}

// The line that's printed for a prompt with these fields, after a hidden entry.
fn echoed(entry: [u8], carrier: Carrier, fields: [u8]) -> Text {
  var out = Wire()
  out.fetch(hex("8103012305 8D00 910200FF"))
  out.send(
    carrier.instruction,
    concat([hex("8103012305 830100"), entry]),
    carrier.status,
    Framing {},
  )
  out.fetch(fields)
  decoded(out.lines().join("\n")).lines().last() else panic("nothing was printed")
}

const notice = hex("8103022180")

test "a hidden entry never shows, whichever coding and fill it and its echo have" (
  keys: [Key; 24],
  carrier: Carrier,
) {
  var entry = ""
  for key in keys {
    entry.add(key.text)
    for sent in Form.all {
      for repeated in Form.all {
        line = echoed(sent.field(entry), carrier, notice + repeated.field("{entry} {entry}"))

        // The echo's own fill of zeros reads as an @, which tells nothing of the entry.
        unfilled = if repeated is :filled_with_zeros { line.replace("@\"", "\"") } else { line }
        expect unfilled == `SIM:   show "**** ****"`
      }
    }
  }
}

test "an entry is masked without its last @ only if that may be a fill of zeros" {
  for size in 1..=24 {
    digits = "7".repeat(size)
    for sent in Form.all {
      may_be_fill = size % 8 == 7 and sent is :filled_with_return | :filled_with_zeros
      echo = notice + Form.gsm.field(digits)
      expect echoed(sent.field("{digits}@"), :response, echo)
        == "SIM:   show \"{if may_be_fill { "****" } else { digits }}\""
      expect echoed(sent.field("{digits}4"), :response, echo) == "SIM:   show \"{digits}\""
    }
  }
}
