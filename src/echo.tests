// Hidden entries of every length and in every coding, which the SIM repeats in every coding.
import ./helpers { checked, decoded, hex }
import ./wire { Carrier, Wire, field }

table Key | text: Str {
  four    | "4"
  seven   | "7"
  hash    | "#"
  at      | "@"  // Its code is the same as a fill of zeros.
  euro    | "€"  // It takes two codes.
}

type Form = filled_with_return | filled_with_zeros | gsm | ucs2

// `pick` chooses among the codings that stand for this form.
fn Form.field(self, text: Str, pick: u8 = 0) -> List<u8> {
  (codings, value) = match self {
    :filled_with_return => ("00 0F F0 F1 F2 F3", wire.packed(wire.gsm(text)))
    :filled_with_zeros => ("00 0F F0 F1 F2 F3", wire.packed(wire.gsm(text), fill: 0))
    :gsm => ("04 F4 F5 F6 F7", wire.gsm(text))
    :ucs2 => ("08", wire.ucs2(text))
  }

  choices = hex(codings)
  field(0x8d, concat([[choices[pick % choices.size]], value]))
}

// The text as a padded title, in each of its forms.
fn titles(text: Str) -> List<List<u8>> {
  codes = wire.gsm(text)
  count = codes.size.hex(2)
  [
    codes,
    hex("80") + wire.ucs2(text),
    hex("81 {count} 04") + codes,
    hex("82 {count} 20B0") + codes,
  ].map(label => field(0x85, label + hex("FFFFFF")))
}

// The line that's printed for a prompt with these fields, after a hidden entry.
fn echoed(entry: [u8], carrier: Carrier, fields: [u8]) -> Text {
  var out = Wire()
  out.restart_and_fetch(hex("8103012305 8D00 910200FF"))
  out.respond(concat([hex("8103012305 830100"), entry]), carrier)
  out.restart_and_fetch(fields)
  decoded(out.trace()).lines().last() else panic("nothing was printed")
}

const notice = hex("8103022180")
const sms = hex("8103021300")

test "a hidden entry never shows, whichever coding and fill it and its echo have" (
  keys: [Key; 24],
  carrier: Carrier,
  entry_coding: u8,
  echo_coding: u8,
) {
  var entry = ""
  for key in keys {
    entry.add(key.text)
    for sent in Form.all {
      entered = sent.field(entry, entry_coding)
      for title in titles("{entry} {entry}") {
        expect echoed(entered, carrier, sms + title) == `SIM:   command 13 "**** ****"`
      }

      for repeated in Form.all {
        line = echoed(entered, carrier, notice + repeated.field("{entry} {entry}", echo_coding))

        // The echo's own fill of zeros reads as an @, which tells nothing of the entry.
        unfilled = if repeated is :filled_with_zeros { line.replace("@\"", "\"") } else { line }
        expect unfilled == `SIM:   show "**** ****"`
      }
    }
  }
}

test "an entry is masked without its last @ only if that may be a fill of zeros" {
  coding = u8(each(0..6))
  for size in 1..=24 {
    digits = "7".repeat(size)
    for sent in Form.all {
      may_be_fill = size % 8 == 7 and sent is :filled_with_return | :filled_with_zeros
      echo = notice + Form.gsm.field(digits)
      expect echoed(sent.field("{digits}@", coding), :response, echo)
        == "SIM:   show \"{if may_be_fill { "****" } else { digits }}\""
      expect echoed(sent.field("{digits}4", coding), :response, echo) == "SIM:   show \"{digits}\""
    }
  }
}

test "an entry is masked in a title that loses the entry's end as padding" {
  entry = "4821" + "\u{ffff}".repeat(each(1, 2))
  title = field(0x85, hex("80") + wire.ucs2("is {entry}"))
  expect echoed(Form.ucs2.field(entry), :response, sms + title) == `SIM:   command 13 "is ****"`
}

test "an entry is masked in a packed echo that loses the entry's last carriage return" {
  echo = notice + Form.filled_with_return.field("is 4821\r")
  expect echoed(Form.gsm.field("4821\r"), :response, echo) == `SIM:   show "is ****"`
}

test "no digit shows if an entry ends in what may be taken for fill, wherever its echo ends" {
  end = each("", "@", "\r") + each("@", "\r")
  for size in 1..=16 {
    entry = "7".repeat(size) + end
    for indent in 0..8 {
      for sent in Form.all {
        for repeated in Form.all {
          echo = notice + repeated.field(" ".repeat(indent) + entry)
          line = echoed(sent.field(entry), :response, echo)
          expect line.contains("****") and not line.contains("7")
        }
      }
    }
  }
}

test "an entry that only the script hides is masked without an end that its echo may lose" {
  (sent, end): (Form, Str) =
    each((Form.filled_with_zeros, ""), (Form.gsm, "\r"), (Form.ucs2, "\u{ffff}"))
  var out = Wire()
  out.restart_and_fetch(hex("8103012301 8D00 910200FF"))
  out.respond(hex("8103012301 830100") + sent.field("7305918{end}"))
  out.restart_and_fetch(notice + Form.gsm.field("is 7305918"))
  script = "Phone: start\nSIM: ask \"\" hidden 0-255\nPhone: enter ****\nPhone: start"
  expect checked(script, out.trace()).contains(`+ SIM:   show "is ****"`)
}
