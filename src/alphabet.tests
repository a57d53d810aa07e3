import ./helpers { hex }
import ./wire

expect gsm_chars.size == 128

test "the GSM alphabet isn't ASCII" {
  expect read_label([0x41, 0x00, 0x02, 0x11, 0x1b, 0x65, 0x7f]) == "A@$_€à"
  expect write_text("a@[") == [0x04, 0x61, 0x00, 0x1b, 0x3c]
}

test "digits, letters and common signs have their ASCII codes" {
  for code in 0..0x80 {
    if code is 0x20..=0x23 | 0x25..=0x3f | 0x41..=0x5a | 0x61..=0x7a {
      expect read_label([u8(code)]).bytes == [u8(code)]
    }
  }
}

test "the cedi sign and Twi letters go in UCS-2" {
  expect write_label("₵ɛ") == [0x80, 0x20, 0xb5, 0x02, 0x5b]
  expect read_text([0x08, 0x00, 0x47, 0x02, 0x54]) == "Gɔ"
}

test "packed text" {
  expect read_text([0x00, 0xe8, 0x32, 0x9b, 0xfd, 0x46, 0x97, 0xd9, 0xec, 0x37]) == "hellohello"
  expect read_text([0x00, 0x31, 0xd9, 0x8c, 0x56, 0xb3, 0xdd, 0x70]) == "12345678"
  expect read_text([0x00, 0x31, 0xd9, 0x8c, 0x56, 0xb3, 0xdd, 0x1a]) == "1234567"
}

test "packed text loses a last carriage return exactly when that fills seven spare bits" {
  for size in 0..=300 {
    text = "5".repeat(size)
    leaves_seven_bits = size % 8 == 7
    expect from_gsm(unpack(wire.packed(text))) == text
    expect from_gsm(unpack(wire.packed("{text}\r")))
      == if leaves_seven_bits { text } else { "{text}\r" }
    expect from_gsm(unpack(wire.packed(text, fill: 0)))
      == if leaves_seven_bits { "{text}@" } else { text }
  }
}

test "text that isn't valid is refused" {
  expect read_text([0x04, 0x80]) fails :bad_text
  expect read_text([0x04, 0x1b]) fails :bad_text
  expect read_text([0x04, 0x1b, 0x41]) fails :bad_text
  expect read_text([0x08, 0x00]) fails :bad_text
  expect read_text([0x0c, 0x41]) fails :unknown_coding
}

test "every coding is read as README.md says, or is unknown" {
  for code in 0..=0xff {
    bytes = concat([[u8(code)], "Hi"])
    match code {
      0x00 | 0x0f | 0xf0..=0xf3 => expect read_text(bytes) == "HR"
      0x04 | 0xf4..=0xf7 => expect read_text(bytes) == "Hi"
      0x08 => expect read_text(bytes) == "\u{4869}"
      else => expect read_text(bytes) fails :unknown_coding
    }
  }
}

fn padded(bytes: [u8], count: u8) -> List<u8> { concat([bytes, List.filled(count, u8(0xff))]) }

test "a label reads the same with any amount of padding" (start: Text, count: u8) {
  // In UCS-2, ÿ ends with FF, and the wide A begins with it.
  for end in ["y", "@", "€", "₵", "ÿ", "\u{ff21}"] {
    text = start + end
    expect read_label(padded(write_label(text), count)) == text
  }

  expect read_label(padded([], count)) == ""
  expect read_label(padded([0x80], count)) == ""
}

table Letter | char: Char | codes: Str {
  plain      | 'y'        | "79"
  at         | '@'        | "00"
  last       | 'à'        | "7F"
  escaped    | '€'        | "1B 65"
}

type Offset = u8 where it < 0x80
type Symbol = letter(Letter) | from_base(Offset)
type Symbols = List<Symbol> where it.size <= 127
type Base = one_byte(u8) | two_bytes(u16)

test "a label in form 81 or 82 is its counted characters, and only padding may follow" (
  base: Base,
  symbols: Symbols,
  padding_size: u8,
) {
  (mark, base_bytes, first): (u8, List<u8>, Int) = match base {
    :one_byte(page) => (0x81, [page], Int(page) * 128)
    :two_bytes(code) => (0x82, concat([code.be_bytes()]), Int(code))
  }

  var counted = List<u8>(), expected = List<Int>()
  for symbol in symbols {
    match symbol {
      :letter(letter) => {
        counted.extend(hex(letter.codes))
        expected.push(Int(letter.char))
      }
      :from_base(offset) => {
        counted.push(0x80 + offset)
        expected.push(first + offset)
      }
    }
  }

  whole = concat([[mark, u8(counted.size)], base_bytes, counted])
  label = padded(whole, padding_size)
  if expected.any(code => 0xd800 <= code <= 0xdfff or code > 0xffff) {
    expect read_label(label) fails :bad_text
  } else {
    expect read_label(label).char_list().map(char => Int(char)) == expected
  }

  expect read_label(label + hex("41 FF")) fails :bad_text
  for size in 1..whole.size { expect read_label(whole[..size]) fails :bad_text }
}

test "the limits of a label's forms" {
  expect read_label(hex("82 01 D7FF 80")) == "\u{d7ff}"
  expect read_label(hex("82 02 DFFF 41 81")) == "A\u{e000}"
  expect read_label(hex("82 01 FF80 FF FF")) == "\u{ffff}"
  expect read_label(hex("80 FFFF 0041")) == "\u{ffff}A"
  expect read_label(padded(hex("81 FF 01"), 255)) == "ÿ".repeat(255)
  faulty = each(
    "82 01 D7FF 81",
    "82 01 DFFF 80",
    "82 01 FF81 FF",
    "81 01 04 1B 65",
    "81 01 04 1B",
    "81 03 04 1B DB 65",
    "41 FF 41",
    "80 0041 00",
    "80 FFFF 00",
    "83 00 00",
  )

  expect read_label(hex(faulty)) fails :bad_text
}

test "only labels are padded" {
  expect read_text(hex("04 41 FF")) fails :bad_text
  expect read_text(hex("08 0041 FFFF")) == "A\u{ffff}"
}

test "each character of the alphabet reads back" {
  text = "{each(gsm_chars + extension.map(entry => entry.1))}"
  expect read_text(write_text(text)) == text
}

test "any text reads back" (text: Text) {
  expect read_text(write_text(text)) == text
  for label in [text, text + "\u{ffff}", text + "\u{ffff}."] {
    if label.ends_with("\u{ffff}") {
      expect write_label(label) fails :padded_label
    } else {
      expect read_label(write_label(label)) == label
    }
  }
}
