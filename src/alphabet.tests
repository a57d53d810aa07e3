import ./wire

expect gsm_chars.size == 128

test "the GSM alphabet isn't ASCII" {
  expect read_label([0x41, 0x00, 0x02, 0x11, 0x1b, 0x65, 0x7f]) == "A@$_€à"
  expect write_text("a@[") == [0x04, 0x61, 0x00, 0x1b, 0x3c]
}

test "digits, letters and common signs have their ASCII codes" {
  for code in 0..0x80 {
    if code is 0x20..=0x23 | 0x25..=0x3f | 0x41..=0x5a | 0x61..=0x7a {
      expect read_label([u8(code)]).bytes == [u8(code)]
    }
  }
}

test "the cedi sign and Twi letters go in UCS-2" {
  expect write_label("₵ɛ") == [0x80, 0x20, 0xb5, 0x02, 0x5b]
  expect read_text([0x08, 0x00, 0x47, 0x02, 0x54]) == "Gɔ"
}

test "packed text" {
  expect read_text([0x00, 0xe8, 0x32, 0x9b, 0xfd, 0x46, 0x97, 0xd9, 0xec, 0x37]) == "hellohello"
  expect read_text([0x00, 0x31, 0xd9, 0x8c, 0x56, 0xb3, 0xdd, 0x70]) == "12345678"
  expect read_text([0x00, 0x31, 0xd9, 0x8c, 0x56, 0xb3, 0xdd, 0x1a]) == "1234567"
}

test "packed text loses a last carriage return exactly when that fills seven spare bits" {
  for size in 0..=300 {
    text = "5".repeat(size)
    leaves_seven_bits = size % 8 == 7
    expect from_gsm(unpack(wire.packed(text))) == text
    expect from_gsm(unpack(wire.packed("{text}\r")))
      == if leaves_seven_bits { text } else { "{text}\r" }
    expect from_gsm(unpack(wire.packed(text, fill: 0)))
      == if leaves_seven_bits { "{text}@" } else { text }
  }
}

test "text that isn't valid is refused" {
  expect read_text([0x04, 0x80]) fails :bad_text
  expect read_text([0x04, 0x1b]) fails :bad_text
  expect read_text([0x04, 0x1b, 0x41]) fails :bad_text
  expect read_text([0x08, 0x00]) fails :bad_text
  expect read_text([0x0c, 0x41]) fails :unknown_coding
}

test "each character of the alphabet reads back" {
  text = "{each(gsm_chars + extension.map(entry => entry.1))}"
  expect read_text(write_text(text)) == text
}

test "any text reads back" (text: Text) {
  expect read_text(write_text(text)) == text
  expect read_label(write_label(text)) == text
}
