// Text on the wire. It's in the GSM alphabet where that will do, and otherwise in UCS-2, which the
// cedi sign and letters such as ɛ and ɔ need.
import ./problem { Problem }

const packed_coding: u8 = 0x00
const gsm_coding: u8 = 0x04
const ucs2_coding: u8 = 0x08
const ucs2_label_mark: u8 = 0x80

// This code makes the next one stand for a character of the extension.
const escape: u8 = 0x1b

// A character's code is its position.
const gsm_chars: List<Char> = [
  "@£$¥èéùìòÇ\nØø\rÅåΔ_ΦΓΛΩΠΨΣΘΞ\u{1b}ÆæßÉ",
  " !\"#¤%&'()*+,-./0123456789:;<=>?",
  "¡ABCDEFGHIJKLMNOPQRSTUVWXYZÄÖÑÜ§",
  "¿abcdefghijklmnopqrstuvwxyzäöñüà",
].join("").char_list()

const extension: List<(u8, Char)> = [
  (0x0a, '\u{c}'),
  (0x14, '^'),
  (0x28, '{'),
  (0x29, '}'),
  (0x2f, '\\'),
  (0x3c, '['),
  (0x3d, '~'),
  (0x3e, ']'),
  (0x40, '|'),
  (0x65, '€'),
]

fn from_gsm(codes: [u8]) -> Text {
  var text = "", is_escaped = false
  for code in codes {
    if is_escaped {
      entry = extension.first_where(entry => entry.0 == code) else fail Problem.bad_text
      text.push_char(entry.1)
      is_escaped = false
    } else if code == escape {
      is_escaped = true
    } else {
      text.push_char(gsm_chars.get(code) else fail Problem.bad_text)
    }
  }

  if is_escaped { fail Problem.bad_text }
  text
}

// Returns none if the GSM alphabet lacks one of the characters.
fn to_gsm(text: Str) -> List<u8>? {
  var codes = List<u8>()
  for char in text.chars {
    if gsm_chars.find(char) is some(code) and code != escape {
      codes.push(u8(code))
    } else {
      codes.extend([escape, (try extension.first_where(entry => entry.1 == char)).0])
    }
  }

  codes
}

// Packed codes take seven bits each, lowest first. If that leaves seven bits of the last byte
// spare, they hold a carriage return.
fn unpack(bytes: [u8]) -> List<u8> {
  // Every seven bits give a code, except for a carriage return that may be a fill.
  claim result.size == bytes.size * 8 / 7 - (if possible_fill(bytes) == '\r' { 1 } else { 0 })

  var codes = List<u8>()
  for index in 0..bytes.size * 8 / 7 {
    at = index * 7 / 8
    next = if at + 1 < bytes.size { bytes[at + 1] } else { 0 }
    pair = u16(next) * 256 + bytes[at]
    codes.push(u8((pair >> (index * 7 % 8)) & 0x7f))
  }

  if bytes.size % 7 == 0 and codes.last() == '\r' { _ = codes.pop() }
  codes
}

// The last seven bits of packed codes, if they may be spare.
fn possible_fill(bytes: [u8]) -> u8? {
  last = try bytes.last()
  if bytes.size % 7 == 0 { last >> 1 } else { none }
}

fn from_ucs2(bytes: [u8]) -> Text {
  if bytes.size % 2 != 0 { fail Problem.bad_text }
  Text.from_utf16(List.filled_by(bytes.size / 2, i => u16(bytes[2 * i]) * 256 + bytes[2 * i + 1]))
}

fn to_ucs2(text: Str) -> List<u8> {
  var units = List<u16>(), bytes = List<u8>()
  units.extend_utf16(text)
  for unit in units { bytes.put_be16(unit) }
  bytes
}

// A label is a title or the name of an item. Its first byte says if it's in UCS-2.
pub fn read_label(bytes: [u8]) -> Text {
  if bytes.first() == ucs2_label_mark { from_ucs2(bytes[1..]) } else { from_gsm(bytes) }
}

pub fn write_label(text: Str) -> List<u8> {
  to_gsm(text) else concat([[ucs2_label_mark], to_ucs2(text)])
}

// A text is a message, a question or an entry. Unless it's empty, it begins with its coding.
pub fn read_text(bytes: [u8]) -> Text {
  coding = bytes.first() else return ""
  if coding == packed_coding { return from_gsm(unpack(bytes[1..])) }
  if coding == gsm_coding { return from_gsm(bytes[1..]) }
  if coding == ucs2_coding { return from_ucs2(bytes[1..]) }
  fail Problem.unknown_coding
}

// Some phones fill seven spare bits with zeros, which can't be told from a last @. If the text may
// have been filled that way, this returns it without that @.
pub fn read_unfilled_text(bytes: [u8]) -> Text? {
  if bytes.first() != packed_coding or possible_fill(bytes[1..]) != 0 { return none }
  read_text(bytes).trim_suffix("@")
}

pub fn write_text(text: Str) -> List<u8> {
  if to_gsm(text) is some(codes) { return concat([[gsm_coding], codes]) }
  concat([[ucs2_coding], to_ucs2(text)])
}
