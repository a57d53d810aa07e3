// Text on the wire. It's in the GSM alphabet where that will do, and otherwise in UCS-2, which the
// cedi sign and letters such as ɛ and ɔ need.
import ./problem { Problem }

// The code is the one that's written.
table Coding | code: u8 {
  packed     | 0x00
  gsm        | 0x04
  ucs2       | 0x08
}

table coding_of(code: u8) -> Coding? {
  0x00 or 0x0f or 0xf0..=0xf3 => :packed
  0x04 or 0xf4..=0xf7         => :gsm
  0x08                        => :ucs2
  else                        => none
}

const ucs2_label_mark: u8 = 0x80

// A label may end with any number of these bytes. In UCS-2, each two of them make this character.
const padding: u8 = 0xff
const ucs2_padding: Str = "\u{ffff}"

// This code makes the next one stand for a character of the extension.
const escape: u8 = 0x1b

// A character's code is its position.
const gsm_chars: List<Char> = [
  "@£$¥èéùìòÇ\nØø\rÅåΔ_ΦΓΛΩΠΨΣΘΞ\u{1b}ÆæßÉ",
  " !\"#¤%&'()*+,-./0123456789:;<=>?",
  "¡ABCDEFGHIJKLMNOPQRSTUVWXYZÄÖÑÜ§",
  "¿abcdefghijklmnopqrstuvwxyzäöñüà",
].join("").char_list()

const extension: List<(u8, Char)> = [
  (0x0a, '\u{c}'),
  (0x14, '^'),
  (0x28, '{'),
  (0x29, '}'),
  (0x2f, '\\'),
  (0x3c, '['),
  (0x3d, '~'),
  (0x3e, ']'),
  (0x40, '|'),
  (0x65, '€'),
]

fn from_gsm(codes: [u8]) -> Text {
  var text = "", is_escaped = false
  for code in codes {
    if is_escaped {
      entry = extension.first_where(entry => entry.0 == code) else fail Problem.bad_text
      text.push_char(entry.1)
      is_escaped = false
    } else if code == escape {
      is_escaped = true
    } else {
      text.push_char(gsm_chars.get(code) else fail Problem.bad_text)
    }
  }

  if is_escaped { fail Problem.bad_text }
  text
}

// Returns none if the GSM alphabet lacks one of the characters.
fn to_gsm(text: Str) -> List<u8>? {
  var codes = List<u8>()
  for char in text.chars {
    if gsm_chars.find(char) is some(code) and code != escape {
      codes.push(u8(code))
    } else {
      codes.extend([escape, (try extension.first_where(entry => entry.1 == char)).0])
    }
  }

  codes
}

// Packed codes take seven bits each, lowest first. If that leaves seven bits of the last byte
// spare, they hold a carriage return.
fn unpack(bytes: [u8]) -> List<u8> {
  // Every seven bits give a code, except for a carriage return that may be a fill.
  claim result.size == bytes.size * 8 / 7 - (if possible_fill(bytes) == '\r' { 1 } else { 0 })

  var codes = List<u8>()
  for index in 0..bytes.size * 8 / 7 {
    at = index * 7 / 8
    next = if at + 1 < bytes.size { bytes[at + 1] } else { 0 }
    pair = u16(next) * 256 + bytes[at]
    codes.push(u8((pair >> (index * 7 % 8)) & 0x7f))
  }

  if bytes.size % 7 == 0 and codes.last() == '\r' { _ = codes.pop() }
  codes
}

// The last seven bits of packed codes, if they may be spare.
fn possible_fill(bytes: [u8]) -> u8? {
  last = try bytes.last()
  if bytes.size % 7 == 0 { last >> 1 } else { none }
}

fn from_ucs2(bytes: [u8]) -> Text {
  if bytes.size % 2 != 0 { fail Problem.bad_text }
  Text.from_utf16(List.filled_by(bytes.size / 2, i => u16(bytes[2 * i]) * 256 + bytes[2 * i + 1]))
}

fn to_ucs2(text: Str) -> List<u8> {
  var units = List<u16>(), bytes = List<u8>()
  units.extend_utf16(text)
  for unit in units { bytes.put_be16(unit) }
  bytes
}

fn from_padded_ucs2(bytes: [u8]) -> Text {
  whole = if bytes.size % 2 == 1 { bytes.strip_suffix([padding]) else bytes } else { bytes }
  without_ucs2_padding(from_ucs2(whole))
}

pub fn without_ucs2_padding(text: Str) -> Str {
  var rest = text
  while rest.strip_suffix(ucs2_padding) is some(shorter) { rest = shorter }
  rest
}

fn without_padding(bytes: [u8]) -> [u8] {
  last = bytes.find_last_where(byte => byte != padding) else return []
  bytes[..last + 1]
}

// Reads `count` bytes, which only padding may follow. Those below 80 are GSM codes, and each of the
// others has a character's distance from the base in its low seven bits.
fn from_counted(bytes: [u8], count: u8, base: u16) -> Text {
  var text = "", rest = bytes.slice(0, count) else fail Problem.bad_text
  if bytes[count..].any(byte => byte != padding) { fail Problem.bad_text }
  while rest.find_where(byte => byte >= 0x80) is some(at) {
    code = base.checked_add(rest[at] & 0x7f) else fail Problem.bad_text
    text.add(from_gsm(rest[..at]))
    text.push_char(Char.of(code) else fail Problem.bad_text)
    rest = rest[at + 1..]
  }

  text + from_gsm(rest)
}

// A label is a title or the name of an item. Unless it's in GSM, its first byte marks its form.
pub fn read_label(bytes: [u8]) -> Text {
  if bytes.first() == ucs2_label_mark { return from_padded_ucs2(bytes[1..]) }
  match bytes {
    [0x81, count, page, ..] => from_counted(bytes[3..], count, u16(page) * 128)
    [0x82, count, high, low, ..] => from_counted(bytes[4..], count, u16(high) * 256 + low)
    else => from_gsm(without_padding(bytes))
  }
}

pub fn write_label(text: Str) -> List<u8> {
  if text.ends_with(ucs2_padding) { fail Problem.padded_label }
  to_gsm(text) else concat([[ucs2_label_mark], to_ucs2(text)])
}

// A text is a message, a question or an entry. Unless it's empty, it begins with its coding.
pub fn read_text(bytes: [u8]) -> Text {
  code = bytes.first() else return ""
  match coding_of(code) else fail Problem.unknown_coding {
    :packed => from_gsm(unpack(bytes[1..]))
    :gsm => from_gsm(bytes[1..])
    :ucs2 => from_ucs2(bytes[1..])
  }
}

// Some phones fill seven spare bits with zeros, which can't be told from a last @.
pub fn may_be_filled_with_zeros(bytes: [u8]) -> Bool {
  code = bytes.first() else return false
  coding_of(code) == Coding.packed and possible_fill(bytes[1..]) == 0
}

pub fn write_text(text: Str) -> List<u8> {
  if to_gsm(text) is some(codes) { return concat([[Coding.gsm.code], codes]) }
  concat([[Coding.ucs2.code], to_ucs2(text)])
}
