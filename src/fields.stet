// Tagged, length-prefixed fields. A tag is one byte. A length is one byte below 0x80, or 0x81 and
// one byte, or 0x82 and two.
import ./problem { Problem }

const max_value_size = 0xffff

// The top bit of an inner tag tells the receiver that it mustn't skip the field.
const required_bit: u8 = 0x80

pub table Tag  | code: u8 {
  details      | 0x01
  devices      | 0x02
  outcome      | 0x03
  title        | 0x05
  text         | 0x0d
  item         | 0x0f
  item_id      | 0x10
  help_request | 0x15
  length_range | 0x11
}

pub table Device | code: u8 {
  keypad         | 0x01
  display        | 0x02
  sim            | 0x81
  phone          | 0x82
}

pub data Field { tag: u8, value: [u8] }

pub fn write(edit out: List<u8>, tag: u8, value: [u8]) {
  claim fails == (value.size > 65_535)

  size = value.size
  if size > max_value_size { fail Problem.too_long }
  out.push(tag)
  if size > 0xff {
    out.extend([0x82, u8(size / 256), u8(size % 256)])
  } else if size >= 0x80 {
    out.extend([0x81, u8(size)])
  } else {
    out.push(u8(size))
  }

  out.extend(value)
}

pub fn Tag.write(self, edit out: List<u8>, value: [u8]) {
  write(edit out, @code | required_bit, value)
}

pub fn write_devices(edit out: List<u8>, source: Device, destination: Device) {
  Tag.devices.write(edit out, [source.code, destination.code])
}

// Returns the field at the start of the bytes, and what follows it.
fn read_first(bytes: [u8]) -> (Field, [u8]) {
  (start, size): (Int, Int) = match bytes {
    [_, short, ..] if short < 0x80 => (2, Int(short))
    [_, 0x81, low, ..] => (3, Int(low))
    [_, 0x82, high, low, ..] => (4, Int(high) * 256 + low)
    else => fail Problem.bad_length
  }

  if size > bytes.size - start { fail Problem.cut_field }
  (Field { tag: bytes[0], value: bytes[start..start + size] }, bytes[start + size..])
}

// Reads a message that is a single field, which holds others.
pub fn read_outer(bytes: [u8]) -> Field {
  (field, rest) = read_first(bytes)
  if not rest.is_empty() { fail Problem.trailing_bytes }
  field
}

pub type Fields { list: List<Field> }

pub fn read(bytes: [u8]) -> Fields {
  var list = List<Field>(), rest = bytes
  while not rest.is_empty() {
    (field, after) = read_first(rest)
    list.push(field)
    rest = after
  }

  Fields { list }
}

// Reads the fields that come before the first malformed one.
pub fn read_leading(bytes: [u8]) -> Fields {
  var list = List<Field>(), rest = bytes
  while not rest.is_empty() {
    (field, after) = read_first(rest) catch _ { break }
    list.push(field)
    rest = after
  }

  Fields { list }
}

pub fn Fields.all(self, tag: Tag) -> List<[u8]> {
  @list.filter(field => (field.tag & ~required_bit) == tag.code).map(field => field.value)
}

pub fn Fields.one(self, tag: Tag) -> [u8]? {
  values = @all(tag)
  if values.size > 1 { fail Problem.repeated_field }
  values.first()
}

// A field reads back as it was written, whatever follows it.
pub fn reads_back(tag: u8, value: [u8], later: [u8]) -> Bool {
  claim result

  var bytes = List<u8>()
  write(edit bytes, tag, value) catch _ { return value.size > max_value_size }
  bytes.extend(later)
  (field, rest) = read_first(bytes) catch _ { return false }
  field.tag == tag and field.value == value and rest == later
}
