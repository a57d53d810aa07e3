// A phone and a SIM for tests, written from README.md. They share no code with the program, so they
// can do what its encoder doesn't, and can't share its mistakes.

pub type Coding = packed | gsm | ucs2

// These characters have the same codes in ASCII and in the GSM alphabet.
fn is_plain(text: Str) -> Bool {
  text.bytes.all(code => code.is_letter() or code.is_digit() or " .?*#".has(code))
}

// The text is plain, but for any @, € or carriage return.
pub fn gsm(text: Str) -> List<u8> {
  text.replace("@", "\u{0}").replace("€", "\u{1b}e").into_bytes()
}

pub fn ucs2(text: Str) -> List<u8> {
  var out = List<u8>()
  for char in text.chars { out.put_be16(u16(Int(char))) }
  out
}

// Seven bits for each code, lowest first. If seven bits are spare, they hold the fill.
pub fn packed(text: [u8], fill: u8 = '\r') -> List<u8> {
  var codes = copy text
  if codes.size % 8 == 7 { codes.push(fill) }
  var out = List.filled((codes.size * 7).ceil_div(8), u8(0))
  for bit in 0..codes.size * 7 {
    out[bit / 8] |= ((codes[bit / 7] >> (bit % 7)) & 1) << (bit % 8)
  }

  out
}

pub fn field(tag: u8, value: [u8]) -> List<u8> {
  if value.size < 0x80 { return concat([[tag, u8(value.size)], value]) }
  if value.size < 0x100 { return concat([[tag, 0x81, u8(value.size)], value]) }
  concat([[tag, 0x82], u16(value.size).be_bytes(), value])
}

// A text that isn't plain goes in UCS-2, whatever the coding.
pub fn text_field(text: Str, coding: Coding) -> List<u8> {
  match if is_plain(text) { coding } else { Coding.ucs2 } {
    :packed => field(0x8d, concat([[0x00], packed(text)]))
    :gsm => field(0x8d, concat([[0x04], text]))
    :ucs2 => field(0x8d, concat([[0x08], ucs2(text)]))
  }
}

pub fn label(text: Str, coding: Coding) -> List<u8> {
  if is_plain(text) and coding is not :ucs2 { concat([text]) } else { concat([[0x80], ucs2(text)]) }
}

pub type PartSize = Int where 1 <= it <= 255

// How a command is spread over exchanges.
pub data Framing {
  part_size: PartSize = 255,
  wrong_length: u8? = none,  // The phone asks for this length first, and has to retry.
  uses_9f: Bool = false,     // The SIM offers more by 9F, and not by 61.
}

pub type Wire { pub readonly messages: List<(Char, List<u8>)> = [] }

pub fn Wire.new() -> Wire { Wire {} }

fn Wire.exchange(edit self, request: [u8], data: [u8], status: u16) {
  @messages.push(('>', copy request))
  @messages.push(('<', concat([data, status.be_bytes()])))
}

// The phone sends the data in a chain, and the SIM answers its last part with the status.
pub fn Wire.send(edit self, instruction: u8, data: [u8], status: u16, framing: Framing) {
  var rest = data
  while rest.size > framing.part_size {
    part = rest[..framing.part_size]
    @exchange(concat([[0x90, instruction, 0, 0, u8(part.size)], part]), [], 0x9000)
    rest = rest[part.size..]
  }

  @exchange(concat([[0x80, instruction, 0, 0, u8(rest.size)], rest]), [], status)
}

// The commands in which a response's data can reach the SIM.
pub table Carrier | instruction: u8 | status: u16 {
  response        | 0x14            | 0x9000
  refused         | 0x14            | 0x9300
  unknown         | 0x15            | 0x9000
}

pub fn Wire.respond(edit self, data: [u8], carrier: Carrier = :response) {
  @send(carrier.instruction, data, carrier.status, Framing {})
}

// The phone asks for the data in parts, and the SIM ends its last part with the status.
pub fn Wire.receive(edit self, instruction: u8, data: [u8], status: u16, framing: Framing) {
  var header: [u8; 4] = [0x80, instruction, 0, 0], rest = data
  loop {
    part = rest.first_items(framing.part_size)
    rest = rest[part.size..]
    if framing.wrong_length is some(wrong) {
      @exchange(concat([header, [wrong]]), [], 0x6c00 + u16(part.size))
    }

    more: u16 = (if framing.uses_9f { 0x9f00 } else { 0x6100 }) + u16(u8.of(rest.size) else 0)
    @exchange(concat([header, [u8(part.size)]]), part, if rest.is_empty() { status } else { more })
    if rest.is_empty() { return }
    header = [0x00, 0xc0, 0, 0]
  }
}

// The phone restarts, and the SIM announces a prompt.
pub fn Wire.restart(edit self, framing: Framing = Framing {}) {
  @send(0x10, [0xff], 0x9100, framing)
}

// The phone fetches a prompt with these fields, which has to have been announced.
pub fn Wire.fetch(edit self, fields: [u8], framing: Framing = Framing {}) {
  @receive(0x12, field(0xd0, fields), 0x9000, framing)
}

// This works whatever came before, since the restart drops any open prompt.
pub fn Wire.restart_and_fetch(edit self, fields: [u8]) {
  @restart()
  @fetch(fields)
}

// The SIM is busy at this exchange, counting from 0, so the later ones never happen.
pub fn Wire.interrupt(edit self, exchange: Size) {
  @messages.truncate(2 * exchange + 1)
  @messages.push(('<', [0x93, 0x00]))
}

pub fn line_of(direction: Char, bytes: [u8]) -> Text {
  "{direction} {bytes.map(byte => Int(byte).hex(2)).join(" ")}"
}

pub fn Wire.lines(self) -> List<Text> {
  @messages.map(((direction, bytes)) => line_of(direction, bytes))
}

pub fn Wire.trace(self) -> Text { @lines().join("\n") }

expect packed("hellohello") == [0xe8, 0x32, 0x9b, 0xfd, 0x46, 0x97, 0xd9, 0xec, 0x37]
