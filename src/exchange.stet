// One exchange on the wire: the phone's request, and the SIM's reply.
import ./problem { Problem }

const chaining_bit: u8 = 0x10

pub table Instruction | code: u8 | class: u8 | title: Str {
  terminal_profile    | 0x10     | 0x80      | "TERMINAL PROFILE"
  fetch               | 0x12     | 0x80      | "FETCH"
  terminal_response   | 0x14     | 0x80      | "TERMINAL RESPONSE"
  get_response        | 0xc0     | 0x00      | "GET RESPONSE"
  envelope            | 0xc2     | 0x80      | "ENVELOPE"
  status              | 0xf2     | 0x80      | "STATUS"
}

// The class never includes the chaining bit, so all parts of a chain have equal headers.
pub data Header { class: u8, instruction: u8, p1: u8 = 0, p2: u8 = 0 }

pub type Part = List<u8> where 1 <= it.size <= 255

pub type Body =
  | asks(u8)          // The phone wants up to this many bytes, where 0 means 256.
  | sends(Part)       // This is all of a command's data, or its last part.
  | sends_part(Part)  // Another part follows.

pub data Request { header: Header, body: Body }

// A count of 0 means 256 or more.
pub type Status = done | prompt_pending(u8) | more(u8) | wrong_length(u8) | refused(u16)

pub data Reply { data: List<u8>, status: Status }
pub data Exchange { request: Request, reply: Reply }

// Whether neither side sends more data than the buffer holds, and the phone asks for no more.
pub spec fn Exchange.fits(self, buffer: Int) -> Bool {
  @reply.data.size <= buffer and match @request.body {
    :asks(0) => 256 <= buffer
    :asks(length) => length <= buffer
    :sends(part) | :sends_part(part) => part.size <= buffer
  }
}

pub fn read_request(bytes: [u8]) -> Request {
  [class, instruction, p1, p2, length, ..] = bytes else fail Problem.short_request
  header = Header { class: class & ~chaining_bit, instruction, p1, p2 }
  is_chained = (class & chaining_bit) != 0
  data = bytes[5..]
  if data.is_empty() {
    if is_chained { fail Problem.empty_part }
    return Request { header, body: :asks(length) }
  }

  if data.size != length { fail Problem.wrong_data_length }
  Request { header, body: if is_chained { :sends_part(data) } else { :sends(data) } }
}

fn read_status(first: u8, second: u8) -> Status? {
  match first {
    0x90 if second == 0 => :done
    0x91 => :prompt_pending(second)
    0x61 | 0x9f => :more(second)
    0x6c => :wrong_length(second)
    0x62..=0x6f | 0x90..=0x9e => :refused(u16(first) * 256 + second)
    else => none
  }
}

pub fn read_reply(bytes: [u8], request: Request) -> Reply {
  if bytes.size < 2 { fail Problem.no_status }
  end = bytes.size - 2
  status = read_status(bytes[end], bytes[end + 1]) else fail Problem.no_status
  if end > request.room_for_reply() { fail Problem.unwanted_data }
  Reply { data: bytes[..end], status }
}

fn Request.room_for_reply(self) -> Int {
  match @body {
    :asks(0) => 256
    :asks(length) => length
    :sends(_) | :sends_part(_) => 0
  }
}

// The data that the phone sends in this request.
pub fn Request.data(self) -> [u8] {
  claim if @body is :sends(part) | :sends_part(part) { result == part } else { result.is_empty() }

  match @body {
    :asks(_) => []
    :sends(part) | :sends_part(part) => part
  }
}

pub fn Request.bytes(self) -> List<u8> {
  // A message is a header and then just its data, so a limit on the data holds on the wire.
  claim result.size == 5 + @data().size and result[5..] == @data()

  (flags, length): (u8, u8) = match @body {
    :asks(wanted) => (0, wanted)
    :sends(part) => (0, u8(part.size))
    :sends_part(part) => (chaining_bit, u8(part.size))
  }

  concat([[@header.class | flags, @header.instruction, @header.p1, @header.p2, length], @data()])
}

pub fn Reply.bytes(self) -> List<u8> {
  claim result.size == @data.size + 2 and result[..@data.size] == @data

  status: [u8; 2] = match @status {
    :done => [0x90, 0]
    :prompt_pending(count) => [0x91, count]
    :more(count) => [0x61, count]
    :wrong_length(count) => [0x6c, count]
    :refused(code) => code.be_bytes()
  }

  concat([@data, status])
}
