// Splits a command into exchanges that fit a phone's buffer. The joiner undoes this.
import ./exchange { Exchange, Header, Instruction, Reply, Request, Status }

// The most data bytes that one message may carry. Headers and status bytes don't count.
pub type Buffer = Int where 1 <= it <= 255

fn header_of(instruction: Instruction) -> Header {
  Header { class: instruction.class, instruction: instruction.code }
}

// A count in a status is 0 for 256 or more.
pub fn status_count(size: Size) -> u8 { u8.of(size) else 0 }

// The phone sends the data in a chain, and the SIM answers its last part with this status.
pub fn send(
  instruction: Instruction,
  data: [u8],
  status: Status,
  buffer: Buffer,
) -> List<Exchange> {
  claim every pair in result { pair.fits(buffer) and pair.reply.data.is_empty() }

  claim result.flat_map(pair => pair.request.data()) == data

  header = header_of(instruction)
  if data.is_empty() {
    poll = Request { header, body: :asks(u8(buffer)) }
    return [Exchange { request: poll, reply: Reply { data: [], status } }]
  }

  var exchanges = List<Exchange>(), rest = data
  while rest.size > buffer {
    invariant exchanges.flat_map(pair => pair.request.data()) + rest == data

    request = Request { header, body: :sends_part(rest[..buffer]) }
    exchanges.push(Exchange { request, reply: Reply { data: [], status: :done } })
    rest = rest[buffer..]
  }

  request = Request { header, body: :sends(rest) }
  exchanges.push(Exchange { request, reply: Reply { data: [], status } })
  exchanges
}

// The phone fetches as much of a prompt as it has room for, and then gets the rest.
pub fn fetch(data: [u8], buffer: Buffer) -> List<Exchange> {
  claim every pair in result {
    pair.request.body is :asks(length) and 1 <= length <= buffer and pair.reply.data.size == length
  }

  claim result.flat_map(pair => pair.reply.data) == data

  var exchanges = List<Exchange>(), rest = data
  while not rest.is_empty() {
    part = rest[..min(rest.size, buffer)]
    rest = rest[part.size..]
    header = header_of(if exchanges.is_empty() { :fetch } else { :get_response })
    status: Status = if rest.is_empty() { :done } else { :more(status_count(rest.size)) }
    exchanges.push(Exchange {
      request: Request { header, body: :asks(u8(part.size)) },
      reply: Reply { data: part, status },
    })
  }

  exchanges
}
