// The text form of a trace: one message on each line, in hex, after > for the phone or < for the
// SIM.
import codec
import ./exchange { Exchange, Request }
import ./line_ends
import ./problem { Fault, Problem }

pub data Lines { first: Int, last: Int }

type Message = from_phone(List<u8>) | from_sim(List<u8>)

fn read_hex(text: [u8]) -> List<u8> {
  var bytes = List<u8>()
  for word in text.words() { bytes.append(codec.from_hex(word) else fail Problem.bad_hex) }
  bytes
}

// Returns none for a line that's blank or only a comment.
fn read_message(line: [u8]) -> Message? {
  text = line.cut('#').0.trim()
  match try text.first() {
    '>' => :from_phone(read_hex(text[1..]))
    '<' => :from_sim(read_hex(text[1..]))
    else => fail Problem.no_direction
  }
}

// Passes on each exchange in order, until the trace ends or has a fault.
pub fn each_exchange(trace: [u8], handle: fn(Exchange, Lines) fails Fault) {
  text = trace.strip_prefix("\u{feff}") else trace
  var unanswered: (Request, Int)? = none
  for index, content in line_ends.split(text) {
    line = index + 1
    {
      message = read_message(content) else continue
      match message {
        :from_phone(bytes) => {
          if unanswered is some((_, first)) { fail Fault { line: first, problem: :no_reply } }
          unanswered = (exchange.read_request(bytes), line)
        }
        :from_sim(bytes) => {
          (request, first) = unanswered.take() else fail Problem.sim_spoke_first
          reply = exchange.read_reply(bytes, request)
          handle(Exchange { request, reply }, Lines { first, last: line })
        }
      }
    } catch Problem(problem) {
      fail Fault { line, problem }
    }
  }

  if unanswered is some((_, line)) { fail Fault { line, problem: :no_reply } }
}

fn write_message(edit out: Text, direction: Str, bytes: [u8]) {
  out.add(direction)
  for byte in bytes { out.add(" {Int(byte).hex(2).upper_ascii()}") }
  out.add("\n")
}

pub fn write(exchanges: [Exchange]) -> Text {
  var out = ""
  for pair in exchanges {
    write_message(edit out, ">", pair.request.bytes())
    write_message(edit out, "<", pair.reply.bytes())
  }

  out
}
