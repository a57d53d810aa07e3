// Damages a trace in which the SIM shows a PIN both before it's entered and afterward.
import ./decoder
import ./helpers { decoded, hex }
import ./wire { Coding, Framing, Wire, field }

// No line of these traces has a number that holds "77".
const pin = "7777"

fn Wire.notice(edit self, coding: Coding, status: u16, framing: Framing) {
  @fetch(hex("8103012100") + wire.text_field("Use {pin}", coding), framing)
  @send(0x14, hex("8103012100 830100"), status, framing)
}

// A byte's message, and its position there.
type Place = (Int, Int)

type Conversation { wire: Wire, entry_field: List<Place> }

// Where the last bytes of data that the phone has sent are.
fn Wire.last_sent(self, count: Size) -> List<Place> {
  var places = List<Place>()
  for at, (direction, bytes) in @messages {
    if direction == '>' {
      for position in 5..bytes.size { places.push((at, position)) }
    }
  }

  copy places.last_items(count)
}

// If the SIM refuses the entry, the phone restarts.
fn conversation(coding: Coding, part_size: wire.PartSize, is_refused: Bool) -> Conversation {
  framing = Framing { part_size }
  var out = Wire()
  out.restart(framing)
  out.notice(coding, 0x9100, framing)
  out.fetch(hex("8103022304 8D02043F 91020404"), framing)
  entry = wire.text_field(pin, coding)
  out.send(
    0x14,
    hex("8103022304 830100") + entry,
    if is_refused { 0x6a80 } else { 0x9100 },
    framing,
  )
  entry_field = out.last_sent(entry.size)
  if is_refused { out.restart(framing) }
  out.notice(coding, 0x9000, framing)
  Conversation { wire: out, entry_field }
}

fn each_conversation() -> Conversation {
  conversation(each(Coding.all), each(7, 255), each(false, true))
}

test "without damage, the PIN is masked both times" {
  output = decoded(each_conversation().wire.trace())
  expect output.count("show \"Use ****\"") == 2 and output.ends_with("Phone: ok\n")
}

test "the PIN doesn't show if a line is lost, repeated, cut short or given the wrong direction" {
  lines = each_conversation().wire.lines()
  for at, line in lines {
    var changes: List<Text> = ["{line}\n{line}", ">{line[1..]}", "<{line[1..]}"]
    for size in 0..line.size { changes.push(line[..size]) }
    for change in changes {
      trace = "{lines[..at].join("\n")}\n{change}\n{lines[at + 1..].join("\n")}"
      expect not decoded(trace, lists_commands: true).contains("77")
    }
  }
}

// Messages have no checksum. So a flip in the entry's own field may give a valid trace of someone
// who entered something else, and no program could know to mask the PIN in that.
test "a flipped bit doesn't bring out the PIN, unless it makes a valid trace with another entry" {
  set_time_limit(120s)
  Conversation { wire: whole, entry_field } = each_conversation()
  var lines = whole.lines()
  for at, (direction, bytes) in whole.messages {
    for position in 0..bytes.size {
      for bit in 0..8 {
        var flipped = copy bytes
        flipped[position] ^= 1 << bit
        lines[at] = wire.line_of(direction, flipped)
        trace = lines.join("\n")
        output = decoded(trace, lists_commands: true)
        expect not output.contains("enter \"")
        if entry_field.has((at, position)) and decoder.decode(trace).fault is none { continue }
        expect not output.contains(pin)
      }
    }

    lines[at] = wire.line_of(direction, bytes)
  }
}

// The ways in which a response can be malformed after its details.
type Flaw =
  | no_result
  | two_results
  | two_entries
  | long_item_id
  | unknown_coding
  | cut(count: u8)
  | padded(List<u8>)

fn Flaw.fields(self, entry: [u8]) -> List<u8> {
  whole = concat([hex("830100"), entry])
  match self {
    :no_result => entry
    :two_results => whole + hex("830100")
    :two_entries => concat([whole, entry])
    :long_item_id => whole + hex("90020101")
    :unknown_coding => hex("830100") + field(0x8d, concat([[0xf8], pin]))
    :cut(count) => whole[..whole.size - 1 - count % (entry.size - 1)]
    :padded(extra) => whole + extra
  }
}

// In each case, the question that's open or the response's details say that the entry is hidden.
table Hiding    | asked: Str?  | answered: Str {
  both          | "8103022304" | "8103022304"
  only_prompt   | "8103022304" | "8103022300"
  only_response | "8103022300" | "8103022304"
  no_prompt     | none         | "8103022304"
  devices_first | none         | "82028281 0103022305"
}

test "a malformed response doesn't bring out the PIN, whichever command carries it" (
  flaw: Flaw,
  coding: Coding,
  framing: Framing,
) {
  for hiding in Hiding.all {
    for instruction in hex("10 12 14 15 C2 F2") {
      for is_refused in [false, true] {
        var out = Wire()
        out.restart(framing)
        out.notice(coding, 0x9100, framing)
        if hiding.asked is some(details) { out.fetch(hex("{details} 8D00 91020404"), framing) }
        sent = hex(hiding.answered) + flaw.fields(wire.text_field(pin, coding))
        out.send(instruction, sent, if is_refused { 0x6a80 } else { 0x9000 }, framing)
        expect not decoded(out.trace()).contains(pin)
      }
    }
  }
}
