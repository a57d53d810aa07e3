// A damaged trace mustn't bring out a PIN. The first tests each do one kind of damage by hand, and
// the later ones damage every line, byte or bit in turn.
import ./decoder
import ./helpers { change_pin, decoded, encoded, hex, withheld }
import ./problem { Fault }
import ./snippets {
  ask_pin, asked, entered, fault_of, fetching, pin_response, responding, showing, shown,
}
import ./splitter { Buffer }
import ./wire { Coding, Framing, Wire, field }

const asked_unread = "SIM:   ask \"****\" hidden digits 4-4\n"
const shown_unread = "SIM:   show \"****\"\nPhone: ok\n"

test "nothing is printed after a hidden entry that can't be read" {
  cut = "8103022304 830100 8D060434383231"
  expect decoded(ask_pin + responding(cut) + showing("is 4821"))
    == asked_unread + withheld + "line 5: a field is longer than the data that holds it"
  expect fault_of(ask_pin + responding(cut, "6700") + showing("is 4821"))
    == Fault { line: 5, problem: :unreadable_entry }
}

test "a hidden entry that can't be read stops the decoding, even if it answers no prompt" {
  no_result = "8103022304 8D050434383231"
  restart = "> 8010000001FF\n< 9000\n"
  late = ask_pin + restart + responding(no_result, "6A80") + showing("is 4821")
  expect not decoded(late).contains("4821")
  expect fault_of(late) == Fault { line: 7, problem: :unreadable_entry }

  unknown =
    showing("is 4821") + ask_pin + responding("{pin_response} FF").replace("> 8014", "> 8015")
  expect not decoded(unknown).contains("4821")
  expect fault_of(unknown) == Fault { line: 11, problem: :unreadable_entry }
}

test "an entry for a hidden prompt isn't taken as the answer to a visible one" {
  expect decoded(fetching("8103022300 8D02043F 91020009") + responding(pin_response))
    == "SIM:   ask \"****\" digits 0-9\n{withheld}line 5: the response's details aren't those of the open prompt"
}

test "an entry in a response with the wrong details is still masked" {
  output =
    decoded(showing("is 4821") + ask_pin + responding(pin_response.replace("810302", "810309")))
  expect output.starts_with(shown_unread + asked_unread + withheld + "line 11: ")
}

test "an entry is masked if damage makes its response look like a restart" {
  restart = responding(pin_response).replace("> 8014", "> 8010")
  expect decoded(ask_pin + restart + showing("is 4821")) == asked + "Phone: start\n" + shown
}

test "a refused entry is masked if only its prompt, or only its response, says that it's hidden" {
  refusal = "# lines 11-12: the SIM refused TERMINAL RESPONSE (93 00, busy)\n"
  expect decoded(
    showing("is 4821") + ask_pin + responding(pin_response.replace("2304", "2300"), "9300")
  ) == shown + asked + refusal
  ask_visibly = fetching("8103022300 8D040450494E 91020404")
  expect decoded(showing("is 4821") + ask_visibly + responding(pin_response, "9300"))
    == shown + asked.replace(" hidden", "") + refusal
}

test "a text before a fault doesn't show an entry that comes after the fault" {
  expect decoded(showing("is 4821") + "?\n" + ask_pin + responding(pin_response))
    == shown_unread + withheld + "line 7: expected a line that begins with >, < or #"
}

// No line of these traces has a number that holds "77".
const pin = "7777"

fn Wire.notice(edit self, coding: Coding, status: u16, framing: Framing) {
  @fetch(hex("8103012100") + wire.text_field("Use {pin}", coding), framing)
  @send(0x14, hex("8103012100 830100"), status, framing)
}

// A byte's message, and its position there.
type Place = (Int, Int)

type Conversation { wire: Wire, entry_field: List<Place> }

// Where the last bytes of data that the phone has sent are.
fn Wire.last_sent(self, count: Size) -> List<Place> {
  var places = List<Place>()
  for at, (direction, bytes) in @messages {
    if direction == '>' {
      for position in 5..bytes.size { places.push((at, position)) }
    }
  }

  copy places.last_items(count)
}

// The SIM shows the PIN both before it's entered and afterward. If it refuses the entry, the phone
// restarts.
fn conversation(coding: Coding, part_size: wire.PartSize, is_refused: Bool) -> Conversation {
  framing = Framing { part_size }
  var out = Wire()
  out.restart(framing)
  out.notice(coding, 0x9100, framing)
  out.fetch(hex("8103022304 8D02043F 91020404"), framing)
  entry = wire.text_field(pin, coding)
  out.send(
    0x14,
    hex("8103022304 830100") + entry,
    if is_refused { 0x6a80 } else { 0x9100 },
    framing,
  )
  entry_field = out.last_sent(entry.size)
  if is_refused { out.restart(framing) }
  out.notice(coding, 0x9000, framing)
  Conversation { wire: out, entry_field }
}

fn each_conversation() -> Conversation {
  conversation(each(Coding.all), each(7, 255), each(false, true))
}

test "without damage, the PIN is masked both times" {
  output = decoded(each_conversation().wire.trace())
  expect output.count("show \"Use ****\"") == 2 and output.ends_with("Phone: ok\n")
}

// Passes on each trace in which one line is lost, repeated, cut short or given the wrong direction.
fn damage_each_line(whole: Str, handle: fn(Str)) {
  lines = whole.lines()
  for at, line in lines {
    var changes: List<Text> = ["{line}\n{line}"]
    if not line.is_empty() { changes += [">{line[1..]}", "<{line[1..]}"] }
    for size in 0..line.size { changes.push(line[..size]) }
    for change in changes {
      handle("{lines[..at].join("\n")}\n{change}\n{lines[at + 1..].join("\n")}")
    }
  }
}

test "the PIN doesn't show if a line is lost, repeated, cut short or given the wrong direction" {
  damage_each_line(each_conversation().wire.trace(), trace => {
    expect not decoded(trace, lists_commands: true).contains("77")
  })
}

test "no part of the example's PIN shows if any one line is damaged" {
  damage_each_line(change_pin.utf8_lossy(), trace => {
    output = decoded(trace)
    expect not ["48", "82", "34 38", "32 31", "3438"].any(part => output.contains(part))
  })
}

// Messages have no checksum. So a flip in the entry's own field may give a valid trace of someone
// who entered something else, and no program could know to mask the PIN in that.
test "a flipped bit doesn't bring out the PIN, unless it makes a valid trace with another entry" {
  set_time_limit(120s)
  Conversation { wire: whole, entry_field } = each_conversation()
  var lines = whole.lines()
  for at, (direction, bytes) in whole.messages {
    for position in 0..bytes.size {
      for bit in 0..8 {
        var flipped = copy bytes
        flipped[position] ^= 1 << bit
        lines[at] = wire.line_of(direction, flipped)
        trace = lines.join("\n")
        output = decoded(trace, lists_commands: true)
        expect not output.contains("enter \"")
        if entry_field.has((at, position)) and decoder.decode(trace).fault is none { continue }
        expect not output.contains(pin)
      }
    }

    lines[at] = wire.line_of(direction, bytes)
  }
}

// A trace of a change of PIN, with the byte at one position changed.
fn damaged_change(buffer: Buffer, position: Size, flipped_bits: u8) -> Text? {
  script = "SIM: ask \"PIN\" hidden 4-4\nPhone: enter \"{pin}\"\nSIM: show \"Done\"\nPhone: ok"
  text = encoded(script, buffer)
  var lines = text.lines().map(line => line.words().list().map(word => copy word)), seen = 0
  for edit words in lines {
    for edit word in words[1..] {
      byte = u8(word.parse_digits(16) else panic("it's hex"))
      if seen == position { word = Int(byte ^ flipped_bits).hex(2) }
      seen += 1
    }
  }

  if position >= seen { return none }
  lines.map(words => words.join(" ")).join("\n")
}

test "a flipped bit anywhere in a trace doesn't bring out the PIN" {
  buffer: Buffer = each(3, 255)
  flipped_bits: u8 = 1 << each(0..8)
  var position = 0
  while damaged_change(buffer, position, flipped_bits) is some(text) {
    expect not decoded(text).contains("77")
    position += 1
  }

  expect position > 100
}

// The ways in which a response can be malformed after its details.
type Flaw =
  | no_result
  | two_results
  | two_entries
  | long_item_id
  | unknown_coding
  | cut(count: u8)
  | padded(List<u8>)

fn Flaw.fields(self, entry: [u8]) -> List<u8> {
  whole = concat([hex("830100"), entry])
  match self {
    :no_result => entry
    :two_results => whole + hex("830100")
    :two_entries => concat([whole, entry])
    :long_item_id => whole + hex("90020101")
    :unknown_coding => hex("830100") + field(0x8d, concat([[0xf8], pin]))
    :cut(count) => whole[..whole.size - 1 - count % (entry.size - 1)]
    :padded(extra) => whole + extra
  }
}

// In each case, the question that's open or the response's details say that the entry is hidden.
table Hiding    | asked: Str?  | answered: Str {
  both          | "8103022304" | "8103022304"
  only_prompt   | "8103022304" | "8103022300"
  only_response | "8103022300" | "8103022304"
  no_prompt     | none         | "8103022304"
  devices_first | none         | "82028281 0103022305"
}

test "a malformed response doesn't bring out the PIN, whichever command carries it" (
  flaw: Flaw,
  coding: Coding,
  framing: Framing,
) {
  for hiding in Hiding.all {
    for instruction in hex("10 12 14 15 C2 F2") {
      for is_refused in [false, true] {
        var out = Wire()
        out.restart(framing)
        out.notice(coding, 0x9100, framing)
        if hiding.asked is some(details) { out.fetch(hex("{details} 8D00 91020404"), framing) }
        sent = hex(hiding.answered) + flaw.fields(wire.text_field(pin, coding))
        out.send(instruction, sent, if is_refused { 0x6a80 } else { 0x9000 }, framing)
        expect not decoded(out.trace()).contains(pin)
      }
    }
  }
}
