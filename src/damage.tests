// Damages a trace in which the SIM shows a PIN both before it's entered and afterward.
import ./helpers { decoded, hex }
import ./wire { Coding, Framing, Wire, field }

// No line of these traces has a number that holds "77".
const pin = "7777"

fn Wire.prompt(edit self, fields: [u8], framing: Framing) {
  @receive(0x12, field(0xd0, fields), 0x9000, framing)
}

fn Wire.notice(edit self, coding: Coding, status: u16, framing: Framing) {
  @prompt(hex("8103012100") + wire.text_field("Use {pin}", coding), framing)
  @send(0x14, hex("8103012100 830100"), status, framing)
}

// If the SIM refuses the entry, the phone restarts.
fn conversation(coding: Coding, part_size: wire.PartSize, is_refused: Bool) -> Wire {
  framing = Framing { part_size }
  var out = Wire()
  out.send(0x10, [0xff], 0x9100, framing)
  out.notice(coding, 0x9100, framing)
  out.prompt(hex("8103022304 8D02043F 91020404"), framing)
  entry = hex("8103022304 830100") + wire.text_field(pin, coding)
  out.send(0x14, entry, if is_refused { 0x6a80 } else { 0x9100 }, framing)
  if is_refused { out.send(0x10, [0xff], 0x9100, framing) }
  out.notice(coding, 0x9000, framing)
  out
}

fn each_conversation() -> Wire {
  conversation(each(Coding.all), each(7, 255), each(false, true))
}

test "without damage, the PIN is masked both times" {
  output = decoded(each_conversation().lines().join("\n"))
  expect output.count("show \"Use ****\"") == 2 and output.ends_with("Phone: ok\n")
}

test "the PIN doesn't show if a line is lost, repeated, cut short or given the wrong direction" {
  lines = each_conversation().lines()
  for at, line in lines {
    var changes: List<Text> = ["{line}\n{line}", ">{line[1..]}", "<{line[1..]}"]
    for size in 0..line.size { changes.push(line[..size]) }
    for change in changes {
      trace = "{lines[..at].join("\n")}\n{change}\n{lines[at + 1..].join("\n")}"
      expect not decoded(trace, lists_commands: true).contains("77")
    }
  }
}
