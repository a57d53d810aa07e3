import codec
import ./checker
import ./decoder
import ./encoder
import ./prompt { Prompt }
import ./splitter { Buffer }
import ./trace { write }

pub fn hex(text: Str) -> List<u8> { codec.from_hex(text.replace(" ", "")) else panic("bad hex") }

pub const withheld = "# every text is masked, since a hidden entry may be in the unread part\n"

// All that decoding a trace prints, with its fault on the last line.
pub fn decoded(trace: [u8], lists_commands: Bool = false) -> Text {
  found = decoder.decode(trace)
  var out = ""
  found.print(lists_commands, text => out.add(text))
  if found.fault is some(fault) { out.add(fault.describe()) }
  out
}

pub fn encoded(script: Str, buffer: Buffer = 255) -> Text {
  write(encoder.encode(script).flat_map(turn => turn.exchanges(buffer)))
}

// All that checking a trace prints, or else its fault.
pub fn checked(script: [u8], trace: [u8]) -> Text {
  report = checker.check(script, trace) catch fault { return fault.describe() }
  var out = ""
  report.print_differences(text => out.add(text))
  out + report.ending()
}

fn labels_of(shown: Prompt) -> List<Text> {
  match shown {
    :main_menu(menu) | :menu(menu) => menu.items.map(item => item.label) + [menu.title]
    :notice(_) | :one_key(_) | :question(_) => []
    :other(_, title) => [title]
  }
}

// `encode` refuses the others.
pub type UnpaddedPrompt = Prompt where not labels_of(it).any(label => label.ends_with("\u{ffff}"))
