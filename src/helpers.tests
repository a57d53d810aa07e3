import codec
import ./decoder
import ./prompt { Prompt }

pub fn hex(text: Str) -> List<u8> { codec.from_hex(text.replace(" ", "")) else panic("bad hex") }

pub const withheld = "# every text is masked, since a hidden entry may be in the unread part\n"

// All that decoding a trace prints, with its fault on the last line.
pub fn decoded(trace: [u8], lists_commands: Bool = false) -> Text {
  found = decoder.decode(trace)
  var out = ""
  found.print(lists_commands, text => out.add(text))
  if found.fault is some(fault) { out.add(fault.describe()) }
  out
}

fn labels_of(shown: Prompt) -> List<Text> {
  match shown {
    :main_menu(menu) | :menu(menu) => menu.items.map(item => item.label) + [menu.title]
    :other(_, title) => [title]
    :notice(_) | :question(_) => []
  }
}

// `encode` refuses the others.
pub type UnpaddedPrompt = Prompt where not labels_of(it).any(label => label.ends_with("\u{ffff}"))
