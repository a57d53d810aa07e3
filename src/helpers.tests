import codec
import server/scenarios { CommandResult, run_command }
import ./checker
import ./decoder
import ./encoder
import ./exchange { Exchange }
import ./main
import ./prompt { Prompt }
import ./splitter { Buffer }
import ./trace { write }

pub const change_pin: [u8] = embed "../examples/change-pin.trace"
pub const send_money: [u8] = embed "../examples/send-money.script"

pub fn hex(text: Str) -> List<u8> { codec.from_hex(text.replace(" ", "")) else panic("bad hex") }

pub const withheld = "# every text is masked, since a hidden entry may be in the unread part\n"

// All that decoding a trace prints, with its fault on the last line.
pub fn decoded(trace: [u8], lists_commands: Bool = false) -> Text {
  found = decoder.decode(trace)
  var out = ""
  found.print(lists_commands, text => out.add(text))
  if found.fault is some(fault) { out.add(fault.describe()) }
  out
}

pub fn exchanges_of(script: Str, buffer: Buffer) -> List<Exchange> {
  encoder.encode(script).flat_map(turn => turn.exchanges(buffer))
}

pub fn encoded(script: Str, buffer: Buffer = 255) -> Text { write(exchanges_of(script, buffer)) }

// All that checking a trace prints, or else its fault.
pub fn checked(script: [u8], trace: [u8]) -> Text {
  report = checker.check(script, trace) catch fault { return fault.describe() }
  var out = ""
  report.print_differences(text => out.add(text))
  out + report.ending()
}

// Runs the scene on a simulated machine that has the real main, and the file pin.trace.
pub fn with_tool(scene: fn()) {
  scenarios.run(main.main, autostart: false, () => {
    scenarios.write_file("pin.trace", change_pin)
    scene()
  })
}

// The operands name want.script and got.trace. The one that they leave out is on standard input.
pub fn expect_check(operands: Str, script: Str, captured: Str, expected: CommandResult) {
  with_tool(() => {
    scenarios.write_file("want.script", script)
    scenarios.write_file("got.trace", captured)
    input = if operands.starts_with("-") { script } else { captured }
    expect run_command("check {operands}", input: input) == expected
  })
}

pub fn expect_output(arguments: Str, input: Str, stdout: Str) {
  with_tool(() => {
    expect run_command(arguments, input: input) == CommandResult { stdout }
  })
}

fn labels_of(shown: Prompt) -> List<Text> {
  match shown {
    :main_menu(menu) | :menu(menu) => menu.items.map(item => item.label) + [menu.title]
    :notice(_) | :one_key(_) | :question(_) => []
    :other(_, title) => [title]
  }
}

// `encode` refuses the others.
pub type UnpaddedPrompt = Prompt where not labels_of(it).any(label => label.ends_with("\u{ffff}"))
