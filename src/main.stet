// simmenu: decodes the exchanges between a phone and a test SIM into the menus that a customer
// sees.
must not panic

import cli
import io
import system
import ./decoder
import ./problem { Fault }

// Decodes a trace of a phone and a test SIM into wallet menus.
type Command =
  | decode(trace: cli.FileOrDash?, DecodeOptions)  // print the dialogue in a trace

data DecodeOptions {
  commands: Bool,  // also list each joined command, with its lines
}

Command is cli.Cli
DecodeOptions is cli.Cli

fn read_input(file: cli.FileOrDash?) -> List<u8> { io.reader_or_stdin(file?.path()).read_all() }

fn decode(trace: [u8], options: DecodeOptions) {
  decoded = decoder.decode(trace)
  io.with_stdout(add => decoded.print(options.commands, text => add(text)))
  if decoded.fault is some(fault) { fail fault }
}

fn run(command: Command) {
  match command {
    :decode(trace, options) => decode(read_input(trace), options)
  }
}

fn main() -> u8 {
  command = cli.read<Command>("simmenu") catch e { return cli.report(e) }
  run(command) catch e {
    return match e {
      Fault(fault) => io.report(1, "simmenu: {system.unquoted_line(fault.describe())}")
      io.Error(reason) => io.report(2, "simmenu: {reason}")
    }
  }

  0
}
