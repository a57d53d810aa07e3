// simmenu: decodes the exchanges between a phone and a test SIM into the menus that a customer
// sees.
must not panic

import cli
import io
import system
import ./checker { FileFault, Report }
import ./decoder
import ./encoder
import ./listing { Decoded }
import ./problem { Fault }
import ./splitter { Buffer }
import ./trace

// Decodes a trace of a phone and a test SIM into wallet menus, encodes a script as a trace, or
// checks a trace against a script.
type Command =
  | decode(trace: cli.FileOrDash?, DecodeOptions)          // print the dialogue in a trace
  | encode(script: cli.FileOrDash?, EncodeOptions)         // print a trace for a scripted dialogue
  | check(script: cli.FileOrDash, trace: cli.FileOrDash?)  // compare a trace with a script

data DecodeOptions {
  commands: Bool,  // also list each joined command, with its lines
}

data EncodeOptions {
  buffer: Buffer = 255,  // the most data bytes in one message
}

Command is cli.Cli
EncodeOptions is cli.Cli { buffer as "--buffer BYTES" }
DecodeOptions is cli.Cli

fn read_input(file: cli.FileOrDash?) -> List<u8> { io.reader_or_stdin(file?.path()).read_all() }

fn print_dialogue(decoded: Decoded, lists_commands: Bool) {
  claim if succeeds { io.printed() == decoded.listing(lists_commands) }

  io.with_stdout(add => decoded.print(lists_commands, text => add(text)))
}

fn decode(input: [u8], options: DecodeOptions) {
  // It prints the decoder's events, each masked, and nothing else.
  claim if succeeds or fails Fault(_) {
    any decoder.decode(text) returned found {
      text == input and io.printed() == found.listing(options.commands)
    }
  }

  claim if succeeds {
    every decoder.decode(_) returned found { found.fault is none }
  }

  decoded = decoder.decode(input)
  print_dialogue(decoded, options.commands)
  if decoded.fault is some(fault) { fail fault }
}

fn encode(input: [u8], options: EncodeOptions) {
  // No message that's written carries or asks for more data than the user's buffer holds.
  claim before trace.write(exchanges) {
    every pair in exchanges { pair.fits(options.buffer) }
  }

  turns = encoder.encode(input)
  io.with_stdout(add => for turn in turns { add(trace.write(turn.exchanges(options.buffer))) })
}

fn print_differences(report: Report) {
  claim if succeeds { io.printed() == report.listing() }

  io.with_stdout(add => report.print_differences(text => add(text)))
}

fn check(script: [u8], captured: [u8]) -> u8 {
  claim if succeeds {
    any checker.check(one, other) returned found {
      one == script and other == captured and result == if found.has_passed() { 0 } else { 3 }
    }
  }

  // It prints the report and nothing else, so a fault prints nothing.
  claim every checker.check(_, _) returned found {
    fails or io.printed() == found.listing() + found.ending().bytes
  }

  claim if fails FileFault(_) { io.printed() is some([]) }

  report = checker.check(script, captured)
  print_differences(report)
  io.with_stdout(add => add(report.ending()))
  if report.has_passed() { 0 } else { 3 }
}

fn run(command: Command) -> u8 {
  // Only main writes a message, and all that it learns of the input is a line and a problem.
  claim never uses Log
  claim never uses Stdout except [decode, encode, check]

  match command {
    :decode(file, options) => decode(read_input(file), options)
    :encode(file, options) => encode(read_input(file), options)
    :check(script, captured) => return check(read_input(script), read_input(captured))
  }

  0
}

fn main() -> u8 {
  command = cli.read<Command>("simmenu") catch e { return cli.report(e) }
  if command is :check(script, captured) and script.path() is none and captured?.path() is none {
    return cli.report(cli.invalid("simmenu", "SCRIPT and TRACE can't both be standard input"))
  }

  run(command) catch e {
    match e {
      Fault(fault) => io.report(1, "simmenu: {system.unquoted_line(fault.describe())}")
      FileFault(fault) => io.report(1, "simmenu: {system.unquoted_line(fault.describe())}")
      io.Error(reason) => io.report(2, "simmenu: {reason}")
    }
  }
}
