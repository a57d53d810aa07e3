// Turns a trace into its dialogue.
import ./dialogue { Event }
import ./entries { is_remembered }
import ./exchange { Exchange, Instruction }
import ./joiner { Command, Joiner }
import ./limit_comments
import ./listing { Decoded }
import ./problem { Fault, Problem }
import ./prompt
import ./response
import ./secrets { Secrets }
import ./session { Session }
import ./strays { Lookout, seems_hidden }
import ./trace { Lines }
import ./transcript { Transcript }

part decoder_rules

type Decoder {
  joiner: Joiner = Joiner(),
  session: Session = Session(),
  events: List<Event> = [],
  first_line: Int = 0,        // Where the latest command began.
  pending_line: Int? = none,  // Where the SIM announced a prompt that hasn't been fetched yet.
  lookout: Lookout = Lookout(),
}
  claim not @session.secrets.is_incomplete
  claim @lookout.fragment is none or @session.is_prompt_hidden()

  // The session is always what a reader of the events would expect.
  claim dialogue.is_coherent(@events)
  claim @session.open?.prompt == dialogue.on_screen(@events)
  claim @session.main_menu == dialogue.main_menu_after(@events)

// The SIM carried out this command.
fn Decoder.accept(edit self, instruction: Instruction?, command: Command, lines: Lines) {
  proved require @lookout.fragment is none
    or instruction is not some(:terminal_profile | :terminal_response)

  match instruction {
    some(:terminal_profile) => {
      @session.restart()
      @pending_line = none
      @events.push(:started)
    }
    some(:fetch) => {
      if @pending_line.take() is none { fail Problem.nothing_pending }
      fetched = prompt.read(command.received)
      @session.show(fetched)
      @events.push(:shown(fetched.prompt))
    }
    some(:terminal_response) => {
      (details, given) = response.read(command.sent, @session.is_prompt_hidden())
      comments = limit_comments.on_response(@session.open, given, lines)
      answer = @session.answer(details, given)
      @events.push(:answered(answer))
      proof dialogue.comments_change_nothing(@events, comments)
      @events.append(comments)
    }
    some(:envelope) => {
      id = response.read_selection(command.sent)
      @events.push(
        if id is some(opened) { :opened(@session.open_item(opened)) } else { :skipped(lines) }
      )
    }
    some(:status) => {}
    some(:get_response) | none => @events.push(:skipped(lines))
  }

  if command.ending is :prompt_pending { @pending_line = lines.last }
}

fn Decoder.apply(edit self, command: Command, lines: Lines) {
  proved require @lookout.fragment is none
    or command.ending is :refused(_)
    or command.instruction is not (0x10 | 0x14)

  claim follows_dialogue(Change { command, lines, before: old self, after: self, is_fault: fails })
  claim (old @events).is_prefix_of(@events)

  claim if succeeds {
    limit_comments.are_those_due(@events[old @events.size..], command, old @session.open, lines)
  }

  claim keeps_secrets(Change { command, lines, before: old self, after: self, is_fault: fails })
  claim @session.secrets.include(old @session.secrets)

  instruction = command.known_instruction()
  @events.push(:command(lines, instruction))
  if command.ending is :refused(status) {
    @events.push(:refused(lines, instruction, status))
    @lookout.inspect(edit @session, command, lines.first)
  } else {
    if instruction != Instruction.terminal_response {
      @lookout.inspect(edit @session, command, lines.first)
    }

    @accept(instruction, command, lines)
  }
}

// If the command is a response whose details say that it's hidden, its entry is remembered. It's
// read as at a hidden prompt, where no text is skipped. With those details it reads the same at any
// other, so this holds whichever prompt was open.
spec fn has_entry_of(known: Secrets, command: Command) -> Bool {
  if response.read(command.sent, is_prompt_hidden: true) returns (details, given)
      and details.say_hidden() {
    is_remembered(given.entry, known)
  }
}

spec fn has_every_entry(known: Secrets) -> Bool {
  every Joiner.add(_, _) returned joined {
    if joined is some(command) { has_entry_of(known, command) }
  }
}

// The secrets and the events that there were after any command so far are all still there.
spec fn forgets_nothing(known: Secrets, events: [Event]) -> Bool {
  every Decoder.apply(applied, _, _) returned _ {
    known.include(applied.session.secrets) and applied.events.is_prefix_of(events)
  }
}

fn Decoder.add(edit self, pair: Exchange, at: Lines) {
  spec was_hidden = (old @session).is_prompt_hidden()

  // Each exchange is joined, and no fault is passed over.
  claim Joiner.add.calls.size == 1, Joiner.add(pair: pair) called
  claim if succeeds { Joiner.add never failed and Decoder.apply never failed }

  // Each joined command is applied once, and nothing else is.
  claim before Decoder.apply(_, command, _) {
    last Joiner.add returned some(joined) and joined == command
  }

  claim if succeeds {
    Decoder.apply.calls.size == if Joiner.add returned some(_) { 1 } else { 0 }
  }

  // An exchange that completes no command, such as one with a wrong length, adds nothing.
  claim Joiner.add returned some(_)
    or (@events == old @events
      and identical(@session, old @session)
      and @pending_line == old @pending_line)

  // Every byte of a hidden entry that can't be read is kept, until a response that begins with
  // those bytes has given up its entry.
  claim if succeeds {
    every Joiner.add(_, _) returned joined {
      if joined is some(command)
          and not (response.read(command.sent, was_hidden) returns _)
          and seems_hidden(command, was_hidden) {
        @lookout.holds(command.sent)
      }
    }
  }

  claim if succeeds
      and old @lookout.fragment is some(earlier)
      and not @lookout.holds(earlier.sent) {
    any Joiner.add(_, _) returned joined {
      joined is some(command)
        and earlier.sent.is_prefix_of(command.sent)
        and response.read(command.sent, was_hidden) returns (_, given)
        and is_remembered(given.entry, @session.secrets)
    }
  }

  claim if succeeds { has_every_entry(@session.secrets) }
  claim @session.secrets.include(old @session.secrets), (old @events).is_prefix_of(@events)
  claim forgets_nothing(@session.secrets, @events)

  if @joiner.is_between_commands() { @first_line = at.first }
  joined = @joiner.add(pair) catch problem { fail Fault { line: at.first, problem } }
  command = joined else return
  @lookout.check_resend(command)
  @apply(command, Lines { first: @first_line, last: at.last }) catch problem {
    fail Fault { line: @first_line, problem }
  }
}

fn Decoder.read(edit self, text: [u8]) {
  claim if succeeds {
    Decoder.add never failed and @joiner.is_between_commands() and @lookout.fragment is none
  }

  claim if succeeds { has_every_entry(@session.secrets) }
  claim forgets_nothing(@session.secrets, @events)

  trace.each_exchange(text, (pair, at) => @add(pair, at))
  if not @joiner.is_between_commands() {
    fail Fault { line: @first_line, problem: :unfinished_command }
  }

  @lookout.check_end()
}

// A text that has been read may hold an entry that hasn't, so none of them can be shown.
fn Decoder.stopped_by(take self, fault: Fault) -> Decoded {
  var events = take @events, known = @session.secrets
  known.mark_incomplete()
  if events.any(event => event is :shown(_)) { events.push(:texts_withheld) }
  Decoded(events, known, fault)
}

// Nothing is printed until the whole trace is read, since a text may hold an entry that comes
// later.
pub fn decode(text: [u8]) -> Decoded {
  // Every text is masked whole exactly when the trace couldn't be read to its end.
  claim result.known().is_incomplete == (Decoder.read failed _)
  claim if Decoder.read failed _ { result.fault is not none }

  // Otherwise each command that was joined has given up its entry, and none has been forgotten.
  claim result.known().is_incomplete or has_every_entry(result.known())
  claim forgets_nothing(result.known(), result.unmasked())

  var decoder = Decoder {}
  decoder.read(text) catch found { return decoder.stopped_by(found) }
  fault = decoder.pending_line.map(line => Fault { line, problem: :never_fetched })
  Decoded(take decoder.events, decoder.session.secrets, fault)
}

pub fn transcribe(text: [u8]) -> Transcript {
  // No fault is passed over, and no step or secret is lost.
  claim any decode(input) returned whole {
    input == text
      and succeeds == (whole.fault is none)
      and if succeeds {
        result.steps.map(step => step.event) == whole.unmasked().filter(event => event.is_step())
          and identical(result.secrets, whole.known())
      }
  }

  decode(text).into_transcript()
}
