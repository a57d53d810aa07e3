// Looks for hidden entries in commands that answer no prompt. The SIM has seen such an entry and
// might repeat it: the command may be a response that was refused, or one that's damaged.
import ./exchange { Instruction }
import ./joiner { Command }
import ./problem { Fault, Problem }
import ./response
import ./session { Session }

// The data of a refused response to a hidden prompt, if it can't be read. It may be just the start
// of a chain, so it's only a fault if the phone doesn't send it again with the rest.
pub data Fragment { line: Int, sent: List<u8> }

fn Fragment.fault(self) -> Fault { Fault { line: @line, problem: :unreadable_entry } }

pub type Lookout { pub readonly fragment: Fragment? = none }

pub fn Lookout.new() -> Lookout { Lookout {} }

// Whether the fragment begins with these bytes.
pub spec fn Lookout.holds(self, sent: [u8]) -> Bool {
  @fragment is some(kept) and sent.is_prefix_of(kept.sent)
}

// Whether a command that can't be read as a response still seems to be one with a hidden entry.
pub fn seems_hidden(command: Command, is_prompt_hidden: Bool) -> Bool {
  (is_prompt_hidden and command.instruction == Instruction.terminal_response.code)
    or response.questions_named(command.sent).any(named => is_prompt_hidden or named.is_hidden())
}

// Has the session remember any hidden entry in the command. One that can't be read is a fault,
// unless the phone may still send it again.
pub fn Lookout.inspect(edit self, edit phone: Session, command: Command, line: Int) {
  (details, given) = response.read(command.sent, phone.is_prompt_hidden()) catch _ {
    is_response = command.instruction == Instruction.terminal_response.code
    if is_response and command.ending is :refused(_) and phone.is_prompt_hidden() {
      if @fragment is none { @fragment = Fragment { line, sent: command.sent } }
    } else if seems_hidden(command, phone.is_prompt_hidden()) {
      fail Problem.unreadable_entry
    }

    return
  }

  phone.note_entry(details, given)
}

// Drops the fragment if this command sends it again, and fails if the phone has given up on it.
pub fn Lookout.check_resend(edit self, command: Command) {
  fragment = @fragment else return
  is_refused = command.ending is :refused(_)
  match command.known_instruction() {
    some(:terminal_response) if command.sent.starts_with(fragment.sent) => @fragment = none
    some(:terminal_response) if is_refused and fragment.sent.starts_with(command.sent) => {}
    some(:terminal_response) => fail fragment.fault()
    some(:terminal_profile | :fetch) if not is_refused => fail fragment.fault()
    else => {}
  }
}

// The trace has ended, so a fragment will never be sent again.
pub fn Lookout.check_end(self) {
  if @fragment is some(fragment) { fail fragment.fault() }
}
