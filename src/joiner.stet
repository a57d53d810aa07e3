// Joins exchanges into whole commands. A command takes several exchanges if the phone sends it in
// parts, if it gets the response in parts, or if it has to retry with a corrected length.
import ./exchange { Exchange, Header, Instruction, Request }
import ./problem { Problem }

pub type Ending = done | prompt_pending | refused(u16)

pub data Command { instruction: u8, sent: List<u8>, received: List<u8>, ending: Ending }

pub fn Command.known_instruction(self) -> Instruction? {
  Instruction.all.first_where(known => known.code == @instruction)
}

// What the phone has to send next.
type Due = new_command | next_part(Header) | get_response | retry(Header, u8)

pub type Joiner {
  due: Due = :new_command,
  instruction: u8 = 0,
  sent: List<u8> = [],
  received: List<u8> = [],
}
  // Nothing of one command is carried over into the next.
  claim if @due is :new_command { @sent.is_empty() and @received.is_empty() }

pub fn Joiner.new() -> Joiner { Joiner {} }

pub fn Joiner.is_between_commands(self) -> Bool { @due is :new_command }

fn Due.check(self, request: Request) {
  is_get_response = request.header.instruction == Instruction.get_response.code
  match self {
    :new_command => if is_get_response { fail Problem.nothing_to_get }
    :next_part(header) => if request.header != header or request.body is :asks(_) {
      fail Problem.broken_chain
    }
    :get_response => if not is_get_response or request.body is not :asks(_) {
      fail Problem.rest_not_fetched
    }
    :retry(header, length) => if request != Request { header, body: :asks(length) } {
      fail Problem.bad_retry
    }
  }
}

type Outcome = continues(Due) | ends(Ending)

fn outcome_of(pair: Exchange) -> Outcome {
  Exchange { request, reply } = pair
  is_part = request.body is :sends_part(_)
  match reply.status {
    :refused(status) => :ends(:refused(status))
    :done | :prompt_pending(_) if is_part => :continues(:next_part(request.header))
    :done => :ends(:done)
    :prompt_pending(_) => :ends(:prompt_pending)
    :more(_) if is_part => fail Problem.early_reply
    :more(_) => :continues(:get_response)
    :wrong_length(length) => {
      if request.body is not :asks(_) or not reply.data.is_empty() { fail Problem.bad_correction }
      :continues(:retry(request.header, length))
    }
  }
}

// Returns the command that this exchange completes, if it completes one.
pub fn Joiner.add(edit self, pair: Exchange) -> Command? {
  // Every byte is kept once, in order.
  claim if succeeds {
    sent = old @sent + pair.request.data()
    received = old @received + pair.reply.data
    if result is some(command) {
      command.sent == sent and command.received == received and @is_between_commands()
    } else {
      @sent == sent and @received == received and not @is_between_commands()
    }
  }

  // A command is what its first exchange says, and ends as its last one does. A refusal ends it.
  claim if succeeds {
    instruction = if (old self).is_between_commands() {
      pair.request.header.instruction
    } else {
      old @instruction
    }

    if result is some(command) {
      command.instruction == instruction and match command.ending {
        :done => pair.reply.status is :done
        :prompt_pending => pair.reply.status is :prompt_pending(_)
        :refused(status) => pair.reply.status == :refused(status)
      }
    } else {
      @instruction == instruction and pair.reply.status is not :refused(_)
    }
  }

  // A command goes on for exactly as long as either side has more to send, or a retry is due.
  claim if succeeds and pair.reply.status is not :refused(_) {
    (result is none)
      == (pair.request.body is :sends_part(_) or pair.reply.status is :more(_) | :wrong_length(_))
  }

  @due.check(pair.request)
  outcome = outcome_of(pair)
  if @due is :new_command { @instruction = pair.request.header.instruction }
  @sent.extend(pair.request.data())
  @received.extend(pair.reply.data)
  match outcome {
    :continues(due) => {
      @due = due
      none
    }
    :ends(ending) => {
      whole = replace(edit @sent, [])
      response = replace(edit @received, [])
      @due = :new_command
      Command { instruction: @instruction, sent: whole, received: response, ending }
    }
  }
}

// Wherever the phone may ask for data, asking for a wrong length and then retrying has exactly the
// effect of asking for the right length at once.
pub fn retry_is_the_same_command(start: Joiner, right: Exchange, wrong_length: u8) -> Bool {
  claim result

  :asks(length) = right.request.body else return true
  var direct = copy start, retried = copy start
  expected = direct.add(right) catch _ { return true }
  mistake = Exchange {
    request: Request { header: right.request.header, body: :asks(wrong_length) },
    reply: exchange.Reply { data: [], status: :wrong_length(length) },
  }

  // A retry itself has no choice of length.
  if start.due is :retry(_, due) and wrong_length != due { return true }
  early = retried.add(mistake) catch _ { return false }
  actual = retried.add(right) catch _ { return false }
  early is none and actual == expected and retried == direct
}
