// Turns a script into the exchanges that would carry it.
import ./exchange { Exchange, Instruction, Status }
import ./problem { Fault }
import ./prompt
import ./rehearsal
import ./response
import ./script { Statement }
import ./session { Session }
import ./splitter { Buffer }

// A phone's profile lists what it can do. This one has every bit set.
const profile: List<u8> = [0xff, 0xff, 0xff, 0xff]

// The protocol numbers prompts from 1 to this, and then starts again.
const last_prompt_number: u8 = 254

// The SIM can't speak first, so each prompt is announced in its reply to a command of the phone's.
pub type Turn { instruction: Instruction, data: List<u8>, next_prompt: List<u8>? = none }

type Encoder { session: Session = Session(), turns: List<Turn> = [], prompt_number: u8 = 1 }

fn Encoder.announce(edit self, take next_prompt: List<u8>) {
  if edit @turns.last() is some(turn) {
    turn.next_prompt = next_prompt
  } else {
    @turns.push(Turn { instruction: :status, data: [], next_prompt })  // The phone polls.
  }

  @prompt_number = @prompt_number % last_prompt_number + 1
}

fn Encoder.add(edit self, statement: Statement) {
  match rehearsal.play(edit @session, statement, @prompt_number) {
    :started => @turns.push(Turn { instruction: :terminal_profile, data: profile })
    :shown(details, shown) => @announce(prompt.write(details, shown))
    :answered(details, sent, _) =>
      @turns.push(Turn { instruction: :terminal_response, data: response.write(details, sent) })
    :opened(item) =>
      @turns.push(Turn { instruction: :envelope, data: response.write_selection(item.id) })
  }
}

// Checks the whole script by the same rules as a trace, so that a faulty one prints nothing.
pub fn encode(text: [u8]) -> List<Turn> {
  var encoder = Encoder {}
  for line in script.read(text) {
    encoder.add(line.statement) catch problem { fail Fault { line: line.number, problem } }
  }

  take encoder.turns
}

pub fn Turn.exchanges(self, buffer: Buffer) -> List<Exchange> {
  claim every pair in result { pair.fits(buffer) }

  // The parts hold all of the phone's data and all of the next prompt, in order.
  claim result.flat_map(pair => pair.request.data()) == @data
  claim result.flat_map(pair => pair.reply.data) == (@next_prompt else [])

  pending = @next_prompt else return splitter.send(@instruction, @data, :done, buffer)
  status: Status = :prompt_pending(splitter.status_count(pending.size))
  splitter.send(@instruction, @data, status, buffer) + splitter.fetch(pending, buffer)
}
