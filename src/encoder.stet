// Turns a script into the exchanges that would carry it.
import ./exchange { Exchange, Instruction, Status }
import ./problem { Fault, Problem }
import ./prompt { Fetched, Prompt }
import ./rehearsal
import ./response
import ./script { Action, Statement }
import ./session { Session }
import ./splitter { Buffer }

// A phone's profile lists what it can do. This one has every bit set.
const profile: List<u8> = [0xff, 0xff, 0xff, 0xff]

// The protocol numbers prompts from 1 to this, and then starts again.
const last_prompt_number: u8 = 254

// The SIM can't speak first, so each prompt is announced in its reply to a command of the phone's.
pub type Turn { instruction: Instruction, data: List<u8>, next_prompt: List<u8>? = none }

type Encoder { session: Session = Session(), turns: List<Turn> = [], prompt_number: u8 = 0 }

fn Encoder.show(edit self, shown: Prompt) {
  @prompt_number = @prompt_number % last_prompt_number + 1
  fetched = Fetched { details: shown.details(@prompt_number), prompt: shown }
  @session.show(fetched)
  next_prompt = fetched.bytes()
  if edit @turns.last() is some(turn) {
    turn.next_prompt = next_prompt
  } else {
    @turns.push(Turn { instruction: :status, data: [], next_prompt })  // The phone polls.
  }
}

fn Encoder.answer(edit self, action: Action) {
  open = @session.open else fail Problem.no_prompt
  given = rehearsal.response_to(open.prompt, action)
  _ = rehearsal.answer(edit @session, action)
  @turns.push(Turn { instruction: :terminal_response, data: response.write(open.details, given) })
}

fn Encoder.add(edit self, statement: Statement) {
  match statement {
    :start => {
      @session.restart()
      @turns.push(Turn { instruction: :terminal_profile, data: profile })
    }
    :show(shown) => @show(shown)
    :answer(action) => @answer(action)
    :open(choice) => {
      _ = rehearsal.open_item(@session, choice)
      @turns.push(Turn { instruction: :envelope, data: response.write_selection(choice.id) })
    }
  }
}

// Checks the whole script by the same rules as a trace, so that a faulty one prints nothing.
pub fn encode(text: [u8]) -> List<Turn> {
  var encoder = Encoder {}
  for line in script.read(text) {
    encoder.add(line.statement) catch problem { fail Fault { line: line.number, problem } }
  }

  take encoder.turns
}

pub fn Turn.exchanges(self, buffer: Buffer) -> List<Exchange> {
  claim every pair in result { pair.fits(buffer) }

  // The parts hold all of the phone's data and all of the next prompt, in order.
  claim result.flat_map(pair => pair.request.data()) == @data
  claim result.flat_map(pair => pair.reply.data) == (@next_prompt else [])

  pending = @next_prompt else return splitter.send(@instruction, @data, :done, buffer)
  status: Status = :prompt_pending(splitter.status_count(pending.size))
  splitter.send(@instruction, @data, status, buffer) + splitter.fetch(pending, buffer)
}
