// Plays a script on a session, so that it's held to the same rules as a trace.
import ./dialogue { Event }
import ./entries { Entry }
import ./problem { Fault, Problem }
import ./prompt { Details, Fetched, Item, Prompt }
import ./response { Response }
import ./script { Action, Choice, Statement }
import ./secrets { Secrets }
import ./session { Answer, Session }
import ./transcript { Step, Transcript }

// What a statement did, with all that's needed either to print it or to encode it.
pub type Played =
  | started
  | shown(Details, read Prompt)
  | answered(Details, Response, Answer)
  | opened(Item)

fn Played.into_event(take self) -> Event {
  match take self {
    :started => :started
    :shown(_, shown) => :shown(shown)
    :answered(_, _, given) => :answered(given)
    :opened(item) => :opened(item)
  }
}

fn check_label(choice: Choice, item: Item) {
  if choice.label is some(label) and label != item.label { fail Problem.wrong_label }
}

fn response_to(shown: Prompt, action: Action) -> Response {
  match action {
    :ok => Response {}
    :decline(reason) => Response { declined: reason }
    :select(choice) if shown is :menu(_) => Response { item_id: choice.id }
    :enter(text) if shown.takes_entry() => Response { entry: Entry { text } }
    :select(_) | :enter(_) => fail Problem.wrong_action
  }
}

fn answer(edit phone: Session, action: Action) -> Played {
  open = phone.open else fail Problem.no_prompt
  details = open.details
  sent = response_to(open.prompt, action)
  given = phone.answer(details, sent)
  if action is :select(choice) and given is :selected(item) { check_label(choice, item) }
  :answered(details, sent, given)
}

fn open_item(phone: Session, choice: Choice) -> Item {
  item = phone.open_item(choice.id)
  check_label(choice, item)
  item
}

// If the statement shows a prompt, the SIM gives it this number.
pub fn play(edit phone: Session, statement: Statement, prompt_number: u8) -> Played {
  claim phone.secrets.include(old phone.secrets)
  claim if succeeds and statement is :show(shown) { phone.open?.prompt == shown }
  claim if (old phone).is_prompt_hidden() and statement is :answer(:enter(entry)) {
    phone.secrets.remember(entry)
      and (old phone).open is some(open)
      and entries.has_digits_of(phone.secrets, entry, open.prompt)
  }

  match statement {
    :start => {
      phone.restart()
      :started
    }
    :show(shown) => {
      details = shown.details(prompt_number)
      phone.show(Fetched { details, prompt: shown })
      :shown(details, shown)
    }
    :answer(action) => answer(edit phone, action)
    :open(choice) => :opened(open_item(phone, choice))
  }
}

spec fn is_choice(step: Step, item: Item, choice: Choice) -> Bool {
  item.id == choice.id and choice.label == if step.omits_label { none } else { some(item.label) }
}

// Whether the step says what the script's line does.
spec fn stands_for(step: Step, line: script.Line) -> Bool {
  step.line == line.number and match line.statement {
    :start => step.event is :started
    :show(shown) => step.event is :shown(same) and same == shown
    :open(choice) => step.event is :opened(item) and is_choice(step, item, choice)
    :answer(:select(choice)) =>
      step.event is :answered(:selected(item)) and is_choice(step, item, choice)
    :answer(:enter(text)) => step.event is :answered(:entered_hidden)
      or (step.event is :answered(:entered(entry)) and entry.text == text)
    :answer(:ok) => step.event is :answered(:ok)
    :answer(:decline(reason)) => step.event == :answered(:declined(reason))
  }
}

// Whether each entry that follows a hidden question is a secret, and so are its digits.
spec fn has_every_entry(known: Secrets, lines: [script.Line]) -> Bool {
  every at in 1..lines.size {
    if lines[at - 1].statement is :show(shown)
        and shown is :question(question)
        and question.is_hidden
        and lines[at].statement is :answer(:enter(entry)) {
      known.remember(entry) and entries.has_digits_of(known, entry, shown)
    }
  }
}

// Nothing is encoded, so the limits on what a field can hold don't apply.
pub fn transcribe(text: [u8]) -> Transcript {
  claim if succeeds {
    script.read(text, allows_masks: true) returns lines
      and result.steps.size == lines.size
      and every at in 0..lines.size { stands_for(result.steps[at], lines[at]) }
      and has_every_entry(result.secrets, lines)
  }

  var phone = Session(), steps = List<Step>()
  lines = script.read(text, allows_masks: true)
  for at, line in lines {
    invariant has_every_entry(phone.secrets, lines[..at])
    invariant if at > 0 and lines[at - 1].statement is :show(shown) { phone.open?.prompt == shown }

    // No prompt is sent, so any number will do.
    played = play(edit phone, line.statement, prompt_number: 1) catch problem {
      fail Fault { line: line.number, problem }
    }

    omits_label =
      line.statement is :open(choice) | :answer(:select(choice)) and choice.label is none
    steps.push(Step { line: line.number, event: played.into_event(), omits_label })
  }

  Transcript { steps, secrets: phone.secrets }
}
