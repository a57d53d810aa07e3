// Plays a script on a session, so that it's held to the same rules as a trace.
import ./dialogue { Event }
import ./entries { Entry }
import ./problem { Fault, Problem }
import ./prompt { Fetched, Item, Prompt }
import ./response { Response }
import ./script { Action, Choice, Statement }
import ./secrets { Secrets }
import ./session { Answer, Session }
import ./transcript { Step, Transcript }

fn check_label(choice: Choice, item: Item) {
  if choice.label is some(label) and label != item.label { fail Problem.wrong_label }
}

pub fn response_to(shown: Prompt, action: Action) -> Response {
  match action {
    :ok => Response {}
    :decline(reason) => Response { declined: reason }
    :select(choice) if shown is :menu(_) => Response { item_id: choice.id }
    :enter(text) if shown.takes_entry() => Response { entry: Entry { text } }
    :select(_) | :enter(_) => fail Problem.wrong_action
  }
}

pub fn answer(edit phone: Session, action: Action) -> Answer {
  open = phone.open else fail Problem.no_prompt
  given = phone.answer(open.details, response_to(open.prompt, action))
  if action is :select(choice) and given is :selected(item) { check_label(choice, item) }
  given
}

pub fn open_item(phone: Session, choice: Choice) -> Item {
  item = phone.open_item(choice.id)
  check_label(choice, item)
  item
}

fn play(edit phone: Session, statement: Statement) -> Event {
  claim phone.secrets.include(old phone.secrets)
  claim if succeeds and statement is :show(shown) { phone.open?.prompt == shown }
  claim if (old phone).is_prompt_hidden() and statement is :answer(:enter(entry)) {
    phone.secrets.remember(entry)
      and (old phone).open is some(open)
      and entries.has_digits_of(phone.secrets, entry, open.prompt)
  }

  match statement {
    :start => {
      phone.restart()
      :started
    }
    :show(shown) => {
      phone.show(Fetched { details: shown.details(1), prompt: shown })  // Its number is never sent.
      :shown(shown)
    }
    :answer(action) => :answered(answer(edit phone, action))
    :open(choice) => :opened(open_item(phone, choice))
  }
}

spec fn is_choice(step: Step, item: Item, choice: Choice) -> Bool {
  item.id == choice.id and choice.label == if step.omits_label { none } else { some(item.label) }
}

// Whether the step says what the script's line does.
spec fn stands_for(step: Step, line: script.Line) -> Bool {
  step.line == line.number and match line.statement {
    :start => step.event is :started
    :show(shown) => step.event is :shown(same) and same == shown
    :open(choice) => step.event is :opened(item) and is_choice(step, item, choice)
    :answer(:select(choice)) =>
      step.event is :answered(:selected(item)) and is_choice(step, item, choice)
    :answer(:enter(text)) => step.event is :answered(:entered_hidden)
      or (step.event is :answered(:entered(entry)) and entry.text == text)
    :answer(:ok) => step.event is :answered(:ok)
    :answer(:decline(reason)) => step.event == :answered(:declined(reason))
  }
}

// Whether each entry that follows a hidden question is a secret, and so are its digits.
spec fn has_every_entry(known: Secrets, lines: [script.Line]) -> Bool {
  every at in 1..lines.size {
    if lines[at - 1].statement is :show(shown)
        and shown is :question(question)
        and question.is_hidden
        and lines[at].statement is :answer(:enter(entry)) {
      known.remember(entry) and entries.has_digits_of(known, entry, shown)
    }
  }
}

// Nothing is encoded, so the limits on what a field can hold don't apply.
pub fn transcribe(text: [u8]) -> Transcript {
  claim if succeeds {
    script.read(text, allows_masks: true) returns lines
      and result.steps.size == lines.size
      and every at in 0..lines.size { stands_for(result.steps[at], lines[at]) }
      and has_every_entry(result.secrets, lines)
  }

  var phone = Session(), steps = List<Step>()
  lines = script.read(text, allows_masks: true)
  for at, line in lines {
    invariant has_every_entry(phone.secrets, lines[..at])
    invariant if at > 0 and lines[at - 1].statement is :show(shown) { phone.open?.prompt == shown }

    event = play(edit phone, line.statement) catch problem {
      fail Fault { line: line.number, problem }
    }

    omits_label =
      line.statement is :open(choice) | :answer(:select(choice)) and choice.label is none
    steps.push(Step { line: line.number, event, omits_label })
  }

  Transcript { steps, secrets: phone.secrets }
}
