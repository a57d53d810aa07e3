// The steps of a script or a trace, in the one form in which `check` compares and prints them.
import ./dialogue { Event }
import ./secrets { Secrets }

// A SIM: or Phone: line, with its items. Its texts are the true ones, so print it only by `text`.
pub data Step {
  line: Int,
  event: Event,
  omits_label: Bool = false,  // A script's `open` or `select` gave only the item's number.
}

pub data Transcript { steps: List<Step>, secrets: Secrets }

// The steps among a trace's events, each at the first line of its joined command.
pub fn steps_among(take events: List<Event>) -> List<Step> {
  claim result.map(step => step.event) == (old events).filter(event => event.is_step())

  var steps = List<Step>(), line = 0
  for event in take events {
    if event is :command(lines, _) { line = lines.first }
    if event.is_step() { steps.push(Step { line, event }) }
  }

  steps
}

pub fn Step.text(self, known: Secrets) -> Text {
  match @event {
    :opened(item) if @omits_label => "Phone: open {item.id}"
    :answered(:selected(item)) if @omits_label => "Phone: select {item.id}"
    else => @event.text(known)
  }
}

pub spec fn steps_alike(one: Step, other: Step, known: Secrets) -> Bool {
  dialogue.events_alike(one.event, other.event, known) and one.omits_label == other.omits_label
}

// What's printed for a step tells nothing about the characters that the masking hides.
pub proof fn only_masked_text_is_printed(one: Step, other: Step, known: Secrets) {
  require steps_alike(one, other, known)

  claim one.text(known) == other.text(known)

  dialogue.only_masked_text_is_printed(one.event, other.event, known)
}
