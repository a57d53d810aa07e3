// A trace's decoded dialogue, and which of its events `decode` prints.
import ./dialogue { Event }
import ./problem { Fault }
import ./secrets { Secrets }
import ./transcript { Transcript }

// The dialogue as far as the trace's first fault. The events aren't masked yet, so they're private.
pub type Decoded { events: List<Event>, secrets: Secrets, pub readonly fault: Fault? }
  claim dialogue.is_coherent(@events)

pub fn Decoded.new(take events: List<Event>, take secrets: Secrets, fault: Fault?) -> Decoded {
  proved require dialogue.is_coherent(events)

  Decoded { events, secrets, fault }
}

// These two let claims in other modules see what their code can't.
pub spec fn Decoded.unmasked(self) -> [Event] { @events }
pub spec fn Decoded.known(self) -> Secrets { @secrets }

// The steps that `check` compares. It fails if the trace has a fault.
pub fn Decoded.into_transcript(take self) -> Transcript {
  Decoded { events, secrets: known, fault } = take self
  if fault is some(found) { fail found }
  Transcript { steps: transcript.steps_among(events), secrets: known }
}

// Each event in order, masked by the secrets of the whole trace.
pub spec fn Decoded.listing(self, lists_commands: Bool) -> [u8] {
  @events.flat_map(event => {
    if (lists_commands or event is not :command(_, _)) and not event.is_withheld(@secrets) {
      "{event.text(@secrets)}\n".bytes
    } else {
      []
    }
  })
}

pub fn Decoded.print<E>(self, lists_commands: Bool, add: fn(Str) fails E) {
  for event in @events {
    if (lists_commands or event is not :command(_, _)) and not event.is_withheld(@secrets) {
      add("{event.text(@secrets)}\n")
    }
  }
}
