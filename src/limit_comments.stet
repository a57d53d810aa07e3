// Decides which comments a response gets for an entry that breaks its question's limits.
import ./dialogue { Event }
import ./joiner { Command }
import ./limits { Limit }
import ./prompt { Fetched }
import ./response { Response }
import ./trace { Lines }

// A comment for each limit of the open question that this response's entry breaks. A hidden entry
// gets none, since they would tell its length and its characters.
pub fn on_response(open: Fetched?, given: Response, lines: Lines) -> List<Event> {
  some(:question(question)) = open?.prompt else return []
  entry = given.entry?.text else return []
  if question.is_hidden or given.declined is not none { return [] }
  limits.broken_by(entry, question).map(limit => Event.broke(lines, limit, entry))
}

// Whether the SIM accepted this entry in answer to a visible question, one of whose limits it
// breaks.
spec fn sends_breach(command: Command, open: Fetched?, limit: Limit, entry: Text) -> Bool {
  command.instruction == 0x14
    and command.ending is not :refused(_)
    and response.read(command.sent, is_prompt_hidden: false) returns (_, given)
    and given.declined is none
    and given.entry?.text == entry
    and open?.prompt is some(:question(question))
    and not question.is_hidden
    and limits.breaks(entry.char_list(), question, limit)
}

// Whether the comments on limits among these events are exactly the ones that the command is due.
pub spec fn are_those_due(events: [Event], command: Command, open: Fetched?, lines: Lines) -> Bool {
  every limit: Limit {
    every entry: Text {
      every at: Lines {
        events.has(:broke(at, limit, entry))
          == (at == lines and sends_breach(command, open, limit, entry))
      }
    }
  }
}
