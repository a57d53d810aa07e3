// Plays the phone's part of a script on a session, so that it's held to the same rules as a trace.
import ./problem { Problem }
import ./prompt { Item, Prompt }
import ./response { Response }
import ./script { Action, Choice }
import ./session { Answer, Session }

fn check_label(choice: Choice, item: Item) {
  if choice.label is some(label) and label != item.label { fail Problem.wrong_label }
}

pub fn response_to(shown: Prompt, action: Action) -> Response {
  match action {
    :ok => Response {}
    :decline(reason) => Response { declined: reason }
    :select(choice) if shown is :menu(_) => Response { item_id: choice.id }
    :enter(text) if shown is :question(_) => Response { text }
    :select(_) | :enter(_) => fail Problem.wrong_action
  }
}

pub fn answer(edit phone: Session, action: Action) -> Answer {
  open = phone.open else fail Problem.no_prompt
  given = phone.answer(open.details, response_to(open.prompt, action))
  if action is :select(choice) and given is :selected(item) { check_label(choice, item) }
  given
}

pub fn open_item(phone: Session, choice: Choice) -> Item {
  item = phone.open_item(choice.id)
  check_label(choice, item)
  item
}
