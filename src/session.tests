import ./prompt { Menu, Question }

const details = Details { number: 1, kind: 0, qualifier: 0 }

fn menu_with(label: Str) -> Menu { Menu { title: "", items: [Item { id: 1, label }] } }

fn question(is_hidden: Bool) -> Prompt {
  :question(Question { text: "?", is_hidden, is_digits_only: true, min_length: 0, max_length: 9 })
}

fn Session.ask(edit self, shown: Prompt, response: Response) -> Answer {
  @show(Fetched { details, prompt: shown })
  @answer(details, response)
}

test "the same number means another item in each menu" {
  var session = Session()
  expect session.ask(:main_menu(menu_with("Send")), Response {}) == :ok
  expect session.ask(:menu(menu_with("To a bank")), Response { item_id: 1 })
    == :selected(Item { id: 1, label: "To a bank" })
  expect session.open_item(1).label == "Send"
  expect session.open_item(2) fails :not_on_menu
}

test "a main menu lasts until the phone accepts another, or restarts" {
  var session = Session()
  _ = session.ask(:main_menu(menu_with("First")), Response {})
  _ = session.ask(:main_menu(menu_with("Second")), Response { declined: :unable })
  expect session.open_item(1).label == "First"
  _ = session.ask(:main_menu(menu_with("Third")), Response {})
  expect session.open_item(1).label == "Third"
  session.restart()
  expect session.open_item(1) fails :no_main_menu
}

test "only a hidden entry becomes a secret, even if the customer then goes back" {
  var session = Session()
  expect session.ask(question(false), Response { entry: Entry { text: "50" } })
    == :entered(Entry { text: "50" })
  expect session.ask(question(true), Response { entry: Entry { text: "12" } }) == :entered_hidden
  expect session.ask(question(true), Response { entry: Entry { text: "34" }, declined: :back })
    == :declined(:back)
  expect session.secrets.masked("50 12 34".char_list()) == "50 **** ****".char_list()
}

test "a response has to fit the open prompt" {
  var session = Session()
  expect session.answer(details, Response {}) fails :no_prompt
  expect session.ask(:menu(menu_with("Send")), Response { item_id: 2 }) fails :not_on_menu
  expect session.answer(details, Response {}) fails :no_selection
  expect session.answer(Details { ..details, number: 2 }, Response {}) fails :wrong_prompt
  expect session.open_item(1) fails :prompt_unanswered
  expect session.ask(question(true), Response {}) fails :prompt_unanswered
  session.restart()
  expect session.ask(question(true), Response {}) fails :no_entry
}
