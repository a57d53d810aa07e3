// What the phone knows as a dialogue goes on: its main menu, and the prompt that's on its screen.
// It also decides which entries are hidden, and keeps their secrets.
import ./entries { Entry, has_digits_of, is_remembered }
import ./limits
import ./problem { Problem }
import ./prompt { Details, Fetched, Item, Items, Prompt }
import ./response { Reason, Response }
import ./secrets { Secrets }

// What the customer did about a prompt.
pub type Answer = ok | selected(Item) | entered(Entry) | entered_hidden | declined(Reason)

pub type Session {
  pub readonly main_menu: Items = [],
  pub readonly open: Fetched? = none,
  pub readonly secrets: Secrets = Secrets(),
  max_lengths: Map<u8, u8> = Map(),  // That of the latest question with each number.
}

pub fn Session.new() -> Session { Session {} }

pub spec fn Session.shows_same_as(self, other: Session) -> Bool {
  @main_menu == other.main_menu and @open == other.open
}

fn find_item(items: Items, id: u8) -> Item {
  items.first_where(item => item.id == id) else fail Problem.not_on_menu
}

fn resolve(shown: Prompt, response: Response) -> Answer {
  if response.declined is some(reason) { return :declined(reason) }
  match shown {
    :menu(menu) => :selected(find_item(menu.items, response.item_id else fail Problem.no_selection))
    :question(question) => {
      entry = response.entry else fail Problem.no_entry
      if question.is_hidden { :entered_hidden } else { :entered(entry) }
    }
    :one_key(_) => if response.entry is some(entry) { :entered(entry) } else { :ok }
    :main_menu(_) | :notice(_) | :other(_, _) => :ok
  }
}

// The answer to a hidden prompt tells nothing about the entry, not even its length.
pub proof fn hidden_entries_look_alike(
  shown: Prompt,
  response: Response,
  one: Entry,
  other: Entry,
) {
  require shown.is_hidden()

  claim resolve(shown, Response { ..response, entry: one })
    == resolve(shown, Response { ..response, entry: other })
}

// The phone has been switched on, and has forgotten its menu. What was secret stays secret.
pub fn Session.restart(edit self) {
  claim @main_menu.is_empty(), @open is none, identical(@secrets, old @secrets)

  @main_menu = []
  @open = none
}

pub fn Session.show(edit self, take fetched: Fetched) {
  claim fails == (old @open is not none)
  claim if succeeds { @open == old fetched }
  claim @main_menu == old @main_menu, identical(@secrets, old @secrets)

  if @open is not none { fail Problem.prompt_unanswered }
  if fetched.prompt is :question(question) {
    @max_lengths[fetched.details.number] = question.max_length
  }

  @open = fetched
}

pub fn Session.is_prompt_hidden(self) -> Bool {
  claim result == (@open?.prompt is some(:question(question)) and question.is_hidden)

  @open is some(open) and open.prompt.is_hidden()
}

// Whether an entry in a response with these details is a hidden one.
pub spec fn Session.hides_entry(self, details: Details) -> Bool {
  @is_prompt_hidden() or details.say_hidden()
}

// A response that's late or damaged also goes by the question that its details name.
fn Session.max_digits_named_by(self, details: Details) -> u8? {
  if @open?.details == details or not details.is_digits_only() { return none }
  @max_lengths.get(details.number) else limits.unlimited
}

// Remembers a hidden entry, so that it's masked elsewhere, and leaves the prompt open. Either the
// prompt or the response may have been damaged, so it's enough that one of them says it's hidden.
pub fn Session.note_entry(edit self, details: Details, response: Response) {
  claim @shows_same_as(old self), @secrets.include(old @secrets)
  claim @secrets.is_incomplete == old @secrets.is_incomplete
  claim if (old self).hides_entry(details) and response.entry is some(entry) {
    is_remembered(entry, @secrets)
      and if @open is some(open) { has_digits_of(@secrets, entry.text, open.prompt) }
  } else {
    identical(@secrets, old @secrets)
  }

  if not (@is_prompt_hidden() or details.is_hidden()) { return }
  entry = response.entry else return
  by_prompt = if @open is some(open) { entries.max_digits_at(open.prompt) } else { none }
  entry.hide(edit @secrets, [by_prompt, @max_digits_named_by(details)])
}

// Answers the open prompt, which closes it.
pub fn Session.answer(edit self, details: Details, response: Response) -> Answer {
  // A hidden entry becomes a secret even if its response is faulty, and no secret is forgotten.
  claim if (old self).hides_entry(details) { is_remembered(response.entry, @secrets) }
  claim @secrets.include(old @secrets)
  claim if (old self).hides_entry(details)
      and response.entry is some(entry)
      and old @open is some(open) {
    has_digits_of(@secrets, entry.text, open.prompt)
  }

  claim if succeeds and result is :entered(_) { not (old self).is_prompt_hidden() }

  // A selection is the item with that number in the open menu, and each such item can be selected.
  claim if succeeds and result is :selected(item) {
    old @open is some(open)
      and open.details == details
      and open.prompt is :menu(menu)
      and menu.items.has(item)
      and response.item_id == item.id
  }

  claim if old @open is some(open) and open.details == details and open.prompt is :menu(menu) {
    every item in menu.items {
      if response.declined is none and response.item_id == item.id {
        succeeds and result == :selected(item)
      }
    }
  }

  claim if succeeds and response.declined is none and old @open?.prompt is some(:menu(_)) {
    result is :selected(_)
  }

  // The main menu changes only when the phone accepts a new one.
  claim if succeeds
      and result is :ok
      and old @open is some(open)
      and open.prompt is :main_menu(menu) {
    @main_menu == menu.items
  } else {
    @main_menu == old @main_menu
  }

  claim if succeeds { @open is none }

  @note_entry(details, response)
  open = @open else fail Problem.no_prompt
  if details != open.details { fail Problem.wrong_prompt }
  answer = resolve(open.prompt, response)
  if answer is :ok and open.prompt is :main_menu(menu) { @main_menu = menu.items }
  @open = none
  answer
}

// Returns the item that the customer opens from the main menu.
pub fn Session.open_item(self, id: u8) -> Item {
  claim succeeds == (@open is none and @main_menu.any(item => item.id == id))
  claim if succeeds { result.id == id and @main_menu.has(result) }

  if @open is not none { fail Problem.prompt_unanswered }
  if @main_menu.is_empty() { fail Problem.no_main_menu }
  find_item(@main_menu, id)
}
