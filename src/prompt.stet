// What the SIM asks the phone to do, as FETCH returns it.
import ./alphabet
import ./fields { Fields, Tag }
import ./problem { Problem }

const prompt_tag: u8 = 0xd0

// The bits of a question's qualifier.
const any_characters_bit: u8 = 0x01
const hidden_bit: u8 = 0x04

// In a notice's qualifier, this keeps it on the screen until the customer clears it.
const wait_for_customer_bit: u8 = 0x80

// In a one-key question's qualifier, this asks for yes or no.
const yes_no_bit: u8 = 0x04

pub table Kind | code: u8 {
  notice       | 0x21
  one_key      | 0x22
  question     | 0x23
  menu         | 0x24
  main_menu    | 0x25
}

pub data Item { id: u8, label: Text }

// A selection is only a number, so no two items may share one.
pub type Items = List<Item>
  where every i in 0..it.size {
    every j in 0..i { it[i].id != it[j].id }
  }

pub data Menu { title: Text, items: Items }

pub data Question {
  text: Text,
  is_hidden: Bool,
  is_digits_only: Bool,
  min_length: u8,
  max_length: u8,
}

pub type OtherKind = u8 where not Kind.all.any(kind => kind.code == it)

pub type Prompt =
  | main_menu(Menu)  // It stays in the phone, to be opened later. With no items, it's removed.
  | menu(Menu)
  | notice(Text)
  | one_key(Text)  // A question that's answered by one key. It's printed as `command 22`.
  | question(Question)
  | other(OtherKind, Text)  // Something such as sending an SMS, of which only a title is shown.

// These identify a prompt, and its response repeats them.
pub data Details { number: u8, kind: u8, qualifier: u8 }

pub data Fetched { details: Details, prompt: Prompt }

pub fn Prompt.is_hidden(self) -> Bool { self is :question(question) and question.is_hidden }

pub table Prompt.takes_entry(self) -> Bool {
  :one_key(_) or :question(_)                             => true
  :main_menu(_) or :menu(_) or :notice(_) or :other(_, _) => false
}

// Whether the details are those of a GET INPUT with its qualifier's third bit set.
pub spec fn Details.say_hidden(self) -> Bool { @kind == 0x23 and @qualifier / 4 % 2 == 1 }

pub fn Details.is_hidden(self) -> Bool {
  claim result == @say_hidden()

  @kind == Kind.question.code and (@qualifier & hidden_bit) != 0
}

pub fn Details.is_digits_only(self) -> Bool {
  @kind == Kind.question.code and (@qualifier & any_characters_bit) == 0
}

pub fn Details.is_yes_no(self) -> Bool {
  @kind == Kind.one_key.code and (@qualifier & yes_no_bit) != 0
}

// Whether they're those of a command that asks the customer nothing, such as sending an SMS.
pub fn Details.is_plain_command(self) -> Bool { OtherKind.of(@kind) is not none }

pub fn read_details(found: Fields) -> Details {
  some([number, kind, qualifier]) = found.one(:details) else fail Problem.bad_details
  Details { number, kind, qualifier }
}

fn read_title(found: Fields) -> Text {
  if found.one(:title) is some(title) { alphabet.read_label(title) } else { "" }
}

fn read_text(found: Fields) -> Text {
  alphabet.read_text(found.one(:text) else fail Problem.no_text)
}

fn read_menu(found: Fields) -> Menu {
  values = found.all(:item)
  if values.is_empty() { fail Problem.empty_menu }

  // A menu without items is sent as one empty item.
  if values is [[]] { return Menu { title: read_title(found), items: [] } }

  var items = List<Item>()
  for value in values {
    id = value.first() else fail Problem.bad_item
    items.push(Item { id, label: alphabet.read_label(value[1..]) })
  }

  Menu { title: read_title(found), items: Items.of(items) else fail Problem.repeated_item }
}

fn read_question(found: Fields, qualifier: u8) -> Question {
  some([min_length, max_length]) = found.one(:length_range) else fail Problem.bad_range
  Question {
    text: read_text(found),
    is_hidden: (qualifier & hidden_bit) != 0,
    is_digits_only: (qualifier & any_characters_bit) == 0,
    min_length,
    max_length,
  }
}

fn read_first_title(found: Fields) -> Text {
  if found.all(:title).first() is some(title) { alphabet.read_label(title) } else { "" }
}

fn read_one_key(found: Fields) -> Text {
  if found.one(:text) is some(text) { alphabet.read_text(text) } else { read_first_title(found) }
}

pub fn read(bytes: [u8]) -> Fetched {
  // A prompt is hidden exactly when the SIM says so.
  claim if succeeds { result.prompt.is_hidden() == result.details.say_hidden() }

  if bytes.first() != prompt_tag { fail Problem.not_a_prompt }
  found = fields.read(fields.read_outer(bytes).value)
  details = read_details(found)
  prompt: Prompt = match Kind.all.first_where(kind => kind.code == details.kind) {
    some(:main_menu) => :main_menu(read_menu(found))
    some(:menu) => :menu(read_menu(found))
    some(:notice) => :notice(read_text(found))
    some(:one_key) => :one_key(read_one_key(found))
    some(:question) => :question(read_question(found, details.qualifier))
    none => :other(details.kind, read_first_title(found))
  }

  Fetched { details, prompt }
}

pub fn Details.write(self, edit out: List<u8>) {
  Tag.details.write(edit out, [@number, @kind, @qualifier])
}

// The details with which the SIM sends this prompt.
pub fn Prompt.details(self, number: u8) -> Details {
  (kind, qualifier): (u8, u8) = match self {
    :main_menu(_) => (Kind.main_menu.code, 0)
    :menu(_) => (Kind.menu.code, 0)
    :notice(_) => (Kind.notice.code, wait_for_customer_bit)
    :one_key(_) => (Kind.one_key.code, 0)
    :question(question) => (Kind.question.code, question.qualifier())
    :other(other, _) => (other, 0)
  }

  Details { number, kind, qualifier }
}

fn Question.qualifier(self) -> u8 {
  hidden: u8 = if @is_hidden { hidden_bit } else { 0 }
  if @is_digits_only { hidden } else { hidden | any_characters_bit }
}

fn Menu.write(self, edit out: List<u8>) {
  Tag.title.write(edit out, alphabet.write_label(@title))
  if @items.is_empty() { Tag.item.write(edit out, []) }
  for item in @items {
    Tag.item.write(edit out, concat([[item.id], alphabet.write_label(item.label)]))
  }
}

pub fn write(details: Details, shown: Prompt) -> List<u8> {
  var inner = List<u8>(), out = List<u8>()
  details.write(edit inner)
  fields.write_devices(edit inner, :sim, if shown is :notice(_) { :display } else { :phone })
  match shown {
    :main_menu(menu) | :menu(menu) => menu.write(edit inner)
    :notice(text) | :one_key(text) => Tag.text.write(edit inner, alphabet.write_text(text))
    :question(question) => {
      Tag.text.write(edit inner, alphabet.write_text(question.text))
      Tag.length_range.write(edit inner, [question.min_length, question.max_length])
    }
    :other(_, title) => Tag.title.write(edit inner, alphabet.write_label(title))
  }

  fields.write(edit out, prompt_tag, inner)
  out
}
