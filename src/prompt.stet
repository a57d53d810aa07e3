// What the SIM asks the phone to do, as FETCH returns it.
import ./alphabet
import ./fields { Fields }
import ./problem { Problem }

const prompt_tag: u8 = 0xd0

// The bits of a question's qualifier.
const any_characters_bit: u8 = 0x01
const hidden_bit: u8 = 0x04

pub table Kind | code: u8 {
  notice       | 0x21
  question     | 0x23
  menu         | 0x24
  main_menu    | 0x25
}

pub data Item { id: u8, label: Text }

// A selection is only a number, so no two items may share one.
pub type Items = List<Item>
  where every i in 0..it.size {
    every j in 0..i { it[i].id != it[j].id }
  }

pub data Menu { title: Text, items: Items }

pub data Question {
  text: Text,
  is_hidden: Bool,
  is_digits_only: Bool,
  min_length: u8,
  max_length: u8,
}

pub type OtherKind = u8 where not Kind.all.any(kind => kind.code == it)

pub type Prompt =
  | main_menu(Menu)  // It stays in the phone, to be opened later. With no items, it's removed.
  | menu(Menu)
  | notice(Text)
  | question(Question)
  | other(OtherKind, Text)  // Something such as sending an SMS, of which only the title is shown.

// These identify a prompt, and its response repeats them.
pub data Details { number: u8, kind: u8, qualifier: u8 }

pub data Fetched { details: Details, prompt: Prompt }

pub fn Prompt.is_hidden(self) -> Bool { self is :question(question) and question.is_hidden }

pub fn read_details(found: Fields) -> Details {
  some([number, kind, qualifier]) = found.one(:details) else fail Problem.bad_details
  Details { number, kind, qualifier }
}

fn read_title(found: Fields) -> Text {
  if found.one(:title) is some(title) { alphabet.read_label(title) } else { "" }
}

fn read_text(found: Fields) -> Text {
  alphabet.read_text(found.one(:text) else fail Problem.no_text)
}

fn read_menu(found: Fields) -> Menu {
  values = found.all(:item)
  if values.is_empty() { fail Problem.empty_menu }

  // A menu without items is sent as one empty item.
  if values is [[]] { return Menu { title: read_title(found), items: [] } }

  var items = List<Item>()
  for value in values {
    id = value.first() else fail Problem.bad_item
    items.push(Item { id, label: alphabet.read_label(value[1..]) })
  }

  Menu { title: read_title(found), items: Items.of(items) else fail Problem.repeated_item }
}

fn read_question(found: Fields, qualifier: u8) -> Question {
  some([min_length, max_length]) = found.one(:length_range) else fail Problem.bad_range
  Question {
    text: read_text(found),
    is_hidden: (qualifier & hidden_bit) != 0,
    is_digits_only: (qualifier & any_characters_bit) == 0,
    min_length,
    max_length,
  }
}

pub fn read(bytes: [u8]) -> Fetched {
  // A prompt is hidden exactly when the SIM says so: it's a GET INPUT with its qualifier's third
  // bit set.
  claim if succeeds {
    result.prompt.is_hidden()
      == (result.details.kind == 0x23 and result.details.qualifier / 4 % 2 == 1)
  }

  if bytes.first() != prompt_tag { fail Problem.not_a_prompt }
  found = fields.read(fields.read_outer(bytes).value)
  details = read_details(found)
  prompt: Prompt = match Kind.all.first_where(kind => kind.code == details.kind) {
    some(:main_menu) => :main_menu(read_menu(found))
    some(:menu) => :menu(read_menu(found))
    some(:notice) => :notice(read_text(found))
    some(:question) => :question(read_question(found, details.qualifier))
    none => :other(details.kind, read_title(found))
  }

  Fetched { details, prompt }
}
