// The dialogue that a trace decodes to, and how it's printed.
import ./exchange { Instruction }
import ./limits { Limit }
import ./prompt { Item, Menu, Prompt, Question }
import ./secrets { Secrets }
import ./session { Answer }
import ./trace { Lines }

part proofs/dialogue

// A script can't have this line, since the masks above it would match any texts.
pub const withheld_comment: Str =
  "# every text is masked, since a hidden entry may be in the unread part"

pub type Event =
  | started
  | shown(Prompt)
  | answered(Answer)
  | opened(Item)
  | command(Lines, Instruction?)  // Each command gives this first, whatever else it gives.
  | refused(Lines, Instruction?, status: u16)
  | skipped(Lines)
  | broke(Lines, Limit, entry: Text)
  | texts_withheld

// Whether it's printed as a SIM: or Phone: line, and not as a comment.
pub table Event.is_step(self) -> Bool {
  :started or :shown(_) or :answered(_) or :opened(_)                                      => true
  :command(_, _) or :refused(_, _, _) or :skipped(_) or :broke(_, _, _) or :texts_withheld => false
}

// Whether it's a comment on something that's masked. An entry's length would tell that of a PIN in
// it, and the characters that aren't digits may all be the PIN's.
pub fn Event.is_withheld(self, known: Secrets) -> Bool {
  claim result == match self {
    :broke(_, :digits, text) => not limits.has_non_digit(known.visible(text.char_list()))
    :broke(_, _, text) => known.is_incomplete or known.occur_in(text.char_list())
    else => false
  }

  // If a fault has stopped the decoding, any entry may be a PIN, so nothing is said of it.
  claim if known.is_incomplete and self is :broke(_, _, _) { result }

  :broke(_, limit, entry) = self else return false
  chars = entry.char_list()
  match limit {
    :least(_) | :most(_) => known.mask_any_of(chars)
    :digits => limits.non_digits(known.masked(chars)).is_empty()
  }
}

// Other statuses aren't printed, since a reply that was cut short may end in a PIN and not a
// status.
table refusal_text(status: u16) -> Str {
  0x6700 => "67 00, wrong length"
  0x6982 => "69 82, security status not satisfied"
  0x6985 => "69 85, conditions of use not satisfied"
  0x6a80 => "6A 80, wrong data"
  0x6b00 => "6B 00, wrong parameters"
  0x6d00 => "6D 00, unknown instruction"
  0x6e00 => "6E 00, unknown class"
  0x6f00 => "6F 00, technical problem"
  0x9300 => "93 00, busy"
  else   => "an unlisted status"
}

fn is_invisible(char: Char) -> Bool {
  char is '\u{ad}' | '\u{200b}'..='\u{200d}' | '\u{2060}' | '\u{feff}'
}

fn in_quotes(text: [Char]) -> Text {
  var out = "\""
  for char in text {
    match char {
      '"' | '\\' => out.add("\\{char}")
      '\n' => out.add("\\n")
      _ if char.is_unsafe_to_print() or is_invisible(char) => out.add("\\u\{{Int(char).hex(1)}}")
      else => out.push_char(char)
    }
  }

  out + "\""
}

// Every text from the trace has to be masked before it's escaped, since an entry wouldn't be
// recognized afterward.
fn quoted(text: Str, known: Secrets) -> Text { in_quotes(known.masked(text.char_list())) }

fn item_text(item: Item, known: Secrets) -> Text { "{item.id} {quoted(item.label, known)}" }

fn item_line(item: Item, known: Secrets) -> Text { "\n         {item_text(item, known)}" }

fn menu_text(menu: Menu, known: Secrets) -> Text {
  quoted(menu.title, known) + menu.items.map(item => item_line(item, known)).join("")
}

fn question_text(question: Question, known: Secrets) -> Text {
  hidden = if question.is_hidden { " hidden" } else { "" }
  digits = if question.is_digits_only { " digits" } else { "" }
  "{quoted(question.text, known)}{hidden}{digits} {question.min_length}-{question.max_length}"
}

fn prompt_text(shown: Prompt, known: Secrets) -> Text {
  match shown {
    :main_menu(menu) => "main-menu {menu_text(menu, known)}"
    :menu(menu) => "menu {menu_text(menu, known)}"
    :notice(text) => "show {quoted(text, known)}"
    :one_key(text) => "command 22 {quoted(text, known)}"
    :question(question) => "ask {question_text(question, known)}"
    :other(kind, title) => "command {Int(kind).hex(2).upper_ascii()} {quoted(title, known)}"
  }
}

fn answer_text(answer: Answer, known: Secrets) -> Text {
  match answer {
    :ok => "ok"
    :selected(item) => "select {item_text(item, known)}"
    :entered(entry) => "enter {quoted(entry.text, known)}"
    :entered_hidden => "enter {secrets.mask}"
    :declined(reason) => reason.name
  }
}

// It goes by the masked entry, since a PIN wouldn't be recognized without its digits. The mask's
// own stars count as digits. What's left is masked again, in case that spells a PIN.
fn breach_text(limit: Limit, entry: Str, known: Secrets) -> Text {
  shown = known.masked(entry.char_list())
  match limit {
    :least(least) => "the entry's length is {shown.size}, and the least is {least}"
    :most(most) => "the entry's length is {shown.size}, and the most is {most}"
    :digits => {
      others = known.masked(limits.non_digits(shown))
      "the entry has {in_quotes(others)} where only digits are allowed"
    }
  }
}

fn title_of(instruction: Instruction?) -> Str {
  if instruction is some(known) { known.title } else { "an unknown command" }
}

fn place(lines: Lines) -> Text { "# lines {lines.first}-{lines.last}" }

// What isn't a part of the dialogue is printed as a comment, so that the output is also a script.
pub fn Event.text(self, known: Secrets) -> Text {
  match self {
    :started => "Phone: start"
    :shown(shown) => "SIM:   {prompt_text(shown, known)}"
    :answered(answer) => "Phone: {answer_text(answer, known)}"
    :opened(item) => "Phone: open {item_text(item, known)}"
    :command(lines, instruction) => "{place(lines)}: {title_of(instruction)}"
    :refused(lines, instruction, status) =>
      "{place(lines)}: the SIM refused {title_of(instruction)} ({refusal_text(status)})"
    :skipped(lines) => "{place(lines)}: skipped a command that isn't a part of the dialogue"
    :broke(lines, limit, entry) => "{place(lines)}: {breach_text(limit, entry, known)}"
    :texts_withheld => withheld_comment
  }
}

// The prompt that the customer is looking at, going by these events alone.
pub spec fn on_screen(events: [Event]) -> Prompt? {
  match try events.last() {
    :shown(shown) => shown
    :started | :answered(_) => none
    else => on_screen(events[..events.size - 1])
  }
}

// The items of the last main menu that the phone accepted, unless it has restarted since.
pub spec fn main_menu_after(events: [Event]) -> [Item] {
  last = events.last() else return []
  earlier = events[..events.size - 1]
  match last {
    :started => []
    :answered(:ok) if on_screen(earlier) is some(:main_menu(menu)) => menu.items
    else => main_menu_after(earlier)
  }
}

// Whether each answer fits the prompt that's printed above it, and each comment on an entry
// comes straight after that entry or its other comments.
pub spec fn is_coherent(events: [Event]) -> Bool {
  last = events.last() else return true
  earlier = events[..events.size - 1]
  screen = on_screen(earlier)
  is_coherent(earlier) and match last {
    :shown(_) => screen is none
    :opened(item) => screen is none and main_menu_after(earlier).has(item)
    :answered(:selected(item)) => screen is some(:menu(menu)) and menu.items.has(item)
    :answered(:entered(_)) => screen is some(:one_key(_))
      or (screen is some(:question(question)) and not question.is_hidden)
    :answered(:entered_hidden) => screen is some(:question(question)) and question.is_hidden
    :answered(:ok) => screen is some(:main_menu(_) | :notice(_) | :one_key(_) | :other(_, _))
    :answered(:declined(_)) => screen is not none
    :broke(_, _, entry) => match earlier.last() {
      some(:answered(:entered(given))) => given.text == entry
      some(:broke(_, _, text)) => text == entry
      else => false
    }
    :started | :command(_, _) | :refused(_, _, _) | :skipped(_) | :texts_withheld => true
  }
}
