// Reads a scripted dialogue, which is written the way that a decoded one is printed.
import codec
import scan { Scanner }
import ./dialogue
import ./line_ends
import ./problem { Fault, Problem }
import ./prompt { Item, Kind, Menu, OtherKind, Prompt, Question }
import ./response { Reason }
import ./secrets

// The label is optional. It lets a script say which item it expects that number to be.
pub data Choice { id: u8, label: Text? }

pub type Action = ok | select(Choice) | enter(Text) | decline(Reason)

// What a SIM: or Phone: line says, before it's played.
pub type Statement = start | show(Prompt) | answer(Action) | open(Choice)
pub data Line { number: Int, statement: Statement }

type Token = word(Str) | quoted(Text)

const blanks = ascii_set(" \t")
const word_ends = ascii_set(" \t\"#")
const text_stops = ascii_set("\"\\")

// Reads what follows a backslash.
fn read_escape(edit scanner: Scanner) -> Char? {
  if scanner.eat("n") { return '\n' }
  if scanner.eat("\"") { return '"' }
  if scanner.eat("\\") { return '\\' }
  if not scanner.eat("u\{") { return none }
  code = try scanner.eat_until('}').parse_digits(16)
  if not scanner.eat("}") { return none }
  Char.of(try u32.of(code))
}

// Reads what follows an opening quote.
fn read_quoted(edit scanner: Scanner) -> Text {
  var text = ""
  loop {
    text.add(scanner.eat_until_one_of(text_stops))
    if scanner.eat("\"") { return text }
    if not scanner.eat("\\") { fail Problem.bad_quotes }
    text.push_char(read_escape(edit scanner) else fail Problem.bad_quotes)
  }
}

fn read_tokens(line: Str) -> List<Token> {
  var scanner = scan.new(line), tokens = List<Token>()
  loop {
    scanner.skip_while(blanks)
    if scanner.is_at_end() or scanner.eat("#") { return tokens }
    if scanner.eat("\"") {
      tokens.push(:quoted(read_quoted(edit scanner)))
    } else {
      tokens.push(:word(scanner.eat_until_one_of(word_ends)))
    }
  }
}

fn read_number(word: Str) -> u8 {
  number = word.parse_digits(10) else fail Problem.bad_number
  u8.of(number) else fail Problem.bad_number
}

fn read_question(text: Str, options: [Token]) -> Question {
  (is_hidden, is_digits_only, range) = match options {
    [:word(range)] => (false, false, range)
    [:word("digits"), :word(range)] => (false, true, range)
    [:word("hidden"), :word(range)] => (true, false, range)
    [:word("hidden"), :word("digits"), :word(range)] => (true, true, range)
    else => fail Problem.bad_question
  }

  (low, some(high)) = range.cut('-') else fail Problem.bad_question
  Question {
    text,
    is_hidden,
    is_digits_only,
    min_length: read_number(low),
    max_length: read_number(high),
  }
}

fn read_command(kind: Str, text: Str) -> Prompt {
  some([code]) = codec.from_hex(kind) else fail Problem.bad_kind
  if code == Kind.one_key.code { return :one_key(text) }
  :other(OtherKind.of(code) else fail Problem.bad_kind, text)
}

// A menu starts out empty, and the lines after it add its items.
fn read_prompt(tokens: [Token]) -> Prompt {
  match tokens {
    [:word("main-menu"), :quoted(title)] => :main_menu(Menu { title, items: [] })
    [:word("menu"), :quoted(title)] => :menu(Menu { title, items: [] })
    [:word("show"), :quoted(text)] => :notice(text)
    [:word("ask"), :quoted(text), ..] => :question(read_question(text, tokens[2..]))
    [:word("command"), :word(kind), :quoted(text)] => read_command(kind, text)
    else => fail Problem.bad_sim_step
  }
}

fn read_choice(tokens: [Token]) -> Choice {
  match tokens {
    [:word(id)] => Choice { id: read_number(id), label: none }
    [:word(id), :quoted(label)] => Choice { id: read_number(id), label }
    else => fail Problem.bad_phone_step
  }
}

fn read_phone_statement(tokens: [Token], may_be_masked: Bool) -> Statement {
  match tokens {
    [:word("start")] => :start
    [:word("open"), ..] => :open(read_choice(tokens[1..]))
    [:word("select"), ..] => :answer(:select(read_choice(tokens[1..])))
    [:word("enter"), :quoted(text)] => :answer(:enter(text))
    [:word("enter"), :word(word)] if word == secrets.mask => if may_be_masked {
      :answer(:enter(""))
    } else {
      fail Problem.masked_entry
    }
    [:word("ok")] => :answer(:ok)
    [:word(word)] => :answer(:decline(Reason.from_name(word) else fail Problem.bad_phone_step))
    else => fail Problem.bad_phone_step
  }
}

fn add_item(edit lines: List<Line>, item: Item) {
  edit last = lines.last() else fail Problem.stray_item
  :show(:main_menu(menu) | :menu(menu)) = edit last.statement else fail Problem.stray_item
  if menu.items.any(earlier => earlier.id == item.id) { fail Problem.repeated_item }
  menu.items.push(item)
}

fn add_line(edit lines: List<Line>, number: Int, content: [u8], allows_masks: Bool) {
  line = content.utf8() else fail Problem.not_utf8
  tokens = read_tokens(line)
  match tokens {
    [] if line.trim_chars(blanks) == dialogue.withheld_comment => fail Problem.failed_decoding
    [] => {}
    [:word("SIM:"), ..] => lines.push(Line { number, statement: :show(read_prompt(tokens[1..])) })
    [:word("Phone:"), ..] => {
      is_hidden = lines.last()?.statement is some(:show(shown)) and shown.is_hidden()
      lines.push(Line {
        number,
        statement: read_phone_statement(tokens[1..], allows_masks and is_hidden),
      })
    }
    [:word(id), :quoted(label)] => add_item(edit lines, Item { id: read_number(id), label })
    else => fail Problem.no_speaker
  }
}

// With `allows_masks`, `enter ****` may answer a hidden question. It's read as an empty entry,
// which masks nothing.
pub fn read(script: [u8], allows_masks: Bool = false) -> List<Line> {
  text = script.strip_prefix("\u{feff}") else script
  var lines = List<Line>()
  for index, content in line_ends.split(text) {
    add_line(edit lines, index + 1, content, allows_masks) catch problem {
      fail Fault { line: index + 1, problem }
    }
  }

  lines
}
