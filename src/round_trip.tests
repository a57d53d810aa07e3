// Generated visits to a wallet, each encoded, given wrong lengths to retry, and decoded again. What
// to expect is written out here, without the program's printer, masking or session.
import ./dialogue { Event }
import ./entries { Entry }
import ./exchange { Exchange, Reply, Request }
import ./helpers { UnpaddedPrompt, checked, decoded, encoded, exchanges_of }
import ./prompt
import ./secrets { Secrets }
import ./splitter { Buffer }
import ./trace

// Each is written as it is between quotes.
table Wording | text: Text {
  empty       | ""
  plain       | "Send money"
  twi         | "Yɛda wo ase, GH₵5"
  extended    | "[€] # @"
  escaped     | `a\"b\\c\n\u{1b}`
  long        | "Terms apply. ".repeat(25)
}

// None of these occurs in a wording.
table Pin | text: Str {
  short   | "4821"
  longer  | "482193"
  letters | "kɔkɔɔ"
}

type Slot = Int where 0 <= it < 3
type Screen { labels: [Wording; 3], first_id: Slot }

type Visit =
  | restart
  | set_up(Screen, is_accepted: Bool)
  | open(Slot)
  | choose(Screen, Slot?)
  | ask(Wording, entry: Wording)
  | ask_pin(Pin, is_repeated: Bool)

type Model { script: Text = "", expected: Text = "", main_menu: Screen? = none }

// The numbers run downward, so that an item's number isn't its position.
fn Screen.item(self, slot: Slot) -> Text { "{@first_id + 2 - slot} \"{@labels[slot].text}\"" }

fn Model.say(edit self, line: Str) { @say_masked(line, line) }

fn Model.say_masked(edit self, scripted: Str, printed: Str) {
  @script.add("{scripted}\n")
  @expected.add("{printed}\n")
}

fn Model.list(edit self, keyword: Str, screen: Screen) {
  @say("SIM:   {keyword} \"Sika\"")
  for slot in 0..3 { @say("         {screen.item(slot)}") }
}

fn Model.visit(edit self, visit: Visit) {
  match visit {
    :restart => {
      @say("Phone: start")
      @main_menu = none
    }
    :set_up(screen, is_accepted) => {
      @list("main-menu", screen)
      @say(if is_accepted { "Phone: ok" } else { "Phone: unable" })
      if is_accepted { @main_menu = screen }
    }
    :open(slot) => if @main_menu is some(screen) { @say("Phone: open {screen.item(slot)}") }
    :choose(screen, choice) => {
      @list("menu", screen)
      @say(if choice is some(slot) { "Phone: select {screen.item(slot)}" } else { "Phone: back" })
    }
    :ask(question, entry) => {
      @say("SIM:   ask \"{question.text}\" 0-255")
      @say("Phone: enter \"{entry.text}\"")
    }
    :ask_pin(pin, is_repeated) => {
      @say("SIM:   ask \"PIN\" hidden 4-6")
      @say_masked("Phone: enter \"{pin.text}\"", "Phone: enter ****")
      if is_repeated {
        @say_masked("SIM:   show \"₵ PIN {pin.text}.\"", "SIM:   show \"₵ PIN ****.\"")
        @say("Phone: ok")
      }
    }
  }
}

// Before some of its requests for data, the phone first asks for a wrong length.
fn with_retries(exchanges: [Exchange], mistakes: [u8?]) -> List<Exchange> {
  var out = List<Exchange>(), left = copy mistakes
  for pair in exchanges {
    if pair.request.body is :asks(length) and left.pop() is some(some(wrong)) {
      out.push(Exchange {
        request: Request { ..pair.request, body: :asks(wrong) },
        reply: Reply { data: [], status: :wrong_length(length) },
      })
    }

    out.push(pair)
  }

  out
}

test "a script decodes to its dialogue, whatever the buffer and the retries" (
  visits: List<Visit>,
  buffer: Buffer,
  mistakes: List<u8?>,
) {
  var model = Model {}
  for visit in visits { model.visit(visit) }
  exchanges = exchanges_of(model.script, buffer)
  expect decoded(trace.write(with_retries(exchanges, mistakes))) == model.expected
}

// The wordings above are few, so this one does use the program's printer, to try any text at all.
test "any prompt that's printed is a script that decodes to the same line" (
  shown: UnpaddedPrompt,
  buffer: Buffer,
) {
  script = "{Event.shown(shown).text(Secrets())}\n"
  exchanges = exchanges_of(script, buffer)
  expect prompt.read(exchanges.flat_map(pair => pair.reply.data)).prompt == shown
  expect decoded(trace.write(exchanges)) == script
}

test "any prompt and entries pass against their script, and against their decoded dialogue" (
  shown: UnpaddedPrompt,
  pin: Text,
  around: Text,
  buffer: Buffer,
) {
  entries = [pin, around + pin + around].map(text => Event.answered(:entered(Entry { text })))
  script = "SIM: ask \"\" hidden 0-9\n{entries[0].text(Secrets())}\n"
    + "SIM: ask \"\" 0-9\n{entries[1].text(Secrets())}\n"
    + Event.shown(shown).text(Secrets())
  captured = encoded(script, buffer)
  expect checked(script, captured) == "matched 5, differed 0\n"
  expect checked(decoded(captured), captured) == "matched 5, differed 0\n"
}

test "each way to decline decodes to itself" {
  script = "SIM:   show \"Hi\"\nPhone: {each("back", "cancel", "timeout", "help", "unable")}\n"
  expect decoded(encoded(script, 9)) == script
}
