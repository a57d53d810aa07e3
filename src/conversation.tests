// Generated conversations that the encoder would never write: any command may be refused, polls and
// other commands come in between, and texts are in every coding. The model follows README.md and
// NOTES.md, and says exactly what `decode --commands` prints.
import ./checker
import ./decoder
import ./helpers { decoded, hex, withheld }
import ./problem { Fault, Problem }
import ./wire { Coding, Framing, Wire, field }

// Each of the first three may be entered at a hidden prompt, and the next two repeat them.
table Wording | text: Text {
  pin         | "4821"
  keypad_pin  | "73*905#"
  twi_pin     | "kɔkɔɔ"
  plain_echo  | "Use 4821 or 73*905#."
  twi_echo    | "₵ kɔkɔɔ 4821"
  empty       | ""
  long        | "Terms apply. ".repeat(10)
}

type Pin = Wording where it is :pin | :keypad_pin | :twi_pin | :empty

// A menu has the numbers 2 and 1, in that order, so 0 is on no menu.
type ItemId = u8 where it <= 2
type Labels = [Wording; 2]

type Screen =
  | main_menu(Labels)
  | menu(Labels)
  | notice(Wording)
  | question(Wording)
  | pin_question(Wording)
  | sms(Wording)

type Choice { goes_back: Bool, id: ItemId, entry: Wording, pin: Pin }

type Action =
  | restart
  | poll
  | verify_pin
  | other_envelope(is_help: Bool)
  | open(ItemId)
  | fetch(Screen)
  | respond(Choice)

table Ending | status: u16 {
  done       | 0x9000
  announces  | 0x9110
  refused    | 0x9300
}

// Earlier attempts at a command. Each number picks the exchange at which the SIM refuses one.
type FalseStarts = List<u8> where it.size <= 3

type Step {
  action: Action,
  ending: Ending = :done,
  coding: Coding = :gsm,
  framing: Framing,
  false_starts: FalseStarts = [],
}

table Action.title(self) -> Str {
  :restart                       => "TERMINAL PROFILE"
  :poll                          => "STATUS"
  :verify_pin                    => "an unknown command"
  :other_envelope(_) or :open(_) => "ENVELOPE"
  :fetch(_)                      => "FETCH"
  :respond(_)                    => "TERMINAL RESPONSE"
}

table Screen.details(self) -> Str {
  :main_menu(_)    => "8103 01 25 00"
  :menu(_)         => "8103 02 24 00"
  :notice(_)       => "0103 03 21 80"
  :question(_)     => "8103 04 23 01"
  :pin_question(_) => "8103 05 23 05"
  :sms(_)          => "8103 06 13 04"
}

fn Screen.bytes(self, coding: Coding) -> List<u8> {
  content = match self {
    :main_menu(labels) | :menu(labels) => concat([
      field(0x05, wire.label("Sika", coding)),
      field(0x8f, concat([[2], wire.label(labels[0].text, coding)])),
      field(0x0f, concat([[1], wire.label(labels[1].text, coding)])),
    ])
    :notice(wording) => wire.text_field(wording.text, coding)
    :question(wording) | :pin_question(wording) =>
      wire.text_field(wording.text, coding) + hex("9102 0009")
    :sms(wording) => field(0x85, wire.label(wording.text, coding))
  }

  field(0xd0, hex(@details()) + hex("8202 8182") + content)
}

fn item(labels: Labels, id: ItemId) -> Text { "{id} \"{labels[2 - id].text}\"" }

fn listed(labels: Labels) -> Text { "\n         {item(labels, 2)}\n         {item(labels, 1)}" }

fn Screen.printed(self) -> Text {
  match self {
    :main_menu(labels) => "main-menu \"Sika\"{listed(labels)}"
    :menu(labels) => "menu \"Sika\"{listed(labels)}"
    :notice(wording) => "show \"{wording.text}\""
    :question(wording) => "ask \"{wording.text}\" 0-9"
    :pin_question(wording) => "ask \"{wording.text}\" hidden 0-9"
    :sms(wording) => "command 13 \"{wording.text}\""
  }
}

// The response has its item or its entry even if the customer goes back.
fn Choice.bytes(self, screen: Screen, coding: Coding) -> List<u8> {
  content: List<u8> = match screen {
    :menu(_) => field(0x90, [@id])
    :question(_) => wire.text_field(@entry.text, coding)
    :pin_question(_) => wire.text_field(@pin.text, coding)
    :main_menu(_) | :notice(_) | :sms(_) => []
  }

  hex(screen.details()) + hex(if @goes_back { "830111" } else { "830100" }) + content
}

type Model {
  wire: Wire = Wire(),
  main_menu: Labels? = none,
  open: Screen? = none,
  pending_line: Int? = none,
  pins: List<Text> = [],
  unmasked: Text = "",  // What's printed, before any masking.
  fault: Fault? = none,
}

fn Model.say(edit self, line: Str) { @unmasked.add("{line}\n") }

fn Model.transmit(edit self, step: Step) {
  Step { action, ending, coding, framing, false_starts: _ } = step
  status = ending.status
  match action {
    :restart => @wire.send(0x10, hex("FFFF"), status, framing)
    :poll => @wire.receive(0xf2, "4821", status, framing)
    :verify_pin => @wire.send(0x20, "4821", status, framing)
    :other_envelope(is_help) => @wire.send(
      0xc2,
      hex(if is_help { "D305 900101 9500" } else { "D603 990104" }),
      status,
      framing,
    )
    :open(id) => @wire.send(0xc2, field(0xd3, field(0x90, [id])), status, framing)
    :fetch(screen) => @wire.receive(0x12, screen.bytes(coding), status, framing)
    :respond(choice) =>
      @wire.send(0x14, choice.bytes(@open else :notice(:empty), coding), status, framing)
  }
}

fn Model.respond(edit self, choice: Choice, place: Str) {
  screen = @open else fail Problem.no_prompt
  match screen {
    _ if choice.goes_back => @say("Phone: back")
    :menu(_) if choice.id == 0 => fail Problem.not_on_menu
    :menu(labels) => @say("Phone: select {item(labels, choice.id)}")
    :question(_) => {
      @say("Phone: enter \"{choice.entry.text}\"")
      length = choice.entry.text.char_count()
      if length > 9 {
        @say("{place}: the entry's length is {length}, and the most is 9")
      }
    }
    :pin_question(_) => @say("Phone: enter ****")
    :main_menu(_) | :notice(_) | :sms(_) => @say("Phone: ok")
  }

  if screen is :main_menu(labels) and not choice.goes_back { @main_menu = labels }
  @open = none
}

fn Model.carry_out(edit self, action: Action, place: Str) {
  match action {
    :restart => {
      @main_menu = none
      @open = none
      @pending_line = none
      @say("Phone: start")
    }
    :poll => {}
    :verify_pin | :other_envelope(_) =>
      @say("{place}: skipped a command that isn't a part of the dialogue")
    :open(id) => {
      if @open is not none { fail Problem.prompt_unanswered }
      labels = @main_menu else fail Problem.no_main_menu
      if id == 0 { fail Problem.not_on_menu }
      @say("Phone: open {item(labels, id)}")
    }
    :fetch(screen) => {
      if @pending_line is none { fail Problem.nothing_pending }
      if @open is not none { fail Problem.prompt_unanswered }
      @pending_line = none
      @open = screen
      @say("SIM:   {screen.printed()}")
    }
    :respond(choice) => @respond(choice, place)
  }
}

fn Model.start_falsely(edit self, step: Step, pick: u8) {
  before = @wire.messages.size
  @transmit(step)
  @wire.interrupt(before / 2 + pick % ((@wire.messages.size - before) / 2))
  place = "# lines {before + 1}-{@wire.messages.size}"
  @say("{place}: {step.action.title()}")
  @say("{place}: the SIM refused {step.action.title()} (93 00, busy)")
}

fn Model.run(edit self, step: Step) {
  for pick in step.false_starts { @start_falsely(step, pick) }
  first = @wire.messages.size + 1
  @transmit(step)
  last = @wire.messages.size
  place = "# lines {first}-{last}"
  @say("{place}: {step.action.title()}")
  if step.action is :respond(choice) and @open is some(:pin_question(_)) and choice.pin != :empty {
    @pins.push(choice.pin.text)
  }

  if step.ending is :refused {
    @say("{place}: the SIM refused {step.action.title()} (93 00, busy)")
    return
  }

  @carry_out(step.action, place) catch problem { @fault = Fault { line: first, problem } }
  if step.ending is :announces { @pending_line = last }
}

// Leaves out a step that would break the protocol, so that a conversation can be long.
fn Model.run_if_valid(edit self, step: Step) {
  var trial = Model { ..self, wire: Wire(), unmasked: "" }
  trial.run(step)
  if trial.fault is none { @run(step) }
}

fn plainly(action: Action, ending: Ending = :done) -> Step {
  Step { action, ending, framing: Framing {} }
}

// A prompt, with other steps before it's fetched and before it's answered.
type Steps = List<Step> where it.size <= 3
type Round { before: Steps, screen: Screen, during: Steps, choice: Choice, coding: Coding }

fn Model.play(edit self, round: Round) {
  for step in round.before { @run_if_valid(step) }
  if @pending_line is none { @run(plainly(:poll, :announces)) }
  @run_if_valid(Step { ..plainly(:fetch(round.screen)), coding: round.coding })
  for step in round.during { @run_if_valid(step) }
  @run_if_valid(Step { ..plainly(:respond(round.choice)), coding: round.coding })
}

// No wording has four stars in it, so those are a mask.
fn without_masked_lengths(printed: Str) -> Text {
  var kept = "", previous: Str = ""
  for line in printed.lines() {
    if not (line.contains("the entry's length") and previous.contains("****")) {
      kept.add("{line}\n")
    }

    previous = line
  }

  kept
}

// No wording has a quote in it, so every second piece is a text.
fn Model.printed(self) -> Text {
  var pieces = @unmasked.split('"').map(piece => copy piece)
  for at in 1..pieces.size by 2 {
    for pin in @pins { pieces[at] = pieces[at].replace(pin, "****") }
    if @fault is not none { pieces[at] = "****" }
  }

  notice = if @fault is not none and pieces.size > 1 { withheld } else { "" }
  fault = @fault else @pending_line.map(line => Fault { line, problem: :never_fetched })
  without_masked_lengths(pieces.join("\"")) + notice + (fault?.describe() else "")
}

fn Model.decoded(self) -> Text { decoded(@wire.trace(), lists_commands: true) }

type Rounds = List<Round> where it.size <= 8

test "a conversation decodes as the model says, even if its last step breaks the protocol" (
  rounds: Rounds,
  last: Step?,
) {
  var model = Model {}
  for round in rounds { model.play(round) }
  if last is some(step) { model.run(step) }
  expect model.decoded() == model.printed()
}

const echoes: Labels = [:plain_echo, :twi_echo]
const pin_choice = Choice { goes_back: false, id: 1, entry: :long, pin: :pin }

test "a PIN can be sent again, at whichever parts its earlier attempts were refused" (
  first: u8,
  second: u8,
  choice: Choice,
  coding: Coding,
) {
  for part_size in 1..=24 {
    var model = Model {}
    model.run(plainly(:poll, :announces))
    model.run(plainly(:fetch(:pin_question(:plain_echo))))
    framing = Framing { part_size }
    model.run(Step { action: :respond(choice), coding, framing, false_starts: [first, second] })
    expect model.decoded() == model.printed()
  }
}

const actions: List<Action> = [
  :restart,
  :poll,
  :verify_pin,
  :other_envelope(true),
  :other_envelope(false),
  :open(1),
  :fetch(:notice(:plain_echo)),
  :respond(pin_choice),
]

// Generated steps may miss a combination, so this tries them all. The last step shows what the one
// before it has left of the main menu, the open prompt and the pending one.
test "each command, with each ending, leaves what it should in each state" {
  open = each<Screen?>(none, :main_menu([:pin, :empty]), :menu(echoes), :pin_question(:pin))
  is_pending = each(false, true)
  var start = Model {}
  start.play(Round {
    before: [],
    screen: :main_menu(echoes),
    during: [],
    choice: pin_choice,
    coding: :gsm,
  })

  if open is some(screen) {
    start.run(plainly(:poll, :announces))
    start.run(plainly(:fetch(screen)))
  }

  if is_pending { start.run(plainly(:poll, :announces)) }
  for action in actions {
    for ending in Ending.all {
      for probe in actions {
        var model = copy start
        model.run(plainly(action, ending))
        if model.fault is none { model.run(plainly(probe)) }
        expect model.decoded() == model.printed()
      }
    }
  }
}

test "a conversation's steps are the lines that aren't comments, each where its command began" (
  rounds: Rounds,
  last: Step?,
) {
  var model = Model {}
  for round in rounds { model.play(round) }
  if last is some(step) { model.run(step) }
  found = decoder.transcribe(model.wire.trace()) catch fault {
    expect model.printed().lines().last() == fault.describe()
    return
  }

  var expected = "", place: Str = ""
  printed = model.printed()
  for line in printed.lines() {
    if line.strip_prefix("# lines ") is some(rest) {
      place = rest.cut('-').0
    } else {
      expected.add(if line.starts_with(" ") { "{line}\n" } else { "{place} {line}\n" })
    }
  }

  expect found.steps.map(step => "{step.line} {step.text(found.secrets)}\n").join("") == expected
}

test "a conversation passes against its own decoded dialogue" (rounds: Rounds) {
  var model = Model {}
  for round in rounds { model.play(round) }
  if model.pending_line is not none { model.run(plainly(:restart)) }
  expect checker.check(model.decoded(), model.wire.trace()).has_passed()
}
