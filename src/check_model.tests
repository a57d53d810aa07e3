// Generated pairs of dialogues, against a model of `check` that works on their lines of text. It
// follows the rules in README.md, and shares none of the program's pairing, printing or masking.
import ./helpers { checked, encoded }
import ./splitter { Buffer }

// Only the last has stars, and no entry overlaps another.
table Wording | text: Str {
  pin         | "4821"
  other_pin   | "kɔkɔɔ"
  echo        | "Use 4821 or kɔkɔɔ."
  starred     | "Use ****"
}

type Entry = Wording where it is :pin | :other_pin
type ItemId = Int where 1 <= it <= 2

type Visit =
  | restart
  | read(Wording, goes_back: Bool)
  | choose(Wording, ItemId, gives_label: Bool)
  | ask(Entry, is_hidden: Bool)

// The two dialogues mostly go the same way, or they'd seldom get past their first steps.
type Twin =
  | same(Visit)
  | notices(Wording, Wording)
  | menus(Wording, Wording, gives_label: Bool)
  | questions(Entry, Bool, Entry, Bool)

fn Twin.visits(self) -> (Visit, Visit) {
  match self {
    :same(visit) => (visit, visit)
    :notices(one, other) => (:read(one, false), :read(other, false))
    :menus(one, other, gives_label) => (:choose(one, 1, gives_label), :choose(other, 1, true))
    :questions(one, hides_one, other, hides_other) =>
      (:ask(one, hides_one), :ask(other, hides_other))
  }
}

// The head is the speaker, the word and any number after it. The rest has one wording at most.
data Said { head: Text, rest: Text = "", wording: Wording? = none, is_hidden: Bool = false }

fn Visit.steps(self, is_captured: Bool) -> List<Said> {
  match self {
    :restart => [Said { head: "Phone: start" }]
    :read(wording, goes_back) => [
      Said { head: "SIM:   show", rest: " \"{wording.text}\"", wording },
      Said { head: if goes_back { "Phone: back" } else { "Phone: ok" } },
    ]
    :choose(wording, id, gives_label) => {
      label = " \"{wording.text}\""
      head = "Phone: select {id}"
      [
        Said { head: "SIM:   menu", rest: " \"\"\n         1{label}\n         2{label}", wording },
        if gives_label or is_captured {
          Said { head, rest: label, wording }
        } else {
          Said { head }
        },
      ]
    }
    :ask(entry, is_hidden) => [
      Said { head: "SIM:   ask", rest: if is_hidden { ` "" hidden 1-9` } else { ` "" 1-9` } },
      Said { head: "Phone: enter", rest: " \"{entry.text}\"", wording: entry, is_hidden },
    ]
  }
}

fn written(steps: [Said]) -> Text { steps.map(said => "{said.head}{said.rest}\n").join("") }

fn is_match(expected: Said, found: Said) -> Bool {
  expected.rest == found.rest
    or expected.rest.is_empty()
    or expected.is_hidden
    or found.is_hidden
    or (expected.wording is some(:starred) and found.wording is some(:echo))
}

fn Said.signed(self, sign: Str, pins: [Wording]) -> Text {
  var rest = if @is_hidden { " ****" } else { copy @rest }
  for pin in pins { rest = rest.replace(pin.text, "****") }
  "{sign} {@head}{rest.replace("\n", "\n{sign} ")}\n"
}

fn modeled(script: [Said], captured: [Said]) -> Text {
  var paired = 0
  var pins =
    (copy script + captured).filter(said => said.is_hidden).filter_map(said => said.wording)
  while script.get(paired) is some(one)
      and captured.get(paired) is some(other)
      and one.head == other.head {
    if one.is_hidden or other.is_hidden { pins += [one, other].filter_map(said => said.wording) }
    paired += 1
  }

  has_parted = paired < max(script.size, captured.size)
  var out = "", matched = 0, differed = 0
  for at in 0..paired + (if has_parted { 1 } else { 0 }) {
    if at < paired and is_match(script[at], captured[at]) {
      matched += 1
      continue
    }

    // The trace begins with a restart, so each of its steps is just one exchange.
    script_place = if at < script.size {
      "line {written(script[..at]).count("\n") + 1}"
    } else {
      "end"
    }

    trace_place = if at < captured.size { "line {2 * at + 1}" } else { "end" }
    out.add("script {script_place}, trace {trace_place}\n")
    if script.get(at) is some(said) { out.add(said.signed("-", pins)) }
    if captured.get(at) is some(said) { out.add(said.signed("+", pins)) }
    differed += 1
  }

  if has_parted { out.add("# the dialogues part here\n") }
  out + "matched {matched}, differed {differed}\n"
}

fn steps_of(visits: [Visit], is_captured: Bool) -> List<Said> {
  Visit.restart.steps(is_captured) + visits.flat_map(visit => visit.steps(is_captured))
}

test "check prints what the model says" (twins: List<Twin>, ends: (List<Visit>, List<Visit>)) {
  script = steps_of(twins.map(twin => twin.visits().0) + ends.0, is_captured: false)
  captured = steps_of(twins.map(twin => twin.visits().1) + ends.1, is_captured: true)
  expect checked(written(script), encoded(written(captured))) == modeled(script, captured)
}

test "a script passes against its own trace, with stars and without labels" (
  visits: List<Visit>,
  buffer: Buffer,
) {
  steps = steps_of(visits, is_captured: false)
  script = written(steps)
  expect checked(script, encoded(script, buffer)) == "matched {steps.size}, differed 0\n"
}
