import ./rehearsal

const main_menu = "SIM: main-menu \"\"\n1 \"A\"\n2 \"A\"\nPhone: ok\n"
const menu = "SIM: menu \"\"\n1 \"A\"\n2 \"A\"\n"
const question = "SIM: ask \"\" 0-9\n"
const hidden_question = "SIM: ask \"\" hidden 0-9\n"

fn last_step(script: Str) -> Step {
  rehearsal.transcribe(script).steps.last() else panic("no step")
}

fn verdict(expected: Str, found: Str) -> Verdict { compare(last_step(expected), last_step(found)) }

fn menus(word: Str) -> List<Text> {
  [
    `"A"`,
    `"B"`,
    `"A";1 "A"`,
    `"A";2 "A"`,
    `"A";1 "A";2 "A"`,
    `"A";2 "A";1 "A"`,
    `"A";1 "A";2 "B"`,
  ].map(rest => "SIM: {word} {rest.replace(";", "\n")}")
}

// The last steps of one group's scripts have the same word, and the same number after it.
fn groups() -> List<List<Text>> {
  [
    menus("main-menu"),
    menus("menu"),
    [`SIM: show "A"`, `SIM: show "B"`],
    [`"A" 1-6`, `"B" 1-6`, `"A" hidden 1-6`, `"A" digits 1-6`, `"A" 2-6`, `"A" 1-5`].map(
      rest => "SIM: ask {rest}"
    ),
    [`SIM: command 22 "A"`, `SIM: command 22 "B"`],
    [`SIM: command 13 "A"`, `SIM: command 13 "B"`],
    [`SIM: command 14 "A"`],
    ["Phone: start"],
    [main_menu + `Phone: open 1 "A"`, (main_menu + `Phone: open 1 "A"`).replace("A", "B")],
    [main_menu + `Phone: open 2 "A"`],
    [menu + `Phone: select 1 "A"`, (menu + `Phone: select 1 "A"`).replace("A", "B")],
    [menu + `Phone: select 2 "A"`],
    [question + `Phone: enter "A"`, question + `Phone: enter "B"`],
    [main_menu],
    [menu + "Phone: back"],
    [menu + "Phone: cancel"],
  ]
}

test "a step matches itself, differs from the rest of its group, and parts from all others" {
  all = groups()
  for group in all {
    for expected in group {
      for found in all.flat_map(others => others) {
        wanted: Verdict = if found == expected {
          :matches
        } else if group.has(found) {
          :differs
        } else {
          :parts
        }

        expect verdict(expected, found) == wanted
      }
    }
  }
}

test "stars stand for anything in every text of the script, and in none of the trace" {
  for script in groups().flat_map(group => group).filter(text => text.contains("A")) {
    starred = script.replace("A", "****")
    has_text = script.lines().last() is some(line) and line.has('"')
    expect verdict(starred, script) == :matches
    expect verdict(script, starred) == if has_text { :differs } else { :matches }
  }
}

test "a label that's left out isn't compared, but its number is" {
  start = each(main_menu + "Phone: open", menu + "Phone: select")
  expect verdict("{start} 1", "{start} 1".replace("A", "B")) == :matches
  expect verdict("{start} 1", "{start} 2") == :parts
}

test "a hidden entry matches any entry, and no other answer" {
  hidden = "{hidden_question}Phone: enter {each("****", `"4821"`)}"
  other = "{each(question, hidden_question)}Phone: enter \"7305\""
  expect verdict(hidden, other) == :matches and verdict(other, hidden) == :matches
  declined = "{hidden_question}Phone: back"
  expect verdict(hidden, declined) == :parts and verdict(declined, hidden) == :parts
}
