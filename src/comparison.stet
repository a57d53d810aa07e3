// Compares a step of a script with the step of a trace that it's paired with.
import ./prompt { Item, Menu, Prompt, Question }
import ./session { Answer }
import ./transcript { Step }
import ./wildcard

// Once the dialogues part, their later steps have nothing to do with each other.
pub type Verdict = matches | differs | parts

fn matches_if(is_match: Bool) -> Verdict {
  if is_match { :matches } else { :differs }
}

fn compare_items(expected: Item, found: Item, omits_label: Bool) -> Verdict {
  if expected.id != found.id { return :parts }
  matches_if(omits_label or wildcard.matches(expected.label, found.label))
}

fn menus_match(expected: Menu, found: Menu) -> Bool {
  if expected.items.size != found.items.size { return false }
  for at, item in expected.items {
    if compare_items(item, found.items[at], omits_label: false) is not :matches { return false }
  }

  wildcard.matches(expected.title, found.title)
}

fn questions_match(expected: Question, found: Question) -> Bool {
  expected.is_hidden == found.is_hidden
    and expected.is_digits_only == found.is_digits_only
    and expected.min_length == found.min_length
    and expected.max_length == found.max_length
    and wildcard.matches(expected.text, found.text)
}

fn compare_prompts(expected: Prompt, found: Prompt) -> Verdict {
  match expected {
    :main_menu(menu) if found is :main_menu(other) => matches_if(menus_match(menu, other))
    :menu(menu) if found is :menu(other) => matches_if(menus_match(menu, other))
    :notice(text) if found is :notice(other) => matches_if(wildcard.matches(text, other))
    :one_key(text) if found is :one_key(other) => matches_if(wildcard.matches(text, other))
    :question(asked) if found is :question(other) => matches_if(questions_match(asked, other))
    :other(kind, title) if found is :other(other_kind, other) and kind == other_kind =>
      matches_if(wildcard.matches(title, other))
    :main_menu(_) | :menu(_) | :notice(_) | :one_key(_) | :question(_) | :other(_, _) => :parts
  }
}

fn compare_answers(expected: Answer, found: Answer, omits_label: Bool) -> Verdict {
  match expected {
    :selected(item) if found is :selected(other) => compare_items(item, other, omits_label)
    :entered(entry) if found is :entered(other) =>
      matches_if(wildcard.matches(entry.text, other.text))
    :entered(_) | :entered_hidden if found is :entered(_) | :entered_hidden => :matches
    :ok | :declined(_) if found == expected => :matches
    else => :parts
  }
}

pub fn compare(expected: Step, found: Step) -> Verdict {
  match expected.event {
    :started if found.event is :started => :matches
    :shown(shown) if found.event is :shown(other) => compare_prompts(shown, other)
    :answered(answer) if found.event is :answered(other) =>
      compare_answers(answer, other, expected.omits_label)
    :opened(item) if found.event is :opened(other) =>
      compare_items(item, other, expected.omits_label)
    else => :parts
  }
}
