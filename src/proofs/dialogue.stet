// Proves that every text of every event is printed through the masking, and that the comments on an
// entry leave the dialogue as it was.
part of dialogue

// These say that two values differ at most in what the masking hides. They list each part that may
// be printed as it is, so printing a new one breaks the proof until it's listed here.
spec fn texts_alike(one: Str, other: Str, known: Secrets) -> Bool {
  known.visible(one.char_list()) == known.visible(other.char_list())
}

spec fn items_alike(one: Item, other: Item, known: Secrets) -> Bool {
  one.id == other.id and texts_alike(one.label, other.label, known)
}

spec fn menus_alike(one: Menu, other: Menu, known: Secrets) -> Bool {
  texts_alike(one.title, other.title, known)
    and one.items.size == other.items.size
    and every i in 0..one.items.size { items_alike(one.items[i], other.items[i], known) }
}

spec fn questions_alike(one: Question, other: Question, known: Secrets) -> Bool {
  texts_alike(one.text, other.text, known)
    and one.is_hidden == other.is_hidden
    and one.is_digits_only == other.is_digits_only
    and one.min_length == other.min_length
    and one.max_length == other.max_length
}

spec fn prompts_alike(one: Prompt, other: Prompt, known: Secrets) -> Bool {
  match one {
    :main_menu(a) => other is :main_menu(b) and menus_alike(a, b, known)
    :menu(a) => other is :menu(b) and menus_alike(a, b, known)
    :notice(a) => other is :notice(b) and texts_alike(a, b, known)
    :one_key(a) => other is :one_key(b) and texts_alike(a, b, known)
    :question(a) => other is :question(b) and questions_alike(a, b, known)
    :other(kind, a) =>
      other is :other(other_kind, b) and kind == other_kind and texts_alike(a, b, known)
  }
}

pub spec fn events_alike(one: Event, other: Event, known: Secrets) -> Bool {
  match one {
    :shown(a) => other is :shown(b) and prompts_alike(a, b, known)
    :answered(:selected(a)) => other is :answered(:selected(b)) and items_alike(a, b, known)
    :answered(:entered(a)) => other is :answered(:entered(b)) and texts_alike(a.text, b.text, known)
    :opened(a) => other is :opened(b) and items_alike(a, b, known)
    :broke(lines, limit, a) => other is :broke(other_lines, other_limit, b)
      and lines == other_lines
      and limit == other_limit
      and texts_alike(a, b, known)

    // These hold no text.
    :answered(:ok | :entered_hidden | :declined(_)) => other == one
    :started | :command(_, _) | :refused(_, _, _) | :skipped(_) | :texts_withheld => other == one
  }
}

proof fn menus_print_alike(one: Menu, other: Menu, known: Secrets) {
  require menus_alike(one, other, known)

  claim menu_text(one, known) == menu_text(other, known)
}

// What's printed for an event tells nothing about the characters that the masking hides.
pub proof fn only_masked_text_is_printed(one: Event, other: Event, known: Secrets) {
  require events_alike(one, other, known)

  claim one.text(known) == other.text(known)

  if one is :shown(:main_menu(a) | :menu(a)) and other is :shown(:main_menu(b) | :menu(b)) {
    menus_print_alike(a, b, known)
  }
}

pub proof fn comments_change_nothing(events: [Event], comments: [Event]) {
  require is_coherent(events)
  require every comment in comments {
    comment is :broke(_, _, entry)
      and events.last() is some(:answered(:entered(given)))
      and given.text == entry
  }

  claim is_coherent(events + comments)
  claim on_screen(events + comments) == on_screen(events)
  claim main_menu_after(events + comments) == main_menu_after(events)

  if not comments.is_empty() {
    comments_change_nothing(events, comments[..comments.size - 1])
  }
}
