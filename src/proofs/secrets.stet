// Proves two things of `visible`, and so of `masked`, without looking at how masks are placed: no
// entry shows, and a text with no entry is left alone.
part of secrets

// Whether the only entries in the text are ones with a star, which may be a part of a mask.
spec fn Secrets.are_absent_from(self, text: [Char]) -> Bool {
  every start in 0..text.size {
    every end in start + 1..=text.size {
      if @has(text[start..end]) {
        any i in start..end { text[i] == '*' }
      }
    }
  }
}

pub proof fn no_entry_shows(known: Secrets, text: [Char]) {
  claim known.are_absent_from(known.visible(text))

  no_entry_shows_up_to(known, text, text.size)
}

pub proof fn other_texts_are_kept(known: Secrets, text: [Char]) {
  claim if known.is_incomplete {
    known.visible(text) == mask_chars
  } else {
    known.visible(text) == text or known.occur_in(text)
  }

  if not known.occur_in(text) { kept_up_to(known, text, text.size) }
}

proof fn kept_up_to(known: Secrets, text: [Char], count: Int) {
  require 0 <= count <= text.size, not known.occur_in(text)

  claim known.blotted(text, count) == text[..count]

  if count > 0 { kept_up_to(known, text, count - 1) }
}

// How many of the first `count` characters are shown after the last mask.
spec fn Secrets.plain_size(self, text: [Char], count: Int) -> Int {
  claim 0 <= result <= max(count, 0)

  if count <= 0 or @cover(text, count - 1) { 0 } else { @plain_size(text, count - 1) + 1 }
}

// What follows the last mask is a copy of the text, and no entry covers any of it.
proof fn ends_in_plain_copy(known: Secrets, text: [Char], count: Int) {
  require 0 <= count <= text.size

  spec shown = known.blotted(text, count)
  spec plain = known.plain_size(text, count)
  claim plain <= shown.size and shown[shown.size - plain..] == text[count - plain..count]
  claim plain == shown.size or shown[shown.size - plain - 1] == '*'
  claim every at in count - plain..count { not known.cover(text, at) }

  if count > 0 { ends_in_plain_copy(known, text, count - 1) }
}

// Showing one more character can't complete an entry, unless that entry reaches back into a mask.
proof fn no_entry_shows_up_to(known: Secrets, text: [Char], count: Int) {
  require 0 <= count <= text.size

  claim known.are_absent_from(known.blotted(text, count))

  if count > 0 {
    no_entry_shows_up_to(known, text, count - 1)
    ends_in_plain_copy(known, text, count)
    spec shown = known.blotted(text, count)
    spec plain = known.plain_size(text, count)
    prove every start in shown.size - plain..shown.size {
      shown[start..shown.size] == text[count - (shown.size - start)..count]
    }

    prove every start in shown.size - plain..shown.size {
      not known.cover(text, count - 1) and not known.has(shown[start..shown.size])
    }
  }
}
