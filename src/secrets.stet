// What has been entered at hidden prompts. Nothing here gives an entry back: other modules can only
// have it masked.

part proofs/secrets

// The mask has one length, so that it doesn't tell the length of what it hides.
pub const mask: Str = "****"
const mask_chars: List<Char> = mask.char_list()

// A long entry is only looked for where a text has this many of its first characters.
const head_size = 8

// The sizes let a search try one slice for each size, however many entries there are.
pub type Secrets {
  entries: Set<List<Char>> = Set(),
  short_sizes: List<Size> = [],
  long_sizes: Map<List<Char>, List<Size>> = Map(),  // By the entries' heads.
  pub readonly is_incomplete: Bool = false,
}
  claim every entry in @entries {
    if entry.size < head_size {
      entry.size > 0 and @short_sizes.has(entry.size)
    } else {
      @long_sizes.get(entry[..head_size]) is some(sizes) and sizes.has(entry.size)
    }
  }

pub fn Secrets.new() -> Secrets { Secrets {} }

pub spec fn Secrets.has(self, entry: [Char]) -> Bool { @entries.has(entry) }

// An empty entry needs no masking.
pub spec fn Secrets.remember(self, entry: Str) -> Bool {
  entry.char_list().is_empty() or @has(entry.char_list())
}

pub spec fn Secrets.include(self, earlier: Secrets) -> Bool {
  every entry: List<Char> {
    if earlier.has(entry) { @has(entry) }
  }
}

pub fn Secrets.add(edit self, take entry: List<Char>) {
  claim (old entry).is_empty() or @has(old entry)
  claim @include(old self), @is_incomplete == old @is_incomplete
  claim every other: List<Char> {
    if @has(other) { (old self).has(other) or other == old entry }
  }

  if entry.is_empty() { return }
  if entry.size < head_size {
    @short_sizes.push_unique(entry.size)
  } else {
    @long_sizes.get_or_insert(entry[..head_size], []).push_unique(entry.size)
  }

  @entries.add(entry)
}

pub fn Secrets.add_all(edit self, other: Secrets) {
  claim @include(old self), @include(other)

  for entry in other.entries { @add(entry) }
  if other.is_incomplete { @mark_incomplete() }
}

// Some entries may be unknown, so from now on every text is masked whole.
pub fn Secrets.mark_incomplete(edit self) { @is_incomplete = true }

// Returns the size of the longest entry that begins at this position, or 0 if none does.
fn Secrets.longest_at(self, text: [Char], at: Size) -> Size {
  require at <= text.size

  claim at + result <= text.size
  claim result == 0 or @has(text[at..at + result])
  claim every end in at + result + 1..=text.size { not @has(text[at..end]) }

  short = @longest_among(@short_sizes, text, at)
  if text.size - at < head_size { return short }
  sizes = @long_sizes.get(text[at..at + head_size]) else return short
  max(short, @longest_among(sizes, text, at))
}

// The same, for just the entries with these sizes.
fn Secrets.longest_among(self, sizes: [Size], text: [Char], at: Size) -> Size {
  require at <= text.size

  claim at + result <= text.size
  claim result == 0 or @has(text[at..at + result])
  claim every end in at + result + 1..=text.size {
    if @has(text[at..end]) { not sizes.has(end - at) }
  }

  var longest: Size = 0
  for size in sizes {
    if longest < size <= text.size - at and @entries.has(text[at..at + size]) { longest = size }
  }

  longest
}

// Whether an entry occurs in the text.
pub spec fn Secrets.occur_in(self, text: [Char]) -> Bool {
  any start in 0..text.size {
    any end in start + 1..=text.size { @has(text[start..end]) }
  }
}

pub fn Secrets.mask_any_of(self, text: [Char]) -> Bool {
  claim result == (@is_incomplete or @occur_in(text))

  if @is_incomplete { return true }
  for at in 0..text.size {
    if @longest_at(text, at) > 0 { return true }
  }

  false
}

// Whether the character at this position is a part of an entry.
pub spec fn Secrets.cover(self, text: [Char], at: Int) -> Bool {
  at >= 0 and any start in 0..=at {
    any end in at + 1..=text.size { @has(text[start..end]) }
  }
}

// The text's first characters, with one mask in place of each run that entries cover.
pub spec fn Secrets.blotted(self, text: [Char], count: Int) -> [Char] {
  if not (0 < count <= text.size) { return [] }
  last = count - 1
  earlier = @blotted(text, last)
  if not @cover(text, last) { return earlier + [text[last]] }
  if @cover(text, last - 1) { earlier } else { earlier + ['*', '*', '*', '*'] }
}

// All that a reader may learn of a text.
pub spec fn Secrets.visible(self, text: [Char]) -> [Char] {
  if @is_incomplete { ['*', '*', '*', '*'] } else { @blotted(text, text.size) }
}

// Replaces each run of characters that belong to entries with one mask. Entries may overlap.
pub fn Secrets.masked(self, text: [Char]) -> List<Char> {
  // No character of any entry is shown, even if it has a star, and every other character is.
  claim result == @visible(text)

  if @is_incomplete { return mask_chars }
  var shown = List<Char>(), hidden_until = 0, is_masking = false
  spec var hidden_from = 0  // Where the entry that ends at `hidden_until` begins.
  for at, char in text {
    // Of the entries that have begun, the one that reaches furthest ends at `hidden_until`.
    invariant 0 <= hidden_from <= at, hidden_until <= text.size
    invariant hidden_until <= at or @has(text[hidden_from..hidden_until])
    invariant every start in 0..at {
      every end in max(hidden_until, start) + 1..=text.size { not @has(text[start..end]) }
    }

    invariant is_masking == @cover(text, at - 1), shown == @blotted(text, at)

    end_of_longest = at + @longest_at(text, at)
    spec hidden_from = if end_of_longest > hidden_until { at } else { hidden_from }
    hidden_until = max(hidden_until, end_of_longest)
    if at >= hidden_until { shown.push(char) } else if not is_masking { shown.extend(mask_chars) }

    is_masking = at < hidden_until
  }

  shown
}
