// Checks the dialogue in a trace against a script, and reports where they differ.
import ./comparison
import ./decoder
import ./entries
import ./problem { Fault }
import ./rehearsal
import ./secrets { Secrets }
import ./transcript { Step }

pub type Side = script | trace
pub data FileFault { side: Side, fault: Fault }

pub fn FileFault.describe(self) -> Text { "{@side.name} {@fault.describe()}" }

// A step is none if its dialogue has ended.
pub data Difference { expected: Step?, found: Step? }

// The steps aren't masked yet, so they're private.
pub type Report { differences: List<Difference>, matched: Size, has_parted: Bool, secrets: Secrets }

pub fn Report.has_passed(self) -> Bool { @differences.is_empty() }

fn max_digits_before(steps: [Step], at: Size) -> u8? {
  some(:shown(asked)) = steps.get(at - 1)?.event else return none
  entries.max_digits_at(asked)
}

// An entry that's paired with a hidden one counts as hidden too.
fn hide_if_paired(edit known: Secrets, steps: [Step], others: [Step], at: Size) {
  claim known.include(old known), hides_if_paired(known, steps, others, at)

  if steps.get(at)?.event is some(:answered(:entered(entry)))
      and others.get(at)?.event is some(:answered(:entered_hidden)) {
    entry.hide(edit known, [max_digits_before(steps, at)])
  }
}

spec fn all_match(expected: [Step], found: [Step]) -> Bool {
  expected.size == found.size
    and every at in 0..expected.size { comparison.compare(expected[at], found[at]) is :matches }
}

spec fn hides_if_paired(known: Secrets, steps: [Step], others: [Step], at: Int) -> Bool {
  if steps.get(at)?.event is some(:answered(:entered(entry)))
      and others.get(at)?.event is some(:answered(:entered_hidden)) {
    entries.is_remembered(entry, known)
      and if steps.get(at - 1)?.event is some(:shown(asked)) {
        entries.has_digits_of(known, entry.text, asked)
      }
  }
}

// Whether each form of an entry is a secret, wherever that entry is paired with a hidden one.
spec fn hides_paired_entries(known: Secrets, expected: [Step], found: [Step]) -> Bool {
  every at in 0..min(expected.size, found.size) {
    if every i in 0..at { comparison.compare(expected[i], found[i]) is not :parts } {
      hides_if_paired(known, expected, found, at) and hides_if_paired(known, found, expected, at)
    }
  }
}

fn pair_steps(expected: [Step], found: [Step], take known: Secrets) -> Report {
  claim result.has_passed() == all_match(expected, found)
  claim result.secrets.include(old known), hides_paired_entries(result.secrets, expected, found)

  var report = Report { differences: [], matched: 0, has_parted: false, secrets: known }
  for at in 0..max(expected.size, found.size) {
    invariant at <= expected.size, at <= found.size, report.matched <= at

    // Without this, the search for a proof may not end in time.
    invariant every i in 0..at {
      hides_if_paired(report.secrets, expected, found, i)
        and hides_if_paired(report.secrets, found, expected, i)
    }

    is_pair = at < expected.size and at < found.size
    verdict = if is_pair { comparison.compare(expected[at], found[at]) } else { :parts }
    if verdict is :matches {
      report.matched += 1
      hide_if_paired(edit report.secrets, expected, found, at)
      hide_if_paired(edit report.secrets, found, expected, at)
    } else {
      report.differences.push(Difference { expected: expected.get(at), found: found.get(at) })
    }

    if verdict is :parts {
      report.has_parted = true
      break
    }
  }

  report
}

pub fn check(script: [u8], trace: [u8]) -> Report {
  // There's a report only if neither file has a fault, and it passes exactly when every step of
  // both is in a pair that matches.
  claim if succeeds {
    any rehearsal.transcribe(one) returned scripted {
      any decoder.transcribe(other) returned captured {
        one == script
          and other == trace
          and result.has_passed() == all_match(scripted.steps, captured.steps)
      }
    }
  }

  // It's masked with every hidden entry of both files.
  claim if succeeds {
    every rehearsal.transcribe(_) returned scripted {
      every decoder.transcribe(_) returned captured {
        result.secrets.include(scripted.secrets)
          and result.secrets.include(captured.secrets)
          and hides_paired_entries(result.secrets, scripted.steps, captured.steps)
      }
    }
  }

  expected = rehearsal.transcribe(script) catch fault { fail FileFault { side: :script, fault } }
  var found = decoder.transcribe(trace) catch fault { fail FileFault { side: :trace, fault } }
  found.secrets.add_all(expected.secrets)
  pair_steps(expected.steps, found.steps, take found.secrets)
}

fn place(step: Step?) -> Text {
  if step is some(present) { "line {present.line}" } else { "end" }
}

fn signed_lines(sign: Str, step: Step?, known: Secrets) -> Text {
  text = step?.text(known) else return ""
  text.split('\n').map(line => "{sign} {line}\n").join("")
}

fn Difference.text(self, known: Secrets) -> Text {
  "script {place(@expected)}, trace {place(@found)}\n"
    + signed_lines("-", @expected, known)
    + signed_lines("+", @found, known)
}

spec fn sides_alike(one: Step?, other: Step?, known: Secrets) -> Bool {
  a = one else return other is none
  other is some(b) and a.line == b.line and transcript.steps_alike(a, b, known)
}

// What's printed for a difference tells nothing about the characters that the masking hides.
pub proof fn only_masked_text_is_printed(one: Difference, other: Difference, known: Secrets) {
  require sides_alike(one.expected, other.expected, known)
  require sides_alike(one.found, other.found, known)

  claim one.text(known) == other.text(known)

  if one.expected is some(a) and other.expected is some(b) {
    transcript.only_masked_text_is_printed(a, b, known)
  }

  if one.found is some(a) and other.found is some(b) {
    transcript.only_masked_text_is_printed(a, b, known)
  }
}

pub fn Report.ending(self) -> Text {
  parting = if @has_parted { "# the dialogues part here\n" } else { "" }
  "{parting}matched {@matched}, differed {@differences.size}\n"
}

pub spec fn Report.listing(self) -> [u8] {
  @differences.flat_map(difference => difference.text(@secrets).bytes)
}

pub fn Report.print_differences<E>(self, add: fn(Str) fails E) {
  for difference in @differences { add(difference.text(@secrets)) }
}
