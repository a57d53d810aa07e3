import ./encoder
import ./helpers { change_pin, decoded, send_money }
import ./problem { Fault }

table LineEnd | text: Str {
  lf          | "\n"
  cr_lf       | "\r\n"
  cr          | "\r"
}

// The lines take these ends in turn.
type LineEnds = List<LineEnd> where it.size > 0
type Layout { ends: LineEnds, ends_last_line: Bool }

fn Layout.join(self, lines: [Text]) -> Text {
  var out = ""
  for at, line in lines {
    out.add(line)
    if at == lines.size - 1 and not @ends_last_line { break }

    // An LF straight after a CR would be a part of that line end, and not another one.
    end = @ends[at % @ends.size]
    out.add(if end is :lf and out.ends_with("\r") { "\r\n" } else { end.text })
  }

  out
}

table Filler | text: Str {
  empty      | ""
  blank      | " \t"
  comment    | "# a note"
}

fn with_fillers(file: [u8], fillers: [(u8, Filler)]) -> List<Text> {
  var lines = file.utf8_lossy().lines().map(line => copy line)
  for (place, filler) in fillers { lines.insert(place % (lines.size + 1), filler.text) }
  lines
}

test "a trace gives the same dialogue and line numbers, whichever line ends it has" (
  layout: Layout,
  fillers: List<(u8, Filler)>,
) {
  lines = with_fillers(change_pin, fillers)
  expect decoded(layout.join(lines), lists_commands: true)
    == decoded(lines.join("\n"), lists_commands: true)
  fault = Fault { line: lines.size + 1, problem: :sim_spoke_first }
  expect decoded(layout.join(lines + ["< 90 00"])).ends_with(fault.describe())
}

test "a script gives the same trace and line numbers, whichever line ends it has" (
  layout: Layout,
  fillers: List<(u8, Filler)>,
) {
  lines = with_fillers(send_money, fillers)
  expect encoder.encode(layout.join(lines)) == encoder.encode(send_money)

  // No line end can be a part of a text.
  broken = layout.join(lines + ["SIM: show \"A", "B\""])
  expect encoder.encode(broken) fails Fault { line, problem: :bad_quotes }
    and line == lines.size + 1
}
