// In traces and scripts, LF, CR LF and a lone CR each end one line, however they're mixed.

// Returns the lines without their ends.
pub fn split(text: [u8]) -> List<[u8]> {
  var lines = List<[u8]>()
  for run in text.split('\n') {
    for line in (run.strip_suffix("\r") else run).split('\r') { lines.push(line) }
  }

  lines
}
