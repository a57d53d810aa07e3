import ./problem { Fault }
import ./trace

fn commands(lines: [Str]) -> List<Command> {
  var joiner = Joiner(), found = List<Command>()
  trace.each_exchange(lines.join("\n"), (pair, at) => {
    command = joiner.add(pair) catch problem { fail Fault { line: at.first, problem } }
    if command is some(whole) { found.push(whole) }
  })

  found
}

const fetched = Command { instruction: 0x12, sent: [], received: [1, 2, 3], ending: :done }

test "a response that comes in parts is one command" {
  expect commands(["> 8012000002", "< 0102 6101", "> 00C0000001", "< 03 9000"]) == [fetched]
}

test "a retry with a corrected length is the same command" {
  expect commands(["> 8012000009", "< 6C03", "> 8012000003", "< 010203 9000"]) == [fetched]
  expect commands([
    "> 8012000002", "< 0102 6100", "> 00C0000000", "< 6C01", "> 00C0000001", "< 03 9000",
  ]) == [fetched]
}

test "the same request again, with no correction, is a new command" {
  expect commands(["> 8012000003", "< 010203 9000", "> 8012000003", "< 010203 9000"])
    == [fetched, fetched]
}

test "a chain's parts are one command, which ends as its last part does" {
  expect commands(["> 9014000002 0102", "< 9000", "> 8014000001 03", "< 9105"])
    == [Command { instruction: 0x14, sent: [1, 2, 3], received: [], ending: :prompt_pending }]
}

test "a refusal ends a chain, and leaves nothing behind" {
  expect commands(["> 9014000001 01", "< 6F00", "> 8012000003", "< 010203 9000"])
    == [Command { instruction: 0x14, sent: [1], received: [], ending: :refused(0x6f00) }, fetched]
}

test "the phone has to do what the status says" {
  expect commands(["> 9014000001 01", "< 9000", "> 80C2000001 02", "< 9000"]) fails Fault {
    line: 3,
    problem: :broken_chain,
  }

  expect commands(["> 8012000001", "< 01 6101", "> 8012000001", "< 02 9000"]) fails Fault {
    line: 3,
    problem: :rest_not_fetched,
  }

  expect commands(["> 00C0000001", "< 01 9000"]) fails Fault { line: 1, problem: :nothing_to_get }
  expect commands([
    "> 8012000009",
    "< 6C03",
    each("> 8012000004", "> 80F2000003"),
    "< 9000",
  ]) fails Fault { line: 3, problem: :bad_retry }
}

test "the status has to fit the request" {
  expect commands(["> 9014000001 01", "< 6101"]) fails Fault { line: 1, problem: :early_reply }
  expect commands(["> 8014000001 01", "< 6C02"]) fails Fault { line: 1, problem: :bad_correction }
  expect commands(["> 8012000001", "< 01 6C02"]) fails Fault { line: 1, problem: :bad_correction }
}
