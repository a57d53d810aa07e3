import ./exchange { Header, Reply }

fn exchanges(trace: Str) -> List<(Exchange, Lines)> {
  var found = List<(Exchange, Lines)>()
  each_exchange(trace, (pair, lines) => found.push((pair, lines)))
  found
}

fn only_exchange(trace: Str) -> Exchange { exchanges(trace)[0].0 }

test "comments, blank lines, case, spacing and line endings don't matter" {
  found = exchanges("\u{feff}# a trace\r\n\r\n  >8012 0000 02  # fetch\r\n\n< d0 00 90 00")
  request = Request { header: Header { class: 0x80, instruction: 0x12 }, body: :asks(2) }
  reply = Reply { data: [0xd0, 0], status: :done }
  expect found == [(Exchange { request, reply }, Lines { first: 3, last: 5 })]
}

test "the chaining bit marks a part, and isn't in the header" {
  expect only_exchange("> 90 14 00 00 01 AA\n< 90 00").request
    == Request { header: Header { class: 0x80, instruction: 0x14 }, body: :sends_part([0xaa]) }
}

test "each kind of status" {
  expect only_exchange("> 80 F2 00 00 00\n< 91 2A").reply.status == :prompt_pending(42)
  expect only_exchange("> 80 F2 00 00 00\n< 61 05").reply.status == :more(5)
  expect only_exchange("> A0 F2 00 00 00\n< 9F 05").reply.status == :more(5)
  expect only_exchange("> 80 F2 00 00 00\n< 6C 07").reply.status == :wrong_length(7)
  expect only_exchange("> 80 F2 00 00 00\n< 93 00").reply.status == :refused(0x9300)
}

test "every pair of bytes is the status that README.md says, or isn't one" {
  request = Request { header: Header { class: 0x80, instruction: 0xf2 }, body: :asks(0) }
  for code in 0..=0xffff {
    [first, count] = u16(code).be_bytes()
    expected: exchange.Status? = match code {
      0x9000 => :done
      0x9100..=0x91ff => :prompt_pending(count)
      0x6100..=0x61ff | 0x9f00..=0x9fff => :more(count)
      0x6c00..=0x6cff => :wrong_length(count)
      0x6200..=0x6fff | 0x9001..=0x9eff => :refused(u16(code))
      else => none
    }

    if expected is some(status) {
      reply = exchange.read_reply([first, count], request)
      expect reply.status == status
      expect exchange.read_reply(reply.bytes(), request) == reply
    } else {
      expect exchange.read_reply([first, count], request) fails :no_status
    }
  }
}

test "a length of 0 asks for 256 bytes" {
  expect only_exchange("> 80 12 00 00 00\n< {"AA".repeat(256)} 9000").reply.data.size == 256
  expect exchanges("> 80 12 00 00 00\n< {"AA".repeat(257)} 9000") fails Fault {
    line: 2,
    problem: :unwanted_data,
  }
}

test "the phone starts every exchange, and the SIM ends it" {
  poll = "> 80 F2 00 00 00\n"
  expect exchanges("< 90 00") fails Fault { line: 1, problem: :sim_spoke_first }
  expect exchanges("{poll}< 90 00\n< 91 05") fails Fault { line: 3, problem: :sim_spoke_first }
  expect exchanges("{poll}{poll}< 90 00") fails Fault { line: 1, problem: :no_reply }
  expect exchanges("\n{poll}") fails Fault { line: 2, problem: :no_reply }
}

test "a malformed message is reported with its line" {
  expect exchanges("80 F2") fails Fault { line: 1, problem: :no_direction }
  expect exchanges("> 8 0") fails Fault { line: 1, problem: :bad_hex }
  expect exchanges("> 80 F2 00 00") fails Fault { line: 1, problem: :short_request }
  expect exchanges("> 80 14 00 00 02 AA") fails Fault { line: 1, problem: :wrong_data_length }
  expect exchanges("> 90 14 00 00 00") fails Fault { line: 1, problem: :empty_part }
  expect exchanges("> 80 F2 00 00 00\n< 90") fails Fault { line: 2, problem: :no_status }
  expect exchanges("> 80 F2 00 00 00\n< 33 34") fails Fault { line: 2, problem: :no_status }
  expect exchanges("> 80 14 00 00 01 AA\n< BB 90 00") fails Fault {
    line: 2,
    problem: :unwanted_data,
  }
}
