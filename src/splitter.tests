import ./joiner { Command, Joiner }
import ./trace

fn joined(exchanges: [Exchange]) -> List<Command> {
  var joiner = Joiner(), found = List<Command>()
  trace.each_exchange(trace.write(exchanges), (pair, _) => {
    if (joiner.add(pair) catch _ { panic("it broke the protocol") }) is some(whole) {
      found.push(whole)
    }
  })

  found
}

test "a long command goes in a chain" {
  expect trace.write(send(:envelope, [0xa, 0xb, 0xc], :prompt_pending(9), 2))
    == "> 90 C2 00 00 02 0A 0B\n< 90 00\n> 80 C2 00 00 01 0C\n< 91 09\n"
  expect trace.write(send(:envelope, [0xa, 0xb], :done, 2)) == "> 80 C2 00 00 02 0A 0B\n< 90 00\n"
  expect trace.write(send(:status, [], :done, 2)) == "> 80 F2 00 00 02\n< 90 00\n"
}

test "a long prompt is fetched in parts" {
  expect trace.write(fetch([0xa, 0xb, 0xc], 2))
    == "> 80 12 00 00 02\n< 0A 0B 61 01\n> 00 C0 00 00 01\n< 0C 90 00\n"
  expect fetch(List.filled(511, u8(0)), 255).map(pair => pair.reply.status)
    == [:more(0), :more(1), :done]
}

test "the joiner puts back what was split" (first: u8, rest: List<u8>, buffer: Buffer) {
  data = concat([[first], rest])
  expect joined(send(:envelope, data, :prompt_pending(1), buffer))
    == [Command { instruction: 0xc2, sent: data, received: [], ending: :prompt_pending }]
  expect joined(fetch(data, buffer))
    == [Command { instruction: 0x12, sent: [], received: data, ending: :done }]
}
