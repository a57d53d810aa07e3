import ./helpers { hex }

fn read_hex(text: Str) -> (Details, Response) { read(hex(text), is_prompt_hidden: true) }

test "a response has the prompt's details, a result, and perhaps an item or a text" {
  expect read_hex("8103052400 82028281 830100 900102")
    == (Details { number: 5, kind: 0x24, qualifier: 0 }, Response { item_id: 2 })
  expect read_hex("8103052300 830104 8D03043530").1 == Response { entry: Entry { text: "50" } }
  expect read_hex("8103052300 830111").1 == Response { declined: :back }
  expect read_hex("8103052300 83023A01").1 == Response { declined: :unable }
}

test "every result means what README.md says" {
  for code in 0..=0xff {
    expected: Reason? = match code {
      0x00..=0x0f => none
      0x10 => :cancel
      0x11 => :back
      0x12 => :timeout
      0x13 => :help
      else => :unable
    }

    expect read_hex("8103052100 8301 {code.hex(2)}").1.declined == expected
  }
}

test "a malformed response is refused" {
  expect read_hex("830100") fails :bad_details
  expect read_hex("8103052400 8300") fails :no_outcome
  expect read_hex("8103052400 830100 90020102") fails :bad_item_id
}

test "only a menu selection opens an item" {
  expect read_selection(hex("D307 82020181 900103")) == 3
  expect read_selection(hex("D309 82020181 900103 9500")) is none
  expect read_selection(hex("D603 990104")) is none
  expect read_selection(hex("D304 82020181")) fails :bad_item_id
}

test "any response reads back as it was written" (details: Details, response: Response, id: u8) {
  entry = response.entry.map(given => Entry { text: given.text })
  expect read(write(details, response), is_prompt_hidden: true)
    == (details, Response { ..response, entry })
  expect read_selection(write_selection(id)) == id
}
