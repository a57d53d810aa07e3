import ./helpers { UnpaddedPrompt, hex }

fn prompt_of(inner: Str) -> Prompt { read(hex("D0 {hex(inner).size.hex(2)} {inner}")).prompt }

test "a menu keeps its items' numbers and order" {
  bytes = hex("D0 17 8103072400 82028182 8502546F 8F03094D65 8F03024D61")
  items = [Item { id: 9, label: "Me" }, Item { id: 2, label: "Ma" }]
  expect read(bytes) == Fetched {
    details: Details { number: 7, kind: 0x24, qualifier: 0 },
    prompt: :menu(Menu { title: "To", items }),
  }
}

test "one empty item makes a menu without items" {
  expect prompt_of("8103012500 8500 8F00") == :main_menu(Menu { title: "", items: [] })
}

test "a question's qualifier says if it's hidden and if it takes only digits" {
  pin = Question {
    text: "PIN",
    is_hidden: true,
    is_digits_only: true,
    min_length: 4,
    max_length: 6,
  }

  expect prompt_of("8103012304 8D040450494E 91020406") == :question(pin)
  expect prompt_of("8103012301 8D040450494E 91020406")
    == :question(Question { ..pin, is_hidden: false, is_digits_only: false })
}

test "unknown fields are skipped, and an unknown prompt keeps only its title" {
  expect prompt_of("8103012180 8D03044869 9E020001") == :notice("Hi")
  expect prompt_of("8103011300 85024869 8B0431323334") == :other(0x13, "Hi")
}

test "a malformed prompt is refused" {
  expect read([]) fails :not_a_prompt
  expect prompt_of("81020121") fails :bad_details
  expect prompt_of("8103012100") fails :no_text
  expect prompt_of("8103012300 8D00") fails :bad_range
  expect prompt_of("8103012400") fails :empty_menu
  expect prompt_of("8103012400 8F020141 8F00") fails :bad_item
  expect prompt_of("8103012400 8F020141 8F020142") fails :repeated_item
}

test "any prompt reads back as it was written" (prompt: UnpaddedPrompt, number: u8) {
  fetched = Fetched { details: prompt.details(number), prompt }
  expect read(write(fetched.details, prompt)) == fetched
}

test "the longest notice that fits, and one that doesn't" {
  details = Prompt.notice("").details(1)
  longest = Fetched { details, prompt: :notice("a".repeat(65_521)) }
  expect read(write(details, longest.prompt)) == longest
  expect write(details, :notice("a".repeat(65_522))) fails :too_long
}
