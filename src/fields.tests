fn prefix_for(size: Size) -> List<u8> {
  var out = List<u8>()
  write(edit out, 0xd0, List.filled(size, u8(7)))
  copy out[..out.size - size]
}

test "a length takes the shortest form that holds it" {
  expect prefix_for(0) == [0xd0, 0]
  expect prefix_for(127) == [0xd0, 0x7f]
  expect prefix_for(128) == [0xd0, 0x81, 0x80]
  expect prefix_for(255) == [0xd0, 0x81, 0xff]
  expect prefix_for(256) == [0xd0, 0x82, 1, 0]
  expect prefix_for(65_535) == [0xd0, 0x82, 0xff, 0xff]
  expect prefix_for(65_536) fails :too_long
}

test "fields are found by tag, with or without the top bit" {
  bytes: List<u8> = [0x8f, 1, 0xaa, 0x7e, 0, 0x0f, 0x81, 1, 0xbb, 0x05, 0]
  found = read(bytes)
  expect found.all(:item).map(value => value[0]) == [0xaa, 0xbb]
  expect found.one(:title) is some([])
  expect found.one(:text) is none
  expect found.one(:item) fails :repeated_field
}

test "a field has to fit what holds it" {
  expect read([0x05]) fails :bad_length
  expect read([0x05, 0x80]) fails :bad_length
  expect read([0x05, 0x82, 1]) fails :bad_length
  expect read([0x05, 2, 0x41]) fails :cut_field
  expect read_outer([0xd0, 0, 0]) fails :trailing_bytes
}
