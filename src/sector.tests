fn sealed(address: Address, tag: Tag) -> List<u8> {
  var raw = List.filled_by(size, i => u8(i % 251))
  seal(edit raw, address, tag)
  raw
}

test "a tag reads back, and only at its own address" (address: Address, other: Address, tag: Tag) {
  raw = sealed(address, tag)
  expect tag_of(raw, address) == tag
  expect (tag_of(raw, other) is none) == (other != address)
}

test "a change to any byte is noticed" {
  var raw = sealed(7, Tag { kind: :closing, session: 2, previous: 3 })
  for at in 0..size {
    raw[at] ^= 0x10
    expect tag_of(raw, 7) is none
    raw[at] ^= 0x10
  }
}

test "a sector that was cut short isn't made whole by zeros" (address: Address, tag: Tag) {
  var raw = sealed(address, tag)
  for kept in reverse payload_size..size {
    raw[kept] = 0
    expect tag_of(raw[..kept], address) is none and tag_of(raw, address) is none
  }
}

expect tag_of(List.filled(size, u8(0)), 0) is none
expect [0, 1, 4080, 4081].map(bytes => count_for(bytes)) == [0, 1, 1, 2]
