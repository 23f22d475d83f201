test "a span reads back" (place: Span) {
  var bytes = List<u8>()
  put(edit bytes, place)
  var input = cursor.new(bytes)
  expect bytes.size == encoded_size and read(edit input) == place
}

test "a pack lays its records end to end" {
  var pack = Pack.new(2)
  expect pack.add("abc") == Span { at: 8160, size: 3 }
  expect pack.add("de") == Span { at: 8163, size: 2 }
  expect pack.bytes == "abcde".bytes
}
