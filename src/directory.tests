test "a directory reads back" (entries: List<(Text, Entry)>) {
  var directory = Map<Name, Entry>()
  for (text, entry) in entries {
    if Name.of(text) is some(name) { directory[name] = entry }
  }

  expect decode(encode(directory)) == directory
}

test "a record has its names in order" {
  var directory = Map<Name, Entry>()
  directory["b"] = Entry { kind: :file, number: 1 }
  directory["a"] = Entry { kind: :directory, number: 300 }
  expect encode(directory) == ['d', 0xac, 2, 1, 'a', 'f', 1, 1, 'b']
}

test "a name that could lead out of a folder is damage" {
  var record: List<u8> = ['f', 1]
  cursor.put_length_prefixed(edit record, each("", ".", "..", "a/b", "/", "a\0").bytes)
  expect decode(record) fails :bad_directory
}

test "a record that's cut short, repeats a name or has an unknown kind is damage" {
  expect decode(['f', 1, 2, 'a']) fails :bad_directory
  expect decode(['f', 1, 1, 'a', 'f', 2, 1, 'a']) fails :bad_directory
  expect decode(['x', 1, 1, 'a']) fails :bad_directory
}

test "any bytes are either a directory or damage" (record: List<u8>) {
  _ = decode(record) catch :bad_directory { return }
}
