// A directory gives each of its names a virtual number. It holds no address, size or parent, so it
// stays valid when it moves, and when anything below it is corrected.
must only panic explicitly

import cursor
import leb128
import ./failures { Damage }
import ./redirections
import ./redirections { Number }

// A name can't lead out of its directory, here or on the host.
pub type Name = Text where is_name(it)

pub fn is_name(text: Str) -> Bool {
  not text.is_empty() and text != "." and text != ".." and not text.has('/') and not text.has(0)
}

pub table Kind | code: u8 {
  file         | 'f'
  directory    | 'd'
}

pub data Entry { kind: Kind, number: Number }

pub type Directory = Map<Name, Entry>

pub const root = Entry { kind: :directory, number: redirections.root }

// The entries are in order of name, so two directories are equal just when their records are.
pub fn encode(directory: Directory) -> List<u8> {
  var record = List<u8>()
  for item in directory.entry_list().sorted_by(item => item.key[..]) {
    record.push(item.value.kind.code)
    leb128.put(edit record, u64(item.value.number))
    cursor.put_length_prefixed(edit record, item.key)
  }

  record
}

pub fn decode(record: [u8]) -> Directory {
  var directory = Map<Name, Entry>(), input = cursor.new(record), previous: Str = ""
  while not input.is_at_end() {
    (name, entry) = (read_entry(edit input) catch _ { none }) else fail Damage.bad_directory
    if name <= previous { fail Damage.bad_directory }
    directory[Name.of(name) else fail Damage.bad_directory] = entry
    previous = name
  }

  directory
}

fn read_entry(edit input: cursor.Cursor) -> (Str, Entry)? {
  code = input.u8()
  kind = try Kind.all.first_where(candidate => candidate.code == code)
  number = try Number.of(input.varint_size())
  (try input.length_prefixed().utf8(), Entry { kind, number })
}
