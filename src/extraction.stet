// Writes a session's files to a folder on the host.
import codec
import file_details
import io
import ./failures { Damage }
import ./volume { Found, Volume }

// The folder has to be new, so that nothing is replaced. Whatever is damaged, or has a name that
// the host won't take, goes to `leave_out` with the reason, so that the rest is still recovered.
pub fn write(edit opened: Volume, everything: [Found], out: Path, leave_out: fn(Found, Str)) {
  file_details.make_folder(out, 0x1ff)
  folder = io.Folder.open_to_edit(out)
  var skipped: Text? = none  // What's below a directory comes just after it.
  for found in everything {
    if skipped is some(prefix) and found.path.starts_with(prefix) { continue }
    write_one(edit opened, found, folder) catch failure {
      why = match failure {
        Damage(damage) => damage.text()
        io.Error { reason: :invalid | :exists, .. } => "the host can't make a file of this name"
        io.Error(error) => fail error
      }

      leave_out(found, why)
      skipped = "{found.path}/"
    }
  }

  folder.sync_tree()
}

fn write_one(edit opened: Volume, found: Found, folder: io.Folder) {
  if found.damage is some(damage) { fail damage }

  // Two names may be the same to a host that ignores case.
  if folder.exists(found.path) { fail folder.error(found.path, :exists) }
  if found.entry.kind is :directory { return folder.make_folders(found.path, durable: false) }
  place = opened.span_of(found.entry.number)

  // A file gets its own name only once it's whole, and neither step can replace another.
  staged = ".extracting-{codec.hex(Random.bytes(16))}~"
  folder.stage_with(found.path, at: staged, durable: false, add => opened.each_chunk(place, add))
  folder.rename_new(staged, found.path, durable: false) catch failure {
    folder.remove(staged, durable: false)
    fail failure
  }
}
