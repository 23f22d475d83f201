// What each command does and prints.
import file_details
import io
import printf
import time
import unicode
import ./access
import ./backups
import ./burner
import ./change { Change }
import ./copier
import ./differences
import ./draft { Draft }
import ./drive
import ./extraction
import ./failures { Damage, Incomplete, Refusal }
import ./location
import ./planner
import ./session
import ./session { BurnedNumber }
import ./volume { Found, Volume }

fn open_volume(path: Path, number: BurnedNumber?) -> Volume {
  var disc = access.to_browse(path)
  wanted = number else return volume.newest(disc)
  found = session.numbered(edit disc, wanted)
  Volume.new(disc, found)
}

fn describe(usage: session.Usage) -> Text {
  parts = "{usage.data} data, {usage.directories} directory, {usage.table} table"
  "{usage.total().with_noun("sector")} ({parts})"
}

const nothing_to_burn = "nothing has changed, so there's no session to burn"

fn listed_path(found: Found) -> Text {
  printf.replace_control_chars(found.path) + if found.entry.kind is :directory { "/" } else { "" }
}

fn warn(found: Found, why: Str) {
  io.print_error("wov: {printf.replace_control_chars(found.path)}: {why}")
}

fn print_differences(edit draft: Draft) {
  differing = differences.of(edit draft)
  for found in differing.unread { warn(found, "it's damaged, so what it held isn't listed") }
  for found in differing.removed { Console.print("removed {listed_path(found)}") }
  for found in differing.added { Console.print("added {listed_path(found)}") }
  for found in differing.changed { Console.print("changed {listed_path(found)}") }
}

pub fn preview(path: Path, changes: [Change], lists_paths: Bool = false) {
  var draft = Draft.of(access.to_measure(path), changes)
  if lists_paths { print_differences(edit draft) }
  plan = planner.plan(edit draft) else return Console.print(nothing_to_burn)
  Console.print("session {plan.follows.number + 1} needs {describe(plan.usage())}")
  burner.check_room(draft.base.disc, plan)
  left = draft.base.disc.free() - plan.usage().total()
  Console.print("it fits, and would leave {left.with_commas()}")
}

pub fn burn(path: Path, changes: [Change]) {
  var draft = Draft.of(access.to_burn(path), changes)
  plan = planner.plan(edit draft) else return Console.print(nothing_to_burn)
  burner.burn(edit draft.base.disc, plan, Clock.now())
  left = draft.base.disc.free().with_commas()
  Console.print("session {plan.follows.number + 1} took {describe(plan.usage())}, leaving {left}")
}

pub fn back_up(path: Path, backup_path: Path) {
  // The discs are opened only by `open_pair`, so its claims hold for the whole command.
  claim never uses files except [backups.open_pair, copier.update]
  claim before backups.open_pair(from, to) { from == path and to == backup_path }
  claim before io.open_to_write(opened, _, _) { opened == backup_path }
  claim before io.save_new(made, _, _) { made == backup_path }

  claim before Console.print(_) {
    copier.is_synced() and io.sync_parent(backup_path) returned _
  }

  var (disc, backup) = backups.open_pair(path, backup_path)
  copied = copier.update(edit disc, edit backup)
  Console.print("copied {copied.with_noun("sector")}, leaving {backup.free().with_commas()}")
}

pub fn cat(path: Path, wanted: Str, number: BurnedNumber?) {
  var opened = open_volume(path, number)
  file = location.parse(wanted)
  entry = opened.find(file)
  if entry.kind is :directory { fail Refusal.not_file(file.text()) }
  place = opened.span_of(entry.number)
  io.with_stdout(add => opened.each_chunk(place, add))
}

// Returns all that's below a directory, or else just the file, by its own name.
fn contents(edit opened: Volume, wanted: Str) -> List<Found> {
  top = location.parse(wanted)
  entry = opened.find(top)
  if entry.kind is :directory { return opened.walk(entry.number) }
  [Found { path: top.names.last() else panic("the root is a directory"), entry }]
}

// Reports something that can't be listed or copied, and counts it.
fn leave_out(edit left_out: Incomplete, found: Found, why: Str) {
  warn(found, why)
  match found.entry.kind {
    :file => left_out.files += 1
    :directory => left_out.directories += 1
  }
}

pub fn list(path: Path, wanted: Str, number: BurnedNumber?) {
  var opened = open_volume(path, number), left_out = Incomplete {}
  for found in contents(edit opened, wanted) {
    list_one(edit opened, found) catch Damage(damage) {
      leave_out(edit left_out, found, damage.text())
    }
  }

  if left_out != (Incomplete {}) { fail left_out }
}

fn list_one(edit opened: Volume, found: Found) {
  if found.damage is some(damage) { fail damage }
  size = match found.entry.kind {
    :file => "{opened.span_of(found.entry.number).size}"
    :directory => "-"
  }

  Console.print("{size.pad_start(10)}  {listed_path(found)}")
}

pub fn extract(path: Path, out: Path, wanted: Str, number: BurnedNumber?) {
  // Nothing that's been extracted is removed or replaced. A save could do that, since it clears
  // away whatever has its temporary name.
  claim before io.Folder.remove(_, removed, _) {
    last io.Folder.stage_with(at: staged) returned _ and staged == removed
  }

  claim never uses files except [
    files.read,
    drive.open_to_read,
    file_details.make_folder,
    io.Folder.open_to_edit,
    io.Folder.make_folders,
    io.Folder.stage_with,
    io.Folder.rename_new,
    io.Folder.remove,
    io.Folder.sync_tree,
  ]

  var opened = open_volume(path, number), left_out = Incomplete {}
  everything = contents(edit opened, wanted)
  extraction.write(edit opened, everything, out, (found, why) => {
    leave_out(edit left_out, found, why)
  })

  if left_out != (Incomplete {}) { fail left_out }
}

pub fn status(path: Path) {
  claim never uses files except [files.read, io.File.lock, io.File.unlock, io.File.sync]

  // A third line counts the sectors after the newest complete session, if there are any.
  claim every stored: List<u8> {
    every history: List<session.Session> {
      used = (stored.size + 4095) / 4096
      if succeeds
          and io.holds(path.display(), stored)
          and session.is_history(history, stored, used) {
        unfinished = max(used - (history[history.size - 1].closing + 1), 0)
        lines = Console.print.calls.map(call => call.args.t)
        lines.size == (if unfinished == 0 { 2 } else { 3 })
          and (unfinished == 0
            or lines[2] == "unfinished: {unfinished.with_noun("sector")}, ignored")
      }
    }
  }

  var disc = access.to_measure(path)
  newest = session.newest(edit disc)
  ignored = disc.used - 1 - newest.closing
  Console.print("sectors: {disc.capacity()} in all, {disc.used} used, {disc.free()} free")
  Console.print("sessions: {newest.number}, found in {disc.sectors_read.with_noun("read")}")
  if ignored > 0 {
    Console.print("unfinished: {ignored.with_noun("sector")}, ignored")
  }
}

pub fn sessions(path: Path) {
  var disc = access.to_browse(path)
  var rows: List<List<Text>> = [["session", "burned", "sectors", "data", "directory", "table"]]
  listing = session.all(edit disc)
  for closed in listing.sessions {
    session.Summary { burned_at, usage, .. } = closed.summary
    rows.push([
      "{closed.number}",
      "{time.date(burned_at)} {time.time_of_day(burned_at)} UTC",
      "{closed.closing + 1 - usage.total()}-{closed.closing}",
      "{usage.data}",
      "{usage.directories}",
      "{usage.table}",
    ])
  }

  io.write_stdout(unicode.format_table(rows, [:right, :left, :right, :right, :right, :right]))
  if listing.damaged > 0 { fail Incomplete { sessions: listing.damaged } }
}
