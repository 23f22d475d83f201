# Notes

## Rules that must always hold
README.md's limits say where these stop.

1. No sector is ever written twice.
2. An earlier session always reads as it did, whichever release burned it.
3. An unfinished session is ignored, and no later burn changes whether it counts as complete. A session
   that was reported as burned is never lost. It and every session that it was built on survive a power
   cut, whatever failed before, and no one lost sector makes it count as unfinished or gives its number
   to another.
4. Losing just the label, or one of a session's last two sectors, loses no session and no file. `list`,
   `cat`, `extract` and `sessions` give the same answers.
5. The preview names exactly the sectors that the burn takes, and a session is refused before burning
   unless its data, directories and closing table all fit.
6. A session holds only what changed. A correction rewrites no directory, and any other change rewrites
   only the directories whose own entries changed. A file's bytes aren't burned twice in a session, or
   at all if a complete session can still read them.
7. Every file reads back exactly the bytes that it was given, even if another has the same size and
   checksum. It never gets a damaged copy, or one from an unfinished or withdrawn session. Correcting,
   moving or removing a file changes no other that shares its bytes, in any session.
8. The newest complete session is found in a few reads, however much is on the disc. That's two if
   nothing is damaged or unfinished.
9. A copy never changes DISC, whatever its name. After one that succeeds, every session that reads from
   DISC reads the same from BACKUP, with the same number and date. A copy that has printed its line
   survives a power cut, unless an earlier sync of BACKUP failed and left no mark.
10. Whatever the names, `extract` writes each intact file or reports leaving it out.
11. An empty path, or an option in a path's place, burns nothing.

## Other rules
### The disc
- A label is damaged if its checksum or kind is wrong. One that's intact is believed, so no command
  opens an image whose label is of another format, or gives fewer sectors than the image has.
- Each file that's burned starts in a sector of its own, and an empty one takes none.
- Any intact bytes that a complete session's table leads to count as a copy, even if damage has taken
  their name, or they're a directory's record.
- A disc keeps only names and contents, with no modes, owners or times. Names are compared exactly.

### Changes
- Changes that leave every name and file as it was burn no session, and exit with 0. A file that's
  removed and then added, mirrored or restored again counts as new, so its directory is rewritten.
- `--add` and `--move` make any directories that are missing above their path. `--correct` needs its
  path to exist, and never removes a file that the source folder lacks.
- `--mirror` and `--restore` rebuild a directory at or below their target whose record is damaged.
- `--restore` reads all of FROM, so damage there stops it even if it would change nothing.
- `--move`'s FROM counts as an option only if it's `-h` or starts with two dashes.
- A link that's named as SOURCE is followed. A link inside a folder, a special file or the disc's own
  image refuses the session.
- `preview --list` compares what each path holds before and after, however it got there. So two files
  that swap names are `changed`, and one that's removed and put back as it was has no line.
- What's below a damaged directory is unknown, so `preview --list` has no `removed` lines for it. It
  says so on standard error, and exits as the preview would.

### Burning
- Every command waits for a burn that's under way on its disc. A burn doesn't wait for a long read.
- An unfinished session's sectors stay spent, and the next session takes its number.
- A source that changes during a burn leaves the session unfinished, and no more of it is burned. One
  that takes no data sectors isn't read again, and keeps the bytes that it had when it was compared.
- If a session can't be withdrawn, because that fails too or the disc is full, the message says that it
  may seem complete, and that the host may lose it.

### Reading
- `sessions` gives a session's sectors as they were planned. If its last was never written, the next
  burn starts there, and both ranges have that sector.
- `extract` reports and leaves out a file or a whole directory that's damaged or whose name the host
  won't take, and copies the rest. `list` and `sessions` also go on past damage, and say how much they
  left out.
- An `extract` that's killed leaves no part of a file under its own name. It may leave one as
  `.extracting-…~`, at the top of the folder.

### Copying
- `copy` compares every sector that BACKUP has before it burns any. A sector that was cut short is the
  same as one that has zeros for the rest.
- A copy takes DISC as it was when it was opened, and doesn't hold up burns to it. It counts as a burn
  on BACKUP.
- An interrupted copy leaves BACKUP with whole sessions and perhaps an unfinished one. The next copy
  goes on from there, unless a sector was torn.
