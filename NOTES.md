# Notes

## Rules that must always hold
1. No sector is ever written twice.
2. An earlier session always reads as it did.
3. An unfinished session is ignored, and a session that was reported as burned is never lost. It and
   every session that it was built on survive a power cut, whatever failed before.
4. A session is refused before burning unless its data, directories and closing table all fit.
5. The preview names exactly the sectors that the burn takes.
6. A session holds only what changed. A correction rewrites no directory, and any other change
   rewrites only the directories whose own entries changed.
7. The newest complete session is found in a few reads, however much is on the disc. That's two if
   nothing is damaged or unfinished.
8. No one lost sector makes a burned session count as unfinished, or gives its number to another.
   Losing either of its last two changes no answer of `list`, `cat`, `extract` or `sessions`.
9. Later burns never change whether an interrupted one counts as complete.
10. The first release's discs read as they did, and take new sessions. The sessions that it burned
    keep their old risks under rules 3 and 8.
11. Every file reads back exactly the bytes that it was given, even if another has the same size and
    checksum.
12. Files that share bytes stay separate. Correcting, moving or removing one changes no other, in any
    session.
13. A session burns no file's bytes that a complete session can still read, and none twice. It never
    reuses a damaged copy, or anything from an unfinished or withdrawn session.
14. After a copy that succeeds, every session that reads from DISC reads the same from BACKUP, with the
    same number and date. A copy that has printed its line survives a power cut, unless an earlier sync
    of BACKUP failed and left no mark. Such a backup has to be replaced.
15. A copy never changes DISC, whatever its name.
16. Damage to the label alone loses no session and no file.
17. Whatever the names, `extract` writes each intact file or reports leaving it out.
18. An empty path, or an option in a path's place, burns nothing.

## Other rules
- A disc has 175,000 sectors unless `--sectors` says otherwise, and its label takes one.
- A label is damaged if its checksum or kind is wrong. One that's intact is believed, so no command
  opens an image whose label is of another format, or gives fewer sectors than the image has.
- Each file that's burned starts in a sector of its own, and an empty one takes none.
- Any intact bytes that a complete session's table leads to count as a copy, even if damage has taken
  their name, or they're a directory's record.
- An unfinished session's sectors stay spent, and the next session takes its number.
- A burn that's interrupted counts as complete once its spare is whole, unless it's withdrawn.
- If the last intact sector is a spare, the next burn repeats it, as one more table sector of its own.
  That's so after a damaged last sector too, which can't be told from an interrupted burn's.
- `sessions` gives a session's sectors as they were planned. If its last was never written, the next
  burn starts there, and both ranges have that sector.
- Changes that leave every name and file as it was burn no session, and exit with 0. A file that's
  removed and then added, mirrored or restored again counts as new, so its directory is rewritten.
- `preview --list` compares what each path holds before and after, however it got there. So two files
  that swap names are `changed`, and one that's removed and put back as it was has no line.
- What's below a damaged directory is unknown, so `preview --list` has no `removed` lines for it. It
  says so on standard error, and exits as the preview would.
- `--mirror` and `--restore` rebuild a directory at or below their target whose record is damaged.
- `--restore` reads all of FROM, so damage there stops it even if it would change nothing.
- `--add` and `--move` make any directories that are missing above their path. `--correct` needs its
  path to exist, and never removes a file that the source folder lacks.
- A file can't be added at, moved to or restored to a path that ends in a slash, even `/`. Any other
  slash at either end of a path on the disc makes no difference.
- `--move`'s FROM counts as an option, under rule 18, if it's `-h` or starts with two dashes. So
  `--move -x y` moves `-x`.
- A disc keeps only names and contents, with no modes, owners or times. Names are compared exactly.
- A link that's named as SOURCE is followed. A link inside a folder, a special file or the disc's own
  image refuses the session.
- A source that changes during a burn leaves the session unfinished, and no more of it is burned. One
  that takes no data sectors isn't read again, and keeps the bytes that it had when it was compared.
- If the host fails to save a session's spare or closing sector, two more sectors are burned to
  withdraw it, or one if that's all there is. If that fails, or the disc is full, the message says
  that the session may seem complete, and that the host may lose it.
- Every command waits for a burn that's under way on its disc. A burn doesn't wait for a long read.
- `extract` needs a folder that doesn't exist yet. It reports and leaves out a file or a whole
  directory that's damaged or whose name the host won't take, and copies the rest.
- An `extract` that's killed leaves no part of a file under its own name. It may leave one as
  `.extracting-…~`, at the top of the folder.
- `list` and `sessions` also go on past damage, and say how much they left out.
- `copy` compares every sector that BACKUP has before it burns any. A sector that was cut short is the
  same as one that has zeros for the rest.
- A copy takes DISC as it was when it was opened, and doesn't hold up burns to it. It counts as a burn
  on BACKUP.
- An interrupted copy leaves BACKUP with whole sessions and perhaps an unfinished one. The next copy
  goes on from there, unless a sector was torn.
- If the host fails to save what a copy wrote, one more sector is spent to mark BACKUP, if there's
  room. Later copies refuse it, since its sectors may read back and still be lost.
