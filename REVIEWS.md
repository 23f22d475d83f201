# Reviews

## 2027-01-07, at 228fa90
One bug, of speed. No wrong answer, lost data or panic was seen, beyond the gaps listed below.

**Tried**, all on the built program:
- About 2,100 random histories of 25 burns, against a separate model. They had all six changes,
  `preview --list`, reuse, copies, full discs, damage, torn sectors, and kills and errors at writes and
  syncs (by `strace`). Power cuts weren't tried, so a failed sync never really lost a sector.
- `copy` through links and odd paths, from a pipe, with its arguments swapped, onto a file that's
  replaced meanwhile, and of the first release's disc, a full disc, and the least and most capacity.
- Odd and 255-byte names, folders 900 deep, a disc inside a disc, 150,000 files and 20,000 changes.

### Bug
1. **Restoring many files by name from one large directory takes minutes.**

       mkdir art; seq 100000 249999 | split -l 1 -d -a 6 - art/
       wov new d; wov burn d --add art art
       wov burn d $(seq -f '--remove art/%06g' 0 19999)
       wov preview d $(seq -f 'art/%06g' 0 19999 | sed 's/.*/--restore 1 & &/')

   That should take seconds: a session of the same files is previewed in 2 s from 20,000 `--add`s, and
   in 0.3 s from `--restore 1 art art`, which would also undo any other change there. It gave the right
   answer after 126 s. It takes a large job to notice: among 50,000 files, 1,000 restores took 2 s, and
   10,000 took 23 s.

### For the owner to decide
Each was seen. README.md or NOTES.md names all but the last two. Worst first:
- **`copy` doesn't warn of damage that it copies.** Burn a file, damage its sector, and copy. It prints
  `copied 5 sectors` and exits with 0, and neither disc can read the file. A warning could come while
  the source is still there to burn again.
- **A refusal can blame a backup that has the only good copy.** Burn `a`, burn `b`, copy, and damage
  sector 1 of BACKUP and sector 6 of DISC. It says only `sector 1 is damaged on the backup… Copy to a new
  one`. That new copy succeeds, and `b` then reads only from the old backup. README.md says to keep that
  one, but the message doesn't.
- **A disc that loses its last two sectors goes back a session.** After `truncate -s -8192`, `cat` gives
  the file from before its correction and exits with 0, and the next burn reuses the number. `copy`
  says `the backup isn't an earlier copy of the disc`, though the backup is the good one.
- **A failed sync of BACKUP can be forgotten.** If it was the last sector's, or the copy was killed and
  the next one's first sync of it failed, a later copy exits with 0. In the second case the only
  message was `the system reported an error`, with no advice to replace the backup.
- **A source that's edited during a burn, and keeps its size and time, changes its twins.** With `x` and
  `y` identical and only `x` edited, `y` read back with `x`'s new bytes.
- **One damaged sector can reach far.** In the table, it stopped `extract` and `--mirror`. In shared
  bytes, it spoiled both files, and correcting one left the other damaged. On either disc, it ends
  updates of that backup.
- **A withdrawn session can come back**, on a backup that ends at its spare, or on a disc that loses
  both sectors of the withdrawal.
- **One damaged byte in the label loses the whole disc.** `sessions`, `extract` and `copy` exit with 3,
  though every session is intact, and there's no way to recover it.
- **An option is taken for a missing second path.** `burn d --move a --help` burns a session that
  renames `a` to `--help`, though `--remove --list` is refused.

## 2027-01-07, at d482d2c
A second look at the same code, where the first didn't go. One new bug, which needs a rare file name.
The bug above is still open.

**Tried**, all on the built program:
- 1,500 random histories of burns and copies, with kills, failed writes, failed syncs and imitated power
  cuts. 964 of the cuts dropped or tore sectors that `strace` showed to be unsynced, or whose sync had
  failed. No reported session was lost or changed. A backup was replaced after a failed sync, as
  README.md says.
- Six burners beside three chains of copies (360 sessions), and two discs copied onto each other at once.
- Errors at reads, locks and the first sync, a limit on file size, and closed or full outputs.
- Names that aren't UTF-8 or are those of `wov`'s temporary files, empty arguments, and changes to a
  damaged directory.
- 50,000 directories, 20,000 mirrors or moves at once, and 600 files of 1 MB that differ only at the
  end. Each took under 6 s.

### Bug
1. **`extract` can leave out an intact file, say nothing and exit with 0.**

       mkdir art; echo whole > art/x; echo part > art/.x.af63f54c86021707.saving~
       wov new d; wov burn d --add art /
       wov extract d out; diff -r art out

   `out` should have both files, as `list` shows both and `cat` reads them. NOTES.md lets `extract`
   leave out only what's damaged or has a name that the host won't take, and it has to report that.
   `out` had just `x`.

   A killed `extract` leaves such a name behind. Killing one, fetching the missing file by `cat` and
   mirroring that folder gave the same result. So the file that's left out is most likely a leftover,
   and it's still on the disc.

   `copy` has a worse but far-fetched case. After `cp d .e.af63d84c8601e5c0.saving~`, the command
   `wov copy .e.af63d84c8601e5c0.saving~ e` made `e`, exited with 0 and deleted DISC, against rule 15.

### For the owner to decide
README.md and NOTES.md name none of these. The first two were seen only with errors that `strace`
injected. Worst first:
- **One sector that the host can't read stops a rescue.** With `EIO` at the first of three files' data,
  `extract` exits with 4 and recovers none, where a bad checksum loses just that file. `copy` stops
  too. At the last closing sector, it stops `cat`, though the spare is intact. The message is only
  `d: the system reported an error`, with no sector or path. A failing host disk may fail this way.
- **An intact disc can't be read from storage that has no sync.** Under
  `strace -f -e inject=fsync:error=EINVAL`, `cat`, `extract` and `copy` exit with 4, and say `the path
  or the operation is invalid`. With `EROFS`, `cat` works. Linux gives `EINVAL` for a file system with
  no sync, which should include a mounted ISO 9660 or SquashFS archive. No real mount was tried.
- **An empty PATH means the root.** `burn d --mirror art "$YEAR"`, with `YEAR` unset, burns a session
  without anything else that the disc had, and exits with 0. The earlier sessions still have it.
- **A private disc gets a backup that anyone can read.** DISC had mode 600, and its new BACKUP had 644.
