# wov

`wov` keeps a permanent record of a folder as it changes. It was written for a stamp bureau, which has
to be able to show each issue's artwork just as it stood on any day that it was recorded. It suits
anyone who wants an archive that can be added to and corrected, but never rewritten.

The record is kept on a *disc*, which is one file that behaves like a write-once disc. Each time that
you record something, `wov` *burns* a new *session* after the earlier ones. A session takes room only
for what has changed, and you can open any earlier one. Room is counted in *sectors* of about 4 KB.

## Recording an issue
Run these commands in order, from this folder. First build the program with `stet build -o wov`. Then
make some artwork and a blank disc.

    $ mkdir -p art/birds
    $ echo 'puffin, 1d' > art/birds/puffin.svg
    $ echo 'tern, 3d' > art/birds/tern.svg
    $ ./wov new island.disc --sectors 1000

`--mirror` is the everyday way to record an issue. It makes a directory on the disc, here /2027, hold
exactly what your folder does.

    $ ./wov burn island.disc --mirror art /2027
    session 1 took 6 sectors (2 data, 1 directory, 3 table), leaving 993

Later the puffin is revalued and the tern is dropped. Burned sectors can't be had back, so preview the
session before you burn it.

    $ echo 'puffin, 2d' > art/birds/puffin.svg
    $ rm art/birds/tern.svg
    $ ./wov preview island.disc --list --mirror art /2027
    removed 2027/birds/tern.svg
    changed 2027/birds/puffin.svg
    session 2 needs 5 sectors (1 data, 1 directory, 3 table)
    it fits, and would leave 988
    $ ./wov burn island.disc --mirror art /2027
    session 2 took 5 sectors (1 data, 1 directory, 3 table), leaving 988

The disc now shows the revised issue, and the first is still there to print or to copy out.

    $ ./wov list island.disc /2027
             -  birds/
            11  birds/puffin.svg
    $ ./wov cat island.disc /2027/birds/puffin.svg --session 1
    puffin, 1d
    $ ./wov extract island.disc first-issue /2027 --session 1

Finally, make a backup. The same command brings it up to date after later sessions.

    $ ./wov copy island.disc vault.disc
    copied 11 sectors, leaving 988

## Commands
| Command | What it does |
|-|-|
| `new DISC` | Makes a blank disc, of 175,000 sectors unless `--sectors` says otherwise. Its label takes one. |
| `burn DISC CHANGES` | Burns the changes as one session. |
| `preview DISC CHANGES` | Says how many sectors that would take. With `--list`, it first prints each path that would be `removed`, `added` or `changed`, even if the session doesn't fit. |
| `status DISC` | Shows the free space and the number of sessions. |
| `sessions DISC` | Lists the sessions, with their dates and sectors. |
| `list DISC [PATH]` | Lists the files, with their sizes. |
| `cat DISC PATH` | Prints a file. |
| `extract DISC FOLDER [PATH]` | Copies files to a folder that doesn't exist yet. |
| `copy DISC BACKUP` | Makes or updates a backup. |

`list`, `cat` and `extract` read the newest session, unless `--session N` names another.

`wov` exits with 1 if it refuses, 2 for a wrong command line, and 3 for a damaged disc or an incomplete
extraction. It exits with 4 for an error on the *host*, the computer that it runs on, such as a missing
source or a full disk. It may exit with 101 if its output can't be written, even after a session has
been burned.

### Changes
`preview` and `burn` take any number of these, which apply in order. If one is refused, nothing is
burned.

| Change | What it does |
|-|-|
| `--add SOURCE PATH` | Adds a file, or a folder's contents. It never replaces a file. |
| `--correct SOURCE PATH` | Replaces a file. Given a folder, it takes the files that are new or differ. |
| `--move FROM TO` | Moves or renames. TO is the whole new path, and has to be free. |
| `--remove PATH` | Removes a file, or a directory and all that's in it. |
| `--mirror SOURCE PATH` | Makes the directory PATH hold exactly what the folder SOURCE does. It adds, corrects and removes. |
| `--restore N FROM TO` | Makes TO exactly what the file or directory FROM was in session N. TO has to be missing or of FROM's kind, and none of FROM may be damaged. |

A file can't be added at, moved to or restored to a path that ends in a slash. Give its whole path.
Any other slash at either end of a path on the disc makes no difference. A change's path can't be
empty, so write `/` for the root. One that starts with a dash needs a slash before it, as in `/--help`.

A file takes no data sectors if any complete session has an intact copy of its bytes, under any name,
and identical files that are new in one session are burned once.

### Backups
`copy` makes BACKUP a sector-for-sector copy of DISC, with the same sessions, numbers and dates. It
makes BACKUP if that's missing, and otherwise burns just the sectors that it lacks. BACKUP is an
ordinary disc, and can take over. A copy is refused, with nothing burned, if the two are the same file,
if their capacities differ, or if BACKUP isn't blank or an earlier copy of DISC.

## What's proved, and what's only tested
These are the promises that you rely on. What's proved holds for every input, and what's tested has
been tried on many.

1. **No sector is written twice.** It's proved that the program writes to a disc only after all that
   was there when it was opened or has been written since, and within its capacity. Apart from making a
   blank disc and `extract`, it has no other way to change a file's contents. That commands which run at
   once take turns is only tested.
2. **A session that doesn't fit is refused.** It's proved that a planned session is refused for room
   exactly when its data, directories and closing table don't all fit, and that nothing is then written.
   A burn that succeeds is proved to take exactly the sectors that a preview of its plan works out.
3. **A session holds what you gave it.** It's proved that the new table leads each changed file to
   exactly its own bytes, even if they're shared with another file, and that whatever the changes didn't
   touch keeps its bytes. No checksum is trusted to say that two files are the same. Which files and
   names the changes call for is only tested, and so is the check that a restored file is intact.
4. **An earlier session reads as it did.** It's proved that on a well-formed disc a session is found by
   its number, whatever was burned later, and that its contents are never read from beyond its own end.
   That it then gives the same names and contents is only tested, against a model that keeps a whole
   copy of each session.
5. **An unfinished session is ignored, and a finished one lasts.** It's proved that on a well-formed
   disc the searches find just the complete sessions, and that `status` counts the sectors after the
   newest as unfinished. A burn is proved to have the host save the rest of a session before its end, and
   to succeed only once that's saved too. What survives a kill, a power cut or a disk error is only
   tested, with one at each write and sync.
6. **The newest session is found in a few reads.** This is proved. After the label it takes at most two,
   and one more for each damaged sector at the disc's end. Finding one by number takes at most two, one
   for each halving of the used sectors, and one for each damaged sector. If the session's last sector is
   lost, either search may take one more read, and another for each damaged sector.
7. **Damage isn't passed off as your artwork.** It's proved that each piece of a file that's read is the
   disc's own bytes, from intact sectors. Following a path and joining a long file's pieces are only
   tested.
8. **Damage elsewhere doesn't hide a session.** It's proved that however much of a well-formed disc is
   damaged, even its label, the searches find each session that still has one of its two endings (see
   "How it works"). Its files may still be lost, since sessions share sectors. That `list` and `extract`
   reach every file that can still be read is only tested. So is that the reading commands give the same
   answers without the label, or without one of a session's endings.
9. **A backup matches its disc.** It's proved that after a copy succeeds, the backup has the disc's
   capacity and every sector that followed its label when it was opened, and that `copy` prints its line
   only after having the host save all that it wrote. Damage is copied too, so this doesn't show that the
   files can be read. It's also proved that nothing is burned on a backup that's refused, and that `copy`
   opens only the backup for writing, once the host has said that it's another file. What an interrupted
   copy leaves, and that the next one finishes the job or refuses, are only tested.
10. **`extract` replaces nothing.** It's proved that it makes only names that are free, and removes
    nothing but a temporary file that it has just made. That it writes each intact file or reports
    leaving it out is only tested.
11. **A session takes room only for what changed.** This is only tested. The model says what has changed,
    and each session's sectors have to match that exactly.

The proofs go only so far:
- They suppose that the host reads back what was written, and that no other program changes the disc or
  a source meanwhile. No proof covers a crash.
- They're about the code that plans, burns, copies, searches and reads. Except where a promise names a
  command, it's only tested that the commands call that code rightly and print its answer.
- A sector is *intact* if its checksum and kind are valid, so damage that keeps its CRC-32C goes
  unnoticed.
- A disc is *well-formed* if it holds complete sessions that each have an intact ending, with any number
  of damaged sectors and unfinished attempts among them. It's proved that a blank disc is one, and stays
  one as it gains an unfinished session, a withdrawn one or a valid ending. That every real burn,
  interrupted or not, is made of those steps is only tested.

Treat every other rule as only tested, such as which paths are refused, that the first release's discs
still read, and that a forged disc causes no panic. `stet prove --list-claims` prints the exact claims.

Some things are checked on every run. They are the checksum of each sector that's used, that a table's
changes come in order with no gap in a page, and that a source keeps its size and modification time
while it's burned.

## Limits
### Damage to a disc
- Only the label gives a disc's capacity. If it's damaged, `sessions`, `list`, `cat` and `extract` warn
  of that and work as before, but `status`, `preview`, `burn` and `copy` exit with 3 and write nothing.
  Carry on with a backup, or extract the files and burn them to a new disc.
- A file with neither an intact label nor a complete session isn't a disc, so use a backup. `sessions`,
  `list`, `cat` and `extract` may read all of it to find that out.
- Damage to shared bytes harms every file that shares them, in every session. So adding a file twice
  doesn't make a backup, as `copy` does. Correcting one damaged file doesn't mend the others, so correct
  each of them.
- A damaged root directory or table may stop a disc from taking more sessions. The way out is to
  extract what's left to a new disc.
- Damage to several sectors at a session's end may lose it, or revive a withdrawn one. One sector is
  enough to revive it if the withdrawal was cut short, or had room for only one of its two sectors. An
  earlier backup shows which sessions there were.
- The first release's discs still read and take new sessions, but the sessions that it burned have no
  spare. Losing such a closing sector loses its session, and the pages that later ones share in it. So
  keep a backup of such a disc.

### Backups
- `copy` copies sectors as they are, unfinished and damaged ones too. It mends nothing, and doesn't
  report the damage that it copies. To check a session, extract it.
- A backup is write-once too. If either disc has been damaged since the last copy, the backup has
  sessions of its own, or an interrupted copy tore one of its sectors, it's refused from then on. The
  message says which disc is damaged, if one is. Keep that backup, and copy to a new one.
- A refused backup may hold the only good copy of a file, even if the message calls it damaged or not
  an earlier copy. The message names just the first sector that differs, and the disc may have lost
  others. Don't discard the backup until `extract` has read each session that you need from the disc.
- A power cut or a failed write in a copy may leave a withdrawn session on the backup without its
  withdrawal. It's whole, and counts as complete there, so that backup is refused too. Copy to a new one.
- If the host fails to save a copy's sectors, the backup is marked with one more, and is refused from
  then on. There's no mark if it's full, if the mark can't be written, or if the copy was killed and it's
  the next command's sync that fails. A later copy can't then tell that the host may lose those sectors,
  so replace a backup after any failed sync.
- A new backup doesn't take DISC's permissions. To keep it private, set `umask 077` before the first
  copy, or make it with `new` and the same capacity, and `chmod` it before you copy.

### Burning
- The disc keeps no index of contents, so a burn reads at least the start of every file on it that
  has the size of a new one.
- A burn reads nothing back, and supposes that no other program writes the disc. Nor does it notice
  a source that's edited meanwhile and keeps its size and time. The files that were identical to it
  then get its new bytes too. So leave the disc and the sources alone until a burn has ended.

### The host
- A sector that the host can't read stops the command with 4, even `extract`, and even if it's the label.
  Use a backup, or copy the image with a tool that puts zeros in that sector's place, as
  `dd if=DISC of=RESCUED bs=4096 conv=noerror,sync` does. It's then ordinary damage.
- Every command syncs the disc as it opens it, so storage that rejects a sync, as a mounted ISO or
  SquashFS archive may, can be unreadable. Copy the image to an ordinary disk with `cp`, and read that.
- Sectors that the host never saved count as blank.
- `new` and `copy` make a disc NAME under the temporary name `.NAME.<hash>.saving~`, and remove any file
  of that name as a leftover, so don't keep one. If DISC has such a name, or is a link to a file that
  has, `copy` refuses to make a backup. Rename DISC first.

## How it works
A disc's file, its *image*, holds the sectors burned so far. Each is 4,080 bytes of payload and a tag with
its session's number, the address that closed the session before, a CRC-32C and its kind.

    label | data, directories, table | unfinished... | data, directories, table | blank

- A directory maps names to virtual numbers, and the table redirects each number to its bytes. So a
  correction changes only the table, and a move changes only the directories that lose or gain a name.
- The table is a tree of 64-entry pages, and a session burns just the pages that it changed. One
  correction among 150,000 files takes its data and one sector of pages.
- Several numbers may lead to the same bytes. To find a copy, a burn reads each page of the complete
  sessions' tables once, and picks the entries of the right size. If there are several, it hashes
  them to choose which to compare. Only a comparison of every byte decides.
- Each table has two *endings*, a *spare* and then the *closing sector*. Both hold the session's summary
  and no pages, and either is enough. So a small table takes three sectors.
- A burn that stops after its spare counts as complete, but the host may not have saved that spare.
  So if the last intact sector is one, the next burn repeats it first, and its table takes one more
  sector. That's so after damage to the closing sector too.
- If the host fails to save an ending, the session is *withdrawn*. Two more sectors are burned to say
  that it's unfinished, or one if that's all there is.
- The last intact sector either ends the newest session or points to it. With the label, that's two
  reads, or three after an unfinished session, and one more for each torn sector at the very end. An
  earlier session is found by a binary search of the tags.

On a four-core test machine, burning a 700 MB file took under 1 s and 5 MB of memory. Burning 150,000
small files of one size took 2.4 s and 126 MB. Mirroring 50,000 of them onto a disc with 50,000 others
and 1,000 sessions took 1.2 s. Restoring 20,000 files by name from a directory of 150,000 took 3 s and
60 MB, from one session or from 1,000 by turns. Copying a full disc took 3 s and 2 MB. A copy syncs
three times for each session, as a burn does, so a disc that's full of the smallest ones (58,332) took
11 s, and takes longer on a host whose syncs are slow.

## Where the code is
In src/, main.stet reads the command line, commands.stet runs each command, and access.stet says which
discs it accepts. A burn goes from change.stet through draft.stet and planner.stet to burner.stet. A
read goes through session.stet and volume.stet. Only drive.stet reads or writes an image.

A module's tests are beside it, and commands.tests has the model. src/tests/scenarios runs the whole
program on a simulated machine, with a file for each subject. src/tests has the other tests that span
modules, and the shared helpers, which are in faults.tests, fixtures.tests and machine.tests. The
scripts in test/ try the built program at full size. To check everything, run `stet prove --thorough`
and then `stet test --thorough --scripts`.
