# wov

A file system for simulated write-once discs. `wov` appends additions, corrections, moves and
removals to a disc image as a new session, and can open any session that came before. It never
burns a file's bytes if the disc can still read them, and it can keep a second disc as a backup.

## Using it
`stet build -o wov` builds it. Then:

    $ mkdir -p art/birds
    $ echo 'puffin, 1d' > art/birds/puffin.svg
    $ echo 'puffin, 2d' > revalued.svg
    $ ./wov new island.disc --sectors 1000
    $ ./wov burn island.disc --add art /2027
    session 1 took 5 sectors (1 data, 1 directory, 3 table), leaving 994
    $ ./wov preview island.disc --correct revalued.svg /2027/birds/puffin.svg
    session 2 needs 4 sectors (1 data, 0 directory, 3 table)
    it fits, and would leave 990
    $ ./wov burn island.disc --correct revalued.svg /2027/birds/puffin.svg --move /2027/birds /seabirds
    session 2 took 5 sectors (1 data, 1 directory, 3 table), leaving 989
    $ ./wov list island.disc
             -  2027/
             -  seabirds/
            11  seabirds/puffin.svg
    $ ./wov cat island.disc /2027/birds/puffin.svg --session 1
    puffin, 1d
    $ ./wov extract island.disc first-issue --session 1
    $ ./wov status island.disc
    sectors: 1000 in all, 11 used, 989 free
    sessions: 2, found in 2 reads
    $ ./wov preview island.disc --list --restore 1 / /
    removed seabirds/
    removed seabirds/puffin.svg
    added 2027/birds/
    added 2027/birds/puffin.svg
    session 3 needs 4 sectors (0 data, 1 directory, 3 table)
    it fits, and would leave 985
    $ ./wov copy island.disc vault.disc
    copied 10 sectors, leaving 989

A disc has 175,000 sectors unless `--sectors` says otherwise, and its label takes one. `extract` needs
a folder that doesn't exist yet.

`wov sessions DISC` lists the sessions, with their dates and sectors. `preview` and `burn` take any
number of these changes, which apply in order. If one is refused, nothing is burned.

| Change | What it does |
|-|-|
| `--add SOURCE PATH` | Adds a file, or a folder's contents. It never replaces a file. |
| `--correct SOURCE PATH` | Replaces a file. Given a folder, it takes the files that are new or differ. |
| `--move FROM TO` | Moves or renames. TO is the whole new path, and has to be free. |
| `--remove PATH` | Removes a file, or a directory and all that's in it. |
| `--mirror SOURCE PATH` | Makes the directory PATH hold exactly what the folder SOURCE does. It adds, corrects and removes. |
| `--restore N FROM TO` | Makes TO exactly what the file or directory FROM was in session N. TO has to be missing or of FROM's kind, and none of FROM may be damaged. |

A file can't be added at, moved to or restored to a path that ends in a slash. Give its whole path.
Any other slash at either end of a path on the disc makes no difference.
A change's path can't be empty, so write `/` for the root. One that starts with a dash needs a slash
before it, as in `/--help`.

A file takes no data sectors if any complete session has an intact copy of its bytes, under any name,
and identical files that are new in one session are burned once. `preview --list` first prints each
path that would be `removed`, `added` or `changed`, even if the session doesn't fit.

`wov copy DISC BACKUP` makes BACKUP a sector-for-sector copy of DISC, with the same sessions, numbers
and dates. It makes BACKUP if that's missing, and otherwise burns just the sectors that it lacks.
BACKUP is an ordinary disc, and can take over. A copy is refused, with nothing burned, if the two are
the same file, if their capacities differ, or if BACKUP isn't blank or an earlier copy of DISC.

It exits with 1 if it refuses, 2 for a wrong command line, 3 for a damaged disc or an incomplete
extraction, and 4 for an error on the host, such as a missing source or a full disk. It may exit with
101 if its output can't be written, even after a session has been burned.

## The disc
The image holds the sectors burned so far. Each is 4,080 bytes of payload and a tag with its
session's number, the address that closed the session before, a CRC-32C and its kind.

    label | data, directories, table | unfinished... | data, directories, table | blank

- A directory maps names to virtual numbers, and the table redirects each number to its bytes. So a
  correction changes only the table, and a move changes only the directories that lose or gain a name.
- The table is a tree of 64-entry pages, and a session burns just the pages that it changed. One
  correction among 150,000 files takes its data and one sector of pages.
- Several numbers may lead to the same bytes. To find a copy, a burn reads each page of the complete
  sessions' tables once, and picks the entries of the right size. If there are several, it hashes
  them to choose which to compare. Only a comparison of every byte decides.
- Each table ends with a *spare* and then the *closing sector*. Both hold the session's summary and no
  pages, and either is enough. So a small table takes three sectors.
- A burn that stops after its spare counts as complete, but the host may not have saved that spare.
  So if the disc ends in one, the next burn repeats it first, and its table takes one more sector.
- If the host fails to save a session's spare or closing sector, two more sectors are burned to
  withdraw it, or one if that's all there is.
- The last intact sector either closes the newest session or points to it. With the label, that's two
  reads, or three after an unfinished session, and one more for each torn sector at the very end. An
  earlier session is found by a binary search of the tags.

On a four-core test machine, burning a 700 MB file took under 1 s and 5 MB of memory. Burning 150,000
small files of one size took 2.4 s and 126 MB. Mirroring 50,000 of them onto a disc with 50,000 others
and 1,000 sessions took 1.2 s. Restoring 20,000 files by name from a directory of 150,000 took 3 s and
60 MB, from one session or from 1,000 by turns. Copying a full disc took 3 s and 2 MB. A copy syncs
three times for each session, as a burn does, so a disc that's full of the smallest ones (58,332) took
11 s, and takes longer on a host whose syncs are slow.

## Limits
- Only the label gives a disc's capacity. If it's damaged, `sessions`, `list`, `cat` and `extract` warn
  of that and work as before, but `status`, `preview`, `burn` and `copy` exit with 3 and write nothing.
  Carry on with a backup, or extract the files and burn them to a new disc.
- A file with neither an intact label nor a complete session isn't a disc. Those four commands may
  read all of it to find that out.
- Damage to shared bytes harms every file that shares them, in every session. So adding a file twice
  doesn't make a backup, and correcting one damaged file doesn't mend the others.
- `copy` copies sectors as they are, unfinished and damaged ones too. It mends nothing, and doesn't
  report the damage that it copies.
- A backup is write-once too. If either disc has been damaged since the last copy, the backup has
  sessions of its own, or an interrupted copy tore one of its sectors, it's refused from then on. The
  message says which disc is damaged, if one is. Keep that backup, and copy to a new one.
- A refused backup may hold the only good copy of a file, even if the message calls it damaged or not
  an earlier copy. The message names just the first sector that differs, and the disc may have lost
  others. Don't discard the backup until `extract` has read each session that you need from the disc.
- A new backup doesn't take DISC's permissions. To keep it private, set `umask 077` before the first
  copy, or make it with `new` and the same capacity, and `chmod` it before you copy.
- A power cut or a failed write in a copy may leave a withdrawn session on the backup without its
  withdrawal. It's whole, and counts as complete there, so that backup is refused too.
- If the host fails to save a copy's sectors, the backup is marked with one more, and is refused from
  then on. There's no mark if it's full, if the mark can't be written, or if the copy was killed and it's
  the next command's sync that fails. A later copy can't then tell that the host may lose those sectors,
  so replace a backup after any failed sync.
- `new` and `copy` make a disc NAME under the temporary name `.NAME.<hash>.saving~`, and remove any file
  of that name as a leftover, so don't keep one. If DISC has such a name, or is a link to a file that
  has, `copy` refuses to make a backup. Rename DISC first.
- The disc keeps no index of contents, so a burn reads at least the start of every file on it that
  has the size of a new one.
- A damaged root directory or table may stop a disc from taking more sessions. The way out is to
  extract what's left to a new disc.
- A burn reads nothing back, and supposes that no other program writes the image. Nor does it notice
  a source that's edited meanwhile and keeps its size and time. The files that were identical to it
  then get its new bytes too.
- A sector that the host can't read stops the command with 4, even `extract`, and even if it's the label.
  Use a backup, or copy the image with a tool that puts zeros in that sector's place, as
  `dd if=DISC of=RESCUED bs=4096 conv=noerror,sync` does. It's then ordinary damage.
- Every command syncs the disc as it opens it, so storage that rejects a sync, as a mounted ISO or
  SquashFS archive may, can be unreadable. Copy the image to an ordinary disk with `cp`, and read that.
- Sectors that the host never saved count as blank.
- Damage to several sectors at a session's end may lose it, or revive a withdrawn one. One sector is
  enough to revive it if the withdrawal was cut short, or had room for only one of its two sectors.
- The first release's discs still read and take new sessions, but the sessions that it burned have no
  spare. Losing such a closing sector loses its session, and the pages that later ones share in it.

## What's proved, and what isn't
The proofs about contents suppose that the host reads back what was written, and that no other
program changes the image or a source meanwhile. No proof covers a crash.

The proofs are about the code that plans, burns, copies, searches and reads. That each command calls
that code, with the right disc and session, and prints its answer is only tested, unless a rule below
says otherwise.

A sector is *intact* if its checksum and kind are valid, so damage that keeps its CRC-32C goes
unnoticed. Any other used sector is *torn*. A session is *withdrawn* if the host failed to save its
end, and the burn then added sectors to say that it's unfinished.

**Proved about burning**
- Opening a disc counts every byte of its image as used. The drive writes only just past the used
  sectors and within the capacity, and a used sector stays used for the rest of the run. Apart from
  making a blank disc and `extract`, nothing else in the program can change a file's contents.
- A planned session is refused for room exactly when its data, directories and closing table don't
  all fit, and then nothing is written.
- A burn that succeeds takes exactly the sectors that its plan counts, which is the count that a
  preview works out.
- It puts each byte of each planned file, directory and page where the plan says, in an intact
  sector that names this session and the one before. Its last two sectors are its spare and its
  closing sector. Each names the plan's table, and neither holds a page.
- That table leads each changed file to exactly its own bytes, in intact sectors, whether they're
  burned for it, burned for an identical file, reused or restored. No checksum or hash is trusted to
  say that two files are the same.
- The table leads to each changed directory's new record. Every other file and directory keeps its
  bytes, even if it shared them with a changed file. Which files and directories the changes call
  for, and the names in a directory's record, are only tested.
- The search for copies never fails because of damage. That it finds every copy is only tested.
- A burn writes its spare only after it has synced all the rest, and its closing sector only after
  syncing the spare. It succeeds only after syncing that too.
- In a history (see below), a plan repeats the newest session's spare just when that's the last
  intact sector. The burn then syncs a spare that names the same table before it burns any data.
- A correction, a mirror or a restore finds a file unchanged just when that file on the disc has the
  same bytes, all intact. Only a forged table can make it miss such a match. A directory's record is
  compared byte for byte too. That just the unchanged ones are left out is only tested.
- The proofs about a restored file suppose that it's intact in the earlier session. Checking that is
  only tested.

**Proved about copying**
- If copying succeeds, the backup matches the disc as it was when it was opened. It has the same
  capacity, as many used sectors, and every byte after the label. What's missing from a sector that
  was cut short counts as zeros. Damage is copied too, so this doesn't show that the files can be read.
- The comparison refuses a backup just when its capacity differs, it has more sectors or one of them
  differs. Nothing is burned on one that's refused. The refusal for a withdrawn session is only tested.
- `copy` opens only the backup's path for writing, and only after it has opened the disc and the host
  has said that they're different files. It makes no backup before then.
- Nor does it make one until it has checked the disc's name. That the check knows every temporary name
  is only tested.
- It prints its line only after syncing all that it wrote, and the backup's name.

**Proved about finding a session**

A *history* is an image whose complete sessions each have an intact closing sector or spare, with any
number of torn sectors and unfinished attempts before, between and after them (`session.is_history`).
- In a history, the searches find just the newest complete session, the one with a given number, or
  all of them in order, unless the host reports an error. A number that's too high is refused.
- If a session has both its spare and its closing sector, a history that loses either is still one
  with the same sessions, so the searches give the same answers.
- However much of a history is damaged after its label, a session whose closing sector or spare is
  intact is found by its number, and is among those that are listed. Its files may still be lost,
  since sessions share data, directories and pages.
- Damage to the label never stops an image from loading, and leaves it with no capacity. The search that
  then decides whether it's a disc says so if any session of a history still has its closing sector or
  spare, unless the host reports an error.
- On any image, a session that's found as the newest or by its number has an intact closing sector or
  spare. One that's found by its number has that number.
- Finding the newest takes at most two reads after the label, and one more for each torn sector at
  the end. Finding one by number takes at most two after the label, one more for each halving of the
  used sectors, and one for each torn sector on the disc. If the session's closing sector is lost,
  either search may take one more read, and another for each torn sector on the disc.
- A blank disc is a history. Adding an unfinished or withdrawn session leaves it one with the same
  sessions. A valid spare adds just its own, and its closing sector or a repeat adds none. That every
  real burn, interrupted or not, is made of those steps is only tested.
- In a history, `status` prints the number of sectors after the newest complete session as
  unfinished, or no such line if there are none.

**Proved about reading**
- A piece of a file, a directory's record or a page that's read is the disc's own bytes, and every
  sector that it came from is intact, even if it was cached. A piece of a file is never called
  damaged if it's intact and within its session. Joining a long file's pieces, following a path, and
  that a sound directory or page is never called damaged are only tested.
- A lookup that succeeds gives the span that the table's pages have for that number.
- The one function that reads a session's contents never reads past its closing sector.
- `extract` makes only names that are free, and removes nothing but a file that it has just staged.
- Sealing and checking a sector can't panic, and a sealed sector's tag reads back.

**Only tested**
- That each session holds the right names and contents, and still does after later ones. Generated
  histories are compared with a model that copies each session whole.
- That a session holds only what changed. The same model says which files and directories that is,
  and each session's data sectors, directory bytes and page bytes have to match it exactly. So
  no bytes that a complete session has are burned, and none twice.
- That nothing is reused from an unfinished or withdrawn session, that damage hides no other copy,
  and that `preview --list` prints just the differences between the model's sessions.
- That an unfinished session is ignored and a finished one lasts, with a kill, a power cut or a disk
  error at each file operation, and that commands which run at once take turns.
- That a burned session, and all that it was built on, lasts through runs of burns that each meet
  several failures and then a power cut, and that no burn changes whether an earlier one counts.
- That `list`, `cat`, `extract` and `sessions` give the same answers after a burned session loses
  either of its last two sectors, and that one lost sector doesn't revive a withdrawn session.
- That they give the same answers however the label is damaged, and that the other commands then
  refuse the disc.
- That a disc which the first release burned reads as it did and takes a new session, and which
  paths are refused for ending in a slash.
- That no change takes an empty path, or an option in a path's place.
- That `sessions` counts the damaged sessions and lists none of them, and that `list` and `extract`
  reach every file that can still be read, whatever else is damaged or has a name that the host
  won't take.
- That a backup's sessions read as the disc's do, that the disc stays as it was, and what `copy` prints.
- That a kill, a power cut or a disk error at each of a copy's writes and syncs leaves only whole
  sessions, and that the next copy then finishes the job or refuses.
- That `extract` writes files that have its own temporary names, and that `copy` keeps a disc that has
  one of its own.
- That `new` and `extract` refuse a name that's taken, and that a forged image causes no panic.

**Checked on every run:** the checksum of each sector that's used, that a table's changes come in
order with no gap in a page, and that each source which is burned still has the size and modification
time that were planned, after each piece of it is read.
