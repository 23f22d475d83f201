# wov

A file system for simulated write-once discs. `wov` appends additions, corrections, moves and
removals to a disc image as a new session, and can open any session that came before.

## Using it
`stet build -o wov` builds it. Then:

    $ mkdir -p art/birds
    $ echo 'puffin, 1d' > art/birds/puffin.svg
    $ echo 'puffin, 2d' > revalued.svg
    $ ./wov new island.disc --sectors 1000
    $ ./wov burn island.disc --add art /2027
    session 1 took 3 sectors (1 data, 1 directory, 1 table), leaving 996
    $ ./wov preview island.disc --correct revalued.svg /2027/birds/puffin.svg
    session 2 needs 2 sectors (1 data, 0 directory, 1 table)
    it fits, and would leave 994
    $ ./wov burn island.disc --correct revalued.svg /2027/birds/puffin.svg --move /2027/birds /seabirds
    session 2 took 3 sectors (1 data, 1 directory, 1 table), leaving 993
    $ ./wov list island.disc
             -  2027/
             -  seabirds/
            11  seabirds/puffin.svg
    $ ./wov cat island.disc /2027/birds/puffin.svg --session 1
    puffin, 1d
    $ ./wov extract island.disc first-issue --session 1
    $ ./wov status island.disc
    sectors: 1000 in all, 7 used, 993 free
    sessions: 2, found in 2 reads

`wov sessions DISC` lists the sessions, with their dates and sectors. `preview` and `burn` take any
number of these changes, which apply in order. If one is refused, nothing is burned.

| Change | What it does |
|-|-|
| `--add SOURCE PATH` | Adds a file, or a folder's contents. It never replaces a file. |
| `--correct SOURCE PATH` | Replaces a file. Given a folder, it burns the files that are new or differ. |
| `--move FROM TO` | Moves or renames. TO is the whole new path, and has to be free. |
| `--remove PATH` | Removes a file, or a directory and all that's in it. |

It exits with 1 if it refuses, 2 for a wrong command line, 3 for a damaged disc or an incomplete
extraction, and 4 for an error on the host, such as a missing source or a full disk. It may exit with
101 if its output can't be written, even after a session has been burned.

## The disc
The image holds the sectors burned so far. Each is 4,080 bytes of payload and a tag with its
session's number, the address that closed the session before, a CRC-32C and its kind.

    label | data, directories, table | unfinished... | data, directories, table | blank

- A directory maps names to virtual numbers, and the table redirects each number to its bytes. So a
  correction changes only the table, and a move changes only the directories that lose or gain a name.
- The table is a tree of 64-entry pages, and a session burns just the pages that it changed. One
  correction among 150,000 files takes its data and one more sector.
- The last intact sector either closes the newest session or points to it. With the label, that's two
  reads, or three after an unfinished session, and one more for each torn sector at the very end. An
  earlier session is found by a binary search of the tags.

On a four-core test machine, burning a 700 MB file took 0.9 s and 3 MB of memory, where `dd` with a
sync took 0.7 s. Burning 150,000 small files took 2 s and 90 MB.

## What's proved, and what isn't
The proofs about contents suppose that the host reads back what was written, and that no other
program changes the image or a source meanwhile. A sector is *intact* if its checksum and mark are
right, so damage that keeps its CRC-32C goes unnoticed. No proof covers a crash.

**Proved about burning**
- Opening a disc counts every byte of its image as used. The drive writes only just past the used
  sectors and within the capacity, and a used sector stays used for the rest of the run. Apart from
  `new` and `extract`, nothing else in the program can change a file's contents.
- A planned session is refused for room exactly when its data, directories and closing table don't
  all fit, and then nothing is written.
- A burn that succeeds takes exactly the sectors that its plan counts, which is the count that a
  preview works out. Printing that count is only tested.
- It puts each byte of each planned file, directory and page where the plan says, in an intact
  sector that names this session and the one before. Only the last is tagged as closing, and it names
  the plan's table.
- That table leads to each of those files and directories where the burner puts it, and leads every
  other number of the session before where it did. Which files and directories the changes call for,
  and the names in a directory's record, are only tested.
- A burn writes its closing sector only after it has synced all the rest, and succeeds only after
  syncing that too.
- The comparison that spares a correction finds a file unchanged only if the disc has an intact copy
  of every byte, and always does then, unless the table is forged. A directory's record is compared
  as exactly. Acting on those answers is only tested.

**Proved about finding a session**

A *history* is an image whose complete sessions each have an intact closing sector, with any number
of torn sectors and unfinished attempts before, between and after them (`session.is_history`).
- In a history, the searches find just the newest complete session, the one with a given number, or
  all of them in order, unless the host reports an error. A number that's too high is refused.
- However much else of a history is damaged, a session whose closing sector is intact is found by
  its number, and is among those that are listed. Its files may still be lost, since sessions share
  data, directories and pages, including the pages in a closing sector.
- On any image, the first two never return a session without its intact closing sector, or one with
  another number than was asked for.
- Finding the newest takes at most two reads after the label, and one more for each torn sector at
  the end. Finding one by number takes at most two after the label, one more for each halving of the
  used sectors, and one for each torn sector on the disc.
- A blank disc is a history. Adding an unfinished or withdrawn session leaves it one with the same
  sessions, and a valid closing sector adds just its own. That every real burn, interrupted or not,
  is one of those steps is only tested.
- In a history, `status` prints the number of sectors after the newest complete session as
  unfinished, or no such line if there are none.

**Proved about reading**
- A piece of a file, a directory's record or a page that's read is the disc's own bytes, and every
  sector that it came from is intact, even if it was cached. A piece of a file is never called
  damaged if it's intact and within its session. Joining a long file's pieces, following a path, and
  that a sound directory or page is never called damaged are only tested.
- A lookup that succeeds gives the span that the table's pages have for that number.
- The one function that reads a session's contents never reads past its closing sector.
- Sealing and checking a sector can't panic, and a sealed sector's tag reads back.

**Only tested**
- That each session holds the right names and contents, and still does after later ones. Generated
  histories are compared with a model that copies each session whole.
- That a session holds only what changed. The same model says which files and directories that is,
  and each session's data sectors, directory bytes and page bytes have to match it exactly.
- That an unfinished session is ignored and a finished one lasts, with a kill, a power cut or a disk
  error at each file operation, and that commands which run at once take turns. Two failures in a
  row can still cost a later session some files (see NOTES.md).
- That `sessions` counts the damaged sessions and lists none of them, and that `list` and `extract`
  reach every file that can still be read, whatever else is damaged or has a name that the host
  won't take.
- That `new` and `extract` replace nothing, and that a forged image causes no panic.

**Checked on every run:** the checksum of each sector that's used, that a table's changes come in
order with no gap in a page, and that each source which is burned still has the size and modification
time that were planned, after each piece of it is read.
