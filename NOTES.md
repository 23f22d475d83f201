# Notes

## Open questions
- **What if the newest session's closing sector is damaged later on?** If it's the last sector on
  the disc, it can't be told from one that a power cut tore. The session then counts as unfinished,
  and `status` shows its sectors as ignored. The spec asks for no redundancy, so there's no second
  copy.
- **Is a sector spent if the host never saved it?** The image is the only record of the disc. If a
  power cut shortens it, the sectors that it lost count as blank. They were never part of a session
  that was reported as burned.

## Rules that must always hold
1. No sector is ever written twice.
2. An earlier session always reads as it did.
3. An unfinished session is ignored, and a session that was reported as burned is never lost.
4. A session is refused before burning unless its data, directories and closing table all fit.
5. The preview names exactly the sectors that the burn takes.
6. A session holds only what changed. A correction rewrites no directory, and an addition, a move or
   a removal rewrites only the directories whose own names changed.
7. The newest complete session is found in a few reads, however much is on the disc.

## Other rules
- A disc has 175,000 sectors unless `--sectors` says otherwise, and its label takes one.
- Each file starts in a sector of its own, and an empty one takes none.
- An unfinished session's sectors stay spent, and the next session takes its number.
- Changes that leave every name and file as it was burn no session, and exit with 0. A file that's
  removed and added again counts as new.
- `--add` and `--move` make any directories that are missing above their path. `--correct` needs its
  path to exist, and never removes a file that the source folder lacks.
- A disc keeps only names and contents, with no modes, owners or times. Names are compared exactly.
- A link that's named as SOURCE is followed. A link inside a folder, a special file or the disc's own
  image refuses the session.
- A source that changes during a burn leaves the session unfinished.
- If the host fails to save a closing sector, one more sector is burned to withdraw it. If that's
  impossible, as on a full disc, the message says that the session may not survive a power cut.
- Every command waits for a burn that's under way on its disc. A burn doesn't wait for a long read.
- `extract` needs a folder that doesn't exist yet. It reports and leaves out a file that's damaged or
  whose name the host won't take, and copies the rest.
