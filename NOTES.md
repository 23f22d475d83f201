# Notes

## Open questions
- **What if the newest session's closing sector is damaged later on?** If it's the last sector on
  the disc, it can't be told from one that a power cut tore. The session then counts as unfinished,
  and `status` shows its sectors as ignored. The spec asks for no redundancy, so there's no second
  copy.

## Rules that must always hold
1. No sector is ever written twice.
2. An earlier session always reads as it did.
3. An unfinished session is ignored, and a session that was reported as burned is never lost.
4. A session is refused before burning unless its data, directories and closing table all fit.
5. The preview names exactly the sectors that the burn takes.
6. A session holds only what changed. A correction rewrites no directory, and an addition, a move or
   a removal rewrites only the directories whose own names changed.
7. The newest complete session is found in a few reads, however much is on the disc.
