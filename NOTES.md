# Notes

## Open questions about the spec
- **May a late arrival run?** The spec only says that it's noticed. It stops `apply` until someone
  passes `--allow-late`.
- **Is a script that exits with an error half-finished?** Yes, since only its runner could know
  whether it left anything behind.
- **What does an undo mean for repeat scripts?** They have no undo scripts, and aren't undone. But
  an undo may destroy what they made, so they all run again at the next `apply`.
- **May the originals of a consolidated script be deleted?** Yes. An environment that has only some
  of them then can't go on until the others are put back.

## Rules that must always hold
1. No change reaches an environment twice, by itself or in a consolidated script, unless it was
   undone in between.
2. A consolidated script never runs where only some of its originals were applied.
3. No change is silently left out: after a full `apply` succeeds, the environment has them all.
4. While a script is edited or half-finished, nothing runs until someone resolves it.
5. Undoing follows the exact reverse of the order actually applied.
6. Whenever the command is killed or the power fails, the journal knows of every script that may
   have run, and calls none finished that wasn't.
7. A repeat script runs again when its text has changed.
