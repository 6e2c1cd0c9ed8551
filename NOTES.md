# Notes

## Open questions about the spec
- **Should an undo script that has outlived its original be checked against the journal?** It's
  matched by number alone, as the owner asked. So if `2_cents` and `3_orders` swap numbers, orders
  goes into `1-2_all`, and `2_cents.undo` is forgotten, that file is run to undo orders. Comparing
  its name with the one that the script ran under would catch that, but not allow a later renaming.

## Rules that must always hold
Only a script's text shows a renumbering. So rules 1, 2, 3, 5 and 8 don't reach one where the script
was also edited, the consolidated script itself ran, or the new number is only in a consolidated
script.

1. No change reaches an environment twice, by itself or in a consolidated script, unless it was
   undone in between.
2. A consolidated script never runs where only some of its originals were applied.
3. No change is silently left out: after a full `apply` succeeds, the environment has them all.
4. While a script is edited, renumbered or half-finished, nothing runs until someone resolves it.
5. Undoing follows the exact reverse of the order actually applied, whatever has been renumbered.
   It never uses an undo script that's named differently from the folder's script of that number.
6. Whenever the command is killed or the power fails, the journal knows of every script that may
   have run, and calls none finished that wasn't, or else it's refused as damaged.
7. A repeat script runs again when its text has changed.
8. Giving an applied script a new number, with the same text, never makes it run again unless
   someone says that it's a different change, or it's undone or taken out. That holds even once a
   consolidated script has replaced its file.
9. The runner gets only what follows `--`, and then the script.

## Other rules
- Hidden files, names that end in `~` or begin with `README`, and subfolders that aren't named like
  a script are ignored. Any other file that isn't named like a script is an error.
- So is a link to a subfolder, and a script or a journal that's a link to outside its folder.
- So are two scripts with one number, an undo script with nothing to undo, and two consolidated
  scripts that partly overlap. One may lie wholly inside another, and the larger is preferred.
- A script is known by its number, so the rest of its name may change along with its undo script's.
  A repeat script is known by its whole name, and may be deleted freely.
- Any changed byte is an edit, even a line ending. Only the text that an environment ran counts
  there. Undo scripts, and files that a script includes, aren't watched for edits.
- An edit during a run only stops it if that script has yet to start, since each is compared just
  before it starts. An edit of one that has run or is starting blocks the next command.
- A script that exits with an error is half-finished, since only its runner could know whether it
  left anything behind.
- A consolidated script takes the place of its first original. A change inside its range that it
  doesn't list runs after it.
- Accepting an edit of a consolidated script doesn't change which originals count as applied. If
  it adds one that isn't in the folder, the script shows as `stranded` until that's put back.
- A consolidated script's originals may be deleted. An environment that has only some of them then
  can't go on until the others are put back.
- An applied script may be missing if a consolidated script in the folder lists all of its changes.
  It still shows as `applied`, or as `removed` if that was accepted, and blocks nothing by itself.
  Either way, it counts for renumberings and swaps.
- `--as not-done` for a renumbered script is about one pair. The script may then be taken for
  another applied one with the same text. It's pending once no other is left, and is asked about
  again if it gets yet another number.
- Applied scripts that swap numbers are edited and not renumbered, and each keeps its place in the
  order of undoing. So is one that takes the number of a script that was deleted, or edited and
  moved, which then gets its old number.
- Only the text shows a swap. So an edit that happens to give a script the very text of an applied
  one that's edited or gone is also taken for one.
- A half-finished script is resolved before any other. If it was also edited and is resolved as
  done, the edit then has to be resolved too.
- If two blocking scripts have one name, `resolve` takes the one that's listed first.
- A late arrival stops `apply` until someone passes `--allow-late`.
- Repeat scripts have no undo scripts, and aren't undone. But an undo may destroy what they made, so
  they all run again at the next `apply`.
- Repeat scripts wait while `--to` leaves a change pending. They also run again after an edited or
  missing script is resolved as not done.
- An undo doesn't begin unless each of its scripts has an undo script.
- A runner that can't be found or started leaves its script pending, and not half-finished. A
  repeat script is then due even if its old text is put back.
- A deleted script that got its number in a swap is missing under the name that it ran under. As
  with any edited script, it no longer blocks if a consolidated script lists its number.
- Commands that change an environment take turns, and `plan` and `plan-undo` wait for them. `status`
  and `history` don't wait. Only runs that share the journal's file can take turns.
- SIGINT, SIGTERM and SIGHUP wait for the runner, and then stop before the next script, with exit
  code 128 plus the signal's number. Ctrl-C at a terminal also reaches the runner.
- A journal's torn last line is dropped, unless it has zeros and is over 200 bytes long. That and
  any other damage is an error that names the line.
- A journal doesn't mend itself after a failed sync. If a kill or a second fault leaves that line in
  place, a restart can lose it and later ones, and the journal is then refused. Its file is never
  replaced, so it may be hard-linked or mounted by itself.
- `status` exits with 0 even if an environment is blocked. `plan` exits as `apply` would refuse.
- An environment's name has only ASCII letters, digits, `-` and `_`. If none comes before `--`, it's
  the first word after it, which the runner doesn't get.
