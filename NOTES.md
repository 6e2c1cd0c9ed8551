# Notes

## Open questions about the spec
- **Should a subfolder whose name begins with a digit be refused at any depth, or only at the top?**
  It's refused at any depth, so that `billing/2027-01-06_users/up.sh` isn't passed over. But that
  also refuses `data/2027/rates.csv`, until `2027` is renamed.

## Rules that must always hold
Only a script's text shows a renumbering. So rules 1, 2, 3, 5 and 8 don't reach one where the script
was also edited, the consolidated script itself ran, or the new number is only in a consolidated
script.

1. No change reaches an environment twice, by itself or in a consolidated script, unless it was
   undone in between.
2. A consolidated script never runs where only some of its originals were applied.
3. Nothing is silently left out: an `apply` without `--to` that succeeds has made every change and
   run every due repeat script, or has said where it was held.
4. While a script is edited, renumbered or half-finished, nothing runs until someone resolves it.
5. Undoing follows the exact reverse of the order actually applied, whatever has been renumbered.
   It never uses an undo script that's named differently from the folder's script of that number.
6. Whenever the command is killed or the power fails, the journal knows of every script that may
   have run, and calls none finished that wasn't, or else it's refused as damaged.
7. A repeat script runs again when its text has changed, though a follower may be held first.
8. Giving an applied script a new number, with the same text, never makes it run again unless
   someone says that it's a different change, or it's undone or taken out. That holds even once a
   consolidated script has replaced its file.
9. The runner gets only what follows `--`, and then the script.
10. Without `--ahead`, a follower never applies or repeats a script that wasn't tried in its leader
    when the plan was made. Following makes no exception to rules 1 and 2.
11. `plan` and `apply` never change a leader or wait for it, and it can be used while its follower's
    scripts run. So two environments that follow each other never hang.
12. An `undo --to N` that succeeds leaves no change above N in effect, and it never undoes a change
    numbered N or lower. It makes no exception to rule 5.
13. An undo that's refused runs nothing.
14. A journal that the program wrote is still read, wherever a crash cut its last line.
15. Without `--allow-late`, `apply` never makes a change after a higher-numbered one that's in
    effect, even within one run.
16. A file that's named like a script is never passed over in silence, unless it or a subfolder
    above it has an ignored name.

## Other rules
- In a subfolder, a link counts as a file with the link's own name, and a name that's marked both
  `undo` and `repeat` counts as a script's. A subfolder that can't be read is an error, unless it's
  ignored.
- At the folder's top, a file that's neither ignored nor named like a script is an error.
- So is a subfolder there that's named like a repeat script, a link to a subfolder, and a script or
  a journal that's a link to outside its folder.
- So are two scripts with one number, an undo script with nothing to undo, and two consolidated
  scripts that partly overlap. One may lie wholly inside another, and the larger is preferred.
- A script is known by its number, so the rest of its name may change along with its undo script's.
  A repeat script is known by its whole name, and may be deleted freely.
- Any changed byte is an edit, even a line ending. Only the text that an environment ran counts
  there. Undo scripts, and files that a script includes, aren't watched for edits.
- An edit during a run only stops it if that script has yet to start, since each is compared just
  before it starts. An edit of one that has run or is starting blocks the next command.
- A script that exits with an error is half-finished, since only its runner could know whether it
  left anything behind.
- A consolidated script takes the place of its first original. A change inside its range that it
  doesn't list runs after it, as a late arrival. If several would run before that change and reach
  past it, the refusal names the one that reaches furthest.
- Accepting an edit of a consolidated script doesn't change which originals count as applied. If
  it adds one that isn't in the folder, the script shows as `stranded` until that's put back.
- A consolidated script's originals may be deleted. An environment that has only some of them then
  can't go on until the others are put back.
- An applied script may be missing if a consolidated script in the folder lists all of its changes.
  It still shows as `applied`, or as `removed` if that was accepted, and blocks nothing by itself.
  Either way, it counts for renumberings and swaps.
- `--as not-done` for a renumbered script is about one pair. The script may then be taken for
  another applied one with the same text. It's pending once no other is left, and is asked about
  again if it gets yet another number.
- Applied scripts that swap numbers are edited and not renumbered, and each keeps its place in the
  order of undoing. So is one that takes the number of a script that was deleted, or edited and
  moved, which then gets its old number.
- Only the text shows a swap. So an edit that happens to give a script the very text of an applied
  one that's edited or gone is also taken for one.
- A half-finished script is resolved before any other. If it was also edited and is resolved as
  done, the edit then has to be resolved too.
- If two blocking scripts have one name, `resolve` takes the one that's listed first.
- A late arrival stops `apply` until someone passes `--allow-late`.
- Repeat scripts have no undo scripts, and aren't undone. But an undo may destroy what they made, so
  they all run again at the next `apply`.
- Repeat scripts wait while a change is left pending, unless it's one that the leader lacks too.
  They also run again after an edited or missing script is resolved as not done.
- An undo doesn't begin unless each of its scripts has an undo script.
- `undo --to N` goes by what the environment ran, under any new numbers that were accepted. A
  consolidated script that's only `covered` is never in its way.
- A refused `undo --to N` names one obstacle, under the name that the journal has for it. Scripts
  that block come first, then the earliest applied that's on both sides of N or is a late arrival in
  the way, and then the latest that has no undo script.
- An `undo --to N` with nothing to do doesn't make repeat scripts due.
- A runner that can't be found or started leaves its script pending, and not half-finished. A
  repeat script is then due even if its old text is put back.
- A deleted script that got its number in a swap is missing under the name that it ran under. As
  with any edited script, it no longer blocks if a consolidated script lists its number.
- Commands that change an environment take turns, and `plan` and `plan-undo` wait for them. `status`
  and `history` don't wait. Only runs that share the journal's file can take turns.
- SIGINT, SIGTERM and SIGHUP wait for the runner, and then stop before the next script, with exit
  code 128 plus the signal's number. Ctrl-C at a terminal also reaches the runner.
- A journal's last line is dropped if it has zeros and is at most 200 bytes long, or if it's
  unfinished and begins as one that the program could have written. A name or a failure's reason
  there may be any text of up to 255 characters. Any other damage that can be seen is an error that
  names the line, and leaves the journal untouched. So are blanks in place of its last newline.
- A journal's line is damaged if a script's numbers there repeat, are out of order, or don't begin
  and end as its name says. That includes undo scripts and resolutions. But a resolution may name a
  script just as an earlier swap left it, with its old name and another number.
- A journal doesn't mend itself after a failed sync. If a kill or a second fault leaves that line in
  place, a restart can lose it and later ones, and the journal is then refused. Its file is never
  replaced, so it may be hard-linked or mounted by itself.
- `status` exits with 0 even if an environment is blocked. `plan` exits as `apply` would refuse.
- An environment's name has only ASCII letters, digits, `-` and `_`. If none comes before `--`, it's
  the first word after it, which the runner doesn't get.
- `follow` and `unfollow` are recorded even if they change nothing, and don't read the scripts.
  `follow` exits with 2 if either journal is missing or damaged, or if the two names are the same.
- Only the direct leader matters. A follower reads it once, after any wait for its own turn, so what
  happens there later doesn't stop a run.
- A follower's refusals come in this order: its own blocking scripts, a leader's journal that's
  missing or damaged, a script that blocks the leader or is running there, changes that no tried
  script can make, and late arrivals that would run.
- A leader that's only `stranded`, has a late arrival or is between two scripts can be followed.
- A follower's `stranded` change is held if the leader lacks it too, and else refused as one that no
  tried script can make. `--ahead` then names the originals that are needed.
- A tried consolidated script that reaches past the held change doesn't run. A follower that needs
  it for an earlier change is refused.
- A `held` line is only printed for a stop that was reached. So there's none for a change past
  `--to`, or for a repeat script that's still waiting for a change.
- Apart from its `follows` row, the table ignores leaders. A held script shows as it would without.
