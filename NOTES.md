# Notes

## Rules that must always hold
Only a script's text shows a renumbering. So rules 1, 2, 3 and 6 don't reach one where the script
was also edited, the consolidated script itself ran, or the new number is only in a consolidated
script.

1. No change reaches an environment twice, unless it was undone or taken out in between. That holds
   whether it comes by itself, in a consolidated script or under a new number, and even once a
   consolidated script has replaced its file. A renumbered script only runs again if someone says
   that it's a different change.
2. A consolidated script never runs where only some of its originals were applied.
3. Nothing is left out in silence. An `apply` without `--to` that succeeds has made every change and
   run every repeat script whose text has changed, or has said where it was held. A file that's
   named like a script is only passed over if it, or a subfolder above it, has an ignored name.
4. Without `--allow-late`, `apply` never makes a change after a higher-numbered one that's in
   effect, even within one run.
5. While a script is edited, renumbered or half-finished, nothing runs until someone resolves it.
6. Undoing follows the exact reverse of the order actually applied, whatever has been renumbered.
   It never uses an undo script that's named differently from the folder's script of that number.
7. An undo that's refused runs nothing. An `undo --to N` never undoes a change numbered N or lower,
   and if it succeeds, it leaves no change above N in effect.
8. Whenever the command is killed or the power fails, the journal knows of every script that may
   have run, and calls none finished that wasn't, or else it's refused as damaged. A journal that
   the program wrote is never refused just because a crash cut its last line short.
9. The runner gets only what follows `--`, and then the script.
10. Without `--ahead`, a follower never applies or repeats a script that wasn't tried in its leader
    when the plan was made.
11. `plan` and `apply` never change a leader or wait for it, and it can be used while its follower's
    scripts run. So two environments that follow each other never hang.

## Other rules

### The folder
- At the folder's top, these are errors: a file that's neither ignored nor named like a script, a
  subfolder that's named like a repeat script, and a link to a subfolder.
- It's an error if a script or a journal is a link to outside its folder.
- Two scripts may not have one number, and an undo script needs something to undo. Two consolidated
  scripts may not partly overlap. One may lie wholly inside another, and the larger is preferred.
- In a subfolder, a link counts as a file with the link's own name, and a name that's marked both
  `undo` and `repeat` counts as a script's. A subfolder that can't be read is an error, unless it's
  ignored.
- A script is known by its number, so the rest of its name may change. A repeat script is known by
  its whole name, and may be deleted freely.

### Applying and undoing
- A consolidated script runs in the place of its first original. If several would run before an
  unlisted change and reach past it, the refusal names the one that reaches furthest.
- Repeat scripts wait while a change is left pending, unless it's one that the leader lacks too.
- An undo may destroy what repeat scripts made. So they all fall due once a script is undone, or an
  edited or missing one is resolved as not done. An undo with nothing to do leaves them alone.
- `undo --to N` goes by what the environment ran, under any new numbers that were accepted. A
  consolidated script that's only `covered` is never in its way.
- A refused `undo --to N` names one obstacle, under the name that the journal has for it. Scripts
  that block come first, then the earliest applied that's on both sides of N or is a late arrival in
  the way, and then the latest that has no undo script.

### Blocking and resolving
- Any changed byte is an edit, even a line ending. Only the text that an environment ran counts
  there. Undo scripts aren't watched for edits.
- An edit during a run only stops it if that script has yet to start. An edit of one that has run or
  is starting blocks the next command.
- An applied script may be missing if a consolidated script in the folder lists all of its changes.
  It still shows as `applied`, or as `removed` if that was accepted, and blocks nothing by itself.
  Either way, it counts for renumberings and swaps.
- If an accepted edit adds an original that isn't in the folder, the consolidated script shows as
  `stranded` until that's put back.
- `--as not-done` for a renumbered script is about one pair. The script may then be taken for
  another applied one with the same text. It's pending once no other is left, and is asked about
  again if it gets yet another number.
- A deleted script that got its number in a swap is missing under the name that it ran under.
- If a half-finished script was also edited and is resolved as done, the edit then has to be
  resolved too.
- If two blocking scripts have one name, `resolve` takes the one that's listed first.

### Following
- `follow` and `unfollow` are recorded even if they change nothing, and don't read the scripts.
  `follow` exits with 2 if either journal is missing or damaged, or if the two names are the same.
- Only the direct leader matters. A follower reads it once, after any wait for its own turn, so what
  happens there later doesn't stop a run.
- A follower's refusals come in this order: its own blocking scripts, a leader's journal that's
  missing or damaged, a script that blocks the leader or is running there, changes that no tried
  script can make, and late arrivals that would run.
- A leader that's only `stranded`, has a late arrival or is between two scripts can be followed.
- A follower's `stranded` change is held if the leader lacks it too, and else refused as one that no
  tried script can make. `--ahead` then names the originals that are needed.
- A tried consolidated script that reaches past the held change doesn't run. A follower that needs
  it for an earlier change is refused.
- A `held` line is only printed for a stop that was reached. So there's none for a change past
  `--to`, or for a repeat script that's still waiting for a change.
- The table shows a held script as it would without a leader.

### Running a command
- An environment's name has only ASCII letters, digits, `-` and `_`. If none comes before `--`, it's
  the first word after it, which the runner doesn't get.
- A runner leaves its script pending if it's missing, isn't a program, may not be run, or has a path
  or arguments that the system can't use. A repeat script is then due even if its old text is put
  back. Any other failure to start it, such as its file being written or a lack of memory, leaves
  the script half-finished.
- Only runs that share the journal's file can take turns. `status` and `history` never wait.
- SIGINT, SIGTERM and SIGHUP wait for the runner, and then stop before the next script, with exit
  code 128 plus the signal's number. A script whose text is already being compared still starts.
  Ctrl-C at a terminal also reaches the runner.
- `status` exits with 0 even if an environment is blocked. `plan` exits as `apply` would refuse.

### The journal
- A last line with zeros is dropped only if it's at most 200 bytes long. In an unfinished last line,
  a name or a failure's reason may be any text of up to 255 characters. Blanks in place of the last
  newline are damage.
- Damage is an error that names the line, and leaves the journal untouched.
- The numbers are checked in lines about undo scripts and resolutions too. But a resolution may name
  a script just as an earlier swap left it, with its old name and another number.
- A journal doesn't mend itself after a failed sync. If a kill or a second fault leaves that line in
  place, a restart can lose it and later ones, and the journal is then refused. Its file is never
  replaced, so it may be hard-linked or mounted by itself.
