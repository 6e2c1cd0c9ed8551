# runonce

runonce runs a team's change scripts, such as database migrations, once in each environment. You
keep the scripts in one folder, and runonce keeps a *journal* of what each environment has received.
It works out what remains, and runs that through a *runner*, which is a program that you name, such
as `sh` or `psql`. It stops and asks you if a script failed, or was edited after it ran.

It can also undo scripts, run a script again whenever its text changes, and replace a long series
with one script for fresh installations. Production can follow staging, and then runs only what was
tried there.

## A first run

Build it with `stet build`, and put tmp/main on your PATH as `runonce`. Then, in an empty folder:

    mkdir scripts
    echo 'touch $RUNONCE_ENVIRONMENT.users' > scripts/001_users.sh
    echo 'touch $RUNONCE_ENVIRONMENT.orders' > scripts/002_orders.sh

    runonce init staging
    runonce init production
    runonce apply staging --run sh -- -e
    runonce apply production --to 1 --run sh -- -e
    runonce status

That runs both scripts in staging, and only the first in production. The last command prints:

    script         production  staging
    001_users.sh   applied     applied
    002_orders.sh  pending     applied

    changes made   1 of 2      2 of 2
    state          behind      up to date

`runonce plan production` shows what the next `apply` would run, and now prints
`apply 002_orders.sh`.

## Commands

| Command | What it does |
|-|-|
| `list` | Checks the folder, and lists its scripts. |
| `init ENV` | Starts the journal journals/ENV.journal. |
| `apply ENV --run PROGRAM [-- ARGS]` | Runs what remains. `--to N` stops after change N. |
| `undo ENV --run PROGRAM [-- ARGS]` | Undoes the script that was applied last, or `--count N` of them. `--to N` goes back to change N. |
| `plan ENV`, `plan-undo ENV` | Show what `apply` and `undo` would run. |
| `status [ENV...]` | Prints a table that compares the environments. |
| `history ENV` | Prints all that has happened. |
| `resolve ENV FILE --as done\|not-done` | Settles a script that blocks. It runs nothing. |
| `follow ENV LEADER`, `unfollow ENV` | Give ENV a leader in place of any other, or take its leader away. They run nothing. |

`--scripts FOLDER` and `--journals FOLDER` choose other folders.

Each script runs as `PROGRAM ARGS SCRIPT`, with the variables `RUNONCE_ENVIRONMENT` and
`RUNONCE_ACTION` (apply, undo or repeat) set. **The runner has to exit with 0 only if the whole
script worked.** Its `ARGS` have to come after `--`, and a stray word before that is refused.

The exit code is 1 for a refusal, 2 for a bad option, folder, journal or runner, and 3 if a script
failed. Output that can't be written gives 2 or 101.

Commands that change an environment take turns, and `plan` and `plan-undo` wait for them. A command
that has waited ten seconds tells you to end the run that has the journal. **That run may be
healthy,** and ending it can leave its script half-finished. A script that calls `runonce plan` on
its own environment waits for itself.

## Scripts

| Name, with any extension | What it is |
|-|-|
| `007_name.sql` | It makes change 7. Changes run once, in the order of their numbers. |
| `007_name.undo.sql` | It undoes change 7. |
| `001-020_name.sql` | It's a *consolidated* script, which stands in for older ones. It may have a `001-020_name.undo.sql`. |
| `name.repeat.sql` | It runs whenever its text has changed. Repeat scripts run after all changes, in order of name. |

runonce only watches a script's own text. It doesn't notice an edit to a file that the script
includes, or an edit in the moment between its last check and the runner reading the script.

Names that begin with `.` or `README`, or end in `~`, are ignored at every depth, with all that's in
them. So you can keep old scripts in a hidden subfolder, such as `.archive`.

Scripts in subfolders never run. So the folder is refused if a subfolder at any depth holds a file
that's named like a script, or has a name that begins with a digit, even `data/2027`. Other
subfolders, such as one with `helpers.sql`, are passed over, and links inside them aren't followed.

### Undo scripts

An undo script has to be named after its script, or the folder is refused. Take what lies between
its first `_` and `.undo`. The script's name after its own first `_` has to be just that, in the
same case, or that followed by a dot and anything else. So `7_name.undo.sh` suits `007_name.up.sql`.
You may rename both together. An undo script that's kept after its original was consolidated and
deleted is matched by number alone, and `list` leaves it out, so check those when you renumber.

A repeat script has no undo script. The folder is refused if the parts after a name's dots include
both `undo` and `repeat`, in any order or case. `undo.repeat.sh` is just a repeat script.

### Consolidated scripts

The scripts that a consolidated script stands in for are its *originals*. It lists their numbers on
one or more lines such as `-- runonce replaces: 1 2 5 20`, in any kind of comment. Only white space
and a closing `*/` or `-->` may follow the numbers.

It runs only where none of its originals was applied. Elsewhere the remaining originals run, so keep
those until every environment has them.

- **Consolidating an edited script and deleting it lifts its block,** and an environment that ran
  the old text never gets the edit. So resolve it everywhere first.
- **Accepting a consolidated script's edit doesn't accept its new list.** An original that you added
  is still to run, and one that you dropped stays `covered`.
- **A new script never runs where an applied consolidated script listed its number.**

## Reading the status table

| Word | What it says of the script in that environment |
|-|-|
| `applied` | It has run. |
| `pending` | It has yet to run. |
| `late` | It has yet to run, but a higher number is already applied. |
| `changed` | It's a repeat script whose text has changed, so it will run again. |
| `covered` | Other scripts made its changes. |
| `partial` | It's consolidated, and its remaining originals will run in its place. |
| `stranded` | It's consolidated, and originals that are still needed aren't in the folder. Put them back. |
| `running` | It's running now. |
| `half-finished`, `edited`, `missing`, `renumbered` | It blocks the environment until you resolve it. |
| `removed` | It's missing from the folder, and you've accepted that. |
| `-` | The environment doesn't need it. |

## Late arrivals

A *late arrival* is a script with a lower number than one that's applied, as can happen after a
merge. It stops `apply` unless you pass `--allow-late`, even in a follower.

A script is also late if it lies inside the range of a consolidated script that doesn't list it and
would run first. The table shows that one as `pending`. **runonce can't tell a forgotten original
from a real late arrival, so check the list before you pass `--allow-late`.** Otherwise that change
may be made twice.

## When a script blocks

The scripts below stop both `apply` and `undo`. You can put an edited or missing one back as it was.
Otherwise, look at the environment and tell `resolve` what you found.

| The script is | `--as done` means | `--as not-done` means |
|-|-|-|
| half-finished: it failed or was killed | You finished its work. | None of its work is left. |
| renumbered | It's the same change. | It's a different change. |
| edited since it was applied | The new text counts as applied. | You took it out by hand. |
| applied, but missing from the folder | It stays applied. | You took it out by hand. |

Resolve a half-finished script first, then renumbered ones, and then the rest. Give `resolve` the
name that `plan` prints, since the table may show a renamed script under another.

- **After `kill -9`, what a half-finished script started may still be at work.** Look for such
  processes before you resolve it.
- A runner whose file is being written, as in an upgrade, leaves its script half-finished, although
  nothing ran.

### Renumbered scripts

runonce takes a script for *renumbered* if its number isn't applied, and its text is byte for byte
that of an applied script that's now edited or gone. That's so even if a consolidated script lists
the old number. A copy of a script that's still in place is an ordinary new change, and consolidated
and repeat scripts are never renumbered. Several scripts with one text are paired off in order of
number. If scripts all moved up by one, resolve them from the top down.

If you say that it's the same change, it counts as applied under its new number. It keeps its place
in the order of undoing, and uses the new number's undo script. The old number is then free, so a
consolidated script that lists it is `stranded` until a script with that number is put back. If you
say that it's a different change, it's pending or late, and the old script stays as it was.

An applied script that moves to another applied number shows as edited. That's a *swap*. Resolve
each such script as done, and it keeps its place in the order of undoing. If the script that had the
number was deleted or edited, resolve the one that took its number first. The other then gets the
number that's left, even if a consolidated script lists that number.

Only a script's text shows that it has moved, so take care in these cases:
- **A script that was both renumbered and edited isn't recognized,** and would run as a new change.
- **A renumbered original isn't recognized where its consolidated script ran,** and would run there
  again. So never renumber the original of a consolidated script that has run somewhere.
- **A script isn't recognized if its new number is only in a consolidated script.** So keep that
  original until every environment has resolved it.
- **An edit is taken for a swap if it gives a script the very text of an applied one that's edited
  or gone.** That changes the order of undoing.

## Undoing

Scripts are undone in the exact reverse of the order in which they were applied.
`undo production --to 20 --run PROGRAM` undoes each applied script that's numbered above 20, and
keeps the rest. The number needn't be any script's. If nothing above it is applied, it prints
`nothing to do`. You can't give both `--to` and `--count`.

An undo is refused, and runs nothing, if:
- a script blocks, even with nothing to undo
- a script to be undone has no undo script
- a consolidated script that ran there has changes on both sides of the `--to` number
- a late arrival that has to stay was applied after a script that has to go

In the last two cases, you can go back further, and then `apply --to 20`. Check first that the
folder still has the scripts for that, such as a consolidated script's originals.

## Following

After `follow production staging`, staging is production's *leader*, as the table's last row shows,
and production only runs scripts that are *tried*. A script is tried if that very script is applied
in the leader, with the text that the folder has now. An accepted edit or renumbering counts as
tried, but a script that's undone or only `covered` doesn't.

- `plan` and `apply` go through the changes that the follower lacks, in order of number and up to
  any `--to`. They stop at the first that the leader lacks too, and later ones wait.
- Where the leader ran originals, even a fresh follower runs those. Where it ran a consolidated
  script, only that will do. If a change before the stop can't be made by a tried script, the plan
  is refused.
- Repeat scripts run once the follower has each of the folder's changes that the leader has. They
  stop at the first that's due and isn't tried.
- The plan is refused while a script blocks the leader or is running there. The exit code is 2 if
  the leader's journal is missing or damaged.

A stop isn't a failure. The exit code is 0, and the output ends with a line for each:

    held change 4: not tried in staging
    held views.repeat.sql: not tried in staging

For a hotfix, `--ahead` makes one `plan` or `apply` ignore the leader. Undoing and resolving always
ignore it.

**A copied journal keeps its leader.** If you refresh staging from a copy of production's journal,
staging follows itself and holds every new change, until you run `unfollow staging`. Once a journal
has had a `follow` or an `unfollow`, a release without those commands refuses it as damaged.

## Damaged journals

Keep each journal as safe as its environment. A damaged one stops every command that reads it. A
line is damaged if it can't be read or contradicts the lines before it, or if its script's numbers
repeat, are out of order, or don't begin and end as that script's name says.

An unfinished last line is dropped if a crash could have left it. That means that it's the beginning
of a line that runonce writes, or that it's short and has zeros.

If you're told that a journal's zeros "may hide scripts that ran", restore it from a backup.
Otherwise remove that line, and compare the environment with what `plan` prints. If it already has
what `plan ENV --to N` lists, `apply ENV --to N --run true` records that as applied.

**Damage that leaves a plausible journal can't be seen, and can make scripts run again.** That
includes a journal that's cut short, and a number in the middle of a list that turns into another
that fits there.

## What's proved and what's tested

The proofs hold for any folder and journal, once those have been read. They go by what the journal
says, and know a change only by its number. So they can't see the same work under another number and
text, or in a consolidated script that didn't list it when it ran.

**This is proved:**
- No script is planned where any of its changes has been made. So a consolidated script is never
  planned on top of some of its originals.
- A plan has every change that was asked for and is lacking, as far as any that a follower is held
  at, and none past `--to`. Without `--allow-late`, it makes no change after a higher one.
- Without `--to`, a plan that isn't held has exactly the repeat scripts that are due.
- There's no plan to apply or undo while a script is half-finished, edited or renumbered. Nor is
  there while one is missing, unless that was accepted or a consolidated script lists its changes.
  Nothing blocks if every applied script is in place and unchanged, and no script or swap is
  unfinished.
- An undo's plan reverses the order that the journal records. An `undo --to N` that succeeds has
  undone every change above N and no other. An undo whose plan is refused runs nothing.
- Without `--ahead`, a follower's `apply` only runs scripts that were tried in its leader when it
  made its plan.
- `apply` and `undo` run their plan in order, each script once, and none after one that failed. The
  runner gets your arguments and then the script.
- A script starts only after its start is in the journal and synced. A run records it as finished
  only if the runner exited with 0.
- `resolve` runs nothing, and only records your answer about a script that blocks.

**This is checked on every run:** a script's text is compared with the plan just before it starts,
and each event is checked against the earlier ones when it's saved and when it's read back.

**The rest is only tested.** That includes:
- reading the folder and the journal, and telling a torn line from a damaged one
- the command line and what's printed, even by `plan`, `plan-undo` and `status`
- that nothing else is refused, and that whatever blocks can be resolved
- preferring a consolidated script, ordering repeat scripts, and comparing an undo script's name
- which scripts are paired in a renumbering or a swap, and so their places in the order of undoing
- what survives a kill, a power cut or a failing disk, how signals are handled, and that runs take
  turns

The tests compare plans and the table with a plain model, renumber scripts at random, cut and
corrupt journals, simulate crashes and races, and run the built program on 20,000 changes.
`stet prove --list-claims` prints every claim, and `stet test --scripts` runs the tests.
