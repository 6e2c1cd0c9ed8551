# runonce

Applies a folder's change scripts once in each environment, through a program that you name. It
notices edited history, renumbered scripts and late arrivals, undoes scripts, reruns repeat scripts,
and lets a consolidated script stand in for a long series. Production can follow staging, and then
runs only what was tried there.

Build it with `stet build`, and put tmp/main on your PATH as `runonce`. Then, in an empty folder:

    mkdir scripts
    echo 'touch $RUNONCE_ENVIRONMENT.users' > scripts/001_users.sh
    echo 'touch $RUNONCE_ENVIRONMENT.orders' > scripts/002_orders.sh
    echo 'rm $RUNONCE_ENVIRONMENT.orders' > scripts/002_orders.undo.sh

    runonce init staging
    runonce init production
    runonce apply staging --run sh -- -e
    runonce apply production --to 1 --run sh -- -e
    runonce status

The last command prints:

    script         production  staging
    001_users.sh   applied     applied
    002_orders.sh  pending     applied

    changes made   1 of 2      2 of 2
    state          behind      up to date

## Scripts

| Name, with any extension | What it is |
|-|-|
| `007_name.sql` | Change 7. Changes run once, in the order of their numbers. |
| `007_name.undo.sql` | Undoes change 7. |
| `001-020_name.sql` | A consolidated script. It may have a `001-020_name.undo.sql`. |
| `name.repeat.sql` | Runs whenever its text has changed. These run after all changes, by name. |

A repeat script has no undo script. The folder is refused if a name has both `undo` and `repeat`, in
any order or case, among the parts that follow its dots. `undo.repeat.sh` is just a repeat script.

An undo script has to be named after its script, or the folder is refused. Its name lies between its
first `_` and `.undo`. What follows the first `_` of the script with that number or range has to be
that name, in the same case, alone or followed by a dot and anything else. So `7_name.undo.sh` suits
`007_name.up.sql`. You may rename both together. An undo script that has outlived its original is
matched by number alone, so check those when you renumber.

A consolidated script lists the number of each of its originals, on one or more lines such as
`-- runonce replaces: 1 2 5 20`, however the comment begins. The list may end with `*/` or `-->`,
with or without a space before it, and with only white space after it on that line. Anything else
after the numbers is refused.

It runs only where none of its originals was applied. Elsewhere the remaining originals run, so keep
those until every environment has them.

Scripts in subfolders never run. So the folder is refused if, at any depth, a subfolder's name
begins with a digit or a subfolder holds a file that's named like a script. Other subfolders, such
as one with `helpers.sql`, are passed over, and links inside them aren't followed. Names that begin
with `.` or `README`, or end in `~`, are ignored at every depth, with all that's in them. So you can
keep old scripts in a hidden subfolder, such as `.archive`.

## Commands

| Command | What it does |
|-|-|
| `list` | Checks the folder, and lists its scripts. |
| `init ENV` | Starts the journal journals/ENV.journal. Keep it as safe as the environment itself. |
| `status [ENV...]` | Prints the comparison table. |
| `apply ENV --run PROGRAM [-- ARGS]` | Runs what remains. `--to N` stops after change N. |
| `undo ENV --run PROGRAM [-- ARGS]` | Undoes the script that was applied last, or `--count N` of them. `--to N` goes back to change N. |
| `plan ENV`, `plan-undo ENV` | Show what those two would run. |
| `resolve ENV FILE --as done\|not-done` | Settles a script that blocks. It runs nothing. |
| `follow ENV LEADER`, `unfollow ENV` | Give ENV a leader in place of any other, or none. They run nothing. |
| `history ENV` | Prints all that has happened. |

`--scripts FOLDER` and `--journals FOLDER` choose other folders. Each script runs as
`PROGRAM ARGS SCRIPT`, with `RUNONCE_ENVIRONMENT` and `RUNONCE_ACTION` (apply, undo or repeat) set.
The program has to exit with 0 only if the whole script worked. `ARGS` come only after `--`. Before
it, `apply` and `undo` refuse any word but the environment, their options and those options' values.

The exit code is 1 for a refusal, 2 for a bad option, folder, journal or runner, and 3 if a script
failed. Output that can't be written gives 2 or 101.

## Going back to a change

`undo production --to 20 --run PROGRAM` undoes each applied script that's numbered above 20, latest
first, and keeps the rest. The number needn't be any script's. If nothing above it is applied, it
prints `nothing to do`. `plan-undo` takes `--to` too, and neither takes it along with `--count`.

It refuses, names the script and runs nothing if:
- a script blocks, even with nothing to undo
- a script to be undone has no undo script
- a consolidated script that ran there has changes on both sides of the number
- a late arrival that has to stay was applied after a script that has to go, since undoing always
  follows the exact reverse of the order applied

In the last two cases, you can go back further, and then `apply --to 20`. Check first that the
folder still has the scripts for that, such as a consolidated script's originals.

## Following

After `follow production staging`, staging is production's *leader*, as the table's last row shows,
and production only runs scripts that are *tried*. A script is tried if the leader has that very
script in effect, with the folder's text. An accepted edit or renumbering counts. A script that's
undone or only `covered` doesn't.

- `plan` and `apply` go through the changes that the follower lacks, in order of number and up to
  any `--to`. They stop at the first that the leader lacks too, and later ones wait.
- Where the leader ran originals, even a fresh follower runs those. Where it ran a consolidated
  script, only that will do. If no tried script may make a change before the stop, they refuse.
- Due repeat scripts run once the follower has each of the folder's changes that the leader has.
  They stop at the first that isn't tried.
- They refuse while a script blocks the leader or is running there, and exit with 2 if its journal
  is missing or damaged.

A stop isn't a failure. The exit code is 0, and the output ends with a line for each:

    held change 4: not tried in staging
    held views.repeat.sql: not tried in staging

For a hotfix, `--ahead` makes one `plan` or `apply` ignore the leader. Undoing and resolving always
do. Once a journal has had a `follow` or an `unfollow`, a release without those commands refuses it
as damaged.

## When it refuses

A *late arrival* has a lower number than one that's applied, or than one that the same plan would
make before it. It stops `apply` unless you pass `--allow-late`, even in a follower. The second kind
lies inside the range of a consolidated script that doesn't list it, and the table shows it as
`pending`. **runonce can't tell a forgotten original from a real late arrival, so check the list
before you pass `--allow-late`.** Otherwise that change may be made twice.

The scripts below stop both `apply` and `undo`. Put an edited or missing one back as it was, or look
at the environment and tell `resolve` what you found.

| The script is | `--as done` | `--as not-done` |
|-|-|-|
| half-finished: it failed or was killed | You finished its work. | None of its work is left. |
| renumbered | It's the same change. | It's a different change. |
| edited since it was applied | The new text counts as applied. | You took it out by hand. |
| applied, but missing from the folder | It stays applied. | You took it out by hand. |

A script is *renumbered* if its number isn't in effect, and its text is byte for byte that of an
applied script that's edited or whose file is gone, even if a consolidated script lists that one's
number. Several with one text are paired off in order of number. Consolidated and repeat scripts are
never renumbered.
- As the same change, it's applied under its new number. It keeps its place in the order of undoing,
  and uses the new number's undo script. The old number is free, so a consolidated script that lists
  it is `stranded` until a script with that number is put back.
- As a different change, it's pending or late, and the old script stays as it was.
- Resolve a half-finished script first, then renumbered ones, and then the rest. So scripts that all
  moved up by one are resolved from the top down.
- Applied scripts that swap numbers among themselves show as edited. Resolve each as done, and they
  keep their places in the order of undoing.
- So does one that takes the number of a deleted or edited script, even if a consolidated script
  lists its old number. Resolve it first, and the other then has that old number.
- **A script that was both renumbered and edited can't be recognized,** and would run as a new
  change.
- **Nor can a renumbering where the consolidated script itself ran.** So never renumber the original
  of a consolidated script that has run somewhere, since it would run there again.
- **Nor can one whose new number is only in a consolidated script.** So keep that original until
  every environment has resolved it.
- A new script with the text of one that's still in place is an ordinary new change.

A journal that's damaged stops every command that reads it. If it ends in zeros that "may hide
scripts that ran", restore it, or remove that line and compare the environment with `plan`. If it
already has what `plan ENV --to N` lists, `apply ENV --to N --run true` records that as applied.

An unfinished last line is only dropped if a crash could have left it: it's the beginning of a line
that runonce writes, or it's short and has zeros. A line is also damaged if its script's numbers
repeat, are out of order, or don't begin and end as that script's name says. **Damage that leaves a
plausible journal can't be seen, and can make scripts run again.** That includes a journal that's
cut short, and a number in the middle of a list that turns into another that fits there.

In the table, `covered` means that other scripts made that script's changes, and `changed` that a
repeat script is due. A consolidated script is `partial` where its remaining originals will run, and
`stranded` where they're needed but are no longer in the folder. `removed` is a missing script that
you accepted, and `-` is one that the environment doesn't need.

## What's proved and what's tested

The proofs are for any folder and journal, once they've been read. Reading them is only tested: the
files' names and checksums, what subfolders hold, lists of originals, a journal's lines, and telling
a torn line from a damaged one. So are noticing other damage, the command line and what's printed,
even by `plan` and `plan-undo`.

The proofs go by the *history*, which is what the journal says has happened, and they know a change
only by its number. So they don't see the same work under another number and text, or in a
consolidated script that didn't list it when it ran. Nor do they see a file that a script includes.

**Plans**
- A script is never planned where any of its changes has been made, so a consolidated script is
  never planned on top of some of its originals.
- A plan has every change that was asked for and is lacking, in order of number, as far as any that
  it's held at. A consolidated script goes by its first number. A plan has no change past `--to`.
- Unless late arrivals are allowed, each script in a plan has only changes above all those in effect
  and all those that the plan makes before it.
- Without `--to`, a plan that isn't held has exactly the repeat scripts that are due. No plan has
  one before a change that's lacking, unless the leader lacks that too.
- An undo's plan is the exact reverse of the history's order. Finding the right place in it for a
  script whose number has changed is only tested.
- With `--to N`, it undoes every change above N and no other.
- It never has an undo script that's named differently from the folder's script of that number, if
  the folder still has one. Comparing two names is only tested.
- There's no plan to apply or to undo while a script is half-finished or edited, or a swap of
  numbers is only partly resolved. Nor is there while an applied script is missing, unless that was
  accepted or a consolidated script lists all of its changes.
- Nor is there while a single script whose number isn't in effect has the text of an applied one,
  unless that one is still in place too, or the two were resolved as different changes.
- Nothing blocks if each applied script is still in the folder with its number and text, no script
  is half-finished, and no swap is partly resolved. The plan for `undo --to N` is then never refused
  if the scripts above N were the last to be applied, lie wholly above it and have undo scripts.

Only tested: that nothing else is refused; which script a refusal names; preferring a consolidated
script; the order of repeat scripts; and the table.

**Following**
- What's proved of plans holds for a follower too, and only a follower is ever held.
- A follower's plan has only scripts that were tried in its leader. There's no plan while the leader
  has a script that blocks in one of the ways above, or is running one.
- It's held at the first change asked for that both lack, and has no script whose number or range
  reaches that one.
- Once it has the folder's changes that the leader has, it has every due repeat script, or is held
  at one that's due and isn't tried.
- Without `--ahead`, `apply` plans by the journal of the leader that its own journal names. It reads
  that once, after it has opened its own, and adds no event to it.
- An `apply` that succeeds has a `held` line for each place where its plan is held. Printing a line
  is only tested.
- `follow` and `unfollow` record the leader that you gave, in the follower's journal. That changes
  nothing else in its history, and no other event changes its leader.

Only tested: that `plan` treats the leader as `apply` does; which repeat scripts run before a held
one; that a change is only refused if no tried script can make it; which refusal comes first; and
that a follower never waits for its leader, and leaves it free while scripts run.

**Runs**
- `apply` and `undo` carry out the plan that they made, from the journal that they have open. Its
  scripts run in order, each once, and none after one that failed. They succeed only if all did.
- After an `undo --to N` that succeeds, the history has no change above N, and has all the others
  that it had.
- An `undo` whose plan is refused starts no script and records no event. Nor does an empty plan
  record one.
- The runner gets your arguments and then the path of the planned file, which has just been read
  again and had the planned checksum.
- A script starts only after its start has been added to the journal and synced. A run records it
  as finished only if the runner exited with 0, and as not started exactly when the system said that
  the runner is missing, isn't a program, may not be run, or has a path or arguments it can't use.
- No other code starts a program, and only a run, `resolve`, `follow` or `unfollow` adds an event to
  a journal.

Only tested: what survives a kill, a power cut or a failing disk; that reading a journal, such as a
leader's, leaves it as it was; that opening one to write only mends its last line; that runs take
turns; signals; joining a file's name to its folder; and the runner's variables. If a script changes
after it's compared and before the runner reads it, that isn't noticed in time.

**The history**
- No change is in effect twice.
- Scripts stay in the order in which they finished. Undoing the latest, taking one out, or accepting
  an edit or a removal leaves the others as they were.
- A new number goes to the script that had the old one, which keeps its place. In a swap the other
  script gets the old number, and still has to be resolved.
- A repeat script's checksum is forgotten as it starts, and the one that it started with is recorded
  once it has finished or is resolved as done. Undoing or taking out a change forgets them all.
  Nothing else changes them.
- `resolve` records one event, which is the answer that you gave about the file and the environment
  that you named. It only takes a file that blocks.
- A script's new text is never accepted as a plain edit if it's that of an applied script which has
  left its place, unless the two are recorded as different changes.

Only tested: that whatever blocks can be resolved, in what order and under what name; which
renumbered scripts are paired if several share a text; finding a swap's other script; and that a
plain edit isn't taken for a swap. But an edit that gives a script the very text of an applied one
that's edited or gone is taken for one, and that changes the order of undoing.

**Checked at run time**
- Each script's text is compared with the plan just before it starts.
- Each event is checked against the history, both before it's saved and when it's read back. So a
  script can't start where one of its changes was made, or an undo for any but the latest. Its
  script's numbers are checked then too, for their order and against that script's name.

The tests include a plain model of the plans, a follower's plans and the table, random renumberings,
deletions and consolidations, random names for undo scripts, random command lines, random
subfolders, each kind of journal line written, read back and cut at every byte, zeros and other
garbage at every place in a journal, each of its bits flipped, and the built program on 20,000
changes. Simulated kills, power cuts, disk faults and races are tried on single, consolidated,
repeat and undo scripts, and on followers and their leaders.
