# runonce

Applies a folder's change scripts once in each environment, through a program that you name. It
notices edited history, renumbered scripts and late arrivals, undoes scripts, reruns repeat scripts,
and lets a consolidated script stand in for a long series.

Build it with `stet build`, and put tmp/main on your PATH as `runonce`. Then, in an empty folder:

    mkdir scripts
    echo 'touch $RUNONCE_ENVIRONMENT.users' > scripts/001_users.sh
    echo 'touch $RUNONCE_ENVIRONMENT.orders' > scripts/002_orders.sh
    echo 'rm $RUNONCE_ENVIRONMENT.orders' > scripts/002_orders.undo.sh

    runonce init staging
    runonce init production
    runonce apply staging --run sh -- -e
    runonce apply production --to 1 --run sh -- -e
    runonce status

The last command prints:

    script         production  staging
    001_users.sh   applied     applied
    002_orders.sh  pending     applied

    changes made   1 of 2      2 of 2
    state          behind      up to date

## Scripts

| Name, with any extension | What it is |
|-|-|
| `007_name.sql` | Change 7. Changes run once, in the order of their numbers. |
| `007_name.undo.sql` | Undoes change 7. |
| `001-020_name.sql` | A consolidated script. It may have a `001-020_name.undo.sql`. |
| `name.repeat.sql` | Runs whenever its text has changed. These run after all changes, by name. |

A consolidated script lists the number of each of its originals, on one or more lines such as
`-- runonce replaces: 1 2 5 20`, however the comment begins. The list may end with `*/` or `-->`,
with or without a space before it, and with only white space after it on that line. Anything else
after the numbers is refused.

It runs only where none of its originals was applied. Elsewhere the remaining originals run, so keep
those until every environment has them.

## Commands

| Command | What it does |
|-|-|
| `list` | Checks the folder, and lists its scripts. |
| `init ENV` | Starts the journal journals/ENV.journal. Keep it as safe as the environment itself. |
| `status [ENV...]` | Prints the comparison table. |
| `apply ENV --run PROGRAM [-- ARGS]` | Runs what remains. `--to N` stops after change N. |
| `undo ENV --run PROGRAM [-- ARGS]` | Undoes the script that was applied last, or `--count N` of them. |
| `plan ENV`, `plan-undo ENV` | Show what those two would run. |
| `resolve ENV FILE --as done\|not-done` | Settles a script that blocks. It runs nothing. |
| `history ENV` | Prints all that has happened. |

`--scripts FOLDER` and `--journals FOLDER` choose other folders. Each script runs as
`PROGRAM ARGS SCRIPT`, with `RUNONCE_ENVIRONMENT` and `RUNONCE_ACTION` (apply, undo or repeat) set.
The program has to exit with 0 only if the whole script worked.

The exit code is 1 for a refusal, 2 for a bad option, folder, journal or runner, and 3 if a script
failed.

## When it refuses

A *late arrival* has a lower number than one that's applied. It stops `apply` unless you pass
`--allow-late`. The scripts below stop both `apply` and `undo`. Put an edited or missing one back as
it was, or look at the environment and tell `resolve` what you found.

| The script is | `--as done` | `--as not-done` |
|-|-|-|
| half-finished: it failed or was killed | You finished its work. | None of its work is left. |
| renumbered | It's the same change. | It's a different change. |
| edited since it was applied | The new text counts as applied. | You took it out by hand. |
| applied, but missing from the folder | It stays applied. | You took it out by hand. |

A script is *renumbered* if its number isn't in effect, and its text is byte for byte that of an
applied script that the table shows as `edited`, `missing` or `removed`. Several with one text are
paired off in order of number. Consolidated and repeat scripts are never renumbered.
- As the same change, it's applied under its new number. It keeps its place in the order of undoing,
  and uses the new number's undo script. The old number is free.
- As a different change, it's pending or late, and the old script is left to be resolved.
- Resolve a half-finished script first, then renumbered ones, and then the rest. So scripts that all
  moved up by one are resolved from the top down.
- Applied scripts that swap numbers among themselves show as edited. Resolve each as done, and they
  keep their places in the order of undoing.
- **A script that was both renumbered and edited can't be recognized,** and would run as a new
  change. Nor can one whose new number is only in a consolidated script, so keep that original until
  every environment has resolved it.
- A new script with the text of one that's still in place, or that a consolidated script replaced,
  is an ordinary new change.

In the table, `covered` means that other scripts made that script's changes, and `changed` that a
repeat script is due. A consolidated script is `partial` where its remaining originals will run, and
`stranded` where they're needed but are no longer in the folder. `removed` is a missing script that
you accepted, and `-` is one that the environment doesn't need.

## What's proved and what's tested

Proved, for any folder and journal once they've been read:
- No change is in effect twice. A script is never planned or started where any of its changes has
  been made, so a consolidated script never runs on top of some of its originals.
- A plan leaves out no change that was asked for, and a full plan has every repeat script whose
  checksum isn't the recorded one.
- There's no plan while a script is half-finished, or an applied one has another checksum.
- No single change script is planned with the text of an applied one, unless that one is still in
  place, was replaced by a consolidated script, or is recorded as a different change.
- An undo's plan is the exact reverse of the order in which scripts finished, and an undo script
  starts only for the latest. Recording a new number leaves each text in its place in that order.
- A script starts only after its start has been added to the journal and synced. A run records it
  as finished only if the runner exited with 0.

Only tested: that it refuses nothing else and carries out the whole plan; the order of a plan, and
preferring a consolidated script; late and missing scripts; finding what was replaced or recorded as
different; pairing renumbered scripts, and noticing swaps; which checksum is recorded for a repeat
script; `resolve`; the table; reading names and lists of originals; and what a journal's lines say
and how they're read back. The tests include a plain model of the rules, random renumberings,
simulated kills, power cuts, disk faults and races, and the built program on 20,000 changes.

Checked at run time: each script's text is compared with the plan just before it starts.
