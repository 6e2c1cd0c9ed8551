# Reviews

## 2027-01-07, at 38bcd43
One bug, which needs a damaged disk. None was found in `undo --to`, following or the plans.

### What was tried
All on the built program:
- 2,500 random histories of three environments, checked against a record of what had really run.
  They had new, late, edited, renumbered, swapped, consolidated, repeat and failing scripts, with
  followers and `--to`. Another 3,200 had shared texts and random answers to `resolve`. None
  crashed, and every blocked environment could be resolved.
- Six callers at once, applying and undoing in two environments that follow each other.
- The scripts' folder, a link to it, the journal and the journals' folder, each replaced during a
  run. Journals cut short or overwritten, links, a named pipe, and journals among the scripts.
- Kills, signals, `nohup`, a stopped runner, a script's own daemon, and closed or full output.
- Odd options and runner's arguments, names that aren't UTF-8 or have control characters, and the
  numbers 0 and 2^63 - 1.
- 20,000 changes: 14 s to apply with `true`, 12 s to undo, and 0.2 s for `plan`, `status` or
  `resolve`. A script of 1 GB takes 2 s.

### Bugs
**1. If a journal's end is overwritten with bytes other than zeros, applied scripts run again.**
Erased flash, for one, reads as 0xFF.

    mkdir scripts
    for n in 1 2 3; do echo "echo $n >> db" > scripts/${n}_a.sh; done
    runonce init p
    runonce apply p --run sh
    python3 -c "
    b = open('journals/p.journal', 'rb').read()
    open('journals/p.journal', 'wb').write(b[:320] + b'\xff' * (len(b) - 320))"
    runonce apply p --run sh

- The right answer: exit 2, saying that the journal is damaged at line 4, as it does with zeros in
  the same place. The program never writes such bytes, so this isn't just a torn line. NOTES.md
  says that any other damage is an error, README.md that a damaged journal stops every command, and
  rule 1 that no change reaches an environment twice.
- What it did: ran scripts 2 and 3 again with no warning, and exited with 0, so `db` has 1 2 3 2 3.
  It also cut the damage out of the journal, which left no trace of it. Before that, `status` showed
  both as `pending`. With 40 scripts, and just the journal's last 4 KB block overwritten, seven ran
  twice.

### Known gaps, for the owner to decide
README.md or NOTES.md names each of these, and you've accepted several. Each was seen, and could
hurt a user. The worst come first.

1. **A plain edit can be taken for a swap, and the wrong undo script then runs.** Scripts 1, 2 and 3
   are applied, and 1 has only a placeholder's text. It's deleted in favour of `1-2_all`, and its
   undo script is kept. Script 3 is edited to the same placeholder, and resolved as done. That
   prints only `resolved 3_c.sh`. `plan-undo --to 2` is then refused, and `undo` runs `1_a.undo.sh`
   and exits with 0. Should `resolve` say, or ask, when it takes an edit for a swap?
2. **An original that's left out of a consolidated script's list runs twice.** `1-3_all` does all
   three changes but lists `1 3`. A fresh `apply` runs it and then script 2, with no warning.
3. **Accepting a consolidated script's edit doesn't accept its new list.** It ran as `1 3`, and is
   edited to do and list 2 as well. Change 2 is made by hand, and the edit is resolved as done.
   Script 2 is then `late`, and `--allow-late` makes it again, although README.md says that the new
   text counts as applied.
4. **A new script under a number that an applied consolidated script lists never runs.** It's
   `covered`, `apply` has nothing to do, and the state is `up to date`.
5. **The three renumberings that can't be recognized each ran a change twice.** Where the
   consolidated script itself had run, nothing was asked first. In the other two, the old script
   only had to be accepted as missing.
6. **A journal that's cut short makes scripts run again.** Cut to 320 bytes, the journal of bug 1
   gives the same result, though a crash can leave that too. If the lost line is a `follow`, the
   environment runs untried scripts. Should dropping a torn line at least print a warning?
7. **A follower runs untried text from an included file.** If that's edited after the leader ran
   the script that includes it, the script still counts as tried.
8. **An undo script that has outlived its original is matched by number alone.** `2_cents.undo.sh`
   ran to undo `2_o.sh`. README.md says to check such scripts, but `list` leaves them out.
9. **Scripts in a subfolder are passed over in silence,** as in `2027-01-06-120000_users/up.sh`, and
   so is `README_views.repeat.sh`. `apply` has nothing to do. Only NOTES.md says so.
10. **A script that runs `runonce plan` on its own environment waits for itself,** with no message.

Also seen: a SIGTERM that came while the next script was being compared didn't keep that script from
starting. The run stopped after it. That moment lasts under a second for a script of 1 GB.

The open question in NOTES.md, on `undo --to` and a late arrival, behaves as it says there.

## 2027-01-07, second review, at 85b49d4
The code is the same as above, and bug 1 still happens. There are two more bugs. One needs a damaged
disk, and the other only blocks an environment needlessly. The numbers go on from those above.

### What was tried
All on the built program, and mostly where the first review didn't look:
- Journals, scripts and folders that can't be read or written, and limits on a file's size and on
  open files.
- 1,485 runs of `apply` with an error or a kill at one system call, each followed by another
  `apply`. No script ran twice or was left out. A real power cut is still untried.
- Each of the 4,896 bits of a journal flipped in turn. Twelve changed the plan with no refusal: four
  in a list of originals (bug 2), and eight in the last line's ending (bug 1).
- A real terminal, with a password prompt, Ctrl-Z, Ctrl-C, `Ctrl-\` and a hangup.
- What the runner inherits: variables, limits, signals and closed streams. Runners that can't start.
- A seven-minute script with two callers waiting, and a script that runs `runonce` elsewhere.
- Lists of originals in UTF-16, after a byte order mark, with CR endings and in ordinary comments.
  Scripts behind links inside their folder, names with `\`, `:` or `*`, and options given twice.
- 500 environments with 2,000 changes, 1,000 repeat scripts and 191 nested consolidated scripts:
  2.3 s for `status`. A journal of a million lines takes 0.5 s, a list of 200,000 originals 0.1 s,
  and a script of 5 GB 16 s to apply.

### Bugs
**2. One flipped bit in a journal's list of originals makes a change run twice.** Unlike bug 1, this
is in a whole line, which may be anywhere in the journal.

    mkdir scripts
    for n in 1 2 3; do echo "echo $n >> db" > scripts/${n}_a.sh; done
    (echo '# runonce replaces: 1 2 3'; cat scripts/?_a.sh) > scripts/1-3_all.sh
    runonce init p
    runonce apply p --run sh
    sed -i 's/\[1,2,3\]/[1,2,2]/' journals/p.journal    # 0x33 becomes 0x32
    runonce apply p --run sh

- The right answer: exit 2, saying that the journal is damaged at line 2. The program never writes
  a list with a number twice, or one that doesn't end where its file's name says. NOTES.md says that
  any damage but a torn last line is an error, README.md that a damaged journal stops every command,
  and rule 1 that no change reaches an environment twice.
- What it did: ran `3_a.sh` with no warning, and exited with 0, so `db` has 1 2 3 3. Before that,
  `status` had two rows for `1-3_all.sh`, one `applied` and one `partial`. The lists `[1,3,3]`,
  `[1,0,3]` and `[1,6,3]` are each one bit away too, and weren't refused as damaged either.

**3. A runner that can't be started because its file is being written leaves the script
half-finished.** That can happen while the runner is being installed or upgraded.

    mkdir scripts
    echo 'echo 1 >> db' > scripts/1_a.sh
    runonce init p
    cp /bin/sh runner
    (exec 9>>runner; runonce apply p --run ./runner)
    runonce apply p --run ./runner

- The right answer: the first `apply` exits with 2 and leaves the script pending, and the second
  runs it. NOTES.md says that a runner that can't be found or started leaves its script pending, and
  not half-finished. README.md's list of such runners is narrower, and doesn't have this one.
- What it did: printed `1_a.sh failed (it's busy), and is half-finished` and exited with 3, though
  nothing had run. The second `apply` was refused. The same happened when the system was made to
  refuse a new process for lack of memory. Nothing is lost, but someone has to `resolve` it.

### Known gaps, for the owner to decide
Each was seen, and could hurt a user. They follow from what README.md or NOTES.md says. The worst
come first.

11. **Consolidating an edited script lifts its block, with no `resolve`.** Scripts 1 and 2 are
    applied. A fix is added to 2, which then blocks. Both go into `1-2_all`, and are deleted.
    `apply` now runs script 3, and the state is `up to date`, but that environment never gets the
    fix that a fresh one does. Should README.md say to resolve everywhere before deleting originals?
12. **An undo script for a repeat script may run as a repeat script.** `views.repeat.undo.sh` is
    refused, but `views.undo.repeat.sh` isn't. `apply` ran it just after `views.repeat.sh`, which
    removed the view, and exited with 0. Should a name with both markers be refused?
13. **After `kill -9`, a script that's called `half-finished` may still be at work.** The runner
    dies, but what it started goes on, and the environment is free at once. With the script
    `(sleep 2; echo 1 >> db); true`, there was nothing to see yet, so it was resolved as not done
    and applied again, and `db` got both. Should README.md say to look for such processes first?
14. **Accepting an edit that takes an original out of a consolidated script leaves it `covered`.**
    This is gap 3 in reverse. `1-3_all` ran as `1 2 3`, is edited to do and list only `1 3`, and is
    resolved as done. If change 2 was taken out by hand to match, script 2 never runs there, and the
    state is `up to date`.

Also seen, and smaller:
- A caller that has waited 10 s for its turn prints `waiting for the lock on journals/p.journal: end
  the run that has it`, and then something about WASI. That run may be healthy, and Ctrl-C there
  leaves its script half-finished.
- If a half-finished `1_a.sh` is renamed to `1_b.sh`, `status` calls `1_b.sh` half-finished, but
  `resolve` says that it isn't. Only the old name works, which `plan` gives.
- If staging is refreshed from a copy of production and its journal, staging follows itself. Every
  new change there is `held`, with exit code 0, so it needs an `unfollow`.
