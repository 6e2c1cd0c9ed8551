# Reviews

## 2027-01-07, at 38bcd43
One bug, which needs a damaged disk. None was found in `undo --to`, following or the plans.

### What was tried
All on the built program:
- 2,500 random histories of three environments, checked against a record of what had really run.
  They had new, late, edited, renumbered, swapped, consolidated, repeat and failing scripts, with
  followers and `--to`. Another 3,200 had shared texts and random answers to `resolve`. None
  crashed, and every blocked environment could be resolved.
- Six callers at once, applying and undoing in two environments that follow each other.
- The scripts' folder, a link to it, the journal and the journals' folder, each replaced during a
  run. Journals cut short or overwritten, links, a named pipe, and journals among the scripts.
- Kills, signals, `nohup`, a stopped runner, a script's own daemon, and closed or full output.
- Odd options and runner's arguments, names that aren't UTF-8 or have control characters, and the
  numbers 0 and 2^63 - 1.
- 20,000 changes: 14 s to apply with `true`, 12 s to undo, and 0.2 s for `plan`, `status` or
  `resolve`. A script of 1 GB takes 2 s.

### Bugs
**1. If a journal's end is overwritten with bytes other than zeros, applied scripts run again.**
Erased flash, for one, reads as 0xFF.

    mkdir scripts
    for n in 1 2 3; do echo "echo $n >> db" > scripts/${n}_a.sh; done
    runonce init p
    runonce apply p --run sh
    python3 -c "
    b = open('journals/p.journal', 'rb').read()
    open('journals/p.journal', 'wb').write(b[:320] + b'\xff' * (len(b) - 320))"
    runonce apply p --run sh

- The right answer: exit 2, saying that the journal is damaged at line 4, as it does with zeros in
  the same place. The program never writes such bytes, so this isn't just a torn line. NOTES.md
  says that any other damage is an error, README.md that a damaged journal stops every command, and
  rule 1 that no change reaches an environment twice.
- What it did: ran scripts 2 and 3 again with no warning, and exited with 0, so `db` has 1 2 3 2 3.
  It also cut the damage out of the journal, which left no trace of it. Before that, `status` showed
  both as `pending`. With 40 scripts, and just the journal's last 4 KB block overwritten, seven ran
  twice.

### Known gaps, for the owner to decide
README.md or NOTES.md names each of these, and you've accepted several. Each was seen, and could
hurt a user. The worst come first.

1. **A plain edit can be taken for a swap, and the wrong undo script then runs.** Scripts 1, 2 and 3
   are applied, and 1 has only a placeholder's text. It's deleted in favour of `1-2_all`, and its
   undo script is kept. Script 3 is edited to the same placeholder, and resolved as done. That
   prints only `resolved 3_c.sh`. `plan-undo --to 2` is then refused, and `undo` runs `1_a.undo.sh`
   and exits with 0. Should `resolve` say, or ask, when it takes an edit for a swap?
2. **An original that's left out of a consolidated script's list runs twice.** `1-3_all` does all
   three changes but lists `1 3`. A fresh `apply` runs it and then script 2, with no warning.
3. **Accepting a consolidated script's edit doesn't accept its new list.** It ran as `1 3`, and is
   edited to do and list 2 as well. Change 2 is made by hand, and the edit is resolved as done.
   Script 2 is then `late`, and `--allow-late` makes it again, although README.md says that the new
   text counts as applied.
4. **A new script under a number that an applied consolidated script lists never runs.** It's
   `covered`, `apply` has nothing to do, and the state is `up to date`.
5. **The three renumberings that can't be recognized each ran a change twice.** Where the
   consolidated script itself had run, nothing was asked first. In the other two, the old script
   only had to be accepted as missing.
6. **A journal that's cut short makes scripts run again.** Cut to 320 bytes, the journal of bug 1
   gives the same result, though a crash can leave that too. If the lost line is a `follow`, the
   environment runs untried scripts. Should dropping a torn line at least print a warning?
7. **A follower runs untried text from an included file.** If that's edited after the leader ran
   the script that includes it, the script still counts as tried.
8. **An undo script that has outlived its original is matched by number alone.** `2_cents.undo.sh`
   ran to undo `2_o.sh`. README.md says to check such scripts, but `list` leaves them out.
9. **Scripts in a subfolder are passed over in silence,** as in `2027-01-06-120000_users/up.sh`, and
   so is `README_views.repeat.sh`. `apply` has nothing to do. Only NOTES.md says so.
10. **A script that runs `runonce plan` on its own environment waits for itself,** with no message.

Also seen: a SIGTERM that came while the next script was being compared didn't keep that script from
starting. The run stopped after it. That moment lasts under a second for a script of 1 GB.

The open question in NOTES.md, on `undo --to` and a late arrival, behaves as it says there.
