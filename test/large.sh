#!/bin/sh
# Runs a long history through the built program. Only a few scripts go through a real runner, since
# each costs two syncs, and the rest of the journal is written here.
set -eu
count=20000

mkdir scripts
awk -v count=$count 'BEGIN {
  all = "scripts/1-" count "_all.sh"
  for (n = 1; n <= count; n++) {
    printf "" > ("scripts/" n "_a.sh"); close("scripts/" n "_a.sh")
    printf "" > ("scripts/" n "_a.undo.sh"); close("scripts/" n "_a.undo.sh")
    print "# runonce replaces: " n > all
  }
}'

"$PROGRAM" init old
awk -v count=$count 'BEGIN {
  at = "{\"at\":\"2027-01-06T00:00:00Z\",\"event\":"
  empty = "e3b0c44298fc1c149afbf4c8996fb92427ae41e4649b934ca495991b7852b855"
  for (n = 1; n <= count - 50; n++) {
    source = "{\"file\":\"" n "_a.sh\",\"checksum\":\"" empty "\"}"
    print at "{\"started\":{\"apply\":{\"source\":" source ",\"numbers\":[" n "]}}}}"
    print at "\"finished\"}"
  }
}' >> journals/old.journal

"$PROGRAM" init fresh
test "$("$PROGRAM" apply fresh --run sh)" = "apply 1-${count}_all.sh"
test "$("$PROGRAM" apply old --run sh | wc -l)" -eq 50
"$PROGRAM" status > status
grep -q "^state  *up to date  *up to date$" status

test "$("$PROGRAM" plan-undo old --count $count | tail -n 1)" = "undo 1_a.undo.sh"
test "$("$PROGRAM" undo old --run sh --count 2 | tail -n 1)" = "undo $((count - 1))_a.undo.sh"
test "$("$PROGRAM" plan old | wc -l)" -eq 2

# Going back to a change. The two scripts are then applied again.
test "$("$PROGRAM" plan-undo old --to 0 | wc -l)" -eq $((count - 2))
"$PROGRAM" undo old --run sh --to $((count - 4)) > undone
printf 'undo %s_a.undo.sh\n' $((count - 2)) $((count - 3)) | diff - undone
test "$("$PROGRAM" undo old --run sh --to $((count - 4)))" = "nothing to do"
"$PROGRAM" undo fresh --run sh --to $((count - 1)) 2>&1 | grep -q "_all.sh can only be undone whole"
test "$("$PROGRAM" apply old --run sh --to $((count - 2)) | wc -l)" -eq 2

# A fresh follower takes the originals, as its leader did.
"$PROGRAM" init follower
"$PROGRAM" follow follower old
"$PROGRAM" plan follower > planned
test "$(grep -c '^apply [0-9]*_a.sh$' planned)" -eq $((count - 2))
test "$(tail -n 1 planned)" = "held change $((count - 1)): not tried in old"
test "$("$PROGRAM" apply follower --run sh --to 2 | wc -l)" -eq 2

# It can't go on after a leader that ran the consolidated script.
"$PROGRAM" follow follower fresh
test "$("$PROGRAM" plan follower 2>&1 | grep -c ' tried in fresh$')" -eq $((count - 2))

# Every script is renumbered, and they all have one text.
mkdir moved
awk -v count=$count 'BEGIN {
  for (n = count + 1; n <= 2 * count; n++) {
    printf "" > ("moved/" n "_b.sh"); close("moved/" n "_b.sh")
  }
}'

test "$("$PROGRAM" --scripts moved status old | grep -c ' renumbered$')" -eq $((count - 2))
"$PROGRAM" --scripts moved resolve old $((count + 7))_b.sh --as done > left
test "$(grep -c ' was applied as ' left)" -eq $((count - 3))
"$PROGRAM" history old | tail -n 1 | grep -q " $((count + 7))_b.sh as the same change as 7_a.sh$"

# So it is once a consolidated script lists their old numbers, but nothing else then blocks.
cp scripts/1-${count}_all.sh moved
"$PROGRAM" --scripts moved resolve old $((count + 1))_b.sh --as done > left
test "$(grep -c ' was applied as ' left)" -eq $((count - 4))
test "$(grep -c '^still blocked' left)" -eq $((count - 4))

# A crash cuts a long list of originals short, and then garbage follows it.
head -c 100000 journals/fresh.journal > journals/torn.journal
test "$("$PROGRAM" plan torn)" = "apply 1-${count}_all.sh"
printf '\377' >> journals/torn.journal
"$PROGRAM" plan torn 2>&1 | grep -q "damaged at line 2"

# The consolidated script lists only its first and last originals.
"$PROGRAM" init forgetful
echo "# runonce replaces: 1 $count" > scripts/1-${count}_all.sh
test "$("$PROGRAM" plan forgetful 2>&1 | grep -c " doesn't list it$")" -eq $((count - 2))

# Every script is moved to a subfolder, which is then hidden.
mkdir nested
mv scripts nested/old
"$PROGRAM" --scripts nested list 2>&1 | grep -q "the subfolder old holds "
mv nested/old nested/.old
test "$("$PROGRAM" --scripts nested plan forgetful)" = "nothing to do"
