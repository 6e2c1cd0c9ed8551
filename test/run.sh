#!/bin/sh
# Tries the built program, $PROGRAM, with real files. It runs in an empty folder.
set -eu

# Runs the program, saves what it prints in the files out and err, and checks its exit code.
expect_exit() {
  expected_code=$1
  shift
  code=0
  "$PROGRAM" "$@" > out 2> err || code=$?
  if [ "$code" != "$expected_code" ]; then
    echo "$*: expected exit code $expected_code, but got $code: $(cat err)"
    exit 1
  fi
}

# Checks that a file has exactly these lines.
expect_lines() {
  file=$1
  shift
  printf '%s\n' "$@" | diff - "$file"
}

mkdir scripts
echo 'echo one >> "$RUNONCE_ENVIRONMENT.db"' > scripts/1_one.sh
echo 'echo two >> "$RUNONCE_ENVIRONMENT.db"' > 'scripts/2_with space.sh'

expect_exit 0 list
expect_lines out 1_one.sh '2_with space.sh'

expect_exit 0 init staging
expect_exit 2 apply staging --run ./no-such-runner
expect_exit 2 apply staging --run scripts/1_one.sh
expect_exit 2 apply staging --run scripts/1_one.sh/sh
ln -s loop loop
expect_exit 2 apply staging --run ./loop
expect_exit 2 apply staging production --run sh
expect_exit 0 apply staging --run sh -- -e
expect_exit 0 apply staging --run sh -- -e
expect_lines staging.db one two

# The runner's output comes after the line that names its script.
echo 'echo "$RUNONCE_ACTION three"; exit 9' > scripts/3_three.sh
expect_exit 3 apply staging --run sh
expect_lines out 'apply 3_three.sh' 'apply three'
expect_exit 1 apply staging --run sh
expect_exit 0 resolve staging 3_three.sh --as done
expect_exit 0 apply staging --run sh
expect_lines out 'nothing to do'

echo 'echo "$RUNONCE_ACTION three"' > scripts/3_three.undo.sh
expect_exit 0 undo staging --run sh
expect_lines out 'undo 3_three.undo.sh' 'undo three'

# A runner that kills the command leaves its script half-finished.
echo 'kill -KILL $PPID' > scripts/3_three.sh
expect_exit 137 apply staging --run sh
expect_exit 0 status
grep -q '^3_three.sh  *half-finished$' out
expect_exit 0 resolve staging 3_three.sh --as not-done

# SIGTERM lets the script finish, and stops before the next.
echo 'kill -TERM $PPID; sleep 1; echo three >> staging.db' > scripts/3_three.sh
echo 'sleep 1; echo four >> staging.db' > scripts/4_four.sh
expect_exit 143 apply staging --run sh
expect_lines staging.db one two three

# Of two runs at once, only one applies the script.
"$PROGRAM" apply staging --run sh > other &
expect_exit 0 apply staging --run sh
wait $!
expect_lines staging.db one two three four

# The leader isn't locked while a follower's script runs, so that script can change it.
echo '"$PROGRAM" follow staging production' > scripts/5_five.sh
expect_exit 0 apply staging --run true
echo '"$PROGRAM" plan production 2> refusal; test $? = 1' > scripts/6_six.sh
expect_exit 0 init production
expect_exit 0 apply production --run true --to 4
expect_exit 0 follow production staging
expect_exit 0 apply production --run sh
expect_lines out 'apply 5_five.sh' 'staging follows production' \
  'held change 6: not tried in staging'

# Nor does a follower wait for its leader, or script 6 would never end.
expect_exit 0 apply staging --run sh --ahead
grep -q 'staging is running 6_six.sh$' refusal

# A link inside a subfolder isn't followed, wherever it leads. But its own name counts.
mkdir -p linked/include linked/.old
touch linked/1_a.sh linked/.old/2_b.sh
ln -s ../.old linked/include/2027
ln -s ../../scripts linked/include/outside
ln -s . linked/include/itself
ln -s nowhere linked/include/broken
ln -s linked link
expect_exit 0 --scripts link list
expect_lines out 1_a.sh
ln -s ../.old/2_b.sh linked/include/2_b.sh
expect_exit 2 --scripts link list
grep -q 'the subfolder include holds 2_b.sh' err
