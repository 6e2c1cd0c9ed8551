// `init`, which is the only command that starts a journal.
import server/scenarios { read_file, run_command }
import ./scenes { prints, ran, stops, with_scripts, with_staging }

with scenarios

test "an environment has to be created, once" {
  with_scripts(["1_a.sql"], () => {
    expect run_command("plan staging")
      == stops(2, "staging has no journal. If it's a new environment, run: runonce init staging")
    expect run_command("init staging") == prints(["created a journal for staging"])
    expect run_command("init staging") == stops(2, "staging already has a journal")
    expect run_command("history staging").stdout.ends_with("Z  created\n")
    expect run_command("init ../staging").exit_code == 2
  })
}

test "a mistyped environment gets nothing" {
  with_staging(["1_a.sql"], () => {
    expect run_command("apply stagign --run db").exit_code == 2
    expect ran() == [] and read_file("journals/stagign.journal") is none
  })
}
