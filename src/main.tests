// These tests run the real main on a simulated machine.
import server/scenarios { CommandResult, run_command, write_file }

// The machine starts with these scripts, each of which holds its own name.
fn with_scripts(files: [Str], scene: fn()) {
  scenarios.run(main, autostart: false, () => {
    for file in files { write_file("scripts/{file}", file) }
    scene()
  })
}

fn prints(lines: [Str]) -> CommandResult {
  CommandResult { stdout: lines.map(line => "{line}\n").join("") }
}

fn stops(exit_code: Int, message: Str) -> CommandResult {
  CommandResult { exit_code, stderr: "runonce: {message}\n" }
}

test "list gives the scripts in order, and leaves out what can't be one" with scenarios {
  with_scripts(["10_b.sql", "2_a.sql", "2_a.sql~", ".keep", "README.md", "data/x.csv"], () => {
    expect run_command("list") == prints(["2_a.sql", "10_b.sql"])
  })
}

test "what may have been meant as a script is never passed over" with scenarios {
  with_scripts(["1_a.sql", "2-b.sql"], () => {
    expect run_command("list")
      == stops(2, "2-b.sql isn't named like a script, such as 001_name.sql")

    write_file("other/3_c/up.sql", "")
    expect run_command("--scripts other list") == stops(2, "other/3_c: it's a folder")
    expect run_command("--scripts nowhere list") == stops(2, "nowhere: no such file or folder")
  })
}

test "an environment has to be created, once" with scenarios {
  with_scripts(["1_a.sql"], () => {
    expect run_command("plan staging")
      == stops(2, "staging has no journal. If it's a new environment, run: runonce init staging")
    expect run_command("init staging") == prints(["created a journal for staging"])
    expect run_command("init staging") == stops(2, "staging already has a journal")
    expect run_command("history staging").stdout.ends_with("Z  created\n")
    expect run_command("init ../staging").exit_code == 2
  })
}

test "plan shows what remains" with scenarios {
  with_scripts(["1_a.sql", "2_b.sql"], () => {
    _ = run_command("init staging")
    expect run_command("plan staging") == prints(["apply 1_a.sql", "apply 2_b.sql"])
    expect run_command("plan staging --to 1") == prints(["apply 1_a.sql"])
    expect run_command("plan staging --to 0") == prints(["nothing to do"])
  })
}
