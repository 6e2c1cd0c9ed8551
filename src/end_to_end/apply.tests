// `plan` and `apply`. The tests of a follower's are in follow.tests.
import exec { Script }
import server/scenarios { CommandResult, remove_file, run_command, start_command, wait, write_file }
import ./scenes {
  apply, apply_production, blocked, plan_or_apply, prints, ran, resolve, stops, undo, with_follower,
  with_scripts, with_staging,
}

with scenarios

test "plan shows what remains" {
  with_scripts(["1_a.sql", "2_b.sql"], () => {
    _ = run_command("init staging")
    expect run_command("plan staging") == prints(["apply 1_a.sql", "apply 2_b.sql"])
    expect run_command("plan staging --to 1") == prints(["apply 1_a.sql"])
    expect run_command("plan staging --to 0") == prints(["nothing to do"])
  })
}

test "plan waits for a run to end" {
  with_staging(["1_a", "2_b"], () => {
    Exec.register("slow", Script { steps: [:sleep(10s)] })
    process = start_command("apply staging --run slow --to 1")
    wait(1s)
    expect run_command("plan staging").stdout == "apply 2_b\n"
    expect process.wait_for_exit(1m) == 0
  })
}

test "each script is applied once in each environment" {
  with_staging(["1_a.sql", "2_b.sql"], () => {
    expect apply("--to 1") == prints(["apply 1_a.sql"])
    expect apply() == prints(["apply 2_b.sql"])
    expect apply() == prints(["nothing to do"])

    _ = run_command("init production")
    expect run_command("apply production --run db -- -q -f").exit_code == 0
    expect ran() == ["1_a.sql", "2_b.sql", "1_a.sql", "2_b.sql"]
    expect Exec.calls[3] == ["db", "-q", "-f", "scripts/2_b.sql"]
  })
}

test "a script that fails stops the run, and blocks the next" {
  with_staging(["1_a.sql", "2_b.sql", "3_c.sql"], () => {
    Exec.register("db", Script { code: 7 }, ["scripts/2_b.sql"])
    expect apply() == CommandResult {
      ..stops(3, "2_b.sql failed (exit code 7), and is half-finished"),
      stdout: "apply 1_a.sql\napply 2_b.sql\n",
    }

    expect apply() == blocked("2_b.sql is half-finished")
    expect ran() == ["1_a.sql", "2_b.sql"]
  })
}

test "an edited script blocks the run until it's put back" {
  with_staging(["1_a.sql", "2_b.sql"], () => {
    _ = apply("--to 1")
    write_file("scripts/1_a.sql", "edited")
    expect apply() == blocked("1_a.sql was edited after it was applied")

    write_file("scripts/1_a.sql", "1_a.sql")
    expect apply() == prints(["apply 2_b.sql"])
  })
}

test "a script that changes after the plan was made isn't run" {
  with_staging(["1_a.sql", "2_b.sql"], () => {
    Exec.register("slow", Script { steps: [:sleep(10s)] })
    process = start_command("apply staging --run slow")
    wait(1s)
    write_file("scripts/2_b.sql", "new")
    expect process.wait_for_exit(1m) == 1 and ran() == ["1_a.sql"]
    expect apply() == prints(["apply 2_b.sql"])
  })
}

test "a signal lets the current script finish" {
  with_staging(["1_a.sql", "2_b.sql"], () => {
    Exec.register("slow", Script { steps: [:sleep(10s)] })
    process = start_command("apply staging --run slow")
    wait(1s)
    process.signal(:term)
    expect process.wait_for_exit(1m) == 143
    expect apply() == prints(["apply 2_b.sql"])
  })
}

test "a late arrival runs only when it's allowed to" {
  with_staging(["1_a.sql", "3_c.sql"], () => {
    _ = apply()
    write_file("scripts/2_b.sql", "")
    expect apply() == stops(
      1,
      "2_b.sql arrived late: a higher number has already been applied\n"
        + "runonce: to run late arrivals out of order, pass --allow-late",
    )

    expect run_command("plan staging --allow-late") == prints(["apply 2_b.sql"])
    expect apply("--allow-late") == prints(["apply 2_b.sql"])
    expect apply() == prints(["nothing to do"])
  })
}

test "an original that a consolidated script doesn't list is late, even in a fresh environment" {
  with_follower(["1_a.sh", "2_b.sh", "3_c.sh"], () => {
    write_file("scripts/1-3_all.sh", "# runonce replaces: 1 3")
    refusal = stops(
      1,
      "2_b.sh is a late arrival: 1-3_all.sh would make a higher number first, and doesn't list it\n"
        + "runonce: check that list first, since a forgotten original would be made twice\n"
        + "runonce: to run late arrivals out of order, pass --allow-late",
    )

    expect run_command(each("plan staging", "apply staging --run db")) == refusal
    expect ran() == []
    expect run_command("status staging").stdout.contains("2_b.sh        pending\n")

    both = prints(["apply 1-3_all.sh", "apply 2_b.sh"])
    expect apply("--allow-late") == both
    expect plan_or_apply() == refusal
    expect apply_production("--allow-late") == both
  })
}

test "an unlisted original isn't late where the originals run" {
  with_staging(["1_a.sh", "2_b.sh", "3_c.sh"], () => {
    _ = apply("--to 1")
    write_file("scripts/1-3_all.sh", "# runonce replaces: 1 3")
    expect apply() == prints(["apply 2_b.sh", "apply 3_c.sh"])
  })
}

test "--allow-late doesn't run a consolidated script in place of an original that's gone" {
  with_staging(["1_a.sh", "2_b.sh"], () => {
    _ = apply("--to 1")
    remove_file("scripts/1_a.sh")
    write_file("scripts/1-3_all.sh", "# runonce replaces: 1 2 3")
    expect apply("--allow-late") == stops(
      1,
      "1-3_all.sh can only run whole, and these of its originals are needed but aren't in the "
        + "folder: 3",
    )

    expect ran() == ["1_a.sh"]
  })
}

test "a repeat script runs whenever its text changes, even back to an earlier one" {
  with_staging(["views.repeat.sql"], () => {
    for text in ["one", "two", "one"] {
      write_file("scripts/views.repeat.sql", text)
      expect apply() == prints(["repeat views.repeat.sql"])
      expect apply() == prints(["nothing to do"])
    }
  })
}

test "a repeat script runs again after an undo, but not after a new change" {
  with_staging(["views.repeat"], () => {
    _ = apply()
    for file in ["1_a", "1_a.undo"] { write_file("scripts/{file}", "") }
    expect apply() == prints(["apply 1_a"])
    expect undo() == prints(["undo 1_a.undo"])
    expect apply() == prints(["apply 1_a", "repeat views.repeat"])
  })
}

test "a repeat script that failed blocks, and going back to its old text runs that" {
  with_staging(["views.repeat"], () => {
    _ = apply()
    write_file("scripts/views.repeat", "broken")
    Exec.register_once("db", Script { code: 1 })
    expect apply().exit_code == 3

    write_file("scripts/views.repeat", "views.repeat")
    expect apply() == blocked("views.repeat is half-finished")
    _ = resolve("views.repeat", "not-done")
    expect apply() == prints(["repeat views.repeat"])
  })
}

test "the runner is told the environment and the action" {
  with_staging(["1_a", "1_a.undo", "views.repeat"], () => {
    _ = apply()
    _ = undo()
    for at, action in ["apply", "repeat", "undo"] {
      expect Exec.start_settings[at].env.map(variable => "{variable.name}={variable.value}")
        == ["RUNONCE_ENVIRONMENT=staging", "RUNONCE_ACTION={action}"]
    }
  })
}

test "a runner that can't start leaves the script pending" {
  with_staging(["1_a.sql"], () => {
    Exec.only_scripts = true
    expect run_command("apply staging --run typo") == CommandResult {
      ..stops(2, "1_a.sql didn't start: the runner wasn't found"),
      stdout: "apply 1_a.sql\n",
    }

    expect apply() == prints(["apply 1_a.sql"])
  })
}

test "a runner that isn't a program, or may not be run, leaves the script pending" {
  with_staging(["1_a.sql"], () => {
    is_denied = each(false, true)
    Exec.spawn.answer_next(if is_denied { :failed(:denied) } else { :not_runnable })
    reason = if is_denied { "the runner may not be run" } else { "the runner isn't a program" }
    expect apply().stderr == "runonce: 1_a.sql didn't start: {reason}\n"
    expect run_command("history staging").stdout.ends_with("  didn't start: {reason}\n")
    expect apply() == prints(["apply 1_a.sql"])
  })
}

test "a runner that may have started leaves the script half-finished" {
  with_staging(["1_a.sql"], () => {
    Exec.spawn.answer_next(:failed(each(:busy, :canceled, :other)))
    expect apply().exit_code == 3
    expect apply() == blocked("1_a.sql is half-finished")
  })
}
