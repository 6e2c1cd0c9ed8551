// `plan-undo` and `undo`.
import server/scenarios { CommandResult, read_file, run_command, write_file }
import ./scenes {
  apply, apply_production, blocked, prints, ran, staging_journal, stops, undo, with_follower,
  with_staging,
}

with scenarios

// What `plan-undo` and `undo` both answer.
fn plan_undo_or_undo(options: Str) -> CommandResult {
  run_command("{each("plan-undo staging", "undo staging --run db")} {options}")
}

test "undo follows the order applied, and not the numbers" {
  with_staging(["1_a", "1_a.undo", "3_c", "3_c.undo"], () => {
    _ = apply()
    for file in ["2_b", "2_b.undo"] { write_file("scripts/{file}", "") }
    _ = apply("--allow-late")

    expect run_command("plan-undo staging --count 3")
      == prints(["undo 2_b.undo", "undo 3_c.undo", "undo 1_a.undo"])
    expect undo() == prints(["undo 2_b.undo"])
    expect undo("--count 2") == prints(["undo 3_c.undo", "undo 1_a.undo"])
    expect apply() == prints(["apply 1_a", "apply 2_b", "apply 3_c"])
  })
}

test "an undo that can't go all the way doesn't begin" {
  with_staging(["1_a", "2_b", "2_b.undo"], () => {
    _ = apply()
    expect undo("--count 2") == stops(1, "1_a has no undo script, so nothing was undone")
    expect undo("--count 3") == stops(1, "that would undo more scripts than are applied (2)")
    expect undo("--count 0").exit_code == 2

    write_file("scripts/1_a", "edited")
    expect undo() == blocked("1_a was edited after it was applied")
    expect ran() == ["1_a", "2_b"]
  })
}

test "each environment undoes what it ran, whether that was consolidated or not" {
  with_staging(["1_a", "1_a.undo", "2_b", "2_b.undo"], () => {
    _ = apply()
    write_file("scripts/1-2_all", "-- runonce replaces: 1 2")
    write_file("scripts/1-2_all.undo", "")
    _ = run_command("init fresh")
    expect run_command("apply fresh --run db") == prints(["apply 1-2_all"])
    expect run_command("undo fresh --run db") == prints(["undo 1-2_all.undo"])

    expect undo() == prints(["undo 2_b.undo"])
    expect apply() == prints(["apply 2_b"])
  })
}

test "a script and its undo script may be renamed together" {
  with_staging(["1_a", "1_a.undo"], () => {
    _ = apply()
    for file in ["1_b", "1_b.undo"] { write_file("renamed/{file}", "1_a") }
    expect undo("--scripts renamed") == prints(["undo 1_b.undo"])
  })
}

test "an undo takes --to or --count, and with neither it undoes one script" {
  with_staging(["1_a", "1_a.undo", "2_b", "2_b.undo"], () => {
    _ = apply()
    command = each("plan-undo staging", "undo staging --run db", "undo staging")
    expect run_command("{command} {each("--to 1 --count 1", "--count 2 --to 0")}")
      == stops(2, "--to and --count can't be used together (see --help)")
    expect ran() == ["1_a", "2_b"]
    expect plan_undo_or_undo("") == prints(["undo 2_b.undo"])
  })
}

test "an undo can go back to a change, which is written as for apply" {
  with_staging(["1_a", "2_b", "2_b.undo", "3_c", "3_c.undo"], () => {
    _ = apply()
    expect plan_undo_or_undo(each("--to 1", "--to 001", "--to=1"))
      == prints(["undo 3_c.undo", "undo 2_b.undo"])

    bad = each("--to -1", "--to 1-2", "--to 1_a", "--to")
    expect undo(bad).exit_code == 2 and undo(bad) == apply(bad)
  })
}

test "an undo --to with nothing to undo records nothing, and makes no repeat script due" {
  with_staging(["1_a", "1_a.undo", "views.repeat"], () => {
    _ = apply()
    journal_before = read_file(staging_journal)
    expect plan_undo_or_undo("--to {each(1, 2)}") == prints(["nothing to do"])
    expect read_file(staging_journal) == journal_before
    expect apply() == prints(["nothing to do"]) and ran() == ["1_a", "views.repeat"]

    write_file("scripts/1_a", "edited")
    expect plan_undo_or_undo("--to 1") == blocked("1_a was edited after it was applied")
  })
}

test "a late arrival in the way stops even the scripts that could be undone" {
  with_staging(["1_a", "3_c", "3_c.undo"], () => {
    _ = apply()
    for file in ["2_b", "2_b.undo", "4_d", "4_d.undo"] { write_file("scripts/{file}", "") }
    _ = apply("--allow-late")
    journal_before = read_file(staging_journal)
    expect plan_undo_or_undo("--to 2")
      == stops(1, "2_b has to stay, but was applied after 3_c, so nothing was undone")
    expect ran() == ["1_a", "3_c", "2_b", "4_d"]
    expect read_file(staging_journal) == journal_before

    expect undo("--to 1") == prints(["undo 4_d.undo", "undo 2_b.undo", "undo 3_c.undo"])
    expect apply("--to 2") == prints(["apply 2_b"])
  })
}

test "a release is rolled back in each environment, as far as its own scripts allow" {
  undoable: [Str] = ["020_orders", "030_cents", "040_index"]
  files = undoable.flat_map(name => ["{name}.sql", "{name}.undo.sql"])
  with_follower(files.map(file => file[..]) + ["010_users.sql", "views.repeat.sql"], () => {
    _ = apply()
    _ = apply_production()
    write_file("scripts/010-020_base.sql", "-- runonce replaces: 10 20")
    write_file("scripts/010-020_base.undo.sql", "")
    for command in ["init demo", "apply demo --run db --to 30"] { _ = run_command(command) }
    ran_before = ran()

    release = prints(["undo 040_index.undo.sql", "undo 030_cents.undo.sql"])
    expect run_command("plan-undo production --to 20") == release
    expect run_command("undo production --to 40 --run db") == prints(["nothing to do"])
    expect run_command("undo production --to 5 --run db")
      == stops(1, "010_users.sql has no undo script, so nothing was undone")
    expect run_command("undo production --to 25 --run db") == release
    expect run_command("plan production")
      == prints(["apply 030_cents.sql", "apply 040_index.sql", "repeat views.repeat.sql"])

    expect run_command("undo demo --to 10 --run db") == stops(
      1,
      "010-020_base.sql can only be undone whole, and has changes on both sides of 10, so nothing "
        + "was undone",
    )

    expect run_command("plan-undo demo --to 0")
      == prints(["undo 030_cents.undo.sql", "undo 010-020_base.undo.sql"])
    expect undo("--to 30 --count 1")
      == stops(2, "--to and --count can't be used together (see --help)")
    expect ran() == ran_before + ["040_index.undo.sql", "030_cents.undo.sql"]
  })
}
