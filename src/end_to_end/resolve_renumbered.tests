// How renumbered and swapped scripts block, and what `resolve` does with them.
import exec { Script }
import server/scenarios { read_file, remove_file, run_command, write_file }
import ./scenes {
  applied_lines, apply, blocked, prints, ran, resolve, staging_journal, stops, with_scripts,
  with_staging,
}

with scenarios

const users = "create table users(cents int);\n"
const cents = "update users set cents = cents * 100;\n"
const orders = "create table orders(id int);\n"
const users_and_orders = "-- runonce replaces: 1 2\n{users}{orders}"

// Production has 001_users.sql, and staging also has 002_cents.sql, which isn't in the folder.
fn with_cents_applied(scene: fn()) {
  with_scripts([], () => {
    Exec.register("db", Script {})
    write_file("scripts/001_users.sql", users)
    start = `{"at":"2027-01-06T00:00:00Z","event":"created"}`
      + "\n"
      + applied_lines("001_users.sql", 1, users)
    write_file("journals/production.journal", start)
    write_file(staging_journal, start + applied_lines("002_cents.sql", 2, cents))
    scene()
  })
}

// Staging has applied users and cents. Then cents became 3, and the originals were deleted.
fn with_cents_beside_consolidated(scene: fn()) {
  with_cents_applied(() => {
    remove_file("scripts/001_users.sql")
    write_file("scripts/001-002_all.sql", users_and_orders)
    write_file("scripts/003_cents.sql", cents)
    scene()
  })
}

test "a script that a merge renumbered is resolved before the one that took its number" {
  with_cents_applied(() => {
    write_file("scripts/002_orders.sql", orders)
    write_file("scripts/003_cents.sql", cents)
    write_file("scripts/003_cents.undo.sql", "update users set cents = cents / 100;\n")
    expect run_command("plan staging --allow-late") == blocked(
      "003_cents.sql was applied as 002_cents.sql\n"
        + "runonce: 002_orders.sql was edited after it was applied"
    )

    expect resolve("002_orders.sql", each("done", "not-done"))
      == stops(1, "resolve 003_cents.sql first, since it was applied as 002_cents.sql")
    expect resolve("003_cents.sql", "done") == prints(["resolved 003_cents.sql"])
    expect run_command("plan staging --allow-late") == prints(["apply 002_orders.sql"])
    expect run_command("plan-undo staging") == prints(["undo 003_cents.undo.sql"])
  })
}

test "a renumbered script blocks, even once its old name is accepted as missing" {
  with_cents_applied(() => {
    expect resolve("002_cents.sql", "done").exit_code == 0
    write_file("scripts/003_cents.sql", cents)
    command = each(
      "apply staging --run db",
      "apply staging --run db --to 1 --allow-late",
      "undo staging --run db",
      "plan staging --to 1",
      "plan-undo staging",
    )

    expect run_command(command) == blocked("003_cents.sql was applied as 002_cents.sql")
    expect ran() == []
  })
}

test "a script is renumbered only where it was applied" {
  with_cents_applied(() => {
    write_file("scripts/003_cents.sql", cents)
    expect run_command("status") == prints([
      "script         production  staging",
      "001_users.sql  applied     applied",
      "002_cents.sql  -           missing",
      "003_cents.sql  pending     renumbered",
      "",
      "changes made   1 of 2      1 of 2",
      "state          behind      blocked",
    ])
  })
}

test "a copy of a script that's in place is a new change" {
  with_cents_applied(() => {
    write_file("scripts/002_cents.sql", cents)
    if each(false, true) { write_file("scripts/001-002_all.sql", users_and_orders) }
    write_file("scripts/003_again.sql", cents)
    expect run_command("plan staging") == prints(["apply 003_again.sql"])
  })
}

test "a different change runs once the old script is resolved" {
  with_cents_applied(() => {
    write_file("scripts/003_again.sql", cents)
    expect resolve("003_again.sql", "not-done") == prints([
      "resolved 003_again.sql",
      "still blocked: 002_cents.sql was applied, but is missing from the folder",
    ])

    expect resolve("002_cents.sql", "done") == prints(["resolved 002_cents.sql"])
    expect apply() == prints(["apply 003_again.sql"])
  })
}

test "the history shows either answer about a renumbered script, with both names" {
  with_cents_applied(() => {
    _ = resolve("002_cents.sql", "done")
    write_file("scripts/003_cents.sql", cents)
    expect run_command("status staging").stdout.ends_with("  blocked\n")

    (verdict, words) = each(("done", "the same change as"), ("not-done", "a different change from"))
    expect resolve("003_cents.sql", verdict) == prints(["resolved 003_cents.sql"])
    expect run_command("history staging").stdout
      .ends_with("Z  resolved 003_cents.sql as {words} 002_cents.sql\n")
  })
}

test "scripts that swapped numbers are undone in the reverse of the order that they ran" {
  with_staging(["1_a", "2_b"], () => {
    _ = apply()
    for (file, text) in [("1_b", "2_b"), ("2_a", "1_a"), ("1_b.undo", ""), ("2_a.undo", "")] {
      write_file("swapped/{file}", text)
    }

    (first, was, second) = each(("1_b", "2_b", "2_a"), ("2_a", "1_a", "1_b"))
    expect run_command("--scripts swapped resolve staging {first} --as done")
      == prints(["resolved {first}", "still blocked: {second} was edited after it was applied"])
    expect run_command("--scripts swapped resolve staging {second} --as done")
      == prints(["resolved {second}"])
    expect run_command("--scripts swapped plan-undo staging --count 2")
      == prints(["undo 1_b.undo", "undo 2_a.undo"])
    expect run_command("history staging").stdout
      .contains("Z  accepted the edit of {first}, which was applied as {was}\n")
  })
}

test "a script is renumbered even if a consolidated script lists its old number" {
  with_cents_beside_consolidated(() => {
    command = each("plan staging", "apply staging --run db", "undo staging --run db")
    expect run_command(command) == blocked("003_cents.sql was applied as 002_cents.sql")
    expect ran() == []
    expect run_command("status staging") == prints([
      "script           staging",
      "001_users.sql    applied",
      "002_cents.sql    applied",
      "001-002_all.sql  covered",
      "003_cents.sql    renumbered",
      "",
      "changes made     2 of 3",
      "state            blocked",
    ])
  })
}

test "a renumbered original strands its consolidated script until its old number is filled" {
  with_cents_beside_consolidated(() => {
    expect resolve("003_cents.sql", "done") == prints(["resolved 003_cents.sql"])
    expect run_command("status staging") == prints([
      "script           staging",
      "001_users.sql    applied",
      "001-002_all.sql  stranded",
      "003_cents.sql    applied",
      "",
      "changes made     2 of 3",
      "state            blocked",
    ])

    write_file("scripts/002_orders.sql", orders)
    expect apply("--allow-late") == prints(["apply 002_orders.sql"])
  })
}

test "an original's text runs again if it's a different change, and its old number stays applied" {
  with_cents_beside_consolidated(() => {
    expect resolve("003_cents.sql", "not-done") == prints(["resolved 003_cents.sql"])
    expect run_command("status staging").stdout.contains("002_cents.sql    applied\n")
    expect apply() == prints(["apply 003_cents.sql"])
  })
}

test "an original that takes an applied number is swapped, and keeps its place for undoing" {
  with_cents_beside_consolidated(() => {
    text = read_file(staging_journal) else panic("it was just written")
    write_file(staging_journal, text + applied_lines("003_orders.sql", 3, orders))
    write_file("scripts/002_orders.undo.sql", "drop table orders;\n")
    write_file("scripts/003_cents.undo.sql", "update users set cents = cents / 100;\n")
    expect apply() == blocked("003_cents.sql was edited after it was applied")
    expect resolve("003_cents.sql", "done") == prints(["resolved 003_cents.sql"])
    expect run_command("plan-undo staging --count 2")
      == prints(["undo 002_orders.undo.sql", "undo 003_cents.undo.sql"])
  })
}
