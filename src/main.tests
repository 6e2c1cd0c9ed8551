// These tests run the real main on a simulated machine.
import exec { Script }
import server/scenarios { CommandResult, read_file, remove_file, run_command, write_file }
import ./end_to_end/scenes {
  applied_lines, apply, blocked, history_of, prints, ran, resolve, staging_journal, stops, undo,
  with_scripts, with_staging,
}

with scenarios

fn refuses_word(word: Str) -> CommandResult {
  stops(2, "unexpected {word}: the runner's arguments go after -- (see --help)")
}

test "a stray word is refused, and never reaches the runner" {
  with_staging(["1_a", "1_a.undo", "2_b"], () => {
    _ = apply("--to 1")
    _ = run_command("init production")
    journal_before = read_file(staging_journal)
    (command, word) = each(
      ("apply staging production --run db", "production"),
      ("apply staging 1 --run db", "1"),
      ("undo staging 3 --run db -- -q", "3"),
      ("undo staging 3", "3"),
    )

    expect run_command(command) == refuses_word(word)
    expect ran() == ["1_a"] and read_file(staging_journal) == journal_before
  })
}

test "the help shows where the runner's arguments go" {
  with_scripts([], () => {
    command = each("apply", "undo")
    expect run_command("--help").stdout.contains("  {command} ENVIRONMENT [-- ARGUMENTS...]  ")

    expect run_command("{command} --run db") == stops(
      2,
      "too few arguments for ENVIRONMENT [-- ARGUMENTS...]: expected at least 1 (see --help)",
    )

    outcome = run_command("{command} --help")
    expect outcome.exit_code == 0
    expect outcome.stdout.starts_with(
      "usage: runonce {command} [options] ENVIRONMENT [-- ARGUMENTS...]\n"
    )
  })
}

test "a runner has to be named" {
  with_staging(["1_a"], () => {
    expect run_command(each("apply staging", "undo staging -- --run db"))
      == stops(2, "--run is needed (see --help)")
    expect run_command("apply staging --rnu db") == refuses_word("--rnu")
  })
}

test "an environment that looks like an option can follow --" {
  with_staging(["1_a"], () => {
    _ = run_command("init -- -x")
    expect run_command("apply --run db -- -x -q") == prints(["apply 1_a"])
    expect Exec.calls == [["db", "-q", "scripts/1_a"]]
  })
}

// One thing that a person may type, and its words. Only some are options of `apply` and `undo`.
table Typed | text: Str             | words: [Str]               | is_option: Bool {
  runner    | "--run db"            | ["--run", "db"]            | true
  joined    | "--scripts=scripts"   | ["--scripts=scripts"]      | true
  apart     | "--journals journals" | ["--journals", "journals"] | true
  again     | "staging"             | ["staging"]                | false
  number    | "1"                   | ["1"]                      | false
  negative  | "-1"                  | ["-1"]                     | false
  dash      | "-"                   | ["-"]                      | false
  letters   | "-eu"                 | ["-eu"]                    | false
  mistyped  | "--too 1"             | ["--too", "1"]             | false
}

fn command_line(parts: [Typed]) -> Text { parts.map(part => " {part.text}").join("") }

test "the runner gets just what follows --, and any other word is refused" (
  before: List<Typed>,
  groups: List<List<Typed>>,  // Each of these follows a -- of its own.
) {
  with_staging(["1_a", "1_a.undo", "2_b"], () => {
    _ = apply("--to 1")
    journal_before = read_file(staging_journal)
    (start, script) = each(
      ("apply --to 2 staging", "2_b"),
      ("undo staging --count 1", "1_a.undo"),
      ("undo --to 0 staging", "1_a.undo"),
    )

    given = each(before, before.filter(part => part.is_option)) + [:runner]
    after = groups.map(group => " --{command_line(group)}").join("")
    outcome = run_command("{start}{command_line(given)}{after}")

    if given.first_where(part => not part.is_option) is some(stray) {
      expect outcome == refuses_word(stray.words[0])
      expect ran() == ["1_a"] and read_file(staging_journal) == journal_before
    } else {
      words = groups.map(group => group.flat_map(part => part.words.map(word => "{word}")))
      expect outcome.exit_code == 0
      expect Exec.calls[1..] == [["db"] + words.join(["--"]) + ["scripts/{script}"]]
    }
  })
}

test "resolving each blocker lets the run go on, and shows in the history" {
  with_staging(["1_a.sql", "2_b.sql"], () => {
    Exec.register_once("db", Script { code: 1 }, ["scripts/2_b.sql"])
    expect apply().exit_code == 3
    write_file("scripts/1_a.sql", "edited")
    expect resolve("2_b.sql", "not-done")
      == prints(["resolved 2_b.sql", "still blocked: 1_a.sql was edited after it was applied"])
    expect resolve("2_b.sql", "done") == stops(1, "2_b.sql isn't half-finished, edited or missing")
    expect resolve("1_a.sql", "done") == prints(["resolved 1_a.sql"])
    expect apply() == prints(["apply 2_b.sql"])

    expect history_of("staging") == [
      "created",
      "apply 1_a.sql",
      "finished",
      "apply 2_b.sql",
      "failed: exit code 1",
      "resolved as not done",
      "accepted the edit of 1_a.sql",
      "apply 2_b.sql",
      "finished",
    ]
  })
}

test "the help shows --to for undoing" {
  with_scripts([], () => {
    expect run_command("{each("undo", "plan-undo")} --help").stdout
      .contains("  --to NUMBER        undo every script above this change")
  })
}

test "a half-finished undo is resolved by its own name" {
  with_staging(["1_a", "1_a.undo"], () => {
    _ = apply()
    Exec.register("db", Script { code: 1 }, ["scripts/1_a.undo"])
    expect undo().exit_code == 3
    expect apply() == blocked("1_a.undo is half-finished")

    verdict = each("done", "not-done")
    expect resolve("1_a.undo", verdict).exit_code == 0
    expect apply() == prints([if verdict == "done" { "apply 1_a" } else { "nothing to do" }])
  })
}

test "a half-finished undo is resolved before an edit of the script that it undoes" {
  with_staging(["1_a", "1_a.undo"], () => {
    _ = apply()
    Exec.register("db", Script { code: 1 }, ["scripts/1_a.undo"])
    _ = undo()
    write_file("scripts/1_a", "edited")
    early = resolve("1_a", "not-done")
    expect resolve("1_a.undo", "done") == prints(["resolved 1_a.undo"])
    expect early == stops(1, "resolve 1_a.undo first, since it's half-finished")
  })
}

const users = "create table users(cents int);\n"
const cents = "update users set cents = cents * 100;\n"
const orders = "create table orders(id int);\n"
const users_and_orders = "-- runonce replaces: 1 2\n{users}{orders}"

// Production has 001_users.sql, and staging also has 002_cents.sql, which isn't in the folder.
fn with_cents_applied(scene: fn()) {
  with_scripts([], () => {
    Exec.register("db", Script {})
    write_file("scripts/001_users.sql", users)
    start = `{"at":"2027-01-06T00:00:00Z","event":"created"}`
      + "\n"
      + applied_lines("001_users.sql", 1, users)
    write_file("journals/production.journal", start)
    write_file(staging_journal, start + applied_lines("002_cents.sql", 2, cents))
    scene()
  })
}

test "a script that a merge renumbered is resolved before the one that took its number" {
  with_cents_applied(() => {
    write_file("scripts/002_orders.sql", orders)
    write_file("scripts/003_cents.sql", cents)
    write_file("scripts/003_cents.undo.sql", "update users set cents = cents / 100;\n")
    expect run_command("plan staging --allow-late") == blocked(
      "003_cents.sql was applied as 002_cents.sql\n"
        + "runonce: 002_orders.sql was edited after it was applied"
    )

    expect resolve("002_orders.sql", each("done", "not-done"))
      == stops(1, "resolve 003_cents.sql first, since it was applied as 002_cents.sql")
    expect resolve("003_cents.sql", "done") == prints(["resolved 003_cents.sql"])
    expect run_command("plan staging --allow-late") == prints(["apply 002_orders.sql"])
    expect run_command("plan-undo staging") == prints(["undo 003_cents.undo.sql"])
  })
}

test "a renumbered script blocks, even once its old name is accepted as missing" {
  with_cents_applied(() => {
    expect resolve("002_cents.sql", "done").exit_code == 0
    write_file("scripts/003_cents.sql", cents)
    command = each(
      "apply staging --run db",
      "apply staging --run db --to 1 --allow-late",
      "undo staging --run db",
      "plan staging --to 1",
      "plan-undo staging",
    )

    expect run_command(command) == blocked("003_cents.sql was applied as 002_cents.sql")
    expect ran() == []
  })
}

test "a script is renumbered only where it was applied" {
  with_cents_applied(() => {
    write_file("scripts/003_cents.sql", cents)
    expect run_command("status") == prints([
      "script         production  staging",
      "001_users.sql  applied     applied",
      "002_cents.sql  -           missing",
      "003_cents.sql  pending     renumbered",
      "",
      "changes made   1 of 2      1 of 2",
      "state          behind      blocked",
    ])
  })
}

test "a copy of a script that's in place is a new change" {
  with_cents_applied(() => {
    write_file("scripts/002_cents.sql", cents)
    if each(false, true) { write_file("scripts/001-002_all.sql", users_and_orders) }
    write_file("scripts/003_again.sql", cents)
    expect run_command("plan staging") == prints(["apply 003_again.sql"])
  })
}

test "a different change runs once the old script is resolved" {
  with_cents_applied(() => {
    write_file("scripts/003_again.sql", cents)
    expect resolve("003_again.sql", "not-done") == prints([
      "resolved 003_again.sql",
      "still blocked: 002_cents.sql was applied, but is missing from the folder",
    ])

    expect resolve("002_cents.sql", "done") == prints(["resolved 002_cents.sql"])
    expect apply() == prints(["apply 003_again.sql"])
  })
}

test "the history shows either answer about a renumbered script, with both names" {
  with_cents_applied(() => {
    _ = resolve("002_cents.sql", "done")
    write_file("scripts/003_cents.sql", cents)
    expect run_command("status staging").stdout.ends_with("  blocked\n")

    (verdict, words) = each(("done", "the same change as"), ("not-done", "a different change from"))
    expect resolve("003_cents.sql", verdict) == prints(["resolved 003_cents.sql"])
    expect run_command("history staging").stdout
      .ends_with("Z  resolved 003_cents.sql as {words} 002_cents.sql\n")
  })
}

test "scripts that swapped numbers are undone in the reverse of the order that they ran" {
  with_staging(["1_a", "2_b"], () => {
    _ = apply()
    for (file, text) in [("1_b", "2_b"), ("2_a", "1_a"), ("1_b.undo", ""), ("2_a.undo", "")] {
      write_file("swapped/{file}", text)
    }

    (first, was, second) = each(("1_b", "2_b", "2_a"), ("2_a", "1_a", "1_b"))
    expect run_command("--scripts swapped resolve staging {first} --as done")
      == prints(["resolved {first}", "still blocked: {second} was edited after it was applied"])
    expect run_command("--scripts swapped resolve staging {second} --as done")
      == prints(["resolved {second}"])
    expect run_command("--scripts swapped plan-undo staging --count 2")
      == prints(["undo 1_b.undo", "undo 2_a.undo"])
    expect run_command("history staging").stdout
      .contains("Z  accepted the edit of {first}, which was applied as {was}\n")
  })
}

// Staging has applied users and cents. Then cents became 3, and the originals were deleted.
fn with_cents_beside_consolidated(scene: fn()) {
  with_cents_applied(() => {
    remove_file("scripts/001_users.sql")
    write_file("scripts/001-002_all.sql", users_and_orders)
    write_file("scripts/003_cents.sql", cents)
    scene()
  })
}

test "a script is renumbered even if a consolidated script lists its old number" {
  with_cents_beside_consolidated(() => {
    command = each("plan staging", "apply staging --run db", "undo staging --run db")
    expect run_command(command) == blocked("003_cents.sql was applied as 002_cents.sql")
    expect ran() == []
    expect run_command("status staging") == prints([
      "script           staging",
      "001_users.sql    applied",
      "002_cents.sql    applied",
      "001-002_all.sql  covered",
      "003_cents.sql    renumbered",
      "",
      "changes made     2 of 3",
      "state            blocked",
    ])
  })
}

test "as the same change, it strands the consolidated script until its old number is filled" {
  with_cents_beside_consolidated(() => {
    expect resolve("003_cents.sql", "done") == prints(["resolved 003_cents.sql"])
    expect run_command("status staging") == prints([
      "script           staging",
      "001_users.sql    applied",
      "001-002_all.sql  stranded",
      "003_cents.sql    applied",
      "",
      "changes made     2 of 3",
      "state            blocked",
    ])

    write_file("scripts/002_orders.sql", orders)
    expect apply("--allow-late") == prints(["apply 002_orders.sql"])
  })
}

test "as a different change, it runs, and its old number stays applied" {
  with_cents_beside_consolidated(() => {
    expect resolve("003_cents.sql", "not-done") == prints(["resolved 003_cents.sql"])
    expect run_command("status staging").stdout.contains("002_cents.sql    applied\n")
    expect apply() == prints(["apply 003_cents.sql"])
  })
}

test "where its new number was applied too, it's a swap, and keeps its place for undoing" {
  with_cents_beside_consolidated(() => {
    text = read_file(staging_journal) else panic("it was just written")
    write_file(staging_journal, text + applied_lines("003_orders.sql", 3, orders))
    write_file("scripts/002_orders.undo.sql", "drop table orders;\n")
    write_file("scripts/003_cents.undo.sql", "update users set cents = cents / 100;\n")
    expect apply() == blocked("003_cents.sql was edited after it was applied")
    expect resolve("003_cents.sql", "done") == prints(["resolved 003_cents.sql"])
    expect run_command("plan-undo staging --count 2")
      == prints(["undo 002_orders.undo.sql", "undo 003_cents.undo.sql"])
  })
}
